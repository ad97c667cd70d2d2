part of radio

// A tick that's one past the start of a slot is never a window's spare tick. So if it's in a
// window, its slot is one of the window's own.
pub proof fn lands_in_slot(at: Int, slot: Int, period_slots: Int, open_slots: Int) {
  require slot >= min_slot, period_slots > 0
  require (at * slot + 1).floor_mod(period_slots * slot) <= open_slots * slot
  claim at.floor_mod(period_slots) < open_slots
}
