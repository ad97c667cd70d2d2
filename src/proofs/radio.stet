part of radio

// A tick that's `margin` + 1 past the start of a slot is beyond any window's margin and spare tick.
// So if it's in a window, its slot is one of the window's own.
pub proof fn lands_in_slot(at: Int, slot: Int, period_slots: Int, open_slots: Int, margin: Margin) {
  require slot >= margin + 2, period_slots > 0
  require (at * slot + margin + 1).floor_mod(period_slots * slot) <= open_slots * slot + margin
  claim at.floor_mod(period_slots) < open_slots
}
