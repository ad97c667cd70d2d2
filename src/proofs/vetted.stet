part of vetted

// Taking whole cycles off either clock can't shorten a wait.
proof fn cycles_repeat(
  sender: Schedule,
  listener: Schedule,
  sender_clock: Int,
  listener_clock: Int,
  wait: Int,
) {
  require sender.listening.period % sender.sending.period == 0

  spec sender_at = sender_clock % sender.listening.period
  spec listener_at = listener_clock % listener.listening.period
  claim if rules.hears_within(
    sender.sending,
    listener.listening,
    listener_at - sender_at,
    sender_at,
    wait,
  ) {
    rules.hears_within(
      sender.sending,
      listener.listening,
      listener_clock - sender_clock,
      sender_clock,
      wait,
    )
  }

  prove every time in sender_at..sender_at + wait - sender.sending.length + 1 {
    if rules.is_heard(sender.sending, listener.listening, listener_at - sender_at, time) {
      rules.hears_within(
        sender.sending,
        listener.listening,
        listener_clock - sender_clock,
        sender_clock,
        wait,
      )
    }
  } by {
    sweep.same_places_hear_alike(
      sender.sending,
      listener.listening,
      listener_at - sender_at,
      time,
      listener_clock - sender_clock,
      time + sender_clock - sender_at,
    )
  }
}
