test "with memory full, reversals get 5,000 changes, and abandoning isn't limited" {
  var state = State(), tx = saved_state.fake_tx("", Moment.epoch())
  full = Room { is_memory_full: true }
  for _ in 0..2 {
    for _ in 0..5_000 { full.admit(:reversing, edit state, edit tx) }
    expect full.admit(:reversing, edit state, edit tx) fails :try_later
    full.admit(:abandoning, edit state, edit tx)

    // The count begins again once there has been room.
    Room { is_memory_full: false }.admit(each(Purpose.all), edit state, edit tx)
  }
}
