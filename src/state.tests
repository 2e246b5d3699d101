import ./plan { Step }

// What both clocks say at this moment, on a night when nobody sets the one that people see.
pub fn clocks_at(clock: Moment) -> Now {
  steady = MonotonicTime.distant_past() + 24h + (clock - Moment.epoch())
  Now { clock, command_time: clock.round_down(1s), steady }
}

fn State.add_step(edit self, name: Name) {
  @act(
    "acme",
    "lea",
    clocks_at(Moment.epoch()),
    :add(Step { name, work_time: 60, undo_time: 60 }, []),
  )
}

fn state_with_a_step() -> State {
  var state = State {}
  state.open_job("acme", Job("lea", Moment.epoch() + 1h, 0, Moment.epoch()))
  state.add_step("a")
  state
}

// Returns whether the store's rules allow this edit.
fn is_allowed(make_edit: fn(edit State) fails Refusal) -> Bool {
  before = state_with_a_step()
  var after = copy before, tx = saved_state.fake_tx("", Moment.epoch())
  make_edit(edit after)
  saved_state.run_rules(before, after, edit tx)
  tx.broken_rule is none
}

test "a job can't change without an entry in its log" {
  expect is_allowed(state => state.add_step("b"))
  expect not is_allowed(state => {
    _ = state.jobs.update("acme", job => job.apply("ann", Moment.epoch(), :start("a")))
  })
}

test "a job can't be abandoned without an entry in its log" {
  expect is_allowed(
    state => state.act("acme", "ann", clocks_at(Moment.epoch()), :abandon("enough"))
  )
  expect not is_allowed(state => {
    state.abandons.insert("acme", Decision { by: "ann", at: Moment.epoch(), reason: "enough" })
  })
}

test "a job that an earlier version saved as abandoned still is" {
  var state = state_with_a_step()
  _ = state.jobs.update("acme", job => job.apply("ann", Moment.epoch(), :abandon("enough")))
  expect state.is_abandoned("acme") and state.job("acme").abandoned?.by == "ann"
  expect state.act("acme", "bo", clocks_at(Moment.epoch()), :abandon("again")) fails :abandoned
}

test "an entry in the log can't be changed or removed" {
  expect not is_allowed(state => {
    _ = state.log.update(("acme", 1), entry => { entry.by = "bo" })
  })

  expect not is_allowed(state => state.log.remove(("acme", 1)))
}

test "a job can't be removed, even with an entry in its log" {
  expect not is_allowed(state => {
    state.add_step("b")
    _ = state.jobs.remove("acme")
  })
}

test "the log is read 200 entries at a time" {
  var state = state_with_a_step()
  for n in 0..200 { state.add_step("s{n}") }
  expect state.log_page("acme", 0).map(row => row.0) == List.filled_by(200, i => i + 1)
  expect state.log_page("acme", 200).map(row => row.0) == [201]
}
