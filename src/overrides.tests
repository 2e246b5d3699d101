// Starts steps on their overrides, with no server. scenes/overrides.tests sets the clock, and
// restarts one.
import ./helpers { minute }
import ./job { Action, add, Job }
import ./state { clocks_at, State }

fn State.send(edit self, user: Str, now: Moment, action: Action) {
  @act("acme", user, clocks_at(now), action)
}

// Lea's job, whose window closes at minute 100, after she has done these at minute 0.
fn state_after(actions: [Action]) -> State {
  var state = State()
  state.open_job("acme", Job("lea", minute(100), 0, minute(0)))
  for action in actions { state.send("lea", minute(0), action) }
  state
}

test "an override covers one start of one step" {
  var state = state_after([add("a", 90, 20), add("b", 90, 20), :override("a", "agreed")])
  expect state.send("ann", minute(1), :start("b")) fails :needs_override
  state.send("ann", minute(1), :start("a"))
  state.send("ann", minute(2), :report_failure("a", "oops"))
  expect state.send("ann", minute(3), :start("a")) fails :needs_override
}

test "an override lapses after 15 minutes, or if the clock is set back" {
  var state = state_after([add("a", 90, 20)])
  state.send("lea", minute(10), :override("a", "agreed"))
  expect state.send("ann", minute(25) + 1s, :start("a")) fails :needs_override
  expect state.send("ann", minute(9), :start("a")) fails :needs_override
  state.send("ann", minute(25), :start("a"))
}

test "an override doesn't start a step whose prerequisite's finish was taken back" {
  var state = state_after([add("a", 1, 1), add("b", 90, 20, ["a"]), :start("a"), :finish("a")])
  state.send("lea", minute(1), :override("b", "agreed"))
  state.send("ann", minute(2), :report_failure("a", "oops"))
  expect state.job("acme").overrides.has("b")
  expect state.send("ann", minute(3), :start("b")) fails :not_ready

  // Nor does it outlast a retry that has no override of its own.
  for action in [Action.start("a"), :finish("a")] { state.send("ann", minute(4), action) }
  expect state.send("ann", minute(5), :start("b")) fails :needs_override
}
