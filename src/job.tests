import ./helpers { minute }

pub fn add(name: Name, work_minutes: Int, undo_minutes: Int, needs: List<Name> = []) -> Action {
  :add(Step { name, needs, work_time: 60 * work_minutes, undo_time: 60 * undo_minutes }, [])
}

// Lea's job, whose window closes at minute 100, after she has done these at minute 0.
fn job_after(actions: [Action]) -> Job {
  var job = Job("lea", minute(100), 0, minute(0))
  for action in actions { job.apply("lea", minute(0), action) }
  job
}

test "a step may start at the very last moment that leaves time to back out" {
  var job = job_after([add("a", 5, 20), add("b", 30, 10), :start("a"), :finish("a")])
  expect job.apply("ann", minute(40) + 1s, :start("b")) fails :needs_override
  job.apply("ann", minute(40), :start("b"))
}

test "a retry doesn't count the step's undo time twice" {
  var job = job_after([add("a", 30, 20), :start("a"), :report_failure("a", "oops")])
  expect job.apply("ann", minute(51), :start("a")) fails :needs_override
  job.apply("ann", minute(50), :start("a"))
}

test "a short step needs the override if it would use up a running step's time to back out" {
  var job = job_after([add("long", 80, 10), add("a", 1, 11), add("b", 1, 10), :start("long")])
  expect job.apply("ann", minute(1), :start("a")) fails :needs_override
  job.apply("ann", minute(1), :start("b"))
}

test "once the window has closed, even a step that takes no time needs the override" {
  var job = job_after([add("a", 0, 0)])
  expect job.apply("ann", minute(101), :start("a")) fails :needs_override
}

test "every override lapses at a start without one, even the retry of a step that takes no time" {
  var job = job_after([add("a", 90, 20), add("b", 90, 20), add("quick", 0, 0)])
  for action in [:start("quick"), Action.report_failure("quick", "oops")][..each(0, 2)] {
    job.apply("ann", minute(0), action)
  }

  for name in ["a", "b"] { job.apply("lea", minute(1), :override(name, "agreed")) }
  job.apply("ann", minute(1), :start("quick"))
  expect job.overrides.is_empty()
}

test "the lead can't override a prerequisite" {
  var job = job_after([add("a", 1, 1), add("b", 1, 1, ["a"])])
  expect job.apply("lea", minute(1), :override("b", "hurry")) fails :not_ready
}

test "an abandoned job takes no new work, even with an override, but running steps can end" {
  var job = job_after([add("a", 1, 1), add("b", 1, 1), :start("a"), :override("b", "agreed")])
  job.apply("ann", minute(1), :abandon("it's going badly"))
  for action in [add("c", 1, 1), :start("b"), :override("b", "agreed"), :abandon("again")] {
    expect job.apply("lea", minute(2), action) fails :abandoned
  }

  job.apply("ann", minute(2), each(Action.finish("a"), Action.report_failure("a", "stopped")))
}

test "once the job is abandoned, a finished step isn't running, whatever depends on it" {
  var job = job_after([add("a", 1, 1), add("b", 1, 1, ["a"]), :start("a"), :finish("a")])
  for action in [Action.start("b"), :abandon("enough")] { job.apply("ann", minute(1), action) }
  expect job.apply("ann", minute(2), :report_failure("a", "oops")) fails :not_running
}
