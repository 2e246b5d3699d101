fn step(name: Name, needs: List<Name> = []) -> Step {
  Step { name, needs, work_time: 600, undo_time: 300 }
}

test "a step needs a new name, and prerequisites that are already in the plan" {
  var plan = Plan()
  plan.add(step("a"))
  expect plan.add(step("a")) fails :step_exists
  expect plan.add(step("b", ["a", "c"])) fails :no_such_step
  expect plan.add(step("b", ["b"])) fails :no_such_step
  expect plan.steps == [step("a")]
}

test "a plan holds 500 steps, with 50 prerequisites each" {
  var plan = Plan()
  for n in 0..499 { plan.add(step("s{n}")) }
  expect plan.add(step("last", plan.steps[..51].map(it => it.name))) fails :plan_full
  plan.add(step("last", plan.steps[..50].map(it => it.name)))
  expect plan.add(step("extra")) fails :plan_full
}

const attempt: Attempt = Attempt { by: "ann", since: Moment.epoch() }

fn plan_of(steps: [Step]) -> Plan {
  var plan = Plan()
  for each_step in steps { plan.add(each_step) }
  plan
}

fn Plan.complete(edit self, name: Name) {
  @start(name, attempt)
  @finish(name)
}

test "a step starts only when every prerequisite has finished" {
  var plan = plan_of([step("a"), step("b"), step("c", ["a", "b"])])
  plan.complete("a")
  expect plan.start("c", attempt) fails :not_ready
  plan.start("b", attempt)
  expect plan.start("c", attempt) fails :not_ready
  plan.report_failure("b")
  expect plan.start("c", attempt) fails :not_ready
  plan.complete("b")
  plan.start("c", attempt)
}

test "only a running step can finish, and only a failed one can start again" {
  var plan = plan_of([step("a")])
  expect plan.start("b", attempt) fails :no_such_step
  expect plan.finish("a") fails :not_running
  plan.start("a", attempt)
  expect plan.start("a", attempt) fails :already_started
  plan.finish("a")
  expect plan.start("a", attempt) fails :already_started
  expect plan.finish("a") fails :not_running
  plan.report_failure("a")
  expect plan.report_failure("a") fails :not_running
}

fn names(steps: [Step]) -> Text { steps.map(it => it.name).join(" ") }

test "the reversal has the finished, running and failed steps, each after its dependents" {
  var plan =
    plan_of([step("a"), step("b", ["a"]), step("c", ["a"]), step("d", ["b", "c"]), step("e")])
  expect plan.reversal().is_empty()
  plan.complete("a")
  plan.start("b", attempt)
  for _ in 0..2 {
    plan.start("c", attempt)
    plan.report_failure("c")
  }

  expect names(plan.reversal()) == "c b a"
}

test "a step is undone once, after it has stopped and its dependents are undone" {
  var plan = plan_of([step("a"), step("b", ["a"]), step("c", ["a"])])
  plan.complete("a")
  plan.start("b", attempt)
  expect plan.begin_undo("c", attempt) fails :nothing_to_undo
  expect plan.begin_undo("b", attempt) fails :still_running
  plan.report_failure("b")
  expect plan.begin_undo("a", attempt) fails :still_needed
  expect plan.finish_undo("b") fails :not_undoing

  plan.begin_undo("b", attempt)
  expect plan.begin_undo("b", attempt) fails :nothing_to_undo
  expect plan.begin_undo("a", attempt) fails :still_needed
  plan.finish_undo("b")
  plan.begin_undo("a", attempt)
  expect names(plan.reversal()) == "b a"
}

test "a step waits to be undone for one that depends on it through steps that never started" {
  var plan = plan_of([step("a"), step("f")])
  plan.complete("a")
  plan.start("f", attempt)
  plan.report_failure("f")
  plan.add(step("x", ["a"]))
  plan.add(step("y", ["x"]), before: ["f"])
  expect names(plan.reversal()) == "f a"
  expect plan.begin_undo("a", attempt) fails :still_needed
  plan.begin_undo("f", attempt)
  expect plan.begin_undo("a", attempt) fails :still_needed
  plan.finish_undo("f")
  plan.begin_undo("a", attempt)
}

test "a new step can go before others, which move with their dependents" {
  var plan = plan_of([step("a"), step("b", ["a"]), step("c", ["b"]), step("d")])
  plan.add(step("fix", ["d"]), before: ["b"])
  expect names(plan.steps) == "a d fix b c"
  expect plan.steps[3].needs == ["a", "fix"]
}

test "a new step can't make a cycle, or go before a step that's running or finished" {
  var plan = plan_of([step("a"), step("b", ["a"]), step("c", ["b"])])
  expect plan.add(step("x", ["a"]), before: ["a"]) fails :cycle
  expect plan.add(step("x", ["c"]), before: ["a"]) fails :cycle
  expect plan.add(step("x"), before: ["x"]) fails :no_such_step
  plan.start("a", attempt)
  expect plan.add(step("x"), before: ["a"]) fails :already_started
  plan.finish("a")
  expect plan.add(step("x"), before: ["a"]) fails :already_started
  expect names(plan.steps) == "a b c"
}

test "a step can't be given a 51st prerequisite" {
  var plan = plan_of([step("last")])
  for n in 0..50 { plan.add(step("s{n}"), before: ["last"]) }
  expect plan.add(step("extra"), before: ["last"]) fails :plan_full
}
