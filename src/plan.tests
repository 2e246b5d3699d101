fn step(name: Name, needs: List<Name> = []) -> Step {
  Step { name, needs, work_time: 600, undo_time: 300 }
}

test "a step needs a new name, and prerequisites that are already in the plan" {
  var plan = Plan()
  plan.add(step("a"))
  expect plan.add(step("a")) fails :step_exists
  expect plan.add(step("b", ["a", "c"])) fails :no_such_step
  expect plan.add(step("b", ["b"])) fails :no_such_step
  expect plan.steps == [step("a")]
}

test "a plan holds 500 steps, with 50 prerequisites each" {
  var plan = Plan()
  for n in 0..499 { plan.add(step("s{n}")) }
  expect plan.add(step("last", plan.steps[..51].map(it => it.name))) fails :plan_full
  plan.add(step("last", plan.steps[..50].map(it => it.name)))
  expect plan.add(step("extra")) fails :plan_full
}
