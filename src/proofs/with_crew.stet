// Lemmas that carry what's proved of lineups and timetables over to a plan's steps.
part of with_crew

proof fn dependents_go_first(plan: Plan, lineup: Lineup) {
  require waits_for_dependents(plan.steps, lineup)
  claim every j in 0..lineup.order.size {
    every i in 0..j {
      not depends_on(plan.steps, plan.steps[lineup.order[j]], plan.steps[lineup.order[i]].name)
    }
  }

  turns = range_list(0, plan.steps.size).map(at => lineup.order.find(at) else 0)
  prove every at in 0..turns.size {
    0 <= turns[at] < turns.size and lineup.order[turns[at]] == at
  }

  holds_along_chains(plan.steps, turns)
}

proof fn lineups_ignore_status(plan: Plan, next: Plan) {
  require differ_only_in_status(plan.steps, next.steps)
  claim undo_lineup(next) == undo_lineup(plan)
  claim work_lineup(next) == work_lineup(plan)

  (needs, next_needs) = (plan.need_positions(), next.need_positions())
  prove every at in 0..needs.size { next_needs[at] == needs[at] } by {
    prove every i in 0..needs[at].size { next_needs[at][i] == needs[at][i] }
  }

  prove next_needs == needs
}

pub proof fn same_work_to_reverse(plan: Plan, next: Plan, crew: Crew?) {
  require differ_only_in_status(plan.steps, next.steps)
  require every at, step in plan.steps { next.steps[at].has_started() == step.has_started() }
  claim Forecast(next, crew).time_to_reverse() == Forecast(plan, crew).time_to_reverse()

  lineups_ignore_status(plan, next)
}

pub proof fn one_more_to_reverse(plan: Plan, next: Plan, crew: Crew?, at: Size) {
  require at < plan.steps.size and at < next.steps.size and next.steps[at].has_started()
  require next.steps
    == plan.steps.with_item_at(at, Step { ..plan.steps[at], status: next.steps[at].status })
  claim Forecast(next, crew).time_to_reverse() == Forecast(plan, crew).time_to_reverse(starting: at)

  lineups_ignore_status(plan, next)
}

pub spec fn differ_only_in_status(steps: [Step], next: [Step]) -> Bool {
  next.size == steps.size
    and every at, step in steps { next[at] == Step { ..step, status: next[at].status } }
}
