// Lemmas that carry what's proved of lineups and timetables over to a plan's steps.
part of forecast

proof fn dependents_go_first(plan: Plan, lineup: Lineup) {
  require waits_for_dependents(plan.steps, lineup)
  claim every j in 0..lineup.order.size {
    every i in 0..j {
      not depends_on(plan.steps, plan.steps[lineup.order[j]], plan.steps[lineup.order[i]].name)
    }
  }

  turns = range_list(0, plan.steps.size).map(at => lineup.order.find(at) else 0)
  prove every at in 0..turns.size {
    0 <= turns[at] < turns.size and lineup.order[turns[at]] == at
  }

  prove every turn, at in lineup.order { turns[at] == turn }
  prove every i in 0..turns.size {
    every j in 0..turns.size {
      if plan.steps[j].needs.has(plan.steps[i].name) { turns[j] < turns[i] }
    }
  }

  holds_along_chains(plan.steps, turns)
}
