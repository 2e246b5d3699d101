// Lemmas about chains of prerequisites.
part of plan

proof fn dependents_come_later(plan: Plan, max_links: Int) {
  decreases max_links
  claim every j in 0..plan.steps.size {
    every i in 0..=j {
      not is_linked(plan.steps, plan.steps[i], plan.steps[j].name, max_links)
    }
  }

  if max_links > 0 { dependents_come_later(plan, max_links - 1) }
}

proof fn more_links_do_no_harm(steps: [Step], max_links: Int) {
  decreases max_links
  claim every step in steps {
    every name: Name {
      if is_linked(steps, step, name, max_links) { is_linked(steps, step, name, max_links + 1) }
    }
  }

  if max_links > 0 { more_links_do_no_harm(steps, max_links - 1) }
}

spec fn passes_on_needs(step: Step, needed: Set<Name>) -> Bool {
  if step.is_in_place() or needed.has(step.name) {
    every need in step.needs { needed.has(need) }
  } else {
    true
  }
}

proof fn covers_every_chain(steps: [Step], needed: Set<Name>, max_links: Int) {
  require every step in steps { passes_on_needs(step, needed) }
  decreases max_links
  claim every step in steps {
    every name: Name {
      if step.is_in_place() and is_linked(steps, step, name, max_links) { needed.has(name) }
    }
  }

  if max_links > 0 { covers_every_chain(steps, needed, max_links - 1) }
}

// If each step's number is at most those of its prerequisites, that holds along any chain.
pub proof fn holds_along_chains(steps: [Step], numbers: [Int]) {
  require rises_to_prerequisites(steps, numbers)
  claim every i in 0..steps.size {
    every j in 0..steps.size {
      if depends_on(steps, steps[j], steps[i].name) {
        any link in 0..steps.size {
          steps[link].needs.has(steps[i].name) and numbers[j] <= numbers[link]
        }
      }
    }
  }

  holds_along_links(steps, numbers, steps.size)
}

pub spec fn rises_to_prerequisites(steps: [Step], numbers: [Int]) -> Bool {
  numbers.size == steps.size and every i in 0..steps.size {
    every j in 0..steps.size {
      if steps[j].needs.has(steps[i].name) { numbers[j] <= numbers[i] }
    }
  }
}

proof fn holds_along_links(steps: [Step], numbers: [Int], max_links: Int) {
  require rises_to_prerequisites(steps, numbers)
  decreases max_links
  claim every i in 0..steps.size {
    every j in 0..steps.size {
      if is_linked(steps, steps[j], steps[i].name, max_links) {
        any link in 0..steps.size {
          steps[link].needs.has(steps[i].name) and numbers[j] <= numbers[link]
        }
      }
    }
  }

  if max_links > 0 { holds_along_links(steps, numbers, max_links - 1) }
}
