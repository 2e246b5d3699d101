// The order in which a crew is given the steps, or their undos. A step is known here by its
// position in the plan, and `needs` has the positions of each step's prerequisites.
import ./values { Estimate }

// This takes no notice of any step's status. If it did, a step that ended early could reshuffle the
// rest, and make the night longer than a screen had promised.
pub type Lineup {
  pub readonly order: List<Size>,
  pub readonly waits_for: List<List<Size>>,  // By position.
}

// For the work: the longest chain of dependents first, with ties in the plan's order.
pub fn Lineup.forward(take needs: List<List<Size>>, times: [Estimate]) -> Lineup {
  var chains = List.filled(needs.size, 0)
  for at in reverse 0..needs.size {
    chains[at] += times[at]
    for need in needs[at] { chains[need] = max(chains[need], chains[at]) }
  }

  Lineup { order: positions(needs.size).sorted_by(at => (-chains[at], at)), waits_for: needs }
}

// For the reversal: the longest chain of prerequisites first, with ties in the opposite order.
pub fn Lineup.backward(needs: [List<Size>], times: [Estimate]) -> Lineup {
  var chains = List<Int>()
  for at in 0..needs.size {
    chains.push(times[at] + (needs[at].map(need => chains[need]).max() else 0))
  }

  Lineup {
    order: positions(needs.size).sorted_by(at => (-chains[at], -at)),
    waits_for: dependents(needs),
  }
}

fn positions(count: Size) -> List<Size> { List.filled_by(count, at => Size(at)) }

fn dependents(needs: [List<Size>]) -> List<List<Size>> {
  var found = List.filled(needs.size, List<Size>())
  for at in 0..needs.size {
    for need in needs[at] { found[need].push(at) }
  }

  found
}
