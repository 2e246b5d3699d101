// The order in which a crew is given the steps, or their undos. A step is known here by its
// position in the plan, and `needs` has the positions of each step's prerequisites.
import ./plan { max_steps }
import ./values { Estimate, max_estimate }

// This takes no notice of any step's status. If it did, a step that ended early could reshuffle the
// rest, and make the night longer than a screen had promised.
pub type Lineup {
  pub readonly order: List<Size>,
  pub readonly waits_for: List<List<Size>>,  // By position.
}
  // Every step has one turn, which comes after those of all that it waits for.
  claim @order.size == @waits_for.size and @order.size <= max_steps
  claim every at in 0..@order.size { @order.has(at) }
  claim every at in @order { at < @order.size }
  claim every turn in 0..@order.size {
    every earlier in 0..turn { @order[earlier] != @order[turn] }
  }
  claim every turn, at in @order {
    every other in @waits_for[at] {
      any earlier in 0..turn { @order[earlier] == other }
    }
  }

pub spec fn needs_come_first(needs: [List<Size>]) -> Bool {
  needs.size <= max_steps and every at in 0..needs.size {
    every need in needs[at] { need < at }
  }
}

// For the work: the longest chain of dependents first, with ties in the plan's order.
pub fn Lineup.forward(take needs: List<List<Size>>, times: [Estimate]) -> Lineup {
  proved require times.size == needs.size and needs_come_first(needs)
  claim result.waits_for == old needs
  claim terminates
  claim never panics

  var chains = List.filled(needs.size, 0)
  for at in reverse 0..needs.size {
    invariant every later in at..needs.size {
      every need in needs[later] { chains[need] >= chains[later] }
    }

    chains[at] += times[at]
    spec before = chains
    for need in needs[at] {
      invariant every i in 0..chains.size {
        chains[i] >= before[i] and (i < at or chains[i] == before[i])
      }

      chains[need] = max(chains[need], chains[at])
    }
  }

  Lineup.by_rank(needs, List.filled_by(chains.size, at => (-chains[at], at)))
}

// For the reversal: the longest chain of prerequisites first, with ties in the opposite order.
pub fn Lineup.backward(needs: [List<Size>], times: [Estimate]) -> Lineup {
  proved require times.size == needs.size and needs_come_first(needs)
  claim are_opposite(needs, result.waits_for)
  claim terminates
  claim never panics

  var chains = List<Int>()
  for at in 0..needs.size {
    invariant every chain in chains { 0 <= chain <= at * max_estimate }
    invariant chains.size == at and every earlier in 0..at {
      every need in needs[earlier] { chains[need] <= chains[earlier] }
    }

    chains.push(times[at] + (needs[at].map(need => chains[need]).max() else 0))
  }

  Lineup.by_rank(dependents(needs), List.filled_by(chains.size, at => (-chains[at], -at)))
}

fn Lineup.by_rank(take waits_for: List<List<Size>>, ranks: [(Int, Int)]) -> Lineup {
  proved require ranks.size <= max_steps
  proved require ranks.size == waits_for.size and every at in 0..ranks.size {
    every other in waits_for[at] { other < ranks.size and ranks[other] < ranks[at] }
  }

  claim result.waits_for == old waits_for
  claim never panics

  order = sorted_positions(ranks)

  prove every turn, at in order {
    every other in waits_for[at] {
      any earlier in 0..turn { order[earlier] == other }
    }
  } by {
    prove order.has(other)
  }

  Lineup { order, waits_for }
}

// With any of std's sorts here, the prover can't prove the store's rules in state.stet.
fn sorted_positions(ranks: [(Int, Int)]) -> List<Size> {
  proved require ranks.size <= max_steps
  claim sorts_first(ranks, ranks.size, result)
  claim never panics

  var order = List<Size>()
  for at in 0..ranks.size {
    invariant sorts_first(ranks, at, order)

    place = order.find_where(other => ranks[at] < ranks[other]) else order.size
    order.insert(place, at)
  }

  order
}

spec fn sorts_first(ranks: [(Int, Int)], count: Int, order: [Size]) -> Bool {
  order.size == count
    and count <= ranks.size
    and (every at in order { at < count })
    and (every at in 0..count { order.has(at) })
    and every j in 0..count {
      every i in 0..j { order[i] != order[j] and ranks[order[i]] <= ranks[order[j]] }
    }
}

fn dependents(needs: [List<Size>]) -> List<List<Size>> {
  proved require needs_come_first(needs)
  claim are_opposite(needs, result)
  claim never panics

  List.filled_by(needs.size, at => dependents_of(needs, at))
}

fn dependents_of(needs: [List<Size>], at: Size) -> List<Size> {
  claim every other in 0..needs.size { result.has(other) == needs[other].has(at) }
  claim every other in result { other < needs.size }

  positions(needs.size).filter(other => needs[other].has(at))
}

fn positions(count: Size) -> List<Size> {
  claim result.size == count and every at in 0..count { result[at] == at }
  claim every at in 0..count { result.has(at) }

  List.filled_by(count, at => Size(at))
}

pub spec fn are_opposite(needs: [List<Size>], needed_by: [List<Size>]) -> Bool {
  needed_by.size == needs.size and every at in 0..needs.size {
    (every need in needs[at] { need < needs.size and needed_by[need].has(at) })
      and every other in needed_by[at] { other < needs.size and needs[other].has(at) }
  }
}
