// Lemmas about how many people are busy.
part of timetable

spec fn held(free_from: [Int], time: Int) -> Int {
  opaque

  free_from.count(free => free > time)
}

// How many of the first tasks in the lineup are under way, and haven't ended by `time`.
spec fn under_way(lineup: Lineup, tasks: [Task], turns: Int, time: Int) -> Int {
  require tasks.size == lineup.order.size and turns <= tasks.size
  decreases turns

  if turns <= 0 { return 0 }
  under_way(lineup, tasks, turns - 1, time)
    + Int(tasks[lineup.order[turns - 1]] is :under_way(end) and end > time)
}

proof fn count_at_most(size: Int, f: fn(Int) -> Bool, g: fn(Int) -> Bool) {
  require every i in 0..size {
    if f(i) { g(i) }
  }

  decreases size
  claim range_list(0, size).count(f) <= range_list(0, size).count(g)

  if size > 0 { count_at_most(size - 1, f, g) }
}

// Two of the numbers are counted apart from the others.
proof fn count_at_most_but(
  size: Int,
  f: fn(Int) -> Bool,
  g: fn(Int) -> Bool,
  gained: Int,
  lost: Int,
) {
  require every i in 0..size {
    if f(i) and i != gained { g(i) }
  }

  require g(lost) and not f(lost)
  decreases size
  claim range_list(0, size).count(f) + Int(0 <= lost < size)
    <= range_list(0, size).count(g) + Int(0 <= gained < size)

  if size > 0 { count_at_most_but(size - 1, f, g, gained, lost) }
}

proof fn can_begin_ignores_later(
  lineup: Lineup,
  tasks: [Task],
  crew: Int,
  before: [Int],
  after: [Int],
  turn: Int,
) {
  require fit(lineup, tasks, before) and fit(lineup, tasks, after) and 0 <= turn < tasks.size
  require every earlier in 0..turn {
    after[lineup.order[earlier]] == before[lineup.order[earlier]]
  }

  claim every time: Int {
    can_begin(lineup, tasks, crew, after, turn, time)
      == can_begin(lineup, tasks, crew, before, turn, time)
  }
}

proof fn one_more_turn(
  lineup: Lineup,
  tasks: [Task],
  crew: Int,
  before: [Int],
  after: [Int],
  turn: Int,
) {
  require fit(lineup, tasks, before) and fit(lineup, tasks, after) and 0 <= turn < tasks.size
  require every earlier in 0..turn {
    after[lineup.order[earlier]] == before[lineup.order[earlier]]
  }

  require every earlier in 0..turn { is_soonest(lineup, tasks, crew, before, earlier) }
  require due(tasks, after, lineup.order[turn]) >= 0
    and after[lineup.order[turn]] <= Int.max_value()
  require every time: Int {
    can_begin(lineup, tasks, crew, before, turn, time)
      == (due(tasks, after, lineup.order[turn]) <= time)
  }

  claim every earlier in 0..=turn { is_soonest(lineup, tasks, crew, after, earlier) } by {
    can_begin_ignores_later(lineup, tasks, crew, before, after, earlier)
  }

  claim every time: Int {
    busy(lineup, tasks, after, turn + 1, time)
      == busy(lineup, tasks, before, turn, time)
        + Int(tasks[lineup.order[turn]] is :to_do(_) and after[lineup.order[turn]] > time)
  }
}

proof fn can_begin_when_due(lineup: Lineup, tasks: [Task], crew: Int, times: [Int], turn: Int) {
  require is_timetable(lineup, tasks, crew, times) and 0 <= turn < tasks.size

  spec at = lineup.order[turn]
  spec start = due(tasks, times, at)
  claim start >= 0 and times[at] <= Int.max_value()
  claim every other in lineup.waits_for[at] { other < times.size and times[other] <= start }
  claim if tasks[at] is :to_do(_) { busy(lineup, tasks, times, turn, start) < crew }
  claim if tasks[at] is :under_way(end) { end <= start }

  prove can_begin(lineup, tasks, crew, times, turn, start)
}

proof fn is_due_by(lineup: Lineup, tasks: [Task], crew: Int, times: [Int], turn: Int, time: Int) {
  require is_timetable(lineup, tasks, crew, times) and 0 <= turn < tasks.size
  require can_begin(lineup, tasks, crew, times, turn, time)
  claim due(tasks, times, lineup.order[turn]) <= time
}

proof fn a_week_each_at_most(lineup: Lineup, tasks: [Task], crew: Crew, times: [Int], turns: Int) {
  require is_timetable(lineup, tasks, crew, times) and 0 <= turns <= tasks.size
  decreases turns
  claim tasks.any(task => task is :under_way(_))
    or every turn in 0..turns { times[lineup.order[turn]] <= turns * week }

  if turns > 0 and not tasks.any(task => task is :under_way(_)) {
    (turn, time) = (turns - 1, (turns - 1) * week)
    a_week_each_at_most(lineup, tasks, crew, times, turn)
    is_due_by(lineup, tasks, crew, times, turn, time)
  }
}

// Whether `times` is a possible time for this turn's task, though perhaps not the soonest. A task
// that takes no time needs nobody here. The timetable may put that one off, but never the finish.
spec fn is_workable(lineup: Lineup, tasks: [Task], crew: Int, times: [Int], turn: Int) -> Bool {
  opaque

  require fit(lineup, tasks, times) and 0 <= turn < tasks.size

  at = lineup.order[turn]
  start = due(tasks, times, at)
  (every other in lineup.waits_for[at] { times[other] <= start }) and match tasks[at] {
    :to_do(takes) => takes == 0 or (start >= 0 and busy(lineup, tasks, times, turn, start) < crew)
    :under_way(end) => end <= start
    :nothing => true
  }
}

proof fn stays_workable(
  lineup: Lineup,
  tasks: [Task],
  next: [Task],
  crew: Int,
  times: [Int],
  shifted: [Int],
  elapsed: Int,
  begun: Int,
  turn: Int,
) {
  require is_timetable(lineup, tasks, crew, times)
    and is_kept_to(tasks, times, next, elapsed, begun)
  require shifted.size == times.size
    and every at in 0..times.size { shifted[at] == times[at] - elapsed }
  require 0 <= turn < tasks.size
  claim is_workable(lineup, next, crew, shifted, turn)

  can_begin_when_due(lineup, tasks, crew, times, turn)
  start = due(tasks, times, lineup.order[turn])
  if next[lineup.order[turn]] is :to_do(takes) and takes > 0 {
    begun_turn = lineup.order.find_where(at => at == begun) else 0
    if begun_turn > turn and tasks[begun] is :to_do(_) and next[begun] is :under_way(_) {
      // The task that has begun is now ahead of this one, but it was due with this one counted.
      can_begin_when_due(lineup, tasks, crew, times, begun_turn)
      count_at_most_but(
        tasks.size,
        other => holds_up(lineup, next, shifted, other, turn, start - elapsed),
        other => holds_up(lineup, tasks, times, other, begun_turn, elapsed),
        begun_turn,
        turn,
      )
    } else {
      // Otherwise, no more tasks hold this one up than did before.
      count_at_most(
        tasks.size,
        other => holds_up(lineup, next, shifted, other, turn, start - elapsed),
        other => holds_up(lineup, tasks, times, other, turn, start),
      )
    }
  }
}

// Whenever a workable rival has someone free, the timetable has got at least as far.
proof fn keeps_up(
  lineup: Lineup,
  tasks: [Task],
  crew: Int,
  times: [Int],
  rival: [Int],
  turns: Int,
  time: Int,
) {
  require is_timetable(lineup, tasks, crew, times) and rival.size == tasks.size
  require every turn in 0..tasks.size { is_workable(lineup, tasks, crew, rival, turn) }
  require 0 <= turns <= tasks.size and time >= 0
  require turns == 0 or busy(lineup, tasks, rival, turns - 1, time) < crew
  decreases turns
  claim every turn in 0..turns {
    if rival[lineup.order[turn]] <= time { times[lineup.order[turn]] <= time }
  }

  if turns == 0 { return }
  (turn, at) = (turns - 1, lineup.order[turns - 1])
  keeps_up(lineup, tasks, crew, times, rival, turn, time)
  if rival[at] <= time {
    start = if tasks[at].takes() > 0 { due(tasks, rival, at) } else { time }
    prove start >= 0 and busy(lineup, tasks, rival, turn, start) < crew
    keeps_up(lineup, tasks, crew, times, rival, turn, start)
    count_at_most(
      tasks.size,
      other => holds_up(lineup, tasks, times, other, turn, start),
      other => holds_up(lineup, tasks, rival, other, turn, start),
    )
    is_due_by(lineup, tasks, crew, times, turn, start)
  }
}

proof fn ends_as_soon(
  lineup: Lineup,
  tasks: [Task],
  crew: Crew,
  times: [Int],
  rival: [Int],
  limit: Int,
) {
  require is_timetable(lineup, tasks, crew, times) and rival.size == tasks.size
  require every turn in 0..tasks.size { is_workable(lineup, tasks, crew, rival, turn) }
  require limit >= 0 and every end in rival { end <= limit }
  claim every at in 0..times.size { times[at] <= limit }

  count_range(
    range_list(0, tasks.size),
    other => holds_up(lineup, tasks, rival, other, tasks.size - 1, limit),
  )
  keeps_up(lineup, tasks, crew, times, rival, tasks.size, limit)
}
