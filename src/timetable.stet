// Shares out tasks among a crew, in a lineup's order. A task is a step or an undo. Callers give and
// get Moments and Durations. Arithmetic on those is clamped, so inside this module a time is an
// exact number of microseconds from now.
part proofs/timetable

import ./lineup { Lineup }
import ./values { Crew, last_moment, max_estimate }

const week = Duration.from_seconds(max_estimate).micros()

// No two moments are this far apart, even with a week added.
const max_gap = 1 << 61

pub type Length = Int where 0 <= it <= week
pub type Gap = Int where it <= max_gap

pub type Task =
  | to_do(takes: Length)
  | under_way(ends: Gap)  // That's below zero if it has overrun.
  | nothing               // It needs nobody, but passes on the wait for those before it.

pub fn to_do(takes: Duration) -> Task { :to_do(takes.micros()) }

pub fn under_way_since(since: Moment, takes: Duration, now: Moment) -> Task {
  :under_way(since.micros() + takes.micros() - now.micros())
}

// How long it is until all the tasks have ended.
pub fn duration(lineup: Lineup, tasks: [Task], crew: Crew) -> Duration {
  1us * length(lineup, tasks, crew)
}

// When each task will have ended, along with all that it waits for.
pub fn ends(lineup: Lineup, tasks: [Task], crew: Crew) -> List<Int> {
  require tasks.size == lineup.order.size
  claim result.size == tasks.size and is_timetable(lineup, tasks, crew, result)
  claim terminates
  claim never panics

  var free_from = once_under_way_ends(lineup, tasks, crew), found = List.filled(tasks.size, 0)
  for turn, at in lineup.order {
    invariant every free in free_from { 0 <= free <= max_gap + turn * week }
    invariant every end in found { 0 <= end <= max_gap + turn * week }

    // The tasks so far keep the timetable's rule, and `free_from` says how many people they hold.
    invariant every earlier in 0..turn { is_soonest(lineup, tasks, crew, found, earlier) }
    invariant every time: Int {
      if time >= 0 {
        held(free_from, time) == min(crew, busy(lineup, tasks, found, turn, time))
      }
    }

    spec before = found
    ready = latest_among(found, lineup.waits_for[at])
    end = match tasks[at] {
      :to_do(takes) => max(ready, free_from[first_free(free_from)]) + takes
      :under_way(planned) => max(ready, planned)
      :nothing => ready
    }

    found[at] = end
    proof one_more_turn(lineup, tasks, crew, before, found, turn)
    if tasks[at] is :to_do(_) { hold_first_free(edit free_from, end) }
  }

  found
}

pub fn length(lineup: Lineup, tasks: [Task], crew: Crew) -> Int {
  require tasks.size == lineup.order.size
  claim terminates
  claim never panics
  claim result >= 0 and every end in ends(lineup, tasks, crew) { end <= result }
  claim result == 0 or ends(lineup, tasks, crew).has(result)
  claim tasks.any(task => task is :under_way(_)) or result <= tasks.size * week

  times = ends(lineup, tasks, crew)
  proof a_week_each_at_most(lineup, tasks, crew, times, tasks.size)
  latest(times)
}

// The latest of these times, or now if there are none.
fn latest(times: [Int]) -> Int { times.max() else 0 }

fn latest_among(times: [Int], positions: [Size]) -> Int {
  proved require every at in positions { at < times.size }
  claim result >= 0 and every at in positions { times[at] <= result }
  claim result == 0 or any at in positions { times[at] == result }

  var found = 0
  for at in positions { found = max(found, times[at]) }
  found
}

// When each person is free of what's under way.
fn once_under_way_ends(lineup: Lineup, tasks: [Task], crew: Crew) -> List<Int> {
  require tasks.size == lineup.order.size
  claim result.size == crew and every free in result { 0 <= free <= max_gap }
  claim never panics
  claim every time: Int {
    if time >= 0 {
      held(result, time) == min(crew, under_way(lineup, tasks, tasks.size, time))
    }
  }

  var free_from = List.filled(crew, 0)
  for at in lineup.order {
    if tasks[at] is :under_way(end) { hold_first_free(edit free_from, end) }
  }

  free_from
}

fn first_free(free_from: [Int]) -> Size {
  claim result < free_from.size
  claim every time: Int {
    (held(free_from, time) < free_from.size) == (free_from[result] <= time)
  }

  free_from.find_min_by(time => time) else panic("a crew has someone in it")
}

// If more tasks are under way than there are people, this keeps those that end last.
fn hold_first_free(edit free_from: List<Int>, until: Int) {
  claim free_from.size == old free_from.size
  claim every person, free in free_from {
    (old free_from)[person] <= free <= max((old free_from)[person], until)
  }

  claim every time: Int {
    held(free_from, time) == min(free_from.size, held(old free_from, time) + Int(until > time))
  }

  person = first_free(free_from)
  free_from[person] = max(free_from[person], until)
}

// A timetable by the clock. Only a task that's still to do is due.
pub data Timetable { due: List<Moment?>, finish: Moment }

pub fn Timetable.new(lineup: Lineup, tasks: [Task], crew: Crew, now: Moment) -> Timetable {
  require tasks.size == lineup.order.size
  claim is_later_by(result.finish, now, length(lineup, tasks, crew))
  claim result.due.size == tasks.size and every at in 0..tasks.size {
    match result.due[at] {
      some(moment) => tasks[at] is :to_do(_)
        and is_later_by(moment, now, due(tasks, ends(lineup, tasks, crew), at))
      none => tasks[at] is not :to_do(_)
    }
  }

  claim terminates
  claim never panics

  times = ends(lineup, tasks, crew)
  proof nothing_is_due_early(lineup, tasks, crew, times)
  Timetable {
    due: List.filled_by(tasks.size, at => {
      if tasks[at] is :to_do(takes) { some(now + 1us * (times[at] - takes)) } else { none }
    }),
    finish: now + 1us * latest(times),
  }
}

// ## What follows from the timetable's rule

// Nothing is due before now, or before all that it waits for has ended.
pub proof fn nothing_is_due_early(lineup: Lineup, tasks: [Task], crew: Crew, times: [Int]) {
  require is_timetable(lineup, tasks, crew, times)
  claim every at, task in tasks {
    due(tasks, times, at) >= 0
      and (every other in lineup.waits_for[at] {
        other < times.size and times[other] <= due(tasks, times, at)
      })
      and if task is :under_way(end) { end <= times[at] } else { true }
  } by {
    spec turn = lineup.order.find(at) else 0
    can_begin_when_due(lineup, tasks, crew, times, turn)
  }
}

// Nothing is due while the whole crew is busy, even with tasks that are behind it in the lineup.
pub proof fn someone_is_free(lineup: Lineup, tasks: [Task], crew: Crew, times: [Int], turn: Size) {
  require is_timetable(lineup, tasks, crew, times)
  require turn < tasks.size and tasks[lineup.order[turn]] is :to_do(_)
  claim range_list(0, tasks.size).count(other => is_in_hand(lineup, tasks, times, other, turn))
    < crew

  can_begin_when_due(lineup, tasks, crew, times, turn)
  last = range_list(0, tasks.size).find_last_where(other => {
    tasks[lineup.order[other]] is :to_do(_)
      and (other == turn or is_in_hand(lineup, tasks, times, other, turn))
  }) else turn

  start = due(tasks, times, lineup.order[last])
  can_begin_when_due(lineup, tasks, crew, times, last)
  if last != turn {
    count_at_most_but(
      tasks.size,
      other => is_in_hand(lineup, tasks, times, other, turn),
      other => holds_up(lineup, tasks, times, other, last, start),
      last,
      turn,
    )
  }
}

// If the crew keeps to a timetable for a while, the next one ends no later.
pub proof fn never_gets_longer(
  lineup: Lineup,
  tasks: [Task],
  next: [Task],
  crew: Crew,
  elapsed: Int,
  begun: Int,
) {
  require tasks.size == lineup.order.size and 0 <= elapsed <= max_gap
  require is_kept_to(tasks, ends(lineup, tasks, crew), next, elapsed, begun)
  claim length(lineup, next, crew) <= max(length(lineup, tasks, crew) - elapsed, 0)

  times = ends(lineup, tasks, crew)
  shifted = times.map(time => time - elapsed)
  limit = max(length(lineup, tasks, crew) - elapsed, 0)
  prove every turn in 0..tasks.size { is_workable(lineup, next, crew, shifted, turn) } by {
    stays_workable(lineup, tasks, next, crew, times, shifted, elapsed, begun, turn)
  }

  ends_as_soon(lineup, next, crew, ends(lineup, next, crew), shifted, limit)
}

// ## Terms for the claims

spec fn is_later_by(moment: Moment, now: Moment, micros: Int) -> Bool {
  micros >= 0 and moment.micros() == min(now.micros() + micros, last_moment)
}

// Whether `next` is what's left after `elapsed`, if nothing has been left past its due time. Any
// tasks may have ended early or been dropped, and the one at `begun` may have begun, if it's due.
pub spec fn is_kept_to(
  tasks: [Task],
  times: [Int],
  next: [Task],
  elapsed: Int,
  begun: Int,
) -> Bool {
  times.size == tasks.size and next.size == tasks.size and every at in 0..tasks.size {
    match (tasks[at], next[at]) {
      (_, :nothing) => true
      (:under_way(end), :under_way(left)) => left == end - elapsed
      (:to_do(takes), :to_do(left)) => left == takes and due(tasks, times, at) >= elapsed
      (:to_do(takes), :under_way(left)) =>
        at == begun and left == takes and due(tasks, times, at) == elapsed
      else => false
    }
  }
}

// Whether the task with the `other` turn has begun, and hasn't ended, when this turn's is due.
// Those that are due together begin in the lineup's order.
spec fn is_in_hand(lineup: Lineup, tasks: [Task], times: [Int], other: Int, turn: Int) -> Bool {
  if not (fit(lineup, tasks, times) and 0 <= other < tasks.size and 0 <= turn < tasks.size) {
    return false
  }

  (at, time) = (lineup.order[other], due(tasks, times, lineup.order[turn]))
  match tasks[at] {
    :to_do(_) => (due(tasks, times, at), other) < (time, turn) and time < times[at]
    :under_way(end) => time < end
    :nothing => false
  }
}

// **The timetable.** Each task is due as soon as all that it waits for has ended, and those that
// are under way or ahead of it leave someone free.
pub spec fn is_timetable(lineup: Lineup, tasks: [Task], crew: Int, times: [Int]) -> Bool {
  fit(lineup, tasks, times)
    and every turn in 0..tasks.size { is_soonest(lineup, tasks, crew, times, turn) }
}

spec fn is_soonest(lineup: Lineup, tasks: [Task], crew: Int, times: [Int], turn: Int) -> Bool {
  opaque

  require fit(lineup, tasks, times) and 0 <= turn < tasks.size

  start = due(tasks, times, lineup.order[turn])
  start >= 0 and times[lineup.order[turn]] <= Int.max_value() and every time: Int {
    can_begin(lineup, tasks, crew, times, turn, time) == (start <= time)
  }
}

spec fn can_begin(
  lineup: Lineup,
  tasks: [Task],
  crew: Int,
  times: [Int],
  turn: Int,
  time: Int,
) -> Bool {
  opaque

  require fit(lineup, tasks, times) and 0 <= turn < tasks.size

  at = lineup.order[turn]
  time >= 0 and (every other in lineup.waits_for[at] { times[other] <= time }) and match tasks[at] {
    :to_do(_) => busy(lineup, tasks, times, turn, time) < crew
    :under_way(end) => end <= time
    :nothing => true
  }
}

// How many tasks that are under way, or ahead of this turn, haven't ended by `time`.
spec fn busy(lineup: Lineup, tasks: [Task], times: [Int], turn: Int, time: Int) -> Int {
  opaque

  require fit(lineup, tasks, times)

  range_list(0, tasks.size).count(other => holds_up(lineup, tasks, times, other, turn, time))
}

spec fn holds_up(
  lineup: Lineup,
  tasks: [Task],
  times: [Int],
  other: Int,
  turn: Int,
  time: Int,
) -> Bool {
  fit(lineup, tasks, times) and 0 <= other < tasks.size and match tasks[lineup.order[other]] {
    :to_do(_) => other < turn and times[lineup.order[other]] > time
    :under_way(end) => end > time
    :nothing => false
  }
}

pub spec fn due(tasks: [Task], times: [Int], at: Int) -> Int {
  require 0 <= at < tasks.size and at < times.size

  times[at] - tasks[at].takes()
}

spec fn Task.takes(self) -> Int {
  if self is :to_do(takes) { takes } else { 0 }
}

spec fn fit(lineup: Lineup, tasks: [Task], times: [Int]) -> Bool {
  tasks.size == lineup.order.size and times.size == tasks.size
}
