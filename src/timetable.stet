// Shares out tasks among a crew, in a lineup's order. A task is a step or an undo. Times here are
// microseconds from now.
import ./lineup { Lineup }
import ./values { Crew }

pub type Task =
  | to_do(takes: Int)
  | under_way(ends: Int)  // That's below zero if it has overrun.
  | nothing               // It needs nobody, but passes on the wait for those before it.

// When each task will have ended, along with all that it waits for.
pub fn ends(lineup: Lineup, tasks: [Task], crew: Crew) -> List<Int> {
  var free_from = List.filled(crew, 0)
  for task in tasks {
    if task is :under_way(end) { hold_first_free(edit free_from, end) }
  }

  var found = List.filled(tasks.size, 0)
  for at in lineup.order {
    ready = latest(lineup.waits_for[at].map(other => found[other]))
    found[at] = match tasks[at] {
      :to_do(takes) => max(ready, free_from[first_free(free_from)]) + takes
      :under_way(end) => max(ready, end)
      :nothing => ready
    }

    if tasks[at] is :to_do(_) { hold_first_free(edit free_from, found[at]) }
  }

  found
}

pub fn length(lineup: Lineup, tasks: [Task], crew: Crew) -> Int {
  latest(ends(lineup, tasks, crew))
}

// The latest of these times, or now if there are none.
fn latest(times: [Int]) -> Int { times.max() else 0 }

fn first_free(free_from: [Int]) -> Size {
  free_from.find_min_by(time => time) else panic("a crew has someone in it")
}

// If more tasks are under way than there are people, this keeps those that end last.
fn hold_first_free(edit free_from: List<Int>, until: Int) {
  person = first_free(free_from)
  free_from[person] = max(free_from[person], until)
}

// A timetable by the clock. Only a task that's still to do is due.
pub data Timetable { due: List<Moment?>, finish: Moment }

pub fn Timetable.new(lineup: Lineup, tasks: [Task], crew: Crew, now: Moment) -> Timetable {
  times = ends(lineup, tasks, crew)
  Timetable {
    due: List.filled_by(tasks.size, at => {
      if tasks[at] is :to_do(takes) { some(now + 1us * (times[at] - takes)) } else { none }
    }),
    finish: now + 1us * latest(times),
  }
}
