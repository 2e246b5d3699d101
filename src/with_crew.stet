// The forecasts for a job with a crew, which come from timetables of its steps and their undos.
part proofs/with_crew, proofs/promises_with_crew

import ./forecast { Forecast }
import ./lineup { Lineup }
import ./plan { depends_on, holds_along_chains, Plan, Step }
import ./timetable { Timetable }
import ./values { Crew, Deadline }

// A screen needs a timetable of the undos for each step that's ready. Lining them up takes far
// longer than that, so it's done once.
pub type CrewForecast { pub readonly plan: read Plan, crew: Crew, undo_lineup: Lineup }
  claim waits_for_dependents(@plan.steps, @undo_lineup)

pub fn CrewForecast.new(plan: Plan, crew: Crew) -> CrewForecast {
  CrewForecast { plan, crew, undo_lineup: undo_lineup(plan) }
}

// ## The work

pub fn CrewForecast.work_timetable(self, now: Moment) -> Timetable {
  Timetable(work_lineup(@plan), @plan.steps.map(step => work_left(step, now)), @crew, now)
}

// What's left of the window if the work ends at `finish`, and all of it is then reversed.
pub fn CrewForecast.margin(self, closes: Deadline, finish: Moment) -> Duration {
  closes - timetable.duration(@undo_lineup, @plan.steps.map(whole_undo), @crew) - finish
}

fn work_lineup(plan: Plan) -> Lineup {
  claim result.waits_for == plan.need_positions()
  claim terminates
  claim never panics

  Lineup.forward(plan.need_positions(), plan.steps.map(step => step.work_time))
}

fn work_left(step: Step, now: Moment) -> timetable.Task {
  match step.status {
    :waiting | :failed => timetable.to_do(step.work_duration())
    :running(attempt) => timetable.under_way_since(attempt.since, step.work_duration(), now)
    :finished | :undoing(_) | :undone => :nothing
  }
}

// ## Backing out

// How long it takes to reverse every started step, and the one at `starting`.
pub fn CrewForecast.time_to_reverse(self, starting: Size?) -> Duration {
  require if starting is some(at) { at < @plan.steps.size } else { true }
  claim result.micros() == timetable.length(@undo_lineup, undos(@plan.steps, starting), @crew)
  claim terminates
  claim never panics

  var tasks = @plan.steps.map(undo_if_started)
  if starting is some(at) { tasks[at] = whole_undo(@plan.steps[at]) }
  timetable.duration(@undo_lineup, tasks, @crew)
}

pub fn CrewForecast.reversal_timetable(self, now: Moment) -> Timetable {
  Timetable(@undo_lineup, @plan.steps.map(step => undo_left(step, now)), @crew, now)
}

// The positions of the steps to reverse, in the order that a crew is given them.
pub fn CrewForecast.reversal_order(self) -> List<Size> {
  // **Reversal.** It lists every started step, and nothing else, once.
  claim every at, step in @plan.steps { result.has(at) == (step.status is not :waiting) }
  claim every at in result { at < @plan.steps.size }

  // No step comes before one that depends on it, directly or not.
  claim every j in 0..result.size {
    every i in 0..j {
      result[i] != result[j]
        and not depends_on(@plan.steps, @plan.steps[result[j]], @plan.steps[result[i]].name)
    }
  }

  proof dependents_go_first(@plan, @undo_lineup)
  @undo_lineup.order.filter(at => @plan.steps[at].has_started())
}

// A running step stops at once, and holds nobody.
fn undo_left(step: Step, now: Moment) -> timetable.Task {
  match step.status {
    :running(_) | :finished | :failed => whole_undo(step)
    :undoing(attempt) => timetable.under_way_since(attempt.since, step.undo_duration(), now)
    :waiting | :undone => :nothing
  }
}

fn whole_undo(step: Step) -> timetable.Task { timetable.to_do(step.undo_duration()) }

fn undo_if_started(step: Step) -> timetable.Task {
  if step.has_started() { whole_undo(step) } else { :nothing }
}

fn undo_lineup(plan: Plan) -> Lineup {
  claim waits_for_dependents(plan.steps, result)
  claim terminates
  claim never panics

  Lineup.backward(plan.need_positions(), plan.steps.map(step => step.undo_time))
}

// ## Terms for the claims

spec fn undos(steps: [Step], starting: Size?) -> [timetable.Task] {
  tasks = steps.map(undo_if_started)
  at = starting else return tasks
  if at < steps.size { tasks.with_item_at(at, whole_undo(steps[at])) } else { tasks }
}

spec fn waits_for_dependents(steps: [Step], lineup: Lineup) -> Bool {
  lineup.waits_for.size == steps.size and every i in 0..steps.size {
    every j in 0..steps.size {
      lineup.waits_for[i].has(j) == steps[j].needs.has(steps[i].name)
    }
  }
}
