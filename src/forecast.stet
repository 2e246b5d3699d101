// Works out when the job will finish, and how long the team can wait before it turns back.
part proofs/forecast, proofs/promises_with_crew

import ./lineup { Lineup }
import ./plan { Attempt, depends_on, holds_along_chains, Plan, Step }
import ./timetable { Timetable }
import ./values { Crew, Deadline, last_moment, max_estimate, Name }

// When the last step will end, if each starts as soon as its prerequisites allow and takes its
// estimate. A step that has overrun is taken to end now, and one that failed to be tried again.
pub fn projected_finish(plan: Plan, now: Moment) -> Moment {
  // **Projected finish.** The work can be done by then, and can't be done any sooner.
  claim any schedule: Map<Name, Moment> { is_done_by(plan.steps, schedule, now, result) }
  claim every schedule: Map<Name, Moment> {
    every other: Moment {
      if is_done_by(plan.steps, schedule, now, other) { result <= other }
    }
  }

  claim never panics

  var ends = Map<Name, Moment>(), finish = now
  for at, step in plan.steps {
    invariant ends.size <= at and is_done_by(plan.steps[..at], ends, now, finish)
    invariant every schedule: Map<Name, Moment> {
      every other: Moment {
        if is_done_by(plan.steps, schedule, now, other) {
          finish <= other
            and every name, end in ends { schedule.get(name) is some(theirs) and end <= theirs }
        }
      }
    }

    prove every need in step.needs { ends.has(need) }
    end = match step.status {
      :waiting | :failed => earliest_start(step, ends, now) + step.work_duration()
      :running(attempt) => max(now, planned_end(step, attempt))
      :finished | :undoing(_) | :undone => now
    }

    ends[step.name] = end
    finish = max(finish, end)
  }

  finish
}

fn planned_end(step: Step, attempt: Attempt) -> Moment { attempt.since + step.work_duration() }

fn earliest_start(step: Step, ends: Map<Name, Moment>, now: Moment) -> Moment {
  proved require every need in step.needs { ends.has(need) }
  claim result >= now and every need in step.needs { result >= ends[need] }
  claim result == now or any need in step.needs { result == ends[need] }

  var start = now
  for need in step.needs {
    start = max(start, ends.get(need) else panic("a plan lists a step after its prerequisites"))
  }

  start
}

// How long it takes to reverse every started step, one at a time. A step that's running or
// has failed counts in full, since nobody knows how far it got.
fn undo_total(plan: Plan) -> Duration {
  Duration.from_seconds(plan.steps.sum(step => if step.has_started() { step.undo_time } else { 0 }))
}

// How long it takes to reverse every started step.
pub fn time_to_reverse(plan: Plan, crew: Crew?) -> Duration {
  claim if crew is none { result.micros() == 1s.micros() * undo_seconds(plan.steps) }
  claim 0s <= result <= Duration.from_seconds(max_estimate) * plan.steps.size
  claim terminates
  claim never panics

  size = crew else return undo_total(plan)
  timetable.duration(undo_lineup(plan), plan.steps.map(undo_if_started), size)
}

// The last moment at which the team can abandon the job, and still be done as the window closes.
pub fn turn_back_by(plan: Plan, crew: Crew?, closes: Deadline) -> Moment {
  claim closes - result == time_to_reverse(plan, crew)

  closes - time_to_reverse(plan, crew)
}

// How a plan would be reversed. A screen makes one for all of its calls of `start_by`, since lining
// the steps up takes far longer than timetabling them.
pub type Pace = one_at_a_time | shared_out(crew: Crew, lineup: Lineup)

pub fn Pace.new(plan: Plan, crew: Crew?) -> Pace {
  if crew is some(size) { :shared_out(size, undo_lineup(plan)) } else { :one_at_a_time }
}

// The last moment at which a step can start and leave time to back out after it ends. Starting it
// brings the time to turn back forward, so there's none if that would cut a running step short.
pub fn start_by(plan: Plan, pace: Pace, closes: Deadline, at: Size) -> Moment? {
  step = plan.steps[at]
  limit = closes - time_to_reverse_with(plan, pace, at)
  cuts_another_short = plan.steps.any(other => {
    other.status is :running(attempt) and planned_end(other, attempt) > limit
  })

  if cuts_another_short { none } else { limit - step.work_duration() }
}

// As `time_to_reverse`, with the step at this position counted as started.
fn time_to_reverse_with(plan: Plan, pace: Pace, at: Size) -> Duration {
  require at < plan.steps.size
  require if pace is :shared_out(_, lineup) { lineup.order.size == plan.steps.size } else { true }
  claim terminates
  claim never panics
  claim result.micros() == match pace {
    :one_at_a_time => 1s.micros()
      * undo_seconds(plan.steps.with_item_at(at, Step { ..plan.steps[at], status: :finished }))
    :shared_out(crew, lineup) => timetable.length(
      lineup,
      plan.steps.map(undo_if_started).with_item_at(at, whole_undo(plan.steps[at])),
      crew,
    )
  }

  step = plan.steps[at]
  match pace {
    :one_at_a_time => undo_total(plan) + if step.has_started() { 0s } else { step.undo_duration() }
    :shared_out(crew, lineup) => {
      var undos = plan.steps.map(undo_if_started)
      undos[at] = whole_undo(step)
      timetable.duration(lineup, undos, crew)
    }
  }
}

// When the reversal will end, if what's left of it is done one step at a time.
pub fn reversal_finish(plan: Plan, now: Moment) -> Moment {
  claim result.micros() == min(now.micros() + undo_micros_left(plan.steps, now), last_moment)

  var finish = now
  for step in plan.steps {
    undo_time = step.undo_duration()
    finish += match step.status {
      :running(_) | :finished | :failed => undo_time
      :undoing(attempt) => max(attempt.since + undo_time - now, 0s)
      :waiting | :undone => 0s
    }
  }

  finish
}

// ## With a crew

pub fn work_timetable(plan: Plan, crew: Crew, now: Moment) -> Timetable {
  Timetable(work_lineup(plan), plan.steps.map(step => work_left(step, now)), crew, now)
}

fn work_lineup(plan: Plan) -> Lineup {
  claim result.waits_for == plan.need_positions()
  claim terminates
  claim never panics

  Lineup.forward(plan.need_positions(), plan.steps.map(step => step.work_time))
}

fn work_left(step: Step, now: Moment) -> timetable.Task {
  match step.status {
    :waiting | :failed => timetable.to_do(step.work_duration())
    :running(attempt) => timetable.under_way_since(attempt.since, step.work_duration(), now)
    :finished | :undoing(_) | :undone => :nothing
  }
}

pub fn reversal_timetable(plan: Plan, crew: Crew, now: Moment) -> Timetable {
  Timetable(undo_lineup(plan), plan.steps.map(step => undo_left(step, now)), crew, now)
}

// A running step stops at once, and holds nobody.
fn undo_left(step: Step, now: Moment) -> timetable.Task {
  match step.status {
    :running(_) | :finished | :failed => whole_undo(step)
    :undoing(attempt) => timetable.under_way_since(attempt.since, step.undo_duration(), now)
    :waiting | :undone => :nothing
  }
}

// What's left of the window if the work ends at `finish`, and all of it is then reversed.
pub fn margin(plan: Plan, crew: Crew, closes: Deadline, finish: Moment) -> Duration {
  closes - timetable.duration(undo_lineup(plan), plan.steps.map(whole_undo), crew) - finish
}

fn whole_undo(step: Step) -> timetable.Task { timetable.to_do(step.undo_duration()) }

fn undo_if_started(step: Step) -> timetable.Task {
  if step.has_started() { whole_undo(step) } else { :nothing }
}

fn undo_lineup(plan: Plan) -> Lineup {
  claim waits_for_dependents(plan.steps, result)
  claim terminates
  claim never panics

  Lineup.backward(plan.need_positions(), plan.steps.map(step => step.undo_time))
}

// The positions of the steps to reverse, in the order that a crew is given them.
pub fn reversal_order(plan: Plan) -> List<Size> {
  // **Reversal.** It lists every started step, and nothing else, once.
  claim every at, step in plan.steps { result.has(at) == (step.status is not :waiting) }
  claim every at in result { at < plan.steps.size }

  // No step comes before one that depends on it, directly or not.
  claim every j in 0..result.size {
    every i in 0..j {
      result[i] != result[j]
        and not depends_on(plan.steps, plan.steps[result[j]], plan.steps[result[i]].name)
    }
  }

  lineup = undo_lineup(plan)
  proof dependents_go_first(plan, lineup)
  lineup.order.filter(at => plan.steps[at].has_started())
}

// ## Terms for the claims

// Whether `ends`, which says when each step ends, is a possible way to finish the work by `finish`.
spec fn is_done_by(steps: [Step], ends: Map<Name, Moment>, now: Moment, finish: Moment) -> Bool {
  now <= finish and every step in steps {
    ends.get(step.name) is some(end) and now <= end <= finish and may_end_at(step, end, ends, now)
  }
}

spec fn may_end_at(step: Step, end: Moment, ends: Map<Name, Moment>, now: Moment) -> Bool {
  takes = step.work_time * 1s
  match step.status {
    :waiting | :failed => now + takes <= end
      and every need in step.needs { ends.get(need) is some(ready) and ready + takes <= end }
    :running(attempt) => attempt.since + takes <= end
    :finished | :undoing(_) | :undone => true
  }
}

// What's left of the reversal. An undo that has overrun is taken to end now.
pub spec fn undo_micros_left(steps: [Step], now: Moment) -> Int {
  steps.sum(step => match step.status {
    :waiting | :undone => 0
    :running(_) | :finished | :failed => 1s.micros() * step.undo_time
    :undoing(attempt) =>
      max(attempt.since.micros() + 1s.micros() * step.undo_time - now.micros(), 0)
  })
}

// The undo times of all the steps that anyone has ever started.
pub spec fn undo_seconds(steps: [Step]) -> Int {
  steps.sum(step => if step.status is :waiting { 0 } else { step.undo_time })
}

spec fn waits_for_dependents(steps: [Step], lineup: Lineup) -> Bool {
  lineup.waits_for.size == steps.size and every i in 0..steps.size {
    every j in 0..steps.size {
      lineup.waits_for[i].has(j) == steps[j].needs.has(steps[i].name)
    }
  }
}
