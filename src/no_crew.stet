// The forecasts for a job with no crew. They suppose endless people for the work, and one for
// backing out.
import ./plan { Plan, Step }
import ./values { last_moment, Name }

// When the last step will end, if each starts as soon as its prerequisites allow and takes its
// estimate. A step that has overrun is taken to end now, and one that failed to be tried again.
pub fn work_finish(plan: Plan, now: Moment) -> Moment {
  // **Projected finish.** The work can be done by then, and can't be done any sooner.
  claim any schedule: Map<Name, Moment> { is_done_by(plan.steps, schedule, now, result) }
  claim every schedule: Map<Name, Moment> {
    every other: Moment {
      if is_done_by(plan.steps, schedule, now, other) { result <= other }
    }
  }

  claim never panics

  var ends = Map<Name, Moment>(), finish = now
  for at, step in plan.steps {
    invariant ends.size <= at and is_done_by(plan.steps[..at], ends, now, finish)
    invariant every schedule: Map<Name, Moment> {
      every other: Moment {
        if is_done_by(plan.steps, schedule, now, other) {
          finish <= other
            and every name, end in ends { schedule.get(name) is some(theirs) and end <= theirs }
        }
      }
    }

    prove every need in step.needs { ends.has(need) }
    end = match step.status {
      :waiting | :failed => earliest_start(step, ends, now) + step.work_duration()
      :running(attempt) => max(now, step.planned_end(attempt))
      :finished | :undoing(_) | :undone => now
    }

    ends[step.name] = end
    finish = max(finish, end)
  }

  finish
}

fn earliest_start(step: Step, ends: Map<Name, Moment>, now: Moment) -> Moment {
  proved require every need in step.needs { ends.has(need) }
  claim result >= now and every need in step.needs { result >= ends[need] }
  claim result == now or any need in step.needs { result == ends[need] }

  var start = now
  for need in step.needs {
    start = max(start, ends.get(need) else panic("a plan lists a step after its prerequisites"))
  }

  start
}

// How long it takes to reverse every started step, and the one at `starting`. A step that's running
// or has failed counts in full, since nobody knows how far it got.
pub fn time_to_reverse(plan: Plan, starting: Size?) -> Duration {
  require if starting is some(at) { at < plan.steps.size } else { true }
  claim result.micros() == 1s.micros() * undo_seconds(once_started(plan.steps, starting))
  claim terminates
  claim never panics

  var seconds = plan.steps.sum(step => if step.has_started() { step.undo_time } else { 0 })
  if starting is some(at) and not plan.steps[at].has_started() {
    seconds += plan.steps[at].undo_time
  }

  Duration.from_seconds(seconds)
}

// When the reversal will end, if what's left of it is done one step at a time.
pub fn reversal_finish(plan: Plan, now: Moment) -> Moment {
  claim result.micros() == min(now.micros() + undo_micros_left(plan.steps, now), last_moment)

  var finish = now
  for step in plan.steps {
    undo_time = step.undo_duration()
    finish += match step.status {
      :running(_) | :finished | :failed => undo_time
      :undoing(attempt) => max(attempt.since + undo_time - now, 0s)
      :waiting | :undone => 0s
    }
  }

  finish
}

// ## Terms for the claims

// Whether `ends`, which says when each step ends, is a possible way to finish the work by `finish`.
spec fn is_done_by(steps: [Step], ends: Map<Name, Moment>, now: Moment, finish: Moment) -> Bool {
  now <= finish and every step in steps {
    ends.get(step.name) is some(end) and now <= end <= finish and may_end_at(step, end, ends, now)
  }
}

spec fn may_end_at(step: Step, end: Moment, ends: Map<Name, Moment>, now: Moment) -> Bool {
  takes = step.work_time * 1s
  match step.status {
    :waiting | :failed => now + takes <= end
      and every need in step.needs { ends.get(need) is some(ready) and ready + takes <= end }
    :running(attempt) => attempt.since + takes <= end
    :finished | :undoing(_) | :undone => true
  }
}

// What's left of the reversal. An undo that has overrun is taken to end now.
pub spec fn undo_micros_left(steps: [Step], now: Moment) -> Int {
  steps.sum(step => match step.status {
    :waiting | :undone => 0
    :running(_) | :finished | :failed => 1s.micros() * step.undo_time
    :undoing(attempt) =>
      max(attempt.since.micros() + 1s.micros() * step.undo_time - now.micros(), 0)
  })
}

// The undo times of all the steps that anyone has ever started.
pub spec fn undo_seconds(steps: [Step]) -> Int {
  steps.sum(step => if step.status is :waiting { 0 } else { step.undo_time })
}

pub spec fn once_started(steps: [Step], starting: Size?) -> [Step] {
  at = starting else return steps
  if at < steps.size {
    steps.with_item_at(at, Step { ..steps[at], status: :finished })
  } else {
    steps
  }
}
