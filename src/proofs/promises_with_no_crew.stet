// Proves that with no crew, a team which turns back in time is done in time. The server runs none
// of this.
import ../forecast { Forecast }
import ../job { is_free_to_undo, Job }
import ../no_crew { reversal_finish, undo_micros_left }
import ../plan { Plan, Step }
import ../values { Note }

// The time to turn back is the last at which the reversal is projected to end within the window.
pub proof fn turning_back_in_time(job: Job, now: Moment) {
  require job.abandoned is none

  claim (now <= Forecast(job.plan, none).turn_back_by(job.closes))
    == (reversal_finish(job.plan, now) <= job.closes)
}

// Plays a team that abandons the job at `start`, unless it's abandoned already, and then always
// works on the top step of the reversal plan that isn't undone. Returns when they're done.
pub fn back_out(edit job: Job, user: Str, reason: Note, start: Moment) -> Moment {
  // From any state at all, none of their commands is refused, and everything gets undone.
  claim terminates
  claim never panics
  claim succeeds
  claim every step in job.plan.steps { step.status is :waiting | :undone }

  // If the estimates hold, they're done by the projected finish. So if they turned back by the time
  // on the screen, the window is still open.
  claim succeeds and result <= reversal_finish(old job.plan, start)
  claim if old job.abandoned is none
      and start <= Forecast(old job.plan, none).turn_back_by(old job.closes) {
    succeeds and result <= old job.closes
  }

  spec promised = reversal_finish(job.plan, start)
  if job.abandoned is none {
    proof turning_back_in_time(job, start)
    job.apply(user, start, :abandon(reason))
  }

  var now = start
  while top_step(job.plan) is some(step) {
    invariant reversal_finish(job.plan, now) <= promised
    decreases job.plan.steps.sum(moves_left)

    if step.status is :undoing(attempt) { now = max(now, attempt.since + step.undo_duration()) }

    report(edit job, step, user, reason, now)
  }

  now
}

fn top_step(plan: Plan) -> Step? {
  claim match result {
    some(top) => is_next(plan, top)
    none => every step in plan.steps { step.status is :waiting | :undone }
  }

  plan.reversal().first_where(step => step.status is not :undone)
}

// Sends the next command about a step.
fn report(edit job: Job, step: Step, user: Str, reason: Note, now: Moment) {
  proved require job.abandoned is not none and is_next(job.plan, step)
  claim succeeds and job.abandoned is not none
  claim job.plan.steps.sum(moves_left) < (old job.plan.steps).sum(moves_left)
  claim undo_micros_left(job.plan.steps, now) <= undo_micros_left(old job.plan.steps, now)

  spec before = job.plan.steps
  spec at = before.find_where(other => other.name == step.name) else 0
  prove before[at] == step
  job.apply(user, now, match step.status {
    :running(_) => :report_failure(step.name, reason)
    :undoing(_) => :finish_undo(step.name)
    else => :begin_undo(step.name)
  })

  prove job.plan.steps
    == before.with_item_at(at, Step { ..step, status: job.plan.steps[at].status })
}

spec fn is_next(plan: Plan, step: Step) -> Bool {
  plan.steps.has(step) and step.is_in_place() and is_free_to_undo(plan.steps, step.name)
}

spec fn moves_left(step: Step) -> Int {
  match step.status {
    :running(_) => 3
    :finished | :failed => 2
    :undoing(_) => 1
    :waiting | :undone => 0
  }
}
