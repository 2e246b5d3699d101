// One night's job.
import time
import server/store
import ./plan { Attempt, Plan, Step }
import ./refusal { Refusal }
import ./values { Deadline, Name, Note }

// Something that a person does to a job.
pub type Action =
  | add(step: Step)
  | start(step: Name)
  | finish(step: Name)
  | report_failure(step: Name, reason: Note)

pub type Job {
  pub readonly lead: Text,
  pub readonly closes: Deadline,         // The end of the maintenance window.
  pub readonly utc_offset: time.Offset,  // Times are shown as a clock with this offset has them.
  pub readonly plan: Plan = Plan(),
}

pub Job is store.Row

pub fn Job.new(lead: Str, closes: Moment, utc_offset: time.Offset, now: Moment) -> Job {
  if closes <= now { fail Refusal.bad_window }
  Job { lead, closes: Deadline.of(closes) else fail Refusal.bad_window, utc_offset }
}

pub fn Job.apply(edit self, user: Str, now: Moment, action: Action) {
  match action {
    :add(step) => @plan.add(step)
    :start(name) => @plan.start(name, Attempt { by: user, since: now })
    :finish(name) => @plan.stop(name, has_worked: true)
    :report_failure(name, _) => @plan.stop(name, has_worked: false)
  }
}
