// One night's job.
import time
import server/store
import ./plan { Plan, Step }
import ./refusal { Refusal }

// Something that a person does to a job.
pub type Action = add(step: Step)

pub type Job {
  pub readonly lead: Text,
  pub readonly closes: Moment,           // The end of the maintenance window.
  pub readonly utc_offset: time.Offset,  // Times are shown as a clock with this offset has them.
  pub readonly plan: Plan = Plan(),
}

pub Job is store.Row

pub fn Job.new(lead: Str, closes: Moment, utc_offset: time.Offset, now: Moment) -> Job {
  if closes <= now { fail Refusal.bad_window }
  Job { lead, closes, utc_offset }
}

pub fn Job.apply(edit self, action: Action) {
  match action {
    :add(step) => @plan.add(step)
  }
}
