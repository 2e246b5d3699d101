// One night's job.
import time
import server/store
import ./refusal { Refusal }

pub type Job {
  pub readonly lead: Text,
  pub readonly closes: Moment,           // The end of the maintenance window.
  pub readonly utc_offset: time.Offset,  // Times are shown as a clock with this offset has them.
}

pub Job is store.Row

pub fn Job.new(lead: Str, closes: Moment, utc_offset: time.Offset, now: Moment) -> Job {
  if closes <= now { fail Refusal.bad_window }
  Job { lead, closes, utc_offset }
}
