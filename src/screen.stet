// Writes what clients are shown.
import time
import ./job { Job }
import ./values { Name }

// Everything about a job, from a JOB line to an END line.
pub fn screen(name: Name, job: Job) -> Text {
  "JOB {name} lead={job.lead} closes={local(job, job.closes)}\nEND\n"
}

fn local(job: Job, moment: Moment) -> Text {
  time.Timestamp.of(moment).format_with_offset(job.utc_offset)
}
