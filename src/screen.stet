// Writes what clients are shown.
import time
import ./job { Job }
import ./plan { Step }
import ./values { Name, Note }

// Everything about a job, from a JOB line to an END line.
pub fn screen(name: Name, job: Job) -> Text {
  var text = "JOB {name} lead={job.lead} closes={local(job, job.closes)}\n"
  for step in job.plan.steps {
    text.add("STEP {step.name} {progress(job, step)} {definition(step)}\n")
  }

  text + "END\n"
}

fn progress(job: Job, step: Step) -> Text {
  match step.status {
    :waiting => if job.plan.prerequisites_finished(step) { "ready" } else { "waiting" }
    :running(attempt) => "running by={attempt.by} since={local(job, attempt.since)}"
    :finished => "finished"
    :failed => "failed"
  }
}

fn definition(step: Step) -> Text {
  times = "takes={length(step.work_time)} undo={length(step.undo_time)}"
  "{times}{name_list("after", step.needs)}{remark(step.title)}"
}

fn name_list(label: Str, names: [Name]) -> Text {
  if names.is_empty() { "" } else { " {label}={names.join(",")}" }
}

// Free text comes last on its line, so it can't pass for a field.
fn remark(note: Note?) -> Text {
  if note is some(text) { " -- {text}" } else { "" }
}

// Writes a number of seconds as a client would, as in 1h30m.
fn length(seconds: Int) -> Text {
  require seconds >= 0

  if seconds == 0 { return "0s" }
  var text = ""
  for (count, unit) in [(seconds / 3_600, "h"), (seconds / 60 % 60, "m"), (seconds % 60, "s")] {
    if count > 0 { text.add("{count}{unit}") }
  }

  text
}

expect [0, 59, 60, 5_400, 90_001].map(length) == ["0s", "59s", "1m", "1h30m", "25h1s"]

fn local(job: Job, moment: Moment) -> Text {
  time.Timestamp.of(moment).format_with_offset(job.utc_offset)
}
