// Writes what clients are shown.
import time
import ./forecast { Forecast }
import ./job { Decision, Job }
import ./plan { Attempt, Step }
import ./state { Approval, Entry, Now, State }
import ./values { Estimate, Name, Note }

// Everything about a job, from a JOB line to an END line.
pub fn screen(state: State, name: Name, now: Now) -> Text {
  job = state.job(name)
  crew = if job.crew is some(size) { " crew={size}" } else { "" }
  heading = "JOB {name} lead={job.lead} closes={local(job, job.closes)}{crew}\n"
  body = if job.abandoned is some(decision) {
    reversal_plan(job, decision, now.second())
  } else {
    work_plan(job, now.second()) + overrides(state, name, job, now)
  }

  last = if state.latest_entry(name) is some(entry) { "LAST {record(job, entry)}\n" } else { "" }
  "{heading}{body}{last}{status(name, job, now.second())}END\n"
}

fn work_plan(job: Job, now: Moment) -> Text {
  forecast = job.forecast()
  steps_due = forecast.steps_due(now)
  var text = ""
  for at, step in job.plan.steps {
    details = "{due(job, steps_due[at])}{definition(step)}"
    text.add("STEP {step.name} {work_progress(job, forecast, at)} {details}\n")
  }

  text
}

fn overrides(state: State, name: Name, job: Job, now: Now) -> Text {
  var text = ""
  for step, _ in job.overrides {
    Approval { given, until, .. } = state.approval(name, job, step, now) else continue
    text.add("OVERRIDE {step} by={given.by} until={local(job, until)}{remark(given.reason)}\n")
  }

  text
}

fn reversal_plan(job: Job, decision: Decision, now: Moment) -> Text {
  var text = "ABANDONED by={decision.by} at={local(job, decision.at)}{remark(decision.reason)}\n"
  still_needed = job.plan.still_needed()
  for (step, when) in job.forecast().steps_to_reverse(now) {
    details = "{due(job, when)}takes={length(step.undo_duration())}{remark(step.title)}"
    text.add("UNDO {step.name} {undo_progress(job, step, still_needed)} {details}\n")
  }

  text
}

// The one line of a screen that changes as time passes.
pub fn status(name: Name, job: Job, now: Moment) -> Text {
  outlook = if job.abandoned is none { work_outlook(job, now) } else { reversal_outlook(job, now) }
  "STATUS {name} {outlook}\n"
}

fn work_outlook(job: Job, now: Moment) -> Text {
  (steps, forecast) = (job.plan.steps, job.forecast())
  turning = turning_back(job, forecast, now)
  if not steps.is_empty() and steps.all(step => step.status is :finished) {
    return "finished now={local(job, now)} {turning}"
  }

  end = forecast.work_finish(now)
  "working now={local(job, now)} {finish(job, end)} {turning}{margin(job, forecast, end)}"
}

fn turning_back(job: Job, forecast: Forecast, now: Moment) -> Text {
  turn_back_by = forecast.turn_back_by(job.closes)
  back_out = if now <= turn_back_by { "safe" } else { "too_late" }
  "turn_back_by={local(job, turn_back_by)} back_out={back_out}"
}

fn margin(job: Job, forecast: Forecast, end: Moment) -> Text {
  left = forecast.margin(job.closes, end) else return ""
  " {if left >= 0s { "margin" } else { "short" }}={length(left.abs())}"
}

fn reversal_outlook(job: Job, now: Moment) -> Text {
  if not job.plan.steps.any(step => step.is_in_place()) { return "reversed now={local(job, now)}" }
  "reversing now={local(job, now)} {finish(job, job.forecast().reversal_finish(now))}"
}

fn finish(job: Job, end: Moment) -> Text {
  label = if end <= job.closes { "spare" } else { "late" }
  "finish={local(job, end)} {label}={length((job.closes - end).abs())}"
}

fn work_progress(job: Job, forecast: Forecast, at: Size) -> Text {
  step = job.plan.steps[at]
  if not step.is_to_do() or not job.plan.prerequisites_finished(step) { return progress(job, step) }
  "{if step.status is :failed { "failed" } else { "ready" }} {start_by(job, forecast, at)}"
}

fn progress(job: Job, step: Step) -> Text {
  match step.status {
    :waiting => "waiting"
    :running(attempt) => "running {worker(job, attempt)}"
    :finished => "finished"
    :failed => "failed"
    :undoing(attempt) => "undoing {worker(job, attempt)}"
    :undone => "undone"
  }
}

fn undo_progress(job: Job, step: Step, still_needed: Set<Name>) -> Text {
  if step.status is not :finished | :failed { return progress(job, step) }
  if still_needed.has(step.name) { "waiting" } else { "ready" }
}

fn worker(job: Job, attempt: Attempt) -> Text {
  "by={attempt.by} since={local(job, attempt.since)}"
}

fn start_by(job: Job, forecast: Forecast, at: Size) -> Text {
  latest = forecast.start_by(job.closes, at) else return "start_by=override"
  "start_by={local(job, latest)}"
}

fn due(job: Job, moment: Moment?) -> Text {
  if moment is some(at) { "due={local(job, at)} " } else { "" }
}

// A page of the record of who did what.
pub fn log(state: State, name: Name, after: Int) -> Text {
  job = state.job(name)
  state.log_page(name, after)
    .map(((number, entry)) => "LOG {number} {record(job, entry)}\n")
    .join("")
}

fn record(job: Job, entry: Entry) -> Text {
  what = match entry.action {
    :add(step, before) => "add {step.name} {definition(step, before)}"
    :estimate(step, work_time, undo_time) => "estimate {step} {times(work_time, undo_time)}"
    :start(step) => "start {step}"
    :finish(step) => "finish {step}"
    :report_failure(step, reason) => "fail {step}{remark(reason)}"
    :override(step, reason) => "override {step}{remark(reason)}"
    :abandon(reason) => "abandon{remark(reason)}"
    :begin_undo(step) => "undo {step}"
    :finish_undo(step) => "undone {step}"
    :set_crew(size) => "crew {size}"
  }

  "{local(job, entry.at)} {entry.by} {what}"
}

fn definition(step: Step, before: [Name] = []) -> Text {
  links = name_list("after", step.needs) + name_list("before", before)
  "{times(step.work_time, step.undo_time)}{links}{remark(step.title)}"
}

fn times(work_time: Estimate, undo_time: Estimate) -> Text {
  "takes={length(Duration.from_seconds(work_time))} undo={length(Duration.from_seconds(undo_time))}"
}

fn name_list(label: Str, names: [Name]) -> Text {
  if names.is_empty() { "" } else { " {label}={names.join(",")}" }
}

// Free text comes last on its line, so it can't pass for a field.
fn remark(note: Note?) -> Text {
  if note is some(text) { " -- {text}" } else { "" }
}

// Writes whole seconds as a client would, as in 1h30m.
fn length(duration: Duration) -> Text {
  require duration >= 0s

  seconds = duration.seconds()
  if seconds == 0 { return "0s" }
  var text = ""
  for (count, unit) in [(seconds / 3_600, "h"), (seconds / 60 % 60, "m"), (seconds % 60, "s")] {
    if count > 0 { text.add("{count}{unit}") }
  }

  text
}

expect [0s, 59s, 60s, 5_400s, 90_001s].map(length) == ["0s", "59s", "1m", "1h30m", "25h1s"]

fn local(job: Job, moment: Moment) -> Text {
  time.Timestamp.of(moment).format_with_offset(job.utc_offset)
}
