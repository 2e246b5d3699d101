// Plays random nights to the end of their reversal, and takes each screen at its word.
import sim
import ./job { Action }

const names: List<Name> = ["a", "b", "c", "d"]

fn random_action(is_turning_back: Bool) -> Action {
  name = sim.one_of(names)
  (work_time, undo_time) = (300 * Sim.below(7), 300 * Sim.below(4))
  needs = names.filter(_ => Sim.below(4) == 0)
  before = names.filter(_ => Sim.below(6) == 0)
  match Sim.below(8) {
    0 => :estimate(name, work_time, undo_time)
    1 => :finish(name)
    2 => :report_failure(name, "oops")
    3..=5 => if is_turning_back { :begin_undo(name) } else { :start(name) }
    else => if is_turning_back {
      :finish_undo(name)
    } else {
      :add(Step { name, needs, work_time, undo_time }, before)
    }
  }
}

// Returns "OK", or the refusal that the action would get.
fn answer(job: Job, now: Moment, action: Action) -> Text {
  var draft = copy job
  draft.apply("ann", now, action) catch refusal { return refusal.name }
  "OK"
}

// The value of a line's field, such as "start_by".
fn field(line: Str, label: Str) -> Text? {
  line.words().filter_map(word => word.strip_prefix("{label}=")).first()
}

fn moment_in(line: Str, label: Str) -> Moment {
  time.parse(field(line, label) else "") else panic("no {label} in {line}")
}

fn lines_of(text: Str, kind: Str) -> List<Str> {
  text.lines().filter(line => line.starts_with("{kind} "))
}

fn name_in(line: Str) -> Name {
  Name.of(line.words().list()[1]) else panic("no name in {line}")
}

fn check_work_screen(job: Job, text: Str, now: Moment) {
  expect lines_of(text, "STEP").map(name_in) == job.plan.steps.map(step => step.name)
  expect lines_of(text, "UNDO").is_empty()
  for line in lines_of(text, "STEP") {
    start = Action.start(name_in(line))
    match field(line, "start_by") {
      none => expect answer(job, now, start) is "not_ready" | "already_started"
      some("override") => expect answer(job, Moment.epoch() - 24h, start) == "needs_override"
      some(_) => {
        expect answer(job, moment_in(line, "start_by"), start) == "OK"
        expect answer(job, moment_in(line, "start_by") + 1s, start) == "needs_override"
      }
    }
  }

  [line] = lines_of(text, "STATUS") else panic("a screen has one status")
  expect forecast.reversal_finish(job.plan, moment_in(line, "turn_back_by")) == job.closes
  expect (field(line, "back_out") == "safe")
    == (forecast.reversal_finish(job.plan, now) <= job.closes)
  if line.contains(" working ") {
    expect moment_in(line, "finish") == forecast.projected_finish(job.plan, now)
  } else {
    expect job.plan.steps.size > 0 and job.plan.steps.all(step => step.status is :finished)
  }
}

fn check_reversal_screen(job: Job, text: Str, now: Moment) {
  expect lines_of(text, "UNDO").map(name_in) == job.plan.reversal().map(step => step.name)
  expect lines_of(text, "STEP").is_empty()
  for line in lines_of(text, "UNDO") {
    expect answer(job, now, :begin_undo(name_in(line))) == match line.words().list()[2] {
      "ready" => "OK"
      "waiting" => "still_needed"
      "running" => "still_running"
      else => "nothing_to_undo"
    }
  }

  [line] = lines_of(text, "STATUS") else panic("a screen has one status")
  expect line.contains(" reversed ")
    == lines_of(text, "UNDO").all(undo => undo.contains(" undone "))
  if not line.contains(" reversed ") {
    expect moment_in(line, "finish") == forecast.reversal_finish(job.plan, now)
  }
}

test "what a screen says can be done is just what's accepted, and its times are the forecast's" {
  simulate(() => {
    var state = State(), now = Moment.epoch()
    state.open_job("acme", Job("lea", now + 90m, 0, now))
    abandon_at = 20 + Sim.below(60)
    for turn in 0..(abandon_at + 40) {
      if Sim.below(6) == 0 { now += 5m }
      action = if turn == abandon_at {
        :abandon("enough")
      } else {
        random_action(turn > abandon_at)
      }

      state.act("acme", "lea", now, action) catch _ { continue }
      (job, text) = (state.job("acme"), screen(state, "acme", now))
      if turn < abandon_at {
        check_work_screen(job, text, now)
      } else {
        check_reversal_screen(job, text, now)
      }
    }
  })
}
