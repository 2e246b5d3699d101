// Plays random nights to the end of their reversal, and takes each screen at its word.
import sim
import ./job { Action }
import ./no_crew
import ./state { clocks_at }
import ./with_crew { CrewForecast }

const names: List<Name> = ["a", "b", "c", "d"]

fn random_action(is_turning_back: Bool) -> Action {
  name = sim.one_of(names)
  (work_time, undo_time) = (300 * Sim.below(7), 300 * Sim.below(4))
  needs = names.filter(_ => Sim.below(4) == 0)
  before = names.filter(_ => Sim.below(6) == 0)
  match Sim.below(8) {
    0 => :estimate(name, work_time, undo_time)
    1 => :finish(name)
    2 => :report_failure(name, "oops")
    3..=5 => if is_turning_back { :begin_undo(name) } else { :start(name) }
    else => if is_turning_back {
      :finish_undo(name)
    } else {
      :add(Step { name, needs, work_time, undo_time }, before)
    }
  }
}

// Returns "OK", or the refusal that the action would get.
fn answer(job: Job, now: Moment, action: Action) -> Text {
  var draft = copy job
  draft.apply("ann", now, action) catch refusal { return refusal.name }
  "OK"
}

// The value of a line's field, such as "start_by".
fn field(line: Str, label: Str) -> Text? {
  line.words().filter_map(word => word.strip_prefix("{label}=")).first()
}

fn moment_in(line: Str, label: Str) -> Moment {
  time.parse(field(line, label) else "") else panic("no {label} in {line}")
}

fn lines_of(text: Str, kind: Str) -> List<Str> {
  text.lines().filter(line => line.starts_with("{kind} "))
}

fn name_in(line: Str) -> Name {
  Name.of(line.words().list()[1]) else panic("no name in {line}")
}

fn reversed_by(job: Job, now: Moment) -> Moment {
  crew = job.crew else return no_crew.reversal_finish(job.plan, now)
  CrewForecast(job.plan, crew).reversal_timetable(now).finish
}

fn check_work_screen(job: Job, text: Str, now: Moment) {
  expect lines_of(text, "STEP").map(name_in) == job.plan.steps.map(step => step.name)
  expect lines_of(text, "UNDO").is_empty()
  for line in lines_of(text, "STEP") {
    start = Action.start(name_in(line))
    match field(line, "start_by") {
      none => expect answer(job, now, start) is "not_ready" | "already_started"
      some("override") => expect answer(job, Moment.epoch() - 24h, start) == "needs_override"
      some(_) => {
        expect answer(job, moment_in(line, "start_by"), start) == "OK"
        expect answer(job, moment_in(line, "start_by") + 1s, start) == "needs_override"
      }
    }
  }

  [line] = lines_of(text, "STATUS") else panic("a screen has one status")
  expect reversed_by(job, moment_in(line, "turn_back_by")) == job.closes
  expect (field(line, "back_out") == "safe") == (reversed_by(job, now) <= job.closes)
  if line.contains(" working ") {
    expect moment_in(line, "finish") == match job.crew {
      some(crew) => CrewForecast(job.plan, crew).work_timetable(now).finish
      none => no_crew.work_finish(job.plan, now)
    }
  } else {
    expect job.plan.steps.size > 0 and job.plan.steps.all(step => step.status is :finished)
  }
}

fn check_reversal_screen(job: Job, text: Str, now: Moment) {
  expect lines_of(text, "UNDO").map(name_in) == match job.crew {
    none => job.plan.reversal().map(step => step.name)
    some(crew) => CrewForecast(job.plan, crew).reversal_order().map(at => job.plan.steps[at].name)
  }

  expect lines_of(text, "STEP").is_empty()
  for line in lines_of(text, "UNDO") {
    expect answer(job, now, :begin_undo(name_in(line))) == match line.words().list()[2] {
      "ready" => "OK"
      "waiting" => "still_needed"
      "running" => "still_running"
      else => "nothing_to_undo"
    }
  }

  [line] = lines_of(text, "STATUS") else panic("a screen has one status")
  expect line.contains(" reversed ")
    == lines_of(text, "UNDO").all(undo => undo.contains(" undone "))
  if not line.contains(" reversed ") { expect moment_in(line, "finish") == reversed_by(job, now) }
}

fn time_taken(line: Str) -> Duration {
  time.parse_duration(field(line, "takes") else "") else panic("no takes in {line}")
}

fn stage_in(line: Str) -> Str { line.words().list()[2] }

fn task_lines(text: Str) -> List<Str> { lines_of(text, "STEP") + lines_of(text, "UNDO") }

fn is_under_way(line: Str) -> Bool {
  stage_in(line) == if line.starts_with("STEP ") { "running" } else { "undoing" }
}

// When a line's step or undo has someone working on it, from now on.
fn busy_time(line: Str, now: Moment) -> (Moment, Moment) {
  if is_under_way(line) {
    return (now, max(now, moment_in(line, "since") + time_taken(line)))
  }

  if field(line, "due") is none { return (now, now) }
  (moment_in(line, "due"), moment_in(line, "due") + time_taken(line))
}

fn depends_on(job: Job, name: Name, other: Name) -> Bool {
  job.plan.steps.any(step => {
    step.name == name and step.needs.any(need => need == other or depends_on(job, need, other))
  })
}

fn check_due_times(job: Job, text: Str, now: Moment) {
  crew = job.crew else {
    expect not text.contains(" due=")
    return
  }

  lines = task_lines(text)
  for line in lines {
    is_left = not is_under_way(line) and stage_in(line) is not "finished" | "undone"
    expect line.contains(" due=") == is_left
    if not is_left { continue }
    start = moment_in(line, "due")
    expect start >= now
    var busy = 0
    for other in lines.filter(it => it != line) {
      (from, until) = busy_time(other, now)
      (later, earlier) = if job.abandoned is none { (line, other) } else { (other, line) }
      if depends_on(job, name_in(later), name_in(earlier)) { expect until <= start }

      // Something that takes no time can be done just before whatever else is due then.
      can_follow = time_taken(line) == 0s and from == start and not is_under_way(other)
      if from <= start < until and not can_follow { busy += 1 }
    }

    expect busy < crew
  }
}

test "what a screen says can be done is just what's accepted, and its times are the forecast's" {
  has_crew = each(false, true)
  simulate(() => {
    var state = State(), now = Moment.epoch()
    state.open_job("acme", Job("lea", now + 90m, 0, now))
    abandon_at = 20 + Sim.below(60)
    for turn in 0..(abandon_at + 40) {
      if Sim.below(6) == 0 { now += 5m }
      action = if turn == abandon_at {
        :abandon("enough")
      } else if has_crew and Sim.below(10) == 0 {
        :set_crew(1 + Sim.below(3))
      } else {
        random_action(turn > abandon_at)
      }

      state.act("acme", "lea", clocks_at(now), action) catch _ { continue }
      (job, text) = (state.job("acme"), screen(state, "acme", clocks_at(now)))
      check_due_times(job, text, now)
      if turn < abandon_at {
        check_work_screen(job, text, now)
      } else {
        check_reversal_screen(job, text, now)
      }
    }
  })
}

// A job with a crew and eight steps, some way through a night on which nobody followed the
// timetable. It's the epoch by then, and the window closes a day later.
fn untidy_night() -> State {
  var state = State(), added = List<Name>(), now = Moment.epoch() - 40m
  state.open_job("acme", Job("lea", Moment.epoch() + 24h, 0, now))
  state.act("acme", "lea", clocks_at(now), :set_crew(1 + Sim.below(4)))
  for n in 0..8 {
    needs = added.filter(_ => Sim.below(5) == 0)
    step = Step {
      name: "s{n}",
      needs,
      work_time: 300 * Sim.below(5),
      undo_time: 300 * Sim.below(5),
    }

    state.act(
      "acme",
      "ann",
      clocks_at(now),
      :add(step, added.filter(_ => Sim.below(6) == 0)),
    ) catch _ {
      state.act("acme", "ann", clocks_at(now), :add(step, []))
    }

    added.push(step.name)
    for _ in 0..Sim.below(12) {
      name = sim.one_of(added)
      action = sim.one_of([Action.start(name), :finish(name), :report_failure(name, "oops")])
      state.act("acme", "ann", clocks_at(now), action) catch _ {}
    }

    now += 5m
  }

  state
}

// What a team that keeps to the timetable does next about this line, and the time to do it by.
fn next_move(line: Str, now: Moment) -> (Action, Moment)? {
  (name, is_undo) = (name_in(line), line.starts_with("UNDO "))
  (from, until) = busy_time(line, now)
  match stage_in(line) {
    "running" if is_undo => (:report_failure(name, "stopped"), now)
    "running" => (:finish(name), until)
    "undoing" => (:finish_undo(name), until)
    "ready" if is_undo => (:begin_undo(name), from)
    "ready" | "failed" if line.contains(" start_by=") => (:start(name), from)
    else => none
  }
}

// Plays a team that goes by the latest screen alone, makes the moves that fall together in any
// order, and ends some things early. A refusal fails the test. Returns when they're done.
fn keep_to_the_timetable(edit state: State, start: Moment) -> Moment {
  var now = start
  loop {
    text = screen(state, "acme", clocks_at(now))
    check_due_times(state.job("acme"), text, now)
    moves = task_lines(text).filter_map(line => next_move(line, now))
    soonest = moves.map(it => it.1).min() else return now
    endings = moves.filter(it => it.0 is :finish(_) | :finish_undo(_))
    ends_early = not endings.is_empty() and Sim.below(5) == 0
    choices = if ends_early { endings } else { moves.filter(it => it.1 == soonest) }
    now = if ends_early { min(now + 1m * Sim.below(20), soonest) } else { soonest }
    state.act("acme", "ann", clocks_at(now), sim.one_of(choices).0)
  }
}

fn status_line(state: State, now: Moment) -> Text { status("acme", state.job("acme"), now) }

test "a crew that turns back at the last moment, and keeps to its screens, is done in the window" {
  simulate(() => {
    var state = untidy_night()
    start = moment_in(status_line(state, Moment.epoch()), "turn_back_by")
    state.act("acme", "ann", clocks_at(start), :abandon("time is up"))
    end = keep_to_the_timetable(edit state, start)
    expect end <= state.job("acme").closes
    expect status_line(state, end).contains(" reversed ")
  })
}

test "a crew that keeps to its screens needs no override, even with a margin of nothing" {
  simulate(() => {
    played = untidy_night()
    shown = field(status_line(played, Moment.epoch()), "margin") else return
    spare = time.parse_duration(shown) else panic("not a margin: {shown}")

    // This is the same night, with a window that's shorter by the margin.
    var state = State()
    state.open_job("acme", Job("lea", played.job("acme").closes - spare, 0, Moment.epoch() - 1h))
    for (_, entry) in played.log_page("acme", 0) {
      if entry.action is :start(name) {
        state.act("acme", "lea", clocks_at(entry.at), :override(name, "ok"))
      }

      state.act("acme", entry.by, clocks_at(entry.at), entry.action)
    }

    expect field(status_line(state, Moment.epoch()), "margin") == "0s"
    expect state.job("acme").overrides.is_empty()
    end = keep_to_the_timetable(edit state, Moment.epoch())
    expect status_line(state, end).contains(" finished ")
  })
}
