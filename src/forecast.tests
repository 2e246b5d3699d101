// Plays random nights on a Job, and on a slow, plain model that shares no code with it.
import sim
import ./helpers { minute }
import ./job { Action, Job }
import ./state { clocks_at, State }
import ./values { Name }

const window = 90  // The model counts in minutes from the start of the night.
const names: List<Name> = ["a", "b", "c", "d", "e"]

type Stage = fresh | running | finished | failed | undoing | undone

data Task { needs: List<Name>, work: Int, undo: Int, stage: Stage = :fresh, due: Int = 0 }

type Model {
  tasks: Map<Name, Task> = Map(),
  listed: List<Name> = [],  // The order of the STEP lines.
  overridden_at: Map<Name, Int> = Map(),
  crew: Int? = none,
  now: Int = 0,
}

fn Model.task(self, name: Name) -> Task { @tasks.get(name) else panic("no such task") }

fn Model.is_in(self, name: Name, stages: [Stage]) -> Bool {
  @tasks.get(name) is some(task) and stages.has(task.stage)
}

fn Model.depends_on(self, name: Name, other: Name) -> Bool {
  @task(name).needs.any(need => need == other or @depends_on(need, other))
}

fn Model.end_of(self, name: Name) -> Int {
  task = @task(name)
  match task.stage {
    :finished | :undoing | :undone => @now
    :running => max(@now, task.due)
    :fresh | :failed => (task.needs.map(need => @end_of(need)).max() else @now) + task.work
  }
}

fn Model.started(self) -> List<Name> { @tasks.keys().filter(name => not @is_in(name, [:fresh])) }

fn Model.undo_total(self) -> Int { @started().sum(name => @task(name).undo) }

fn Model.waits_for(self, name: Name, other: Name, is_undo: Bool) -> Bool {
  if is_undo { @depends_on(other, name) } else { @depends_on(name, other) }
}

fn Model.takes(self, name: Name, is_undo: Bool) -> Int {
  if is_undo { @task(name).undo } else { @task(name).work }
}

fn Model.chain(self, name: Name, is_undo: Bool) -> Int {
  followers = @listed.filter(other => @waits_for(other, name, is_undo))
  @takes(name, is_undo) + (followers.map(other => @chain(other, is_undo)).max() else 0)
}

// When each step or undo is due, and when they've all ended.
fn Model.share_out(self, crew: Int, is_undo: Bool) -> (Map<Name, Int>, Int) {
  var ends = Map<Name, Int>(), due = Map<Name, Int>()
  for name, task in @tasks {
    if task.stage == if is_undo { :undoing } else { :running } { ends[name] = max(@now, task.due) }
  }

  var people = copy (ends.values() + List.filled(crew, @now)).sorted().last_items(crew)
  others = if is_undo {
    @listed.reversed().filter(name => @is_in(name, [:running, :finished, :failed]))
  } else {
    @listed.filter(name => @is_in(name, [:fresh, :failed]))
  }

  for name in others.sorted_by(it => -@chain(it, is_undo)) {
    awaited = ends.keys().filter(other => @waits_for(name, other, is_undo))
    due[name] = max(people[0], awaited.map(other => ends[other]).max() else @now)
    ends[name] = due[name] + @takes(name, is_undo)
    people[0] = ends[name]
    people.sort()
  }

  (due, ends.values().max() else @now)
}

fn Model.time_to_back_out(self) -> Int {
  if @crew is some(crew) { @share_out(crew, is_undo: true).1 - @now } else { @undo_total() }
}

fn Model.is_ready(self, name: Name) -> Bool {
  @is_in(name, [:fresh, :failed]) and @task(name).needs.all(need => @is_in(need, [:finished]))
}

// Each of these makes its change, and returns whether it was allowed. If not, the model is dropped.

fn Model.add(edit self, step: Step, before: [Name]) -> Bool {
  if @tasks.has(step.name) or not step.needs.all(need => @tasks.has(need)) { return false }
  time_before = @time_to_back_out()
  for name in before {
    if not @is_in(name, [:fresh, :failed]) { return false }
    if step.needs.any(need => need == name or @depends_on(need, name)) { return false }
    @tasks[name] = Task { ..@task(name), needs: @task(name).needs + [step.name] }
  }

  @tasks[step.name] = Task {
    needs: step.needs,
    work: step.work_time / 60,
    undo: step.undo_time / 60,
  }

  later = @listed.filter(name => @depends_on(name, step.name))
  @listed = @listed.filter(name => not later.has(name)) + [step.name] + later
  if @time_to_back_out() > time_before { @overridden_at.clear() }
  true
}

fn Model.start(edit self, name: Name) -> Bool {
  if not @is_ready(name) { return false }
  @tasks[name] = Task { ..@task(name), stage: :running, due: @now + @task(name).work }
  is_overridden = @overridden_at.swap_remove(name) is some(at) and @now - at <= 15
  if not is_overridden { @overridden_at.clear() }
  is_overridden
    or @tasks.all(
      (_, task) => task.stage is not :running or task.due + @time_to_back_out() <= window
    )
}

fn Model.stop(edit self, name: Name, stage: Stage) -> Bool {
  if not @is_in(name, [:running]) { return false }
  @tasks[name] = Task { ..@task(name), stage }
  true
}

// No step may be left running or finished that depends on this one, however indirectly.
fn Model.take_back_finish(edit self, name: Name) -> Bool {
  @tasks[name] = Task { ..@task(name), stage: :failed }
  not @listed.any(other => @depends_on(other, name) and @is_in(other, [:running, :finished]))
}

fn Model.apply(edit self, user: Str, action: Action) -> Bool {
  match action {
    :add(step, before) => @add(step, before)
    :start(name) => @start(name)
    :finish(name) => @stop(name, :finished)
    :report_failure(name, _) if @is_in(name, [:finished]) => @take_back_finish(name)
    :report_failure(name, _) => @stop(name, :failed)
    :override(name, _) => {
      @overridden_at[name] = @now
      user == "lea" and @is_ready(name)
    }
    :set_crew(size) => {
      @crew = size
      user == "lea"
    }
    else => panic("random_action makes no other action")
  }
}

fn random_name() -> Name { names[Sim.below(names.size)] }

fn random_action(has_crew: Bool) -> Action {
  if has_crew and Sim.below(10) == 0 { return :set_crew(1 + Sim.below(3)) }
  name = random_name()
  match Sim.below(10) {
    0..=2 => {
      needs = names.filter(_ => Sim.below(4) == 0)
      step = Step { name, needs, work_time: 300 * Sim.below(7), undo_time: 300 * Sim.below(4) }
      :add(step, names.filter(_ => Sim.below(6) == 0))
    }
    3..=5 => :start(name)
    6..=7 => :finish(name)
    8 => :report_failure(name, "oops")
    else => :override(name, "agreed")
  }
}

fn check_timetables(night: Job, crew: Crew, model: Model) {
  now = minute(model.now)
  forecast = CrewForecast(night.plan, crew)
  work = forecast.work_timetable(now)
  for (is_undo, found) in [(false, work), (true, forecast.reversal_timetable(now))] {
    (due, finish) = model.share_out(crew, is_undo)
    expect found.due == model.listed.map(name => due.get(name).map(minute))
    expect found.finish == minute(finish)
  }

  started = model.listed.reversed().filter(name => not model.is_in(name, [:fresh]))
  expect forecast.reversal_order().map(at => night.plan.steps[at].name)
    == started.sorted_by(name => -model.chain(name, is_undo: true))

  var complete = Model { ..model, crew }
  for name in model.listed {
    complete.tasks[name] = Task { ..model.task(name), stage: :finished }
  }

  expect work.finish + forecast.margin(night.closes, work.finish)
    == minute(window - complete.time_to_back_out())
}

// Plays a night on both, and expects them to agree after every action.
fn play_night(has_crew: Bool = false) -> (Job, Model) {
  var state = State(), model = Model {}
  state.open_job("acme", Job("lea", minute(window), 0, minute(0)))
  for _ in 0..(1 + Sim.below(150)) {
    if Sim.below(6) == 0 { model.now += 5 }
    (user, action) = (["lea", "ann"][Sim.below(2)], random_action(has_crew))
    var draft = copy model, was_accepted = true
    state.act("acme", user, clocks_at(minute(model.now)), action) catch _ { was_accepted = false }
    night = state.job("acme")
    expect was_accepted == draft.apply(user, action)
    if was_accepted { model = draft }
    expect night.overrides.keys().sorted() == model.overridden_at.keys().sorted()

    last_end = model.tasks.keys().map(name => model.end_of(name)).max() else model.now
    expect no_crew.work_finish(night.plan, minute(model.now)) == minute(last_end)
    expect night.forecast().turn_back_by(night.closes) == minute(window - model.time_to_back_out())
    if night.crew is some(crew) { check_timetables(night, crew, model) }
  }

  (state.job("acme"), model)
}

test "a job agrees with the model, and its reversal respects indirect dependencies too" {
  simulate(() => {
    (night, model) = play_night()
    order = night.plan.reversal().map(step => step.name)
    expect order.sorted() == model.started().sorted()
    for at, name in order {
      expect not order[at + 1..].any(later => model.depends_on(later, name))
    }
  })
}

test "a team that turns back at the last safe moment is done just as the window closes" {
  simulate(() => {
    var night = play_night().0
    var now = night.forecast().turn_back_by(night.closes)
    night.apply("ann", now, :abandon("time is up"))
    for step in night.plan.reversal() {
      expect night.forecast().reversal_finish(now) == night.closes
      if step.status is :running(_) {
        night.apply("ann", now, :report_failure(step.name, "stopped"))
      }

      night.apply("ann", now, :begin_undo(step.name))
      now += Duration.from_seconds(step.undo_time)
      night.apply("ann", now, :finish_undo(step.name))
    }

    expect now == night.closes
    expect night.plan.steps.all(step => step.status is :waiting | :undone)
  })
}

test "however often undos fail, each step keeps its place, counts in full and holds up its needs" {
  simulate(() => {
    (played, model) = play_night()
    var night = played, now = minute(model.now)
    night.apply("ann", now, :abandon("enough"))
    order = night.plan.reversal().map(step => step.name)
    for name in order.filter(it => model.is_in(it, [:running])) {
      night.apply("ann", now, :finish(name))
    }

    for at, name in order {
      for _ in 0..Sim.below(3) {
        night.apply("ann", now, :begin_undo(name))
        now += 5m * Sim.below(5)
        night.apply("bo", now, :report_failure(name, "crashed"))

        expect night.plan.reversal().map(step => step.name) == order
        left = order[at..].sum(it => model.task(it).undo)
        expect night.forecast().reversal_finish(now) == now + 1m * left
        expect night.apply("ann", now, :finish_undo(name)) fails :not_undoing
        for need in order.filter(it => model.depends_on(name, it)) {
          expect night.apply("ann", now, :begin_undo(need)) fails :still_needed
        }
      }

      night.apply("ann", now, :begin_undo(name))
      night.apply("ann", now, :finish_undo(name))
    }
  })
}

test "a crew's timetables agree with the model, through the work and a disorderly reversal" {
  simulate(() => {
    (played, modeled) = play_night(has_crew: true)
    var night = played, model = modeled
    night.apply("ann", minute(model.now), :abandon("enough"))
    for _ in 0..40 {
      if Sim.below(6) == 0 { model.now += 5 }
      name = random_name()
      (action, stage) = sim.one_of([
        (Action.begin_undo(name), Stage.undoing),
        (:finish_undo(name), :undone),
        (:report_failure(name, "oops"), :failed),
      ])

      night.apply("ann", minute(model.now), action) catch _ { continue }
      model.tasks[name] = Task { ..model.task(name), stage, due: model.now + model.task(name).undo }
      check_timetables(night, 1 + Sim.below(3), model)
    }
  })
}
