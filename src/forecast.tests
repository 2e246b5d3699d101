// Plays random nights on a Job, and on a slow, plain model that shares no code with it.
import sim
import ./job { Action, Job }

const window = 90  // The model counts in minutes from the start of the night.
const names: List<Name> = ["a", "b", "c", "d", "e"]

type Stage = fresh | running | finished | failed

data Task { needs: List<Name>, work: Int, undo: Int, stage: Stage = :fresh, due: Int = 0 }

type Model { tasks: Map<Name, Task> = Map(), overridden_at: Map<Name, Int> = Map(), now: Int = 0 }

fn Model.task(self, name: Name) -> Task { @tasks.get(name) else panic("no such task") }

fn Model.is_in(self, name: Name, stages: [Stage]) -> Bool {
  @tasks.get(name) is some(task) and stages.has(task.stage)
}

fn Model.depends_on(self, name: Name, other: Name) -> Bool {
  @task(name).needs.any(need => need == other or @depends_on(need, other))
}

fn Model.end_of(self, name: Name) -> Int {
  task = @task(name)
  match task.stage {
    :finished => @now
    :running => max(@now, task.due)
    :fresh | :failed => (task.needs.map(need => @end_of(need)).max() else @now) + task.work
  }
}

fn Model.started(self) -> List<Name> { @tasks.keys().filter(name => not @is_in(name, [:fresh])) }

fn Model.undo_total(self) -> Int { @started().sum(name => @task(name).undo) }

fn Model.is_ready(self, name: Name) -> Bool {
  @is_in(name, [:fresh, :failed]) and @task(name).needs.all(need => @is_in(need, [:finished]))
}

// Each of these makes its change, and returns whether it was allowed. If not, the model is dropped.

fn Model.add(edit self, step: Step, before: [Name]) -> Bool {
  if @tasks.has(step.name) or not step.needs.all(need => @tasks.has(need)) { return false }
  for name in before {
    if not @is_in(name, [:fresh, :failed]) { return false }
    if step.needs.any(need => need == name or @depends_on(need, name)) { return false }
    @tasks[name] = Task { ..@task(name), needs: @task(name).needs + [step.name] }
  }

  @tasks[step.name] = Task {
    needs: step.needs,
    work: step.work_time / 60,
    undo: step.undo_time / 60,
  }

  true
}

fn Model.start(edit self, name: Name) -> Bool {
  if not @is_ready(name) { return false }
  @tasks[name] = Task { ..@task(name), stage: :running, due: @now + @task(name).work }
  is_overridden = @overridden_at.swap_remove(name) is some(at) and @now - at <= 15
  if not is_overridden { @overridden_at.clear() }
  is_overridden
    or @tasks.all((_, task) => task.stage is not :running or task.due + @undo_total() <= window)
}

fn Model.stop(edit self, name: Name, stage: Stage) -> Bool {
  if not @is_in(name, [:running]) { return false }
  @tasks[name] = Task { ..@task(name), stage }
  true
}

fn Model.apply(edit self, user: Str, action: Action) -> Bool {
  match action {
    :add(step, before) => @add(step, before)
    :start(name) => @start(name)
    :finish(name) => @stop(name, :finished)
    :report_failure(name, _) => @stop(name, :failed)
    :override(name, _) => {
      @overridden_at[name] = @now
      user == "lea" and @is_ready(name)
    }
    else => panic("random_action makes no other action")
  }
}

fn minute(n: Int) -> Moment { Moment.from_seconds(60 * n) }

fn random_name() -> Name { names[Sim.below(names.size)] }

fn random_action() -> Action {
  name = random_name()
  match Sim.below(10) {
    0..=2 => {
      needs = names.filter(_ => Sim.below(4) == 0)
      step = Step { name, needs, work_time: 300 * Sim.below(7), undo_time: 300 * Sim.below(4) }
      :add(step, names.filter(_ => Sim.below(6) == 0))
    }
    3..=5 => :start(name)
    6..=7 => :finish(name)
    8 => :report_failure(name, "oops")
    else => :override(name, "agreed")
  }
}

// Plays a night on both, and expects them to agree after every action.
fn play_night() -> (Job, Model) {
  var night = Job("lea", minute(window), 0, minute(0)), model = Model {}
  for _ in 0..(1 + Sim.below(150)) {
    if Sim.below(6) == 0 { model.now += 5 }
    (user, action) = (["lea", "ann"][Sim.below(2)], random_action())
    var draft = copy model, was_accepted = true
    night.apply(user, minute(model.now), action) catch _ { was_accepted = false }
    expect was_accepted == draft.apply(user, action)
    if was_accepted { model = draft }
    expect night.overrides.keys().sorted() == model.overridden_at.keys().sorted()

    last_end = model.tasks.keys().map(name => model.end_of(name)).max() else model.now
    expect projected_finish(night.plan, minute(model.now)) == minute(last_end)
    expect turn_back_by(night.plan, night.crew, night.closes) == minute(window - model.undo_total())
  }

  (night, model)
}

test "a job agrees with the model, and its reversal respects indirect dependencies too" {
  simulate(() => {
    (night, model) = play_night()
    order = night.plan.reversal().map(step => step.name)
    expect order.sorted() == model.started().sorted()
    for at, name in order {
      expect not order[at + 1..].any(later => model.depends_on(later, name))
    }
  })
}

test "a team that turns back at the last safe moment is done just as the window closes" {
  simulate(() => {
    var night = play_night().0
    var now = turn_back_by(night.plan, night.crew, night.closes)
    night.apply("ann", now, :abandon("time is up"))
    for step in night.plan.reversal() {
      expect reversal_finish(night.plan, now) == night.closes
      if step.status is :running(_) {
        night.apply("ann", now, :report_failure(step.name, "stopped"))
      }

      night.apply("ann", now, :begin_undo(step.name))
      now += Duration.from_seconds(step.undo_time)
      night.apply("ann", now, :finish_undo(step.name))
    }

    expect now == night.closes
    expect night.plan.steps.all(step => step.status is :waiting | :undone)
  })
}

test "however often undos fail, each step keeps its place, counts in full and holds up its needs" {
  simulate(() => {
    (played, model) = play_night()
    var night = played, now = minute(model.now)
    night.apply("ann", now, :abandon("enough"))
    order = night.plan.reversal().map(step => step.name)
    for name in order.filter(it => model.is_in(it, [:running])) {
      night.apply("ann", now, :finish(name))
    }

    for at, name in order {
      for _ in 0..Sim.below(3) {
        night.apply("ann", now, :begin_undo(name))
        now += 5m * Sim.below(5)
        night.apply("bo", now, :report_failure(name, "crashed"))

        expect night.plan.reversal().map(step => step.name) == order
        left = order[at..].sum(it => model.task(it).undo)
        expect reversal_finish(night.plan, now) == now + 1m * left
        expect night.apply("ann", now, :finish_undo(name)) fails :not_undoing
        for need in order.filter(it => model.depends_on(name, it)) {
          expect night.apply("ann", now, :begin_undo(need)) fails :still_needed
        }
      }

      night.apply("ann", now, :begin_undo(name))
      night.apply("ann", now, :finish_undo(name))
    }
  })
}
