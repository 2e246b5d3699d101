// One night's job.
import time
import server/store
import ./forecast { Forecast }
import ./plan { Attempt, carries_on, depends_on, Plan, Status, Step }
import ./refusal { Refusal }
import ./values { Crew, Deadline, Estimate, Name, Note }
import ./with_crew

// Who overrode the rule on backing out, or abandoned the job, and why.
pub data Decision { by: Text, at: Moment, reason: Note }

// Something that a person does to a job.
pub type Action =
  | add(step: Step, before: List<Name>)
  | estimate(step: Name, work_time: Estimate, undo_time: Estimate)
  | start(step: Name)
  | finish(step: Name)
  | report_failure(step: Name, reason: Note)
  | override(step: Name, reason: Note)
  | abandon(reason: Note)
  | begin_undo(step: Name)
  | finish_undo(step: Name)
  | set_crew(size: Crew)

pub type Job {
  pub readonly lead: Text,
  pub readonly closes: Deadline,         // The end of the maintenance window.
  pub readonly utc_offset: time.Offset,  // Times are shown as a clock with this offset has them.
  pub readonly plan: Plan = Plan(),
  // The unused overrides, by step. One that has run out stays here, so only `State.approval` can
  // say which are in force. An override is given for how things stand, so they're all dropped if a
  // step starts without one, or if a new step brings the time to turn back forward.
  pub readonly overrides: Map<Name, Decision> = Map(),
  pub readonly abandoned: Decision? = none,
  pub readonly crew: Crew? = none,
}
  claim every _, given in @overrides { given.by == @lead }
  // Steps are undone only after the job is abandoned.
  claim if @abandoned is none {
    every step in @plan.steps { step.status is not :undoing(_) | :undone }
  }

pub Job is store.Row

pub fn Job.new(lead: Str, closes: Moment, utc_offset: time.Offset, now: Moment) -> Job {
  if closes <= now { fail Refusal.bad_window }
  Job { lead, closes: Deadline.of(closes) else fail Refusal.bad_window, utc_offset }
}

pub fn Job.forecast(self) -> Forecast { Forecast(@plan, @crew) }

// `is_approved` says that the step which is starting has an override in force. overrides.stet
// decides that, and the store's rules prove that it's only said of one from the last 15 minutes.
pub fn Job.apply(edit self, user: Str, now: Moment, action: Action, is_approved: Bool = false) {
  // **Every action.** One that's accepted does what it says, and one that's refused does nothing.
  claim if succeeds { reflects(self, user, now, action) } else { identical(self, old self) }

  // A job that refused everything would keep all the other rules.
  claim if must_accept(old self, user, action, is_approved) { succeeds }

  // **Starting.** Unless it's approved, a step starts only if all the running work can reach its
  // planned end, with time left to reverse everything that has started.
  claim if succeeds and action is :start(_) {
    leaves_time_to_back_out(@plan.steps, undo_micros(@plan, @crew), @closes, now) or is_approved
  }

  // A start that the rules allow is never refused, and it marks the step as running.
  claim every at, step in old @plan.steps {
    spec started =
      (old @plan.steps)[..at] + [running(step, user, now)] + (old @plan.steps)[at + 1..]
    if action == :start(step.name) {
      if succeeds {
        @plan.steps == started
      } else {
        old @abandoned is not none or not is_ready(old @plan.steps, step) or every next: Plan {
          if next.steps == started {
            not leaves_time_to_back_out(started, undo_micros(next, @crew), @closes, now)
          }
        }
      }
    }
  }

  // No other action sets a step running.
  claim if action is not :start(_) {
    every step in @plan.steps {
      if step.status is :running(_) {
        any was in old @plan.steps { was.name == step.name and was.status == step.status }
      }
    }
  }

  // **Overrides.** Only the lead's own action makes one, and a start uses it up.
  claim every name, given in @overrides {
    (old @overrides).get(name) == given
      or (user == @lead and given.at == now and action == :override(name, given.reason))
  }

  claim if succeeds and action is :start(name) { not @overrides.has(name) }

  // No override outlasts a start that had none of its own in force.
  claim if succeeds and action is :start(_) and not is_approved { @overrides.is_empty() }

  // Nor does one outlast a new step that brings the time to turn back forward.
  claim if action is :add(_, _) and takes_longer_to_reverse(self, old self) {
    @overrides.is_empty()
  }

  // Nothing else takes an override away, except abandoning the job.
  claim every name, _ in old @overrides {
    @overrides.has(name)
      or action == :start(name)
      or (action is :start(_) and not is_approved)
      or (action is :add(_, _) and takes_longer_to_reverse(self, old self))
      or action is :abandon(_)
  }

  // While an override stands, there's never more to reverse than the lead has seen or approved.
  claim if not @overrides.is_empty() and takes_longer_to_reverse(self, old self) {
    (action is :estimate(_, _, _) | :set_crew(_) and user == @lead)
      or (action is :start(_) and is_approved)
  }

  // **The plan.** Nobody gets around the override by changing it. Every step stays in it, with its
  // prerequisites.
  claim every was in old @plan.steps {
    any step in @plan.steps { carries_on(was, step) }
  }

  // A step's times change only to those that the lead gives.
  claim every was in old @plan.steps {
    every step in @plan.steps {
      if step.name == was.name and not has_times(step, was.work_time, was.undo_time) {
        user == @lead and action == :estimate(step.name, step.work_time, step.undo_time)
      }
    }
  }

  // Its status changes only by a report that fits.
  claim every was in old @plan.steps {
    every step in @plan.steps {
      if step.name == was.name and step.status != was.status { may_move(was, action, step.status) }
    }
  }

  // It keeps its title, and gains a prerequisite only if a new step is put before it by name.
  claim every was in old @plan.steps {
    every step in @plan.steps {
      if step.name == was.name {
        step.title == was.title and (step.needs == was.needs or is_put_before(action, was, step))
      }
    }
  }

  // Only `add` makes a new step, and that one hasn't started.
  claim every step in @plan.steps {
    (old @plan.steps).any(was => was.name == step.name)
      or (action is :add(added, _) and step == added and step.status is :waiting)
  }

  // **Failures.** None moves the time to turn back, even one that takes back a finish.
  claim if action is :report_failure(_, _) {
    undo_micros(@plan, @crew) == undo_micros(old @plan, old @crew)
  }

  // Once the job is abandoned, a finish can't be taken back.
  claim if action is :report_failure(name, _) and has_status(old @plan.steps, name, :finished) {
    old @abandoned is none or fails
  }

  // **Abandoning.** It's final, no step starts after it, and no other action does it.
  claim if old @abandoned is some(decision) {
    @abandoned == decision and (fails or action is not :start(_))
  }

  claim if action is not :abandon(_) { @abandoned == old @abandoned }

  // Nothing is taken from under a started step that hasn't been undone.
  claim if succeeds and action is :begin_undo(name) { is_free_to_undo(old @plan.steps, name) }

  // **The window, the lead and the crew.** The first two never change, and only the lead's own
  // action changes the crew.
  claim @closes == old @closes and @lead == old @lead
  claim @crew == old @crew or (user == @lead and action is :set_crew(_))

  @check_phase(action)
  match action {
    :add(step, before) => @add(step, before)
    :estimate(name, work_time, undo_time) => {
      @check_lead(user)  // Anyone else could get around the override by lowering an estimate.
      @plan.estimate(name, work_time, undo_time)
    }
    :start(name) => @start(user, now, name, is_approved)
    :finish(name) => @plan.finish(name)
    :report_failure(name, _) => @plan.report_failure(name)
    :override(name, reason) => @override(user, now, name, reason)
    :abandon(reason) => @abandon(Decision { by: user, at: now, reason })
    :begin_undo(name) => @plan.begin_undo(name, Attempt { by: user, since: now })
    :finish_undo(name) => @plan.finish_undo(name)
    :set_crew(size) => {
      @check_lead(user)
      @crew = size
    }
  }

  prove if action is :finish(_) | :report_failure(_, _) | :begin_undo(_) | :finish_undo(_) {
    undo_micros(@plan, @crew) == undo_micros(old @plan, old @crew)
  } by {
    with_crew.same_work_to_reverse(old @plan, @plan, @crew)
  }
}

pub fn Job.abandon(edit self, take decision: Decision) {
  @abandoned = decision
  @overrides.clear()
}

// An abandon whose reason begins with a step's name may have been meant for just that step. If the
// job is abandoned already, it's left to `apply` to say so.
pub fn Job.check_not_meant_for_a_step(self, first_word: Str) {
  if @abandoned is none and @plan.steps.any(step => step.name == first_word) {
    fail Refusal.names_a_step
  }
}

fn Job.check_lead(self, user: Str) {
  if user != @lead { fail Refusal.not_lead }
}

fn Job.check_phase(self, action: Action) {
  match action {
    :add(_, _) | :start(_) | :override(_, _) | :abandon(_) => if @abandoned is not none {
      fail Refusal.abandoned
    }
    :begin_undo(_) | :finish_undo(_) => if @abandoned is none { fail Refusal.not_abandoned }
    // A step that was running when the job was abandoned still has to be reported, and an undo can
    // fail. But a finish then stands.
    :report_failure(name, _) => if @abandoned is not none and @plan.has_finished(name) {
      fail Refusal.not_running
    }
    :finish(_) | :estimate(_, _, _) | :set_crew(_) => {}
  }
}

fn Job.add(edit self, take step: Step, before: [Name]) {
  time_before = @forecast().time_to_reverse()
  @plan.add(step, before)
  if @forecast().time_to_reverse() > time_before { @overrides.clear() }
}

fn Job.start(edit self, user: Str, now: Moment, name: Name, is_approved: Bool) {
  at = @plan.check_can_start(name)
  if not is_approved and not @is_in_time(now, at) { fail Refusal.needs_override }
  @plan.start(name, Attempt { by: user, since: now })
  if is_approved { _ = @overrides.swap_remove(name) } else { @overrides.clear() }
}

fn Job.is_in_time(self, now: Moment, at: Size) -> Bool {
  proved require at < @plan.steps.size and @plan.steps[at].status is :waiting | :failed
  claim every next: Plan {
    if is_started_at(@plan.steps, next.steps, at, now) {
      result == leaves_time_to_back_out(next.steps, undo_micros(next, @crew), @closes, now)
    }
  } by {
    with_crew.one_more_to_reverse(@plan, next, @crew, at)
  }

  @forecast().start_by(@closes, at) is some(latest) and now <= latest
}

fn Job.override(edit self, user: Str, now: Moment, name: Name, reason: Note) {
  @check_lead(user)
  _ = @plan.check_can_start(name)
  @overrides[name] = Decision { by: user, at: now, reason }
}

// ## Terms for the claims

spec fn running(step: Step, user: Text, now: Moment) -> Step {
  Step { ..step, status: :running(Attempt { by: user, since: now }) }
}

spec fn is_started_at(steps: [Step], next: [Step], at: Int, now: Moment) -> Bool {
  0 <= at < steps.size
    and at < next.size
    and next[at].status is :running(attempt)
    and attempt.since == now
    and next == steps.with_item_at(at, Step { ..steps[at], status: next[at].status })
}

spec fn has_times(step: Step, work_time: Int, undo_time: Int) -> Bool {
  step.work_time == work_time and step.undo_time == undo_time
}

spec fn is_put_before(action: Action, was: Step, step: Step) -> Bool {
  action is :add(added, before) and before.has(was.name) and step.needs == was.needs + [added.name]
}

// Whether this action may take a step from the status that it had to this one.
spec fn may_move(was: Step, action: Action, status: Status) -> Bool {
  match status {
    :waiting => false
    :running(_) => was.status is :waiting | :failed and action == :start(was.name)
    :finished => was.status is :running(_) and action == :finish(was.name)
    :failed => was.status is :running(_) | :finished | :undoing(_)
      and action is :report_failure(name, _)
      and name == was.name
    :undoing(_) => was.status is :finished | :failed and action == :begin_undo(was.name)
    :undone => was.status is :undoing(_) and action == :finish_undo(was.name)
  }
}

// Whether the job is as this action asks.
spec fn reflects(job: Job, user: Text, now: Moment, action: Action) -> Bool {
  steps = job.plan.steps
  match action {
    :add(added, before) => steps.has(added) and every step in steps {
      if before.has(step.name) { step.needs.has(added.name) }
    }
    :estimate(name, work_time, undo_time) =>
      steps.any(step => step.name == name and has_times(step, work_time, undo_time))
    :start(name) => has_status(steps, name, :running(Attempt { by: user, since: now }))
    :finish(name) => has_status(steps, name, :finished)
    :report_failure(name, _) => has_status(steps, name, :failed)
    :override(name, reason) => job.overrides.get(name) == Decision { by: user, at: now, reason }
    :abandon(reason) => job.abandoned == Decision { by: user, at: now, reason }
    :begin_undo(name) => has_status(steps, name, :undoing(Attempt { by: user, since: now }))
    :finish_undo(name) => has_status(steps, name, :undone)
    :set_crew(size) => job.crew == size
  }
}

spec fn has_status(steps: [Step], name: Name, status: Status) -> Bool {
  steps.any(step => step.name == name and step.status == status)
}

// Actions that are never refused, however little of the window is left.
spec fn must_accept(job: Job, user: Text, action: Action, is_approved: Bool) -> Bool {
  steps = job.plan.steps
  match action {
    :estimate(name, _, _) => user == job.lead and steps.any(step => step.name == name)
    :finish(name) => steps.any(step => step.name == name and step.status is :running(_))
    :report_failure(name, _) => steps.any(
      step => step.name == name and step.status is :running(_) | :undoing(_)
    ) or can_take_back(job, name)
    :override(name, _) => user == job.lead and can_start(job, name)
    :start(name) => is_approved and can_start(job, name)
    :abandon(_) => job.abandoned is none
    :begin_undo(name) => job.abandoned is not none
      and steps.any(step => step.name == name and step.status is :finished | :failed)
      and is_free_to_undo(steps, name)
    :finish_undo(name) => steps.any(step => step.name == name and step.status is :undoing(_))
    :set_crew(_) => user == job.lead
    :add(_, _) => false
  }
}

pub spec fn can_start(job: Job, name: Name) -> Bool {
  job.abandoned is none
    and job.plan.steps.any(step => step.name == name and is_ready(job.plan.steps, step))
}

pub spec fn can_take_back(job: Job, name: Name) -> Bool {
  steps = job.plan.steps
  job.abandoned is none and has_status(steps, name, :finished) and every other in steps {
    if other.needs.has(name) { other.status is :waiting | :failed }
  }
}

pub spec fn is_free_to_undo(steps: [Step], name: Name) -> Bool {
  every other in steps {
    if depends_on(steps, other, name) { other.status is :waiting | :undone }
  }
}

// The proofs about a job need only the answer, and not how it's worked out.
spec fn undo_micros(plan: Plan, crew: Crew?) -> Int {
  opaque

  Forecast(plan, crew).time_to_reverse().micros()
}

spec fn takes_longer_to_reverse(job: Job, was: Job) -> Bool {
  undo_micros(job.plan, job.crew) > undo_micros(was.plan, was.crew)
}

spec fn is_ready(steps: [Step], step: Step) -> Bool {
  step.status is :waiting | :failed and every other in steps {
    if step.needs.has(other.name) { other.status is :finished }
  }
}

pub spec fn Job.has_time_to_back_out(self, now: Moment) -> Bool {
  leaves_time_to_back_out(@plan.steps, undo_micros(@plan, @crew), @closes, now)
}

spec fn leaves_time_to_back_out(
  steps: [Step],
  micros_to_reverse: Int,
  closes: Moment,
  now: Moment,
) -> Bool {
  last_chance = closes.micros() - micros_to_reverse
  now.micros() <= last_chance and every step in steps {
    if step.status is :running(attempt) {
      attempt.since.micros() + 1s.micros() * step.work_time <= last_chance
    }
  }
}
