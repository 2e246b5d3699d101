// A job's steps, and the order that their prerequisites put them in. Nothing here knows about the
// window or about who may do what.
part proofs/plan

import bytes { Bytes }
import ./no_crew { undo_seconds }
import ./refusal { Refusal }
import ./values { Estimate, Name, Note }

// These keep a job small enough to save and to send whole at every change.
pub const max_steps = 500
const max_needs = 50

// Who is working on a step, and since when.
pub data Attempt { by: Text, since: Moment }

pub type Status = waiting | running(Attempt) | finished | failed | undoing(Attempt) | undone

pub data Step {
  name: Name,
  title: Note? = none,
  needs: List<Name> = [],  // Its prerequisites.
  work_time: Estimate,
  undo_time: Estimate,
  status: Status = :waiting,
}

pub fn Step.work_duration(self) -> Duration { Duration.from_seconds(@work_time) }

pub fn Step.undo_duration(self) -> Duration { Duration.from_seconds(@undo_time) }

pub fn Step.planned_end(self, attempt: Attempt) -> Moment { attempt.since + @work_duration() }

pub fn Step.has_started(self) -> Bool { @status is not :waiting }

// Whether any of the step's work may be on the customer's systems.
pub fn Step.is_in_place(self) -> Bool { @status is not :waiting | :undone }

// A step that has failed may be tried again.
pub fn Step.is_to_do(self) -> Bool { @status is :waiting | :failed }

pub type Plan { pub readonly steps: List<Step> = [] } where steps.size <= max_steps
  // Names are unique, and no step needs itself or a later one. So there are no cycles.
  claim every j in 0..@steps.size {
    not @steps[j].needs.has(@steps[j].name) and every i in 0..j {
      @steps[i].name != @steps[j].name and not @steps[i].needs.has(@steps[j].name)
    }
  }
  // Every prerequisite is in the plan.
  claim every step in @steps {
    every need in step.needs {
      any other in @steps { other.name == need }
    }
  }
  // **Prerequisites.** If a step is running or has finished, all of its prerequisites have
  // finished.
  claim every step in @steps {
    every other in @steps {
      if step.status is :running(_) | :finished and step.needs.has(other.name) {
        other.status is :finished
      }
    }
  }
  // No step leaves the plan or loses a prerequisite, and one that has started is never forgotten.
  claim every method {
    every was in old @steps {
      any kept in @steps { carries_on(was, kept) }
    }
  }

pub spec fn carries_on(was: Step, kept: Step) -> Bool {
  kept.name == was.name
    and (was.status is :waiting or kept.status is not :waiting)
    and every need in was.needs { kept.needs.has(need) }
}

pub Plan is Bytes

pub fn Plan.new() -> Plan { Plan {} }

fn Plan.has(self, name: Name) -> Bool { @steps.any(step => step.name == name) }

fn Plan.position(self, name: Name) -> Size {
  @steps.find_where(step => step.name == name) else fail Refusal.no_such_step
}

// For each step, the positions of its prerequisites.
pub fn Plan.need_positions(self) -> List<List<Size>> {
  claim result.size == @steps.size
  claim every at in 0..@steps.size { locates_needs(@steps, at, result[at]) }
  claim terminates
  claim never panics

  var positions = Map<Name, Size>(), found = List<List<Size>>()
  for at, step in @steps {
    invariant every name, place in positions { place < at and @steps[place].name == name }
    invariant found.size == at and every i in 0..at { locates_needs(@steps, i, found[i]) }
    invariant positions.size <= at and every i in 0..at { positions.has(@steps[i].name) }

    found.push(step.needs.map(need => {
      positions.get(need) else panic("a plan lists a step after its prerequisites")
    }))

    positions[step.name] = at
  }

  found
}

pub spec fn locates_needs(steps: [Step], at: Int, positions: [Size]) -> Bool {
  0 <= at < steps.size and positions.size == steps[at].needs.size and every i in 0..positions.size {
    positions[i] < at and steps[positions[i]].name == steps[at].needs[i]
  }
}

// ## Changing the plan

// Adds a step, and makes it a prerequisite of the steps named in `before`. Those, and all that
// follows from them, move to after it.
pub fn Plan.add(edit self, take step: Step, before: [Name] = []) {
  require step.status is :waiting
  claim undo_seconds(@steps) == undo_seconds(old @steps)

  if @has(step.name) { fail Refusal.step_exists }
  if not step.needs.all(need => @has(need)) or not before.all(name => @has(name)) {
    fail Refusal.no_such_step
  }

  if @steps.any(other => before.has(other.name) and not other.is_to_do()) {
    fail Refusal.already_started
  }

  following = @with_dependents(before)
  if step.needs.any(need => following.has(need)) { fail Refusal.cycle }
  earlier = @steps.filter(other => not following.has(other.name))
  later = @steps.filter(other => following.has(other.name)).map(other => {
    if before.has(other.name) { Step { ..other, needs: other.needs + [step.name] } } else { other }
  })

  prove undo_seconds(later) == undo_seconds(@steps.filter(other => following.has(other.name)))
  prove undo_seconds(earlier) + undo_seconds(later) == undo_seconds(@steps)
  steps = earlier + [step] + later
  prove every was in @steps {
    any kept in steps { carries_on(was, kept) }
  }

  check_size(steps)
  @steps = steps
}

fn check_size(steps: [Step]) {
  if steps.size > max_steps or steps.any(step => step.needs.size > max_needs) {
    fail Refusal.plan_full
  }
}

// The steps with these names, and those that depend on them, however indirectly.
fn Plan.with_dependents(self, names: [Name]) -> Set<Name> {
  claim every step in @steps {
    if names.has(step.name) or step.needs.any(need => result.has(need)) { result.has(step.name) }
  }

  var found = Set<Name>()
  for step in @steps {
    if names.has(step.name) or step.needs.any(need => found.has(need)) { found.add(step.name) }
  }

  found
}

pub fn Plan.estimate(edit self, name: Name, work_time: Estimate, undo_time: Estimate) {
  at = @position(name)
  @steps[at].work_time = work_time
  @steps[at].undo_time = undo_time
}

// ## Doing the work

pub fn Plan.prerequisites_finished(self, step: Step) -> Bool {
  step.needs.all(need => @steps.any(other => other.status is :finished and other.name == need))
}

// Returns the step's position, or fails if the plan doesn't let it start.
pub fn Plan.check_can_start(self, name: Name) -> Size {
  at = @position(name)
  if not @steps[at].is_to_do() { fail Refusal.already_started }
  if not @prerequisites_finished(@steps[at]) { fail Refusal.not_ready }
  at
}

pub fn Plan.start(edit self, name: Name, take attempt: Attempt) {
  at = @check_can_start(name)
  @steps[at].status = :running(attempt)
}

pub fn Plan.finish(edit self, name: Name) {
  at = @position(name)
  if @steps[at].status is not :running(_) { fail Refusal.not_running }
  @steps[at].status = :finished
}

pub fn Plan.has_finished(self, name: Name) -> Bool {
  @steps.any(step => step.name == name and step.status is :finished)
}

// Fails a step that's running, has finished or is being undone. Each leaves an unknown part of the
// work in place, so the step has to be reversed in full.
pub fn Plan.report_failure(edit self, name: Name) {
  at = @position(name)
  match @steps[at].status {
    :running(_) | :undoing(_) => {}
    :finished => if @is_relied_on(name) { fail Refusal.relied_on }
    :waiting | :failed | :undone => fail Refusal.not_running
  }

  @steps[at].status = :failed
}

fn Plan.is_relied_on(self, name: Name) -> Bool {
  @steps.any(other => other.status is :running(_) | :finished and other.needs.has(name))
}

// ## Backing out

// For claims: whether a chain of prerequisites leads from `step` to the one with this name, through
// any steps at all. A plan has no cycles, so no chain has more links than the plan has steps.
pub spec fn depends_on(steps: [Step], step: Step, name: Name) -> Bool {
  is_linked(steps, step, name, steps.size)
}

spec fn is_linked(steps: [Step], step: Step, name: Name, max_links: Int) -> Bool {
  decreases max_links

  if max_links <= 0 { return false }
  step.needs.has(name) or any link in steps {
    link.needs.has(name) and is_linked(steps, step, link.name, max_links - 1)
  }
}

// The steps to reverse, in order.
pub fn Plan.reversal(self) -> List<Step> {
  // **Reversal.** It lists every started step, and nothing else, once.
  claim every step in @steps { result.has(step) == (step.status is not :waiting) }
  claim every step in result { @steps.has(step) }

  // No step comes before one that depends on it, directly or not.
  claim every j in 0..result.size {
    every i in 0..j {
      result[i].name != result[j].name and not depends_on(@steps, result[j], result[i].name)
    }
  }

  proof dependents_come_later(self, @steps.size)
  @steps.filter(step => step.has_started()).reversed()
}

// The steps that a step in place depends on, however indirectly. The link may be a step that never
// started, since a new one can be put before one that has failed.
pub fn Plan.still_needed(self) -> Set<Name> {
  claim every name: Name {
    result.has(name) == any step in @steps {
      step.status is not :waiting | :undone and depends_on(@steps, step, name)
    }
  }

  var needed = Set<Name>()
  for at, step in reverse @steps {
    invariant every i in at..@steps.size { passes_on_needs(@steps[i], needed) }
    invariant every name in needed {
      any other in @steps {
        other.is_in_place() and is_linked(@steps, other, name, @steps.size - at)
      }
    }

    proof more_links_do_no_harm(@steps, @steps.size - at - 1)
    if step.is_in_place() or needed.has(step.name) { needed.extend(step.needs) }
  }

  proof covers_every_chain(@steps, needed, @steps.size)
  needed
}

pub fn Plan.begin_undo(edit self, name: Name, take attempt: Attempt) {
  // Nothing is taken from under a started step that hasn't been undone, however far above it is.
  claim if succeeds {
    every other in old @steps {
      if depends_on(old @steps, other, name) { other.status is :waiting | :undone }
    }
  }

  at = @position(name)
  match @steps[at].status {
    :finished | :failed => {}
    :running(_) => fail Refusal.still_running
    :waiting | :undoing(_) | :undone => fail Refusal.nothing_to_undo
  }

  if @still_needed().has(name) { fail Refusal.still_needed }
  @steps[at].status = :undoing(attempt)
}

pub fn Plan.finish_undo(edit self, name: Name) {
  at = @position(name)
  if @steps[at].status is not :undoing(_) { fail Refusal.not_undoing }
  @steps[at].status = :undone
}
