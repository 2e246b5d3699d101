// Proves that a step is still reversed if its undo fails or its finish is taken back, with a crew
// or without. The server runs none of this.
import ../job { can_take_back, is_free_to_undo, Job }
import ../plan { depends_on, Step }
import ../values { Crew, Name, Note }
import ../with_crew { CrewForecast }

// Plays someone who reports that the undo of the step at this position has failed.
pub fn fail_undo(edit job: Job, at: Size, user: Str, reason: Note, now: Moment) {
  require at < job.plan.steps.size and job.plan.steps[at].status is :undoing(_)
  spec failed = Step { ..(old job).plan.steps[at], status: :failed }

  // Anyone may, and no other step changes or moves.
  claim succeeds
  claim job.plan.steps == (old job.plan.steps).with_item_at(at, failed)

  // The step is still to be reversed, and nothing that it depends on can be undone yet.
  claim job.plan.reversal().has(failed)
  claim every step in job.plan.steps {
    if depends_on(job.plan.steps, failed, step.name) {
      not is_free_to_undo(job.plan.steps, step.name)
    }
  }

  name = job.plan.steps[at].name
  job.apply(user, now, :report_failure(name, reason))
}

// Plays someone who takes back the finish of the step at this position.
pub fn fail_finished(edit job: Job, at: Size, user: Str, reason: Note, now: Moment) {
  require at < job.plan.steps.size and job.plan.steps[at].status is :finished
  spec failed = Step { ..(old job).plan.steps[at], status: :failed }

  // Anyone may, unless the job is abandoned or a running or finished step needs this one. No other
  // step changes or moves, and nor does any override.
  claim succeeds == can_take_back(old job, failed.name)
  claim if succeeds {
    job.plan.steps == (old job.plan.steps).with_item_at(at, failed)
  }

  claim every name: Name { job.overrides.get(name) == (old job.overrides).get(name) }

  // The time to turn back stays, and the step is still to be reversed, with a crew or without.
  claim job.forecast().turn_back_by(job.closes) == (old job).forecast().turn_back_by(old job.closes)
  claim if succeeds {
    job.plan.reversal().has(failed)
      and every crew: Crew { CrewForecast(job.plan, crew).reversal_order().has(at) }
  }

  name = job.plan.steps[at].name
  job.apply(user, now, :report_failure(name, reason))
}
