// Works out when the job will finish, and how long the team can wait before it turns back. Only
// this module chooses between the answers in no_crew.stet and those in with_crew.stet.
import ./no_crew { once_started, undo_seconds }
import ./plan { Plan, Step }
import ./values { Crew, Deadline, max_estimate }
import ./with_crew { CrewForecast }

pub type Forecast { plan: read Plan, with_crew: CrewForecast? }
  claim if @with_crew is some(crew) { crew.plan == @plan }

pub fn Forecast.new(plan: Plan, crew: Crew?) -> Forecast {
  claim terminates
  claim never panics

  Forecast { plan, with_crew: if crew is some(size) { CrewForecast(plan, size) } else { none } }
}

// ## The work

pub fn Forecast.work_finish(self, now: Moment) -> Moment {
  crew = @with_crew else return no_crew.work_finish(@plan, now)
  crew.work_timetable(now).finish
}

// When each step is due, by its position. Nothing is due without a crew.
pub fn Forecast.steps_due(self, now: Moment) -> List<Moment?> {
  crew = @with_crew else return List.filled(@plan.steps.size, none)
  crew.work_timetable(now).due
}

// Only a job with a crew has a margin.
pub fn Forecast.margin(self, closes: Deadline, finish: Moment) -> Duration? {
  (try @with_crew).margin(closes, finish)
}

// The last moment at which a step can start and leave time to back out after it ends. Starting it
// brings the time to turn back forward, so there's none if that would cut a running step short.
pub fn Forecast.start_by(self, closes: Deadline, at: Size) -> Moment? {
  limit = closes - @time_to_reverse(starting: at)
  cuts_another_short = @plan.steps.any(other => {
    other.status is :running(attempt) and other.planned_end(attempt) > limit
  })

  if cuts_another_short { none } else { limit - @plan.steps[at].work_duration() }
}

// ## Backing out

// How long it takes to reverse every started step, and the one at `starting` if that's given.
pub fn Forecast.time_to_reverse(self, starting: Size? = none) -> Duration {
  require if starting is some(at) { at < @plan.steps.size } else { true }
  claim if @with_crew is none {
    result.micros() == 1s.micros() * undo_seconds(once_started(@plan.steps, starting))
  }

  claim 0s <= result <= Duration.from_seconds(max_estimate) * @plan.steps.size
  claim terminates
  claim never panics

  crew = @with_crew else return no_crew.time_to_reverse(@plan, starting)
  crew.time_to_reverse(starting)
}

// The last moment at which the team can abandon the job, and still be done as the window closes.
pub fn Forecast.turn_back_by(self, closes: Deadline) -> Moment {
  claim closes - result == @time_to_reverse()

  closes - @time_to_reverse()
}

pub fn Forecast.reversal_finish(self, now: Moment) -> Moment {
  crew = @with_crew else return no_crew.reversal_finish(@plan, now)
  crew.reversal_timetable(now).finish
}

// The steps of the reversal plan in order, each with when its undo is due, if it is.
pub fn Forecast.steps_to_reverse(self, now: Moment) -> List<(Step, Moment?)> {
  crew = @with_crew else return @plan.reversal().map(step => (step, none))
  due = crew.reversal_timetable(now).due
  crew.reversal_order().map(at => (@plan.steps[at], due[at]))
}
