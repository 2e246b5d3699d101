// Proves that a crew which keeps to its timetable is done in time, and needs no override while
// there's a margin. The server runs none of this.
part of with_crew

// The time to turn back is the last at which the reversal's timetable ends within the window.
pub proof fn crew_turning_back_in_time(plan: Plan, crew: Crew, closes: Deadline, now: Moment) {
  require every step in plan.steps { step.status is not :undoing(_) | :undone }
  claim (now <= Forecast(plan, crew).turn_back_by(closes))
    == (CrewForecast(plan, crew).reversal_timetable(now).finish <= closes)

  prove plan.steps.map(step => undo_left(step, now)) == plan.steps.map(undo_if_started)
}

// A crew that keeps to the reversal's timetable, as it was at `seen`, never makes it finish later.
pub proof fn reversal_keeps_to_time(
  plan: Plan,
  next: Plan,
  crew: Crew,
  closes: Deadline,
  seen: Moment,
  now: Moment,
  begun: Int,
) {
  spec shown = CrewForecast(plan, crew).reversal_timetable(seen)

  require seen <= now <= shown.finish <= closes and leaves_nothing_overdue(shown, now)
  require differ_only_in_status(plan.steps, next.steps) and every at, step in plan.steps {
    next.steps[at].status == step.status or match next.steps[at].status {
      :undoing(attempt) => at == begun and attempt.since == now and shown.due[at] == now
      :finished | :failed => step.status is :running(_)
      :undone => true
      :waiting | :running(_) => false
    }
  }

  claim CrewForecast(next, crew).reversal_timetable(now).finish <= shown.finish

  lineups_ignore_status(plan, next)
  tasks = plan.steps.map(step => undo_left(step, seen))
  left = next.steps.map(step => undo_left(step, now))
  timetable.never_gets_longer(
    undo_lineup(plan),
    tasks,
    left,
    crew,
    now.micros() - seen.micros(),
    begun,
  )
}

// A crew that keeps to the work's timetable, as it was at `seen`, loses none of its margin.
pub proof fn work_keeps_its_margin(
  plan: Plan,
  next: Plan,
  crew: Crew,
  closes: Deadline,
  seen: Moment,
  now: Moment,
  begun: Int,
) {
  spec shown = CrewForecast(plan, crew).work_timetable(seen)

  require CrewForecast(plan, crew).margin(closes, shown.finish) >= 0s
  require seen <= now <= shown.finish and leaves_nothing_overdue(shown, now)
  require differ_only_in_status(plan.steps, next.steps) and every at, step in plan.steps {
    next.steps[at].status == step.status or match next.steps[at].status {
      :running(attempt) => at == begun and attempt.since == now and shown.due[at] == now
      :finished => true
      :waiting | :failed | :undoing(_) | :undone => false
    }
  }

  claim CrewForecast(next, crew).margin(closes, CrewForecast(next, crew).work_timetable(now).finish)
    >= CrewForecast(plan, crew).margin(closes, shown.finish)

  lineups_ignore_status(plan, next)
  tasks = plan.steps.map(step => work_left(step, seen))
  left = next.steps.map(step => work_left(step, now))
  timetable.never_gets_longer(
    work_lineup(plan),
    tasks,
    left,
    crew,
    now.micros() - seen.micros(),
    begun,
  )
}

// While there's a margin, no step is due later than it can start without an override.
pub proof fn margin_needs_no_override(
  plan: Plan,
  crew: Crew,
  closes: Deadline,
  now: Moment,
  at: Size,
) {
  spec shown = CrewForecast(plan, crew).work_timetable(now)

  require at < plan.steps.size and CrewForecast(plan, crew).margin(closes, shown.finish) >= 0s

  claim if shown.due[at] is some(due) {
    Forecast(plan, crew).start_by(closes, at) is some(latest) and due <= latest
  }

  (lineup, all) = (undo_lineup(plan), plan.steps.map(whole_undo))
  started = plan.steps.map(undo_if_started).with_item_at(at, whole_undo(plan.steps[at]))
  timetable.nothing_is_due_early(lineup, all, crew, timetable.ends(lineup, all, crew))
  timetable.never_gets_longer(lineup, all, started, crew, 0, at)

  // Reversing some of the steps takes no longer than reversing them all, which the margin allows.
  prove CrewForecast(plan, crew).time_to_reverse(at).micros() <= timetable.length(lineup, all, crew)

  work = plan.steps.map(step => work_left(step, now))
  timetable.nothing_is_due_early(
    work_lineup(plan),
    work,
    crew,
    timetable.ends(work_lineup(plan), work, crew),
  )

  // So the start cuts no running step short, since they all end by the projected finish.
  prove every i, step in plan.steps {
    if step.status is :running(attempt) { step.planned_end(attempt) <= shown.finish }
  } by {
    prove work[i] == work_left(step, now)
  }
}

spec fn leaves_nothing_overdue(shown: Timetable, now: Moment) -> Bool {
  every due in shown.due {
    if due is some(moment) { now <= moment }
  }
}
