// Decides whether an override is in force. It is while its job holds it, and its own timer passes
// `Timer.is_in_force`. Starts, screens and the check for lapses all go by that one test.
//
// A timer is kept in `State.timers`, which isn't saved, from the lead's command or a restart. Once
// it has failed the test, setting the clock mustn't bring it back. So it's replaced by a saved row
// in `State.lapses`, or until the store will take that, listed in `UnsavedLapses`.
part of state

const override_lasts = 15m

// ## The test

// All that's needed to tell whether an override is in force. Other modules get one from
// `check_overrides`, so they can't use it on a lapse that hasn't been made final.
pub type Now {
  pub readonly clock: Moment,
  // The whole second that a command gets. That stands still when the clock is set back by up to a
  // minute, so it can be ahead of the clock.
  pub readonly command_time: Moment,
  steady: MonotonicTime,               // This measures how much time has really passed.
  unsaved_lapses: Set<Timer> = Set(),  // A copy, since a change to the store can't use the port.
}

// The time that a screen shows.
pub fn Now.second(self) -> Moment { @clock.round_down(1s) }

// Times an override by two clocks, since the one that people see can be set. It lapses if that
// one is set back to before `earliest`, or once either says that its time is up.
pub data Timer { given_at: Moment, earliest: Moment, ends: MonotonicTime }

fn Timer.is_in_force(self, now: Now) -> Bool {
  now.steady <= @ends
    and @earliest <= now.command_time <= @given_at + override_lasts
    and not now.unsaved_lapses.has(self)
}

// An override that's in force.
pub data Approval {
  given: Decision,
  // When it will lapse, to the nearest second, if nobody sets the clock again.
  until: Moment,
  // The time that a start gets. After a restart the clock may be a little behind, and the log
  // mustn't have a start before the override that it used.
  start_time: Moment,
}

pub fn State.approval(self, name: Name, job: Job, step: Name, now: Now) -> Approval? {
  claim if result is some(it) { is_overridden(job.overrides, step, it.start_time) }
  claim if has_live_override(self, name, job, step, now) { result is not none }

  given = try job.overrides.get(step)
  timer = try @timers.get((name, step))
  if timer.given_at != given.at or not timer.is_in_force(now) { return none }
  really_ends = (now.clock + (timer.ends - now.steady) + 500ms).round_down(1s)
  Approval {
    given,
    until: min(given.at + override_lasts, really_ends),
    start_time: max(now.command_time, given.at),
  }
}

// ## Starting timers

fn State.start_timer(edit self, name: Name, step: Name, now: Now) {
  given_at = now.command_time
  @timers.put((name, step), Timer {
    given_at,
    earliest: given_at,
    ends: now.steady + override_lasts,
  })

  @lapses.remove((name, step))
}

// After a restart, only the clock can say how much of an override's time is left. A command's time
// can be up to a minute ahead of the clock, but an override that's dated later than that has none.
fn Timer.resume(given_at: Moment, now: Now) -> Timer {
  age = now.clock - given_at
  left = if age < -1m { -1s } else { override_lasts - max(age, 0s) }
  Timer { given_at, earliest: min(given_at, now.second()), ends: now.steady + left }
}

fn State.resume_timers(edit self, started: Now) {
  // No saved lapse is undone, and no override gets more than 15 minutes from the restart.
  claim every key: (Name, Name) {
    @timers.row(key) == (old @timers).row(key)
      or (@lapses.row(key) is none
        and @timers.row(key) is some(timer)
        and timer.ends <= started.steady + 15m)
  }

  for row in @jobs.all() {
    for step, given in row.read(job => copy job.overrides) {
      key = (row.key(), step)
      if not @timers.has(key) and not @lapses.has(key) {
        @timers.insert(key, Timer.resume(given.at, started))
      }
    }
  }
}

// Gives a timer to each saved override that hasn't lapsed. If the store refuses, this returns the
// time of the restart, for `check_overrides_each_second` to try again with.
pub fn resume_overrides() -> Now? { try_to_resume(read_clocks()) }

fn try_to_resume(started: Now) -> Now? {
  database.change(rules.no_caller(), (state, tx) => {
    state.resume_timers(started)
    tx.allow_when_full()  // Timers aren't saved, so they take none of the disk.
  }) catch _ {
    return started
  }

  none
}

// ## Making a lapse final

// This is outside the store, because it has to work while the store takes no changes.
pub shared port UnsavedLapses = Lapses { add, all }

pub data Lapses { timers: Set<Timer> = Set() }

fn Lapses.add(edit self, lapsed: [Timer], steady: MonotonicTime) {
  @timers.extend(lapsed)
  @timers.retain(timer => steady <= timer.ends)  // The rest have ended anyway.
}

fn Lapses.all(self) -> Set<Timer> { @timers }

// Only a change is told the time that a command gets, so until then it's taken to be the clock's.
fn read_clocks() -> Now {
  clock = Clock.now()
  Now {
    clock,
    command_time: clock.round_down(1s),
    steady: Clock.monotonic(),
    unsaved_lapses: UnsavedLapses.all(),
  }
}

// Moves this on to the time of a change.
pub fn Now.in_change(self, tx: saved_state.Tx) -> Now {
  Now { ..self, clock: Clock.now(), command_time: tx.now.round_down(1s), steady: Clock.monotonic() }
}

// Makes it final for any of the job's overrides that has lapsed, and returns the time for a command
// or a screen.
pub fn check_overrides(name: Name) -> Now {
  seen = read_clocks()
  timers = database.state().timers.all().under(name).values()
  lapsed = timers.filter(timer => not timer.is_in_force(seen))
  if lapsed.is_empty() { return seen }
  checked_at = database.change(rules.no_caller(), (state, tx) => {
    now = seen.in_change(tx)
    state.save_lapses(name, now)
    now.command_time
  }) catch _ {
    UnsavedLapses.add(lapsed, seen.steady)  // The next check tries to save them again.
    return read_clocks()
  }

  // An override that the change left in force stays on the screen, though the clock is behind it.
  later = read_clocks()
  Now { ..later, command_time: max(later.command_time, checked_at) }
}

fn State.save_lapses(edit self, name: Name, now: Now) {
  // A timer either stays as it was, or is replaced by a saved lapse.
  claim every key: (Name, Name) {
    (@timers.row(key) == (old @timers).row(key) and @lapses.row(key) == (old @lapses).row(key))
      or (@timers.row(key) is none and @lapses.row(key) is not none)
  }

  for key in @timers.all().under(name).keys() {
    if @timers.get(key) is some(timer) and not timer.is_in_force(now) {
      @timers.remove(key)
      @lapses.put(key, true)
    }
  }
}

// The clock may be set, and set again, while nobody sends anything.
pub fn check_overrides_each_second(take unresumed: Now?) {
  while tasks.sleep(1s) is :woke {
    if unresumed is some(started) { unresumed = try_to_resume(started) }
    for name in Set.of(database.state().timers.all().map(row => row.key().0)) {
      _ = check_overrides(name)
    }
  }
}

// ## Terms for the claims

spec fn is_overridden(overrides: Map<Name, Decision>, name: Name, now: Moment) -> Bool {
  overrides.get(name) is some(given) and given.at <= now <= given.at + 15m
}

// Whether the job has an override from the last 15 minutes, whose timer is still running.
spec fn has_live_override(state: State, name: Name, job: Job, step: Name, now: Now) -> Bool {
  is_overridden(job.overrides, step, now.command_time)
    and state.timers.row((name, step)) is some(timer)
    and job.overrides.get(step)?.at == timer.given_at
    and timer.earliest <= timer.given_at
    and now.steady <= timer.ends
    and not now.unsaved_lapses.has(timer)
}
