// Times an override by two clocks, since the one that people see can be set.
import ./job { override_lasts }

// All that's needed to tell whether an override is in force.
pub data Now {
  clock: Moment,
  steady: MonotonicTime,       // This measures how much time has really passed.
  lapsed: Set<Timer> = Set(),  // These were seen to lapse at a time when that couldn't be saved.
}

// The time that's logged and shown.
pub fn Now.second(self) -> Moment { @clock.round_down(1s) }

// The override lapses if the clock leaves the range from `earliest` to 15 minutes after `given_at`.
pub data Timer { given_at: Moment, earliest: Moment, ends: MonotonicTime }

pub fn Timer.start(now: Now) -> Timer {
  Timer { given_at: now.second(), earliest: now.second(), ends: now.steady + override_lasts }
}

// After a restart, only the clock can say how much of an override's time is left. A command's time
// can be up to a minute ahead of the clock, but an override that's dated later than that has none.
pub fn Timer.resume(given_at: Moment, now: Now) -> Timer {
  age = now.clock - given_at
  left = if age < -1m { -1s } else { override_lasts - max(age, 0s) }
  Timer { given_at, earliest: min(given_at, now.second()), ends: now.steady + left }
}

// Setting the clock can't undo this.
fn Timer.has_ended(self, now: Now) -> Bool { now.steady > @ends or now.lapsed.has(self) }

pub fn Timer.is_in_force(self, now: Now) -> Bool {
  not @has_ended(now) and @earliest <= now.second() <= @given_at + override_lasts
}

// When the override will lapse, to the nearest second, if nobody sets the clock again.
pub fn Timer.until(self, now: Now) -> Moment? {
  if @has_ended(now) { return none }
  min(@given_at + override_lasts, (now.clock + (@ends - now.steady) + 500ms).round_down(1s))
}
