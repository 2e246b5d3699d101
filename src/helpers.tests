import ./timer { Now }

// This time of day, on a night when nobody sets the clock.
pub fn unset(clock: Moment) -> Now {
  Now { clock, steady: MonotonicTime.distant_past() + 24h + (clock - Moment.epoch()) }
}
