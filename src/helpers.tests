// What the tests of single modules share. The scenes' helpers are in scenes/helpers.tests.
import ./timer { Now }

// This many minutes into a night that begins at the epoch.
pub fn minute(n: Int) -> Moment { Moment.from_seconds(60 * n) }

// What both clocks say at this moment, on a night when nobody sets the one that people see.
pub fn clocks_at(clock: Moment) -> Now {
  Now { clock, steady: MonotonicTime.distant_past() + 24h + (clock - Moment.epoch()) }
}
