// What the tests of single modules share. The scenes' helpers are in scenes/helpers.tests.

// This many minutes into a night that begins at the epoch.
pub fn minute(n: Int) -> Moment { Moment.from_seconds(60 * n) }
