// The values that come from a client. Each one's limits are part of its type, so they're checked
// once, where it's read from a request or from the disk.

// The name of a job or a step.
pub type Name = Text where is_name(it)

fn is_name(text: Str) -> Bool {
  1 <= text.size <= 32 and text.bytes.all(c => c is 'a'..='z' | '0'..='9' | '-' | '_' | '.')
}

// A step's title, or someone's reason. It's shown on other people's terminals.
pub type Note = Text where is_note(it)

fn is_note(text: Str) -> Bool {
  1 <= text.size <= 200 and not text.char_list().any(c => c.is_unsafe_to_print())
}

// How long something is expected to take, as it's saved: in seconds, and a week at most. Forecasts
// and screens work with it as a Duration.
pub type Estimate = Int where 0 <= it <= 7 * 24 * 3_600

pub const max_estimate: Estimate = 7 * 24 * 3_600

// How many people are working on a job.
pub type Crew = Int where 1 <= it <= 50

// The end of a maintenance window, in the years 1970 to 9999.
pub type Deadline = Moment where 0 <= it.seconds() < 253_402_300_800

// Arithmetic on moments stops at this many microseconds, near the year 20,000.
pub const last_moment = 1 << 59
