// Parses a line into a request. README.md lists the commands.
import time
import ./refusal { Refusal }
import ./values { Name }

const max_duration = 7 * 24h

// When a window closes.
pub type Closing = at(moment: Moment, utc_offset: time.Offset) | after(Duration)

pub type Request = open(job: Name, closing: Closing) | show(job: Name)

// Returns the token from a connection's first line.
pub fn parse_hello(line: [u8]) -> Text? {
  ["hello", token] = (try line.utf8()).words().list() else return none
  token
}

pub fn parse(line: [u8]) -> Request {
  text = line.utf8() else fail Refusal.unknown_command
  match text.words().list() {
    ["open", job, closing] => :open(parse_name(job), parse_closing(closing))
    ["show", job] => :show(parse_name(job))
    ["open" | "show", ..] => fail Refusal.bad_arguments
    else => fail Refusal.unknown_command
  }
}

fn parse_name(word: Str) -> Name { Name.of(word) else fail Refusal.bad_name }

fn parse_closing(word: Str) -> Closing {
  if parse_duration(word) is some(length) { return :after(length) }
  (timestamp, utc_offset) = time.Timestamp.parse_zoned(word) catch _ { fail Refusal.bad_window }
  :at(timestamp.moment().round_down(1s), utc_offset)
}

fn parse_duration(word: Str) -> Duration? {
  length = try time.parse_duration(word)
  if 0s <= length <= max_duration and length == length.round_down(1s) { length } else { none }
}
