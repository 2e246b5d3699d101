// Parses a line into a request. README.md lists the commands.
import time
import ./job { Action }
import ./plan { Step }
import ./refusal { Refusal }
import ./values { Crew, Estimate, Name, Note }

// When a window closes.
pub type Closing = at(moment: Moment, utc_offset: time.Offset) | after(Duration)

pub type Request =
  | open(job: Name, closing: Closing)
  | act(job: Name, action: Action)
  | abandon_unless_step(job: Name, first_word: Text, reason: Note)  // It had no "--".
  | show(job: Name)
  | watch(job: Name)
  | log(job: Name, after: Int)

// Returns the token from a connection's first line.
pub fn parse_hello(line: [u8]) -> Text? {
  ["hello", token] = (try line.utf8()).words().list() else return none
  token
}

pub fn parse(line: [u8]) -> Request {
  text = line.utf8() else fail Refusal.unknown_command
  words = text.words().list()
  match words {
    ["open", job, closing] => :open(parse_name(job), parse_closing(closing))
    ["show", job] => :show(parse_name(job))
    ["watch", job] => :watch(parse_name(job))
    ["log", job] => :log(parse_name(job), 0)
    ["log", job, after] =>
      :log(parse_name(job), after.parse_digits(10) else fail Refusal.bad_number)
    ["add", job, ..] => :act(parse_name(job), parse_add(words[2..]))
    ["estimate", job, step, work_time, undo_time] => :act(
      parse_name(job),
      :estimate(parse_name(step), parse_estimate(work_time), parse_estimate(undo_time)),
    )
    ["crew", job, size] => :act(parse_name(job), :set_crew(parse_crew(size)))
    ["start", job, step] => :act(parse_name(job), :start(parse_name(step)))
    ["finish", job, step] => :act(parse_name(job), :finish(parse_name(step)))
    ["fail", job, step, _, ..] =>
      :act(parse_name(job), :report_failure(parse_name(step), parse_note(words[3..])))
    ["override", job, step, _, ..] =>
      :act(parse_name(job), :override(parse_name(step), parse_note(words[3..])))
    ["abandon", job, "--", ..] => :act(parse_name(job), :abandon(parse_note(words[3..])))
    ["abandon", job, first_word, ..] =>
      :abandon_unless_step(parse_name(job), first_word, parse_note(words[2..]))
    ["undo", job, step] => :act(parse_name(job), :begin_undo(parse_name(step)))
    ["undone", job, step] => :act(parse_name(job), :finish_undo(parse_name(step)))
    [word, ..] if is_command(word) => fail Refusal.bad_arguments
    else => fail Refusal.unknown_command
  }
}

fn is_command(word: Str) -> Bool {
  word is "open" | "show" | "add" | "start" | "finish" | "fail" | "override" | "abandon" | "undo"
    | "undone" | "log" | "watch" | "estimate" | "crew"
}

// A title has to follow "--", so that a misspelled `after=` isn't taken for one.
fn parse_add(words: [Str]) -> Action {
  dashes = words.find("--")
  fields = words[..(dashes else words.size)]
  [name, work_time, undo_time, ..] = fields else fail Refusal.bad_arguments
  var step = Step {
    name: parse_name(name),
    work_time: parse_estimate(work_time),
    undo_time: parse_estimate(undo_time),
  }

  if dashes is some(at) { step.title = parse_note(words[at + 1..]) }
  var before = List<Name>()
  for link in fields[3..] {
    match link.cut('=') {
      ("after", some(names)) => add_names(edit step.needs, names)
      ("before", some(names)) => add_names(edit before, names)
      else => fail Refusal.bad_arguments
    }
  }

  :add(step, before)
}

fn add_names(edit names: List<Name>, with_commas: Str) {
  for word in with_commas.split(',') { _ = names.push_unique(parse_name(word)) }
}

fn parse_note(words: [Str]) -> Note { Note.of(words.join(" ")) else fail Refusal.bad_note }

fn parse_name(word: Str) -> Name { Name.of(word) else fail Refusal.bad_name }

fn parse_crew(word: Str) -> Crew {
  size = word.parse_digits(10) else fail Refusal.bad_crew
  Crew.of(size) else fail Refusal.bad_crew
}

fn parse_closing(word: Str) -> Closing {
  if parse_seconds(word) is some(seconds) { return :after(Duration.from_seconds(seconds)) }
  (timestamp, utc_offset) = time.Timestamp.parse_zoned(word) catch _ { fail Refusal.bad_window }
  :at(timestamp.moment().round_down(1s), utc_offset)
}

fn parse_estimate(word: Str) -> Estimate { parse_seconds(word) else fail Refusal.bad_duration }

fn parse_seconds(word: Str) -> Estimate? {
  length = try time.parse_duration(word)
  if length == length.round_down(1s) { Estimate.of(length.seconds()) } else { none }
}
