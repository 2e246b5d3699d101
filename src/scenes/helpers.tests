// What the scenes share. A scene runs the real main on a simulated network, disk and clock.
import time
import server/scenarios { close, move_clock, power_loss, start, wait, write_bytes }
import ../main

// ## Setting the scene

const tokens = "TOKENS=lea:lea-0123456789abcdef,ann:ann-0123456789abcdef,bo:bo-0123456789abcdef"

// Runs `scene` at midnight. Lea, Ann and Bo each have a connection of that name, and Lea leads the
// job acme, whose window closes at this time of day.
pub fn with_job_until(closes: Str, scene: fn()) {
  scenarios.run(main.main, settings: ["--listen", "127.0.0.1:8090", tokens], () => {
    for user in ["lea", "ann", "bo"] { sign_in(user, user) }
    set_clock("00:00:00")
    expect send("lea", "open acme 2030-01-31T{closes}Z") == "OK"
    scene()
  })
}

pub fn with_job(scene: fn()) { with_job_until("06:00:00", scene) }

// As `with_job`, with a plan that takes two hours, and one hour to reverse.
pub fn with_plan(scene: fn()) {
  with_job(() => {
    do_all("lea", [
      "add acme backup 30m 0s -- Back up the database",
      "add acme schema 1h 40m after=backup",
      "add acme app 20m 15m after=backup",
      "add acme switch 30m 5m after=schema,app",
    ])
    scene()
  })
}

// A database and three web servers, in a two-hour window.
pub fn with_web_plan(scene: fn()) {
  with_job_until("02:00:00", () => {
    do_all("lea", ["add acme schema 30m 30m"])
    for n in 1..=3 { do_all("lea", ["add acme web{n} 20m 20m after=schema"]) }
    scene()
  })
}

// Ann has reported the backup as finished at 00:30, and the schema depends on it.
pub fn with_backup_finished(scene: fn()) {
  with_job(() => {
    do_all(
      "lea",
      ["add acme backup 30m 10m", "add acme schema 1h 40m after=backup"],
      at: "00:00:00",
    )
    ann_does("backup", "00:00:00", "00:30:00")
    scene()
  })
}

pub fn ann_does(step: Str, from: Str, until: Str) {
  expect outcome("ann", "start acme {step}", at: from) == "OK"
  expect outcome("ann", "finish acme {step}", at: until) == "OK"
}

pub fn bo_fails_the_backup() {
  expect outcome("bo", "fail acme backup the file is empty", at: "00:35:00") == "OK"
}

// Its steps have the longest names and titles, and up to 50 prerequisites. The first is running.
pub fn open_large_job(job: Str, size: Int) {
  steps = List.filled_by(size, n => n.zero_pad(32))
  do_all("lea", ["open {job} 6h"])
  for at, step in steps {
    after = if at == 0 { "" } else { "after={steps[..at].last_items(50).join(",")}" }
    do_all("lea", ["add {job} {step} 1m 1m {after} -- {"x".repeat(200)}"])
  }

  do_all("lea", ["start {job} {steps[0]}"])
}

// ## Sending commands

// Sends a line on the named connection, which stays open, and returns what arrives. Each line takes
// a moment, so where the exact time matters, `at` sets the clock to that time of day first.
pub fn send(connection: Str, line: Str, at: Str? = none) -> Text {
  if at is some(time_of_day) { set_clock(time_of_day) }
  write_bytes(connection, "{line}\n", 10s).bytes().utf8_lossy().trim_end()
}

// Returns "OK", or the word after "ERR".
pub fn outcome(connection: Str, line: Str, at: Str? = none) -> Text {
  reply = send(connection, line, at)
  match reply.words().list() {
    ["ERR", word, ..] => word
    else => reply
  }
}

pub fn do_all(connection: Str, lines: [Str], at: Str? = none) {
  for line in lines { expect (line, send(connection, line, at)) == (line, "OK") }
}

pub fn sign_in(connection: Str, user: Str) {
  expect send(connection, "hello {user}-0123456789abcdef") == "OK {user}"
}

// ## Reading screens

// Returns the lines of acme's screen that begin with `prefix`, without their dates.
pub fn shown(prefix: Str, at: Str? = none) -> List<Text> {
  lines_with(prefix, send("bo", "show acme", at))
}

pub fn status(at: Str? = none) -> Text {
  shown("STATUS", at: at).join("\n").trim_prefix("STATUS acme ")
}

// The STEP or UNDO lines in order, each as its name and the hour and minute that it's due, if it
// is.
pub fn due_times(at: Str) -> Text {
  lines = shown("STEP", at: at) + shown("UNDO", at: at)
  lines
    .map(line => {
      name = line.words().list()[1]
      rest = line.cut_text(" due=").1 else return "{name}"
      "{name} {rest.cut_text(":00Z takes=").0}"
    })
    .join(", ")
}

// Leaves out the STATUS line, which changes with the time.
pub fn screen_and_log() -> List<Text> {
  shown("").filter(line => not line.starts_with("STATUS "))
    + lines_with("LOG", send("bo", "log acme"))
}

pub fn lines_with(prefix: Str, text: Str) -> List<Text> {
  text.lines().filter(line => line.starts_with(prefix)).map(line => line.replace("2030-01-31T", ""))
}

// Opens a connection that watches acme, and reads its first screen.
pub fn watch(connection: Str) {
  sign_in(connection, "bo")
  expect send(connection, "watch acme").starts_with("OK\nJOB acme ")
}

// Returns what has been pushed to a connection, or is within a second.
pub fn pushed(connection: Str) -> Text { write_bytes(connection, "", 1s).bytes().utf8_lossy() }

// ## The clock

// How long it is until a time of day in UTC, such as "01:30:00", on the night of these tests.
fn time_until(time_of_day: Str) -> Duration {
  (time.parse("2030-01-31T{time_of_day}Z") else panic("not a time of day")) - Clock.now()
}

pub fn set_clock(time_of_day: Str) { move_clock(time_until(time_of_day)) }

pub fn wait_until(time_of_day: Str) { wait(time_until(time_of_day)) }

// ## Restarts and the disk

pub type Stop = clean_stop | power_loss

// Stops the server if it's running, and starts it again. Lea, Ann and Bo then sign in again.
pub fn restart(after: Stop = :clean_stop) {
  if after is :power_loss { power_loss() }
  start([])
  for user in ["lea", "ann", "bo"] {
    close(user)
    sign_in(user, user)
  }
}

// Unlike `set_disk_fault(:full)`, this lets the store use the room that it has kept in reserve.
pub fn fill_disk() {
  scenarios.main_host().edit_disk(disk => { disk.free_bytes = 0 })
}

pub fn free_disk() {
  scenarios.main_host().edit_disk(disk => { disk.free_bytes = 1_000_000_000 })
}
