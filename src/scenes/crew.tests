// Jobs with a crew: their timetables, their margin and their time to back out.
import tasks
import server/scenarios
import ./helpers {
  do_all, due_times, lines_with, outcome, pushed, restart, send, set_clock, shown, status, watch,
  with_job, with_web_plan,
}

with scenarios

// A crew of two start three steps, all of which have overrun by 00:20.
fn start_three_steps_with_two() {
  do_all(
    "lea",
    [
      "crew acme 2",
      "add acme stop 5m 30m",
      "add acme schema 40m 0s after=stop",
      "add acme dns 10m 25m",
      "add acme notify 15m 5m",
      "start acme stop",
      "start acme dns",
      "start acme notify",
    ],
    at: "00:00:00",
  )
}

fn start_two_web_servers() {
  do_all("lea", ["start acme schema"], at: "00:00:00")
  do_all("lea", ["finish acme schema", "start acme web1", "start acme web2"], at: "00:30:00")
}

test "only the lead says how many are working, and that's pushed, logged and saved" {
  with_web_plan(() => {
    for size in ["0", "51", "two", "-1", "+2", "2.0", "9".repeat(30)] {
      expect outcome("lea", "crew acme {size}") == "bad_crew"
    }

    for line in ["crew acme", "crew acme 2 3"] { expect outcome("lea", line) == "bad_arguments" }
    expect outcome("lea", "crew other 2") == "no_such_job"
    expect outcome("ann", "crew acme 2") == "not_lead"
    expect shown("STATUS", at: "00:00:00")[0].contains(" finish=00:50:00Z ")
    expect not ["crew", "due", "margin", "short"].any(
      word => send("bo", "show acme").contains(word)
    )

    watch("wall")
    do_all("lea", ["crew acme 2"], at: "00:00:00")
    news = pushed("wall")
    expect lines_with("JOB", news) == ["JOB acme lead=lea closes=02:00:00Z crew=2"]
    expect lines_with("LAST", news) == ["LAST 00:00:00Z lea crew 2"]

    restart(after: :power_loss)
    set_clock("00:00:00")
    expect send("bo", "show acme") == "{news}OK"
  })
}

// ## The work's timetable

test "a step is due once its prerequisites have ended and someone is free" {
  with_web_plan(() => {
    do_all("lea", ["crew acme 2"], at: "00:00:00")
    expect due_times(at: "00:00:00") == "schema 00:00, web1 00:30, web2 00:30, web3 00:50"
    expect status(at: "00:00:00").contains(" finish=01:10:00Z spare=50m ")
    do_all("lea", ["start acme schema"], at: "00:05:00")
    expect due_times(at: "00:10:00") == "schema, web1 00:35, web2 00:35, web3 00:55"
  })
}

test "the longest chain is due first, but steps may start out of turn, or with everyone busy" {
  with_job(() => {
    do_all(
      "lea",
      [
        "crew acme 2",
        "add acme notify 10m 5m",
        "add acme dns 10m 25m",
        "add acme stop 5m 30m",
        "add acme schema 40m 0s after=stop",
      ],
      at: "00:00:00",
    )
    expect due_times(at: "00:00:00") == "notify 00:05, dns 00:15, stop 00:00, schema 00:05"
    expect status(at: "00:00:00").contains(" finish=00:45:00Z ")
    expect status(at: "00:00:00").ends_with(" margin=4h45m")
    do_all("lea", ["start acme stop", "start acme notify", "start acme dns"], at: "00:00:00")
    expect due_times(at: "00:00:00") == "notify, dns, stop, schema 00:10"
    expect status(at: "00:00:00").contains(" finish=00:50:00Z ")

    do_all("lea", ["fail acme stop it won't"], at: "00:04:00")
    expect due_times(at: "00:04:00") == "notify, dns, stop 00:10, schema 00:15"
  })
}

test "a step that has overrun holds its person only until now" {
  with_job(() => {
    start_three_steps_with_two()
    expect due_times(at: "00:20:00") == "stop, schema 00:20, dns, notify"
    expect status(at: "00:20:00").contains(" finish=01:00:00Z ")
  })
}

test "before any step starts, the status says whether there's time to do it all and back out" {
  (crew, finish, margin) = each(
    (1, "01:30:00Z spare=30m", "short=1h"),
    (2, "01:10:00Z spare=50m", "short=20m"),
    (3, "00:50:00Z spare=1h10m", "margin=20m"),
    (50, "00:50:00Z spare=1h10m", "margin=20m"),
  )

  with_web_plan(() => {
    do_all("lea", ["crew acme {crew}"], at: "00:00:00")
    expect status(at: "00:00:00")
      == "working now=00:00:00Z finish={finish} turn_back_by=02:00:00Z back_out=safe {margin}"
  })
}

test "an empty job's margin is the rest of its window" {
  with_job(() => {
    do_all("lea", ["crew acme 2"])
    expect status(at: "01:00:00").ends_with(" margin=5h")
    expect status(at: "06:00:01").ends_with(" short=1s")
  })
}

// ## Backing out

test "with no crew, there's no time to back out of a third web server" {
  with_web_plan(() => {
    start_two_web_servers()
    expect outcome("ann", "start acme web3") == "needs_override"
  })
}

test "the time to back out follows the crew, all through the work and its reversal" {
  with_web_plan(() => {
    do_all("lea", ["crew acme 3"], at: "00:00:00")
    start_two_web_servers()
    expect status().contains(" turn_back_by=01:10:00Z ")
    expect shown("STEP web3", at: "00:30:00")
      == ["STEP web3 ready start_by=00:50:00Z due=00:30:00Z takes=20m undo=20m after=schema"]
    do_all("lea", ["start acme web3"], at: "00:30:00")

    head = "working now=00:35:00Z finish=00:50:00Z spare=1h10m"
    do_all("lea", ["crew acme 1"], at: "00:35:00")
    expect status(at: "00:35:00") == "{head} turn_back_by=00:30:00Z back_out=too_late short=20m"
    do_all("lea", ["crew acme 2"], at: "00:35:00")
    expect status(at: "00:35:00") == "{head} turn_back_by=00:50:00Z back_out=safe margin=0s"

    do_all("lea", ["finish acme web1", "finish acme web2", "finish acme web3"], at: "00:50:00")
    expect status(at: "00:50:00") == "finished now=00:50:00Z turn_back_by=00:50:00Z back_out=safe"
    do_all("lea", ["abandon acme enough"], at: "00:50:00")
    expect due_times(at: "00:50:00") == "web3 00:50, web2 00:50, web1 01:10, schema 01:30"
    expect status(at: "00:50:00") == "reversing now=00:50:00Z finish=02:00:00Z spare=0s"

    do_all("lea", ["undo acme web3", "undo acme web2"], at: "00:50:00")
    do_all("lea", ["fail acme web3 it crashed"], at: "01:05:00")
    expect due_times(at: "01:05:00") == "web3 01:05, web2, web1 01:10, schema 01:30"
    do_all("lea", ["crew acme 3"], at: "01:05:00")
    expect due_times(at: "01:05:00") == "web3 01:05, web2, web1 01:05, schema 01:25"
    expect status(at: "01:05:00").ends_with(" spare=5m")
  })
}

test "a step that starts as the crew shrinks is judged by the crew that the log has before it" {
  with_job(() => {
    do_all("lea", ["crew acme 2", "add acme a 1h 3h", "add acme b 1h 3h", "start acme a"])
    (shrunk, started) = simulate(
      only: [],
      () => tasks.all(() => outcome("lea", "crew acme 1"), () => outcome("ann", "start acme b")),
    )
    expect shrunk == "OK" and shown("LAST")[0].ends_with(" lea crew 1")
    expect (started, shown("STEP b running").size) is ("OK", 1) | ("needs_override", 0)
  })
}

test "a crew's reversal plan has the longest chain first, counting steps that never started" {
  with_job(() => {
    do_all("lea", ["add acme a 1m 10m", "add acme b 1m 30m", "add acme c 1m 20m"])
    do_all("lea", ["start acme a", "start acme b", "start acme c", "fail acme a oops"])
    do_all("lea", ["add acme fix 1m 15m before=a", "abandon acme enough"])
    do_all("lea", ["undo acme a", "undone acme a"])
    expect shown("UNDO").map(line => line[..6]) == ["UNDO a", "UNDO c", "UNDO b"]
    do_all("lea", ["crew acme 1"])
    expect shown("UNDO").map(line => line[..6]) == ["UNDO b", "UNDO a", "UNDO c"]
  })
}

test "on backing out, a running step holds nobody, and its undo is due like any other" {
  with_job(() => {
    start_three_steps_with_two()
    do_all("lea", ["finish acme stop", "start acme schema", "abandon acme enough"], at: "00:20:00")
    expect shown("UNDO", at: "00:20:00") == [
      "UNDO schema running by=lea since=00:20:00Z due=00:20:00Z takes=0s",
      "UNDO stop waiting due=00:20:00Z takes=30m",
      "UNDO dns running by=lea since=00:00:00Z due=00:20:00Z takes=25m",
      "UNDO notify running by=lea since=00:00:00Z due=00:45:00Z takes=5m",
    ]
    expect status(at: "00:20:00") == "reversing now=00:20:00Z finish=00:50:00Z spare=5h10m"
  })
}
