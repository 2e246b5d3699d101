// Opening a job and reporting its steps, with no crew: the screen, its times and the log.
import tasks
import server/scenarios
import ./helpers {
  do_all, lines_with, outcome, send, set_clock, shown, status, with_job, with_plan,
}

with scenarios

test "whoever opens a job leads it, and its times are shown with the offset that they gave" {
  with_job(() => {
    expect shown("JOB") == ["JOB acme lead=lea closes=06:00:00Z"]
    expect outcome("ann", "open acme 1h") == "job_exists"

    expect send("ann", "open zenith 2030-01-31T06:00:00+01:00") == "OK"
    expect lines_with("JOB", send("bo", "show zenith"))
      == ["JOB zenith lead=ann closes=06:00:00+01:00"]

    expect send("ann", "open exact 2030-01-31T06:00:00.9Z") == "OK"
    expect lines_with("JOB", send("bo", "show exact")) == ["JOB exact lead=ann closes=06:00:00Z"]

    set_clock("01:00:00")
    expect send("bo", "open short 1h30m") == "OK"
    expect lines_with("JOB", send("bo", "show short")) == ["JOB short lead=bo closes=02:30:00Z"]
  })
}

test "everyone sees the steps that anyone adds" {
  with_plan(() => {
    do_all("ann", ["add acme check 90s 0s after=switch,app after=app -- Try  the café's till"])
    expect shown("STEP") == [
      "STEP backup ready start_by=05:30:00Z takes=30m undo=0s -- Back up the database",
      "STEP schema waiting takes=1h undo=40m after=backup",
      "STEP app waiting takes=20m undo=15m after=backup",
      "STEP switch waiting takes=30m undo=5m after=schema,app",
      "STEP check waiting takes=1m30s undo=0s after=switch,app -- Try the café's till",
    ]
  })
}

test "steps are started, finished, failed and tried again" {
  with_plan(() => {
    expect outcome("ann", "start acme schema") == "not_ready"
    do_all("ann", ["start acme backup", "finish acme backup", "start acme app"])
    expect outcome("ann", "fail acme app") == "bad_arguments"
    do_all("ann", ["fail acme app the disk is full"])
    set_clock("00:10:00")
    do_all("bo", ["start acme schema"])
    expect shown("STEP") == [
      "STEP backup finished takes=30m undo=0s -- Back up the database",
      "STEP schema running by=bo since=00:10:00Z takes=1h undo=40m after=backup",
      "STEP app failed start_by=04:45:00Z takes=20m undo=15m after=backup",
      "STEP switch waiting takes=30m undo=5m after=schema,app",
    ]
    do_all("bo", ["finish acme schema", "start acme app", "finish acme app", "start acme switch"])
  })
}

test "when three people start a step at once, one of them gets it" {
  with_plan(() => {
    outcomes = simulate(only: [], () => {
      tasks.map(["lea", "ann", "bo"], user => outcome(user, "start acme backup"))
    })

    expect outcomes.sorted() == ["OK", "already_started", "already_started"]
  })
}

test "the log records who did what, and leaves out what was refused and other jobs" {
  with_job(() => {
    do_all("bo", ["open acme2 1h", "add acme2 x 1m 1m", "add acme a 7h 1m -- Migrate"])
    expect outcome("ann", "start acme a") == "needs_override"
    set_clock("00:05:00")
    do_all("lea", ["override acme a it's usually quicker"])
    set_clock("00:06:00")
    do_all("ann", ["start acme a", "fail acme a out of disk"])
    expect lines_with("", send("bo", "log acme")) == [
      "LOG 1 00:00:00Z bo add a takes=7h undo=1m -- Migrate",
      "LOG 2 00:05:00Z lea override a -- it's usually quicker",
      "LOG 3 00:06:00Z ann start a",
      "LOG 4 00:06:00Z ann fail a -- out of disk",
      "OK",
    ]
    expect lines_with("LOG", send("bo", "log acme 3"))
      == ["LOG 4 00:06:00Z ann fail a -- out of disk"]
    expect send("bo", "log acme 4") == "OK"
  })
}

// ## The status

test "the projected finish follows the longest chain of what's left" {
  with_plan(() => {
    expect status().starts_with("working now=00:00:00Z finish=02:00:00Z spare=4h ")
    do_all("ann", ["start acme backup"])
    set_clock("00:20:00")
    expect status().contains(" finish=02:00:00Z ")

    // The backup overruns by 15 minutes.
    set_clock("00:45:00")
    expect status().contains(" finish=02:15:00Z ")

    do_all("ann", ["finish acme backup", "start acme schema"])
    set_clock("01:30:00")
    do_all("ann", ["fail acme schema a lock timed out"])
    expect status().contains(" finish=03:00:00Z ")

    do_all("bo", ["add acme reindex 4h 0s after=schema"])
    expect status().contains(" finish=06:30:00Z late=30m ")
  })
}

test "an empty job isn't finished, and ending as the window closes isn't late" {
  with_job(() => {
    expect status().starts_with("working now=00:00:00Z finish=00:00:00Z spare=6h ")
    do_all("ann", ["add acme a 6h 0s"])
    expect status().contains(" finish=06:00:00Z spare=0s ")
    set_clock("00:00:01")
    expect status().contains(" finish=06:00:01Z late=1s ")
  })
}

test "the time to turn back moves earlier with each step that's started, but not with a retry" {
  with_plan(() => {
    expect status().ends_with(" turn_back_by=06:00:00Z back_out=safe")
    do_all("ann", ["start acme backup", "finish acme backup", "start acme schema"])
    expect status().ends_with(" turn_back_by=05:20:00Z back_out=safe")
    do_all("ann", ["fail acme schema a lock timed out"])
    expect status().ends_with(" turn_back_by=05:20:00Z back_out=safe")
    do_all("ann", ["start acme schema", "start acme app", "finish acme schema", "finish acme app"])
    do_all("ann", ["start acme switch", "finish acme switch"])

    set_clock("05:00:00")
    expect status() == "finished now=05:00:00Z turn_back_by=05:00:00Z back_out=safe"
    set_clock("05:00:01")
    expect status() == "finished now=05:00:01Z turn_back_by=05:00:00Z back_out=too_late"
  })
}

test "a finished job is working again once a step is added" {
  with_job(() => {
    do_all("ann", ["add acme schema 1h 40m", "start acme schema"])
    do_all("ann", ["finish acme schema"], at: "01:00:00")
    expect status().starts_with("finished ")
    do_all("ann", ["add acme check 10m 5m after=schema"])
    expect shown("STEP check")
      == ["STEP check ready start_by=05:05:00Z takes=10m undo=5m after=schema"]
    expect status(at: "01:00:00")
      == "working now=01:00:00Z finish=01:10:00Z spare=4h50m turn_back_by=05:20:00Z back_out=safe"
  })
}

test "only the lead can correct an estimate, and both times are worked out again" {
  with_plan(() => {
    do_all("ann", ["start acme backup"])
    expect outcome("ann", "estimate acme backup 1h 10m") == "not_lead"
    expect outcome("lea", "estimate acme other 1h 10m") == "no_such_step"
    do_all("lea", ["estimate acme backup 1h 10m"])
    expect status().contains(" finish=02:30:00Z spare=3h30m turn_back_by=05:50:00Z ")
    expect shown("LAST")[0].ends_with(" lea estimate backup takes=1h undo=10m")
  })
}
