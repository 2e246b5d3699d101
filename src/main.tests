// These tests run the real main on a simulated network, disk and clock.
import tasks
import time
import server/scenarios { checkpoint, count_writes_containing, send_sigterm, wait, write_bytes }
import ./scenes/helpers {
  do_all, lines_with, outcome, pushed, send, set_clock, shown, sign_in, status, watch, with_job,
  with_plan,
}

with scenarios

test "a client that doesn't begin with a valid token is disconnected, and runs nothing" {
  with_job(() => {
    first_line = each("hello wrong-0123456789abcdef", "hello", "show acme", "")
    reply = write_bytes("stranger", "{first_line}\nopen theirs 1h\n", 1s)
    expect reply.bytes() == "ERR bad_token begin with hello and a valid token\n"
    expect reply.is_closed()
    expect outcome("ann", "show theirs") == "no_such_job"
  })
}

test "a token, even a wrong or misplaced one, is never sent back, logged or saved" {
  with_job(() => {
    since = checkpoint()
    secret = "0123456789abcdef"  // Every token ends with this.
    replies = [
      send("right", "hello ann-{secret}"),
      send("right", "hello ann-{secret}"),
      send("right", "ann-{secret}"),
      send("right", "add acme a 1m 1m"),
      send("wrong", "hello an-{secret}"),
      send("extra", "hello ann-{secret} please"),
      send("bo", "show acme"),
      send("bo", "log acme"),
    ]

    expect not replies.any(reply => reply.contains(secret))
    expect not since.was_logged(secret) and not since.output().contains(secret)
    expect count_writes_containing(secret) == 0
  })
}

test "whoever opens a job leads it, and its times are shown with the offset that they gave" {
  with_job(() => {
    expect shown("JOB") == ["JOB acme lead=lea closes=06:00:00Z"]
    expect outcome("ann", "open acme 1h") == "job_exists"

    expect send("ann", "open zenith 2030-01-31T06:00:00+01:00") == "OK"
    expect lines_with("JOB", send("bo", "show zenith"))
      == ["JOB zenith lead=ann closes=06:00:00+01:00"]

    expect send("ann", "open exact 2030-01-31T06:00:00.9Z") == "OK"
    expect lines_with("JOB", send("bo", "show exact")) == ["JOB exact lead=ann closes=06:00:00Z"]

    set_clock("01:00:00")
    expect send("bo", "open short 1h30m") == "OK"
    expect lines_with("JOB", send("bo", "show short")) == ["JOB short lead=bo closes=02:30:00Z"]
  })
}

test "a mistyped line is refused, and only one that's too long ends the connection" {
  with_job(() => {
    for (line, refusal) in [
      ("dance", "unknown_command"),
      ("open other", "bad_arguments"),
      ("open Other 1h", "bad_name"),
      ("open other 06:00", "bad_window"),
      ("open other 0s", "bad_window"),
      ("open other 2030-01-30T06:00:00Z", "bad_window"),
      ("open other 9999-12-31T23:59:59-01:00", "bad_window"),
      ("watch other", "no_such_job"),
      ("log other", "no_such_job"),
      ("log acme -1", "bad_number"),
      ("add other a 1m 1m", "no_such_job"),
      ("add acme a 1m", "bad_arguments"),
      ("add acme a 1m 1m afer=b", "bad_arguments"),
      ("add acme a 1m 1m after=", "bad_name"),
      ("add acme a 10 1m", "bad_duration"),
      ("add acme a 1m -1m", "bad_duration"),
      ("add acme a 1.5s 1m", "bad_duration"),
      ("add acme a 8d 1m", "bad_duration"),
      ("add acme a 1m 1m --", "bad_note"),
      ("add acme a 1m 1m -- \u{1b}[2J", "bad_note"),
    ] {
      expect outcome("ann", line) == refusal
    }

    expect send("ann", " \r") == ""
    expect write_bytes("ann", [0xff, '\n'], 1s).bytes().starts_with("ERR unknown_command ")

    reply = write_bytes("ann", "x".repeat(5_000), 1s)
    expect reply.bytes() == "ERR too_long the line is too long\n"
    expect reply.is_closed()
  })
}

test "a shutdown doesn't wait for idle clients or watchers" {
  with_job(() => {
    watch("screen")
    since = checkpoint()
    send_sigterm()
    expect since.exit_codes() == [0]
    expect checkpoint().at - since.at < 1000
  })
}

test "everyone sees the steps that anyone adds" {
  with_plan(() => {
    do_all("ann", ["add acme check 90s 0s after=switch,app after=app -- Try  the café's till"])
    expect shown("STEP") == [
      "STEP backup ready start_by=05:30:00Z takes=30m undo=0s -- Back up the database",
      "STEP schema waiting takes=1h undo=40m after=backup",
      "STEP app waiting takes=20m undo=15m after=backup",
      "STEP switch waiting takes=30m undo=5m after=schema,app",
      "STEP check waiting takes=1m30s undo=0s after=switch,app -- Try the café's till",
    ]
  })
}

test "steps are started, finished, failed and tried again" {
  with_plan(() => {
    expect outcome("ann", "start acme schema") == "not_ready"
    do_all("ann", ["start acme backup", "finish acme backup", "start acme app"])
    expect outcome("ann", "fail acme app") == "bad_arguments"
    do_all("ann", ["fail acme app the disk is full"])
    set_clock("00:10:00")
    do_all("bo", ["start acme schema"])
    expect shown("STEP") == [
      "STEP backup finished takes=30m undo=0s -- Back up the database",
      "STEP schema running by=bo since=00:10:00Z takes=1h undo=40m after=backup",
      "STEP app failed start_by=04:45:00Z takes=20m undo=15m after=backup",
      "STEP switch waiting takes=30m undo=5m after=schema,app",
    ]
    do_all("bo", ["finish acme schema", "start acme app", "finish acme app", "start acme switch"])
  })
}

test "when three people start a step at once, one of them gets it" {
  with_plan(() => {
    outcomes = simulate(only: [], () => {
      tasks.map(["lea", "ann", "bo"], user => outcome(user, "start acme backup"))
    })

    expect outcomes.sorted() == ["OK", "already_started", "already_started"]
  })
}

test "the projected finish follows the longest chain of what's left" {
  with_plan(() => {
    expect status().starts_with("working now=00:00:00Z finish=02:00:00Z spare=4h ")
    do_all("ann", ["start acme backup"])
    set_clock("00:20:00")
    expect status().contains(" finish=02:00:00Z ")

    // The backup overruns by 15 minutes.
    set_clock("00:45:00")
    expect status().contains(" finish=02:15:00Z ")

    do_all("ann", ["finish acme backup", "start acme schema"])
    set_clock("01:30:00")
    do_all("ann", ["fail acme schema a lock timed out"])
    expect status().contains(" finish=03:00:00Z ")

    do_all("bo", ["add acme reindex 4h 0s after=schema"])
    expect status().contains(" finish=06:30:00Z late=30m ")
  })
}

test "an empty job isn't finished, and ending as the window closes isn't late" {
  with_job(() => {
    expect status().starts_with("working now=00:00:00Z finish=00:00:00Z spare=6h ")
    do_all("ann", ["add acme a 6h 0s"])
    expect status().contains(" finish=06:00:00Z spare=0s ")
    set_clock("00:00:01")
    expect status().contains(" finish=06:00:01Z late=1s ")
  })
}

test "the time to turn back moves earlier with each step that's started, but not with a retry" {
  with_plan(() => {
    expect status().ends_with(" turn_back_by=06:00:00Z back_out=safe")
    do_all("ann", ["start acme backup", "finish acme backup", "start acme schema"])
    expect status().ends_with(" turn_back_by=05:20:00Z back_out=safe")
    do_all("ann", ["fail acme schema a lock timed out"])
    expect status().ends_with(" turn_back_by=05:20:00Z back_out=safe")
    do_all("ann", ["start acme schema", "start acme app", "finish acme schema", "finish acme app"])
    do_all("ann", ["start acme switch", "finish acme switch"])

    set_clock("05:00:00")
    expect status() == "finished now=05:00:00Z turn_back_by=05:00:00Z back_out=safe"
    set_clock("05:00:01")
    expect status() == "finished now=05:00:01Z turn_back_by=05:00:00Z back_out=too_late"
  })
}

test "the log records who did what, and leaves out what was refused and other jobs" {
  with_job(() => {
    do_all("bo", ["open acme2 1h", "add acme2 x 1m 1m", "add acme a 7h 1m -- Migrate"])
    expect outcome("ann", "start acme a") == "needs_override"
    set_clock("00:05:00")
    do_all("lea", ["override acme a it's usually quicker"])
    set_clock("00:06:00")
    do_all("ann", ["start acme a", "fail acme a out of disk"])
    expect lines_with("", send("bo", "log acme")) == [
      "LOG 1 00:00:00Z bo add a takes=7h undo=1m -- Migrate",
      "LOG 2 00:05:00Z lea override a -- it's usually quicker",
      "LOG 3 00:06:00Z ann start a",
      "LOG 4 00:06:00Z ann fail a -- out of disk",
      "OK",
    ]
    expect lines_with("LOG", send("bo", "log acme 3"))
      == ["LOG 4 00:06:00Z ann fail a -- out of disk"]
    expect send("bo", "log acme 4") == "OK"
  })
}

test "each change is pushed to every watcher, and abandoning switches all of their screens" {
  with_plan(() => {
    screens = ["wall", "laptop"]
    for screen in screens { watch(screen) }
    do_all("ann", ["start acme backup"])
    for screen in screens {
      expect pushed(screen).contains("\nSTEP backup running by=ann ")
    }

    // Neither another job nor a refused request is news.
    do_all("ann", ["open other 1h", "add other a 1m 1m"])
    expect outcome("ann", "start acme app") == "not_ready"
    expect pushed("wall") == ""

    do_all("lea", ["abandon acme the customer called"])
    for screen in screens {
      news = pushed(screen)
      expect news.contains("\nUNDO backup running ") and not news.contains("\nSTEP ")
    }
  })
}

test "a connection watches the last job that it asked for, unless that was refused" {
  with_job(() => {
    watch("wall")
    do_all("ann", ["open other 1h"])
    expect send("wall", "watch other").starts_with("OK\nJOB other ")
    expect outcome("wall", "watch missing") == "no_such_job"
    do_all("ann", ["add acme a 1m 1m"])
    expect pushed("wall") == ""
    do_all("ann", ["add other a 1m 1m"])
    expect pushed("wall").starts_with("JOB other ")
  })
}

test "a watcher can send commands, and half of one doesn't hold up its screen" {
  with_plan(() => {
    watch("wall")
    expect write_bytes("wall", "finish ac", 1s).bytes() == ""
    do_all("ann", ["start acme backup"])
    expect pushed("wall").contains("\nSTEP backup running ")
    reply = send("wall", "me backup")
    expect reply.starts_with("OK\nJOB acme ") and reply.contains("\nSTEP backup finished ")
  })
}

test "a quiet watcher gets a status each minute, and the second that it's too late to back out" {
  with_job(() => {
    do_all("ann", ["add acme a 1m 1h", "start acme a"])
    sign_in("wall", "bo")
    set_clock("04:58:30")
    _ = send("wall", "watch acme")
    wait(160s)
    late = "turn_back_by=05:00:00Z back_out=too_late"
    expect lines_with("", pushed("wall")) == [
      "STATUS acme working now=04:59:30Z finish=04:59:30Z spare=1h30s turn_back_by=05:00:00Z back_out=safe",
      "STATUS acme working now=05:00:01Z finish=05:00:01Z spare=59m59s {late}",
      "STATUS acme working now=05:01:01Z finish=05:01:01Z spare=58m59s {late}",
    ]
  })
}

test "a watcher is told at once if the clock jumps past the time to turn back" {
  with_job(() => {
    do_all("ann", ["add acme a 1m 1h", "start acme a"])
    set_clock("04:58:00")
    watch("wall")
    set_clock("05:03:00")
    expect pushed("wall").ends_with(" back_out=too_late\n")
  })
}

test "however the clock is set, a watcher's last status is recent, and right about backing out" {
  times = ["04:00:00", "04:59:20", "04:59:55", "05:00:10", "06:30:00"]
  with_job(() => {
    do_all("ann", ["add acme a 1m 1h", "start acme a"])
    set_clock(each(times))
    sign_in("wall", "bo")
    var seen = send("wall", "watch acme")
    set_clock(each(times))
    for pause in [0s, 20s, 30s] {
      wait(pause)
      seen += "\n{pushed("wall")}"
      line = seen.lines().last_where(it => it.starts_with("STATUS ")) else panic("no status")
      stamp = line.words().filter_map(word => word.strip_prefix("now=")).first() else ""
      age = Clock.now() - (time.parse(stamp) else panic("no time in {line}"))
      expect 0s <= age <= 61s
      expect line.ends_with(" back_out=safe") == status().ends_with(" back_out=safe")
    }
  })
}

test "once the job is abandoned, the time to turn back gets no status of its own" {
  with_job(() => {
    do_all("ann", ["add acme a 1m 1h", "start acme a", "abandon acme enough"])
    set_clock("04:59:30")
    watch("wall")
    wait(50s)
    expect pushed("wall") == ""
  })
}

test "someone who says nothing while a long step runs can still report it" {
  with_job(() => {
    do_all("ann", ["add acme a 5h 1m", "start acme a"])
    wait(5h, jumps: 10)
    do_all("ann", ["finish acme a"])
  })
}

test "a watcher that stops reading holds nobody up, and then skips to the latest screen" {
  with_job(() => {
    watch("stuck")
    for n in 0..60 { do_all("ann", ["add acme s{n} 1m 1m -- {"x".repeat(200)}"]) }
    do_all("ann", ["abandon acme enough"])
    news = pushed("stuck")
    expect news.count("JOB acme ") < 60
    expect news.contains("\nABANDONED by=ann ") and news.ends_with("\nEND\n")
  })
}

test "when several people act at once, a watcher ends up with all of their changes" {
  with_job(() => {
    watch("wall")
    simulate(only: [], () => {
      _ = tasks.map(["lea", "ann", "bo"], user => do_all(user, ["add acme {user} 1m 1m"]))
    })

    last_screen = pushed("wall").split_text("JOB acme ").last() else ""
    expect lines_with("STEP", last_screen).size == 3
  })
}

test "only the lead can correct an estimate, and both times are worked out again" {
  with_plan(() => {
    do_all("ann", ["start acme backup"])
    expect outcome("ann", "estimate acme backup 1h 10m") == "not_lead"
    expect outcome("lea", "estimate acme other 1h 10m") == "no_such_step"
    do_all("lea", ["estimate acme backup 1h 10m"])
    expect status().contains(" finish=02:30:00Z spare=3h30m turn_back_by=05:50:00Z ")
    expect shown("LAST")[0].ends_with(" lea estimate backup takes=1h undo=10m")
  })
}

test "a watcher is told the second that it's too late for the crew to back out" {
  with_job(() => {
    do_all("lea", ["crew acme 2", "add acme a 1m 1h", "add acme b 1m 1h"])
    do_all("ann", ["start acme a", "start acme b", "finish acme a", "finish acme b"])
    set_clock("04:59:30")
    watch("wall")
    wait(40s)
    expect lines_with("", pushed("wall"))
      == ["STATUS acme finished now=05:00:01Z turn_back_by=05:00:00Z back_out=too_late"]
  })
}
