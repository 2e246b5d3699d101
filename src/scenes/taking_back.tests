// Failing a step that was reported as finished.
import tasks
import server/scenarios
import ./helpers {
  ann_does, bo_fails_the_backup, do_all, due_times, lines_with, outcome, pushed, restart,
  screen_and_log, send, set_clock, shown, status, watch, with_backup_finished,
}

with scenarios

test "failing a finished step takes the finish back, and that's pushed, logged and saved" {
  with_backup_finished(() => {
    expect shown("STEP schema ready ", at: "00:35:00").size == 1
    expect status(at: "00:35:00")
      == "working now=00:35:00Z finish=01:35:00Z spare=4h25m turn_back_by=05:50:00Z back_out=safe"
    expect outcome("bo", "fail acme backup") == "bad_arguments"

    watch("wall")
    bo_fails_the_backup()
    news = pushed("wall")
    expect lines_with("", news) == [
      "JOB acme lead=lea closes=06:00:00Z",
      "STEP backup failed start_by=05:20:00Z takes=30m undo=10m",
      "STEP schema waiting takes=1h undo=40m after=backup",
      "LAST 00:35:00Z bo fail backup -- the file is empty",
      "STATUS acme working now=00:35:00Z finish=02:05:00Z spare=3h55m turn_back_by=05:50:00Z back_out=safe",
      "END",
    ]

    log = send("bo", "log acme 2")
    expect lines_with("LOG", log) == [
      "LOG 3 00:00:00Z ann start backup",
      "LOG 4 00:30:00Z ann finish backup",
      "LOG 5 00:35:00Z bo fail backup -- the file is empty",
    ]

    restart(after: :power_loss)
    set_clock("00:35:00")
    expect send("bo", "show acme") == "{news}OK"
    expect send("bo", "log acme 2") == log
  })
}

test "a step whose finish was taken back holds up its dependents until it's done again" {
  with_backup_finished(() => {
    bo_fails_the_backup()
    expect outcome("bo", "fail acme backup again") == "not_running"
    expect outcome("bo", "fail acme schema why") == "not_running"
    expect outcome("bo", "fail acme other why") == "no_such_step"
    expect outcome("ann", "start acme schema") == "not_ready"

    ann_does("backup", "00:40:00", "01:10:00")
    expect shown("STEP schema", at: "01:10:00")
      == ["STEP schema ready start_by=04:10:00Z takes=1h undo=40m after=backup"]
    expect status(at: "01:10:00").contains(" finish=02:10:00Z spare=3h50m turn_back_by=05:50:00Z ")
  })
}

test "a finished job is working again once a finish is taken back, and a late retry needs the lead" {
  with_backup_finished(() => {
    ann_does("schema", "00:30:00", "01:30:00")
    expect status().starts_with("finished ")
    expect outcome("bo", "fail acme schema an index is missing", at: "04:11:00") == "OK"
    expect shown("STEP") == [
      "STEP backup finished takes=30m undo=10m",
      "STEP schema failed start_by=04:10:00Z takes=1h undo=40m after=backup",
    ]
    expect status(at: "04:11:00")
      == "working now=04:11:00Z finish=05:11:00Z spare=49m turn_back_by=05:10:00Z back_out=safe"

    expect outcome("ann", "start acme schema") == "needs_override"
    do_all("lea", ["override acme schema agreed"])
    do_all("ann", ["start acme schema"])
  })
}

test "the timetable and the margin count in full a step whose finish was taken back" {
  with_backup_finished(() => {
    do_all("lea", ["add acme dns 20m 5m", "crew acme 2"], at: "00:35:00")
    expect status(at: "00:35:00").ends_with(" margin=3h35m")
    bo_fails_the_backup()
    expect due_times(at: "00:35:00") == "backup 00:35, schema 01:05, dns 01:05"
    expect status(at: "00:35:00").contains(" finish=02:05:00Z ")
    expect status(at: "00:35:00").ends_with(" margin=3h5m")
  })
}

test "a step whose finish was taken back is still in the reversal plan, once" {
  with_backup_finished(() => {
    bo_fails_the_backup()
    do_all("lea", ["abandon acme enough"], at: "00:40:00")
    expect shown("UNDO") == ["UNDO backup ready takes=10m"]
    expect status(at: "00:40:00") == "reversing now=00:40:00Z finish=00:50:00Z spare=5h10m"
  })
}

test "once the job is abandoned, a finish stands, and so does an undone" {
  with_backup_finished(() => {
    for lines in [["abandon acme enough"][..], ["undo acme backup", "undone acme backup"][..]] {
      do_all("lea", lines, at: "00:35:00")
      before = screen_and_log()
      expect outcome("bo", "fail acme backup the file is empty") == "not_running"
      expect screen_and_log() == before
    }
  })
}

test "a finish can't be taken from under a running or finished step, until that one is failed" {
  with_backup_finished(() => {
    do_all("ann", ["start acme schema", "finish acme schema"][..each(1, 2)])
    before = screen_and_log()
    for user in ["bo", "lea"] {
      expect outcome(user, "fail acme backup the file is empty") == "relied_on"
    }

    expect screen_and_log() == before
    do_all("bo", ["fail acme schema it had no backup", "fail acme backup the file is empty"])
    expect shown("STEP") == [
      "STEP backup failed start_by=04:40:00Z takes=30m undo=10m",
      "STEP schema failed takes=1h undo=40m after=backup",
    ]
    expect outcome("ann", "start acme schema") == "not_ready"

    do_all("bo", ["abandon acme enough"])
    expect shown("UNDO") == ["UNDO schema ready takes=40m", "UNDO backup waiting takes=10m"]
  })
}

test "when a finish can't be taken back, a new step holds back those that haven't started" {
  with_backup_finished(() => {
    do_all("ann", ["add acme purge 5m 5m after=backup", "start acme schema"])
    expect outcome("ann", "fail acme backup the file is empty") == "relied_on"
    if each(false, true) { do_all("lea", ["override acme purge agreed"]) }
    do_all("ann", ["add acme backup2 30m 0s before=purge -- The first file was empty"])
    expect shown("STEP purge") == ["STEP purge waiting takes=5m undo=5m after=backup,backup2"]
    expect outcome("ann", "start acme purge") == "not_ready"
  })
}

test "when a finish is taken back as its dependent starts, just one of the two is accepted" {
  with_backup_finished(() => {
    outcomes = simulate(
      only: [],
      () => tasks.all(
        () => outcome("ann", "start acme schema"),
        () => outcome("bo", "fail acme backup the file is empty"),
      ),
    )
    expect outcomes is ("OK", "relied_on") | ("not_ready", "OK")
  })
}

test "when two people take back a finish as the job is abandoned, at most one of them does" {
  with_backup_finished(() => {
    (first, second, abandoned) = simulate(
      only: [],
      () => tasks.all(
        () => outcome("ann", "fail acme backup it's empty"),
        () => outcome("bo", "fail acme backup it's empty"),
        () => outcome("lea", "abandon acme enough"),
      ),
    )
    expect abandoned == "OK" and shown("LAST")[0].ends_with(" lea abandon -- enough")
    expect (first, second) is ("OK" | "not_running", "not_running") | ("not_running", "OK")
    expect send("bo", "log acme").count(" fail backup ") == [first, second].count(it => it == "OK")
    expect shown("UNDO") == ["UNDO backup ready takes=10m"]
  })
}
