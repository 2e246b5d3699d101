// Turning back a job, and working down its reversal plan.
import tasks
import server/scenarios
import ./helpers {
  do_all, lines_with, outcome, pushed, restart, screen_and_log, send, set_clock, shown, status,
  watch, with_job, with_plan,
}

with scenarios

// ## The command

test "an abandoned job shows the reversal plan in place of the steps" {
  with_plan(() => {
    do_all("ann", ["start acme backup", "finish acme backup", "start acme schema"])
    set_clock("05:30:00")
    do_all("ann", ["fail acme schema a lock timed out", "abandon acme no time to retry"])
    expect shown("") == [
      "JOB acme lead=lea closes=06:00:00Z",
      "ABANDONED by=ann at=05:30:00Z -- no time to retry",
      "UNDO schema ready takes=40m",
      "UNDO backup waiting takes=0s -- Back up the database",
      "LAST 05:30:00Z ann abandon -- no time to retry",
      "STATUS acme reversing now=05:30:00Z finish=06:10:00Z late=10m",
      "END",
      "OK",
    ]
  })
}

test "a job that's abandoned with nothing started is reversed at once, and loses its override" {
  with_job(() => {
    do_all("lea", ["add acme a 7h 1m", "override acme a agreed"], at: "01:00:00")
    do_all("ann", ["abandon acme called off"], at: "01:05:00")
    if each(false, true) { restart() }
    expect shown("", at: "01:06:00") == [
      "JOB acme lead=lea closes=06:00:00Z",
      "ABANDONED by=ann at=01:05:00Z -- called off",
      "LAST 01:05:00Z ann abandon -- called off",
      "STATUS acme reversed now=01:06:00Z",
      "END",
      "OK",
    ]
    expect outcome("ann", "start acme a") == "abandoned"
    expect outcome("ann", "undo acme a") == "nothing_to_undo"
    expect outcome("ann", "open acme 1h") == "job_exists"
  })
}

test "an abandon that names a step is refused, unless its reason follows --" {
  with_job(() => {
    do_all("ann", ["add acme schema 1h 40m", "start acme schema"])
    before = screen_and_log()
    expect outcome("ann", "abandon acme schema") == "names_a_step"
    reply = send("ann", "abandon acme schema took too long")
    expect reply.starts_with("ERR names_a_step ")
    expect reply.contains("the whole job") and reply.contains("abandon JOB -- REASON")
    expect outcome("ann", "abandon acme --") == "bad_note"
    expect screen_and_log() == before

    set_clock("01:10:00")
    do_all("bo", ["abandon acme -- schema took too long"])
    expect shown("ABANDONED") == ["ABANDONED by=bo at=01:10:00Z -- schema took too long"]
    expect outcome("ann", "abandon acme schema") == "abandoned"
  })
}

test "a reason to abandon may mention a step later on, or begin with another job's step" {
  with_job(() => {
    do_all("ann", ["add acme schema 1h 40m", "start acme schema", "open other 6h"])
    do_all("ann", ["abandon other schema", "abandon acme the schema took too long"])
  })
}

test "no line about one step turns back the job, and -- always does, whatever the step is called" {
  step = each("db", "acme", "abandon", "-", "---", "--.", "7", "x".repeat(32))
  night = [
    "add acme {step} 1m 1m",
    "start acme {step}",
    each("finish acme {step}", "fail acme {step} oops"),
  ]

  with_job(() => {
    do_all("ann", ["add acme first 1m 1m"])
    for line in night {
      do_all("ann", [line])
      before = screen_and_log()
      for user in ["lea", "ann"] {
        for rest in [step, "{step} is stuck", "{step} -- is stuck", " \t{step} \r"] {
          expect (rest, outcome(user, "abandon acme {rest}")) == (rest, "names_a_step")
        }
      }

      expect screen_and_log() == before
    }

    set_clock("01:10:00")
    do_all("bo", ["abandon acme -- {step}"])
    expect shown("LAST") == ["LAST 01:10:00Z bo abandon -- {step}"]
  })
}

test "an abandon's reason is recorded as it was given, less one -- in front" {
  longest = "schema {"x".repeat(193)}"
  (dashes, reason) = each(
    ("-- ", longest),
    ("-- ", "--"),
    ("-- ", "-- schema"),
    ("-- ", "no time -- sorry"),
    ("", "no time -- sorry"),
    ("", "--schema"),
    ("", "Schema failed"),
    ("", "schema: failed"),
    ("", "schem"),
    ("", "schemas"),
  )

  with_plan(() => {
    expect outcome("ann", "abandon acme") == "bad_arguments"
    expect outcome("ann", "abandon acme -- {longest}x") == "bad_note"
    expect outcome("ann", "abandon other {dashes}{reason}") == "no_such_job"
    do_all("ann", ["abandon acme {dashes}{reason}"])
    expect shown("ABANDONED") == ["ABANDONED by=ann at=00:00:00Z -- {reason}"]
  })
}

test "when a step is added as an abandon names it, just one of the two is accepted" {
  with_job(() => {
    outcomes = simulate(
      only: [],
      () => tasks.all(
        () => outcome("ann", "add acme dns 1m 1m"),
        () => outcome("bo", "abandon acme dns"),
      ),
    )
    expect outcomes is ("OK", "names_a_step") | ("abandoned", "OK")
  })
}

test "a step that starts as the job is abandoned is either refused or in the reversal plan" {
  with_plan(() => {
    (started, abandoned) = simulate(
      only: [],
      () => tasks.all(
        () => outcome("ann", "start acme backup"),
        () => outcome("lea", "abandon acme the customer called"),
      ),
    )
    expect abandoned == "OK"
    expect (started, shown("UNDO backup").size) is ("OK", 1) | ("abandoned", 0)
  })
}

// ## The reversal

test "the night in README.md goes as it's shown there" {
  with_job(() => {
    work = [
      "add acme backup 30m 0s -- Back up the database",
      "add acme schema 1h 40m after=backup",
      "start acme backup",
      "finish acme backup",
      "start acme schema",
    ]

    do_all("lea", work, at: "00:00:00")
    expect shown("", at: "00:00:00")[1..5] == [
      "STEP backup finished takes=30m undo=0s -- Back up the database",
      "STEP schema running by=lea since=00:00:00Z takes=1h undo=40m after=backup",
      "LAST 00:00:00Z lea start schema",
      "STATUS acme working now=00:00:00Z finish=01:00:00Z spare=5h turn_back_by=05:20:00Z back_out=safe",
    ]

    do_all("lea", ["fail acme schema a lock timed out", "abandon acme -- no time to retry"])
    expect shown("", at: "00:00:00")[1..6] == [
      "ABANDONED by=lea at=00:00:00Z -- no time to retry",
      "UNDO schema ready takes=40m",
      "UNDO backup waiting takes=0s -- Back up the database",
      "LAST 00:00:00Z lea abandon -- no time to retry",
      "STATUS acme reversing now=00:00:00Z finish=00:40:00Z spare=5h20m",
    ]

    for step in ["schema", "backup"] { do_all("lea", ["undo acme {step}", "undone acme {step}"]) }
    expect status().starts_with("reversed ")
  })
}

test "the reversal is ticked off, and its projected finish follows" {
  with_plan(() => {
    do_all("ann", ["start acme backup", "finish acme backup", "start acme schema"])
    do_all("bo", ["start acme app", "finish acme app"])
    expect outcome("bo", "undo acme app") == "not_abandoned"
    set_clock("01:00:00")
    do_all("bo", ["abandon acme the app won't boot", "undo acme app"])

    set_clock("01:10:00")
    expect shown("UNDO") == [
      "UNDO app undoing by=bo since=01:00:00Z takes=15m",
      "UNDO schema running by=ann since=00:00:00Z takes=40m",
      "UNDO backup waiting takes=0s -- Back up the database",
    ]
    expect status() == "reversing now=01:10:00Z finish=01:55:00Z spare=4h5m"
    set_clock("01:30:00")
    expect status() == "reversing now=01:30:00Z finish=02:10:00Z spare=3h50m"

    do_all("ann", ["fail acme schema stopped", "undo acme schema", "undone acme schema"])
    do_all("bo", ["undone acme app", "undo acme backup", "undone acme backup"])
    expect status().starts_with("reversed ")
    expect shown("UNDO").map(line => line.contains(" undone ")) == [true, true, true]
  })
}

test "the lead can correct the estimate of an undo that's under way" {
  with_job(() => {
    do_all("lea", ["add acme schema 1h 40m", "start acme schema", "finish acme schema"])
    do_all("lea", ["abandon acme enough", "undo acme schema"], at: "02:00:00")
    do_all("lea", ["estimate acme schema 1h 5h"], at: "02:10:00")
    expect status(at: "02:10:00") == "reversing now=02:10:00Z finish=07:00:00Z late=1h"

    restart()
    expect shown("ABANDONED") == ["ABANDONED by=lea at=02:00:00Z -- enough"]
    expect shown("UNDO") == ["UNDO schema undoing by=lea since=02:00:00Z takes=5h"]
    do_all("lea", ["estimate acme schema 1h 5m"], at: "02:20:00")
    expect status(at: "02:20:00") == "reversing now=02:20:00Z finish=02:20:00Z spare=3h40m"
  })
}

test "an undo that fails is ready again, counts in full, and still holds up its prerequisite" {
  with_job(() => {
    do_all("ann", ["add acme stop 10m 10m", "add acme schema 1h 40m after=stop"])
    do_all("ann", ["start acme stop", "finish acme stop", "start acme schema"])
    do_all("ann", ["finish acme schema", "abandon acme enough"])
    set_clock("02:00:00")
    do_all("ann", ["undo acme schema"])
    set_clock("02:35:00")
    watch("wall")
    do_all("bo", ["fail acme schema restore crashed"])
    expect lines_with("", pushed("wall"))[2..] == [
      "UNDO schema ready takes=40m",
      "UNDO stop waiting takes=10m",
      "LAST 02:35:00Z bo fail schema -- restore crashed",
      "STATUS acme reversing now=02:35:00Z finish=03:25:00Z spare=2h35m",
      "END",
    ]

    restart(after: :power_loss)
    expect outcome("bo", "undo acme stop") == "still_needed"
    expect outcome("bo", "undone acme schema") == "not_undoing"
    expect outcome("bo", "fail acme schema again") == "not_running"
    do_all("bo", ["undo acme schema", "undone acme schema"])
    expect outcome("bo", "fail acme schema again") == "not_running"
    do_all("bo", ["undo acme stop", "undone acme stop"])
    expect shown("STATUS acme reversed ").size == 1
  })
}

test "when an undo is reported as both failed and done at once, the screen follows the first" {
  with_job(() => {
    do_all("ann", ["add acme a 1m 1m", "start acme a", "finish acme a"])
    do_all("ann", ["abandon acme enough", "undo acme a"])
    (failed, undone) = simulate(
      only: [],
      () => tasks.all(
        () => outcome("ann", "fail acme a crashed"),
        () => outcome("bo", "undone acme a"),
      ),
    )
    expect (failed, undone, shown("UNDO").join("\n")) is (
      "OK",
      "not_undoing",
      "UNDO a ready takes=1m",
    ) | ("not_running", "OK", "UNDO a undone takes=1m")
  })
}

test "a fix that's put before a failed step holds up its retry, and is reversed after it" {
  with_plan(() => {
    do_all("ann", ["start acme backup", "finish acme backup", "start acme schema"])
    do_all("ann", ["fail acme schema out of disk", "add acme grow 10m 1m before=schema"])
    expect shown("LAST")[0].ends_with(" ann add grow takes=10m undo=1m before=schema")
    expect outcome("ann", "start acme schema") == "not_ready"

    do_all("bo", ["start acme grow", "finish acme grow", "abandon acme still no room"])
    expect shown("UNDO") == [
      "UNDO schema ready takes=40m",
      "UNDO grow waiting takes=1m",
      "UNDO backup waiting takes=0s -- Back up the database",
    ]
  })
}

test "a fix that never started still makes its prerequisite wait for the failed step's undo" {
  with_job(() => {
    do_all("ann", ["add acme a 1m 1m", "add acme f 1m 1m", "start acme a", "finish acme a"])
    do_all("ann", ["start acme f", "fail acme f oops", "add acme x 1m 1m after=a before=f"])
    do_all("ann", ["abandon acme enough"])
    expect shown("UNDO") == ["UNDO f ready takes=1m", "UNDO a waiting takes=1m"]
    expect outcome("bo", "undo acme a") == "still_needed"

    do_all("bo", ["undo acme f", "undone acme f"])
    expect shown("UNDO") == ["UNDO f undone takes=1m", "UNDO a ready takes=1m"]
    do_all("bo", ["undo acme a"])
  })
}
