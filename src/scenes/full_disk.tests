// What can still be done when the disk is full.
import tasks
import server/scenarios
import ./helpers {
  do_all, fill_disk, free_disk, lines_with, open_large_job, outcome, pushed, restart, send, shown,
  sign_in, watch, with_job, with_plan, with_web_plan,
}

with scenarios

// The command that moves the top step of the reversal plan on, or none once all are undone.
fn next_in_reversal() -> Text? {
  top = try shown("UNDO").first_where(line => not line.contains(" undone "))
  [_, step, stage, ..] = top.words().list() else panic("not a step: {top}")
  match stage {
    "running" => each("finish acme {step}", "fail acme {step} stopped")
    "undoing" => "undone acme {step}"
    else => "undo acme {step}"
  }
}

// Opens the job "other", and finishes all its steps. Returns the lines that would reverse them.
fn do_other_job(size: Int) -> List<Text> {
  do_all("ann", ["open other 6h"])
  var reversal = List<Text>()
  for n in 0..size {
    title = "Upgrade the database client on application server number {n}"
    do_all("ann", ["add other step{n} 1m 1m -- {title}"])
    do_all("ann", ["start other step{n}", "finish other step{n}"])
    reversal.extend(["undo other step{n}", "undone other step{n}"])
  }

  reversal
}

test "a full disk stops new work, but the job can be abandoned, and its screens switch" {
  with_plan(() => {
    do_all("ann", ["start acme backup", "finish acme backup"])
    watch("wall")
    fill_disk()
    expect outcome("ann", "start acme schema") == "try_later"
    expect outcome("ann", "abandon acme schema is stuck") == "names_a_step"
    do_all("ann", [each("abandon acme we can't go on", "abandon acme -- schema is stuck")])
    expect pushed("wall").contains("\nUNDO backup ready ")
  })
}

test "an abandon is accepted even as other changes find that the disk is full" {
  with_plan(() => {
    do_all("lea", ["open other 6h", "abandon other enough"])
    fill_disk()
    outcomes = simulate(only: [], () => {
      tasks.all(
        () => outcome("bo", "start acme backup"),
        () => outcome("lea", "crew other 2"),
        () => outcome("ann", "abandon acme -- full"),
      )
    })

    expect outcomes is ("try_later" | "abandoned", "OK", "OK")
  })
}

test "whenever the disk fills, a team that works down the reversal plan is never refused" {
  night = [
    "start acme backup",
    "finish acme backup",
    "start acme schema",
    "start acme app",
    "fail acme app it won't boot",
    "abandon acme enough",
    "undo acme app",
    "undone acme app",
  ]

  with_plan(() => {
    do_all("ann", night[..each(0..=night.size)])
    fill_disk()

    // Other work mustn't use up the room that backing out needs.
    expect outcome("lea", "open other 1h") == "try_later"
    if shown("ABANDONED").is_empty() {
      expect outcome("lea", "add acme more 1m 1m") == "try_later"
      expect outcome("lea", "estimate acme switch 1m 1m") == "try_later"
      do_all("ann", ["abandon acme enough"])
    }

    while next_in_reversal() is some(line) { do_all("ann", [line]) }
    restart(after: :power_loss)
    expect shown("STATUS acme reversed ").size == 1
  })
}

test "an undo can fail again and again, even on a full disk, and the log has each failure" {
  with_job(() => {
    do_all("ann", ["add acme a 1m 1m", "start acme a", "fail acme a work", "abandon acme enough"])
    fill_disk()
    for user in ["lea", "ann", "bo"] {
      do_all("ann", ["undo acme a"])
      expect outcome(user, "finish acme a") == "not_running"
      do_all(user, ["fail acme a {user} saw it crash"])
      expect outcome(user, "start acme a") == "abandoned"
    }

    expect shown("UNDO") == ["UNDO a ready takes=1m"]
    log = lines_with("LOG", send("bo", "log acme"))
    expect log.filter_map(line => line.cut_text(" fail a -- ").1)
      == ["work", "lea saw it crash", "ann saw it crash", "bo saw it crash"]
  })
}

test "the crew can change after the job is abandoned, even on a full disk" {
  with_web_plan(() => {
    do_all("lea", ["crew acme 1", "abandon acme enough"])
    fill_disk()
    do_all("lea", ["crew acme 50"])
    expect shown("JOB") == ["JOB acme lead=lea closes=02:00:00Z crew=50"]
  })
}

test "a job of 50 steps that's alone on a full disk can be abandoned and wholly reversed" {
  with_job(() => {
    reversal = do_other_job(50)
    fill_disk()
    do_all("ann", ["abandon other -- full"] + reversal)
    expect send("ann", "show other").contains("\nSTATUS other reversed ")
  })
}

test "on a full disk, ticking off a large job's reversal doesn't stop another being abandoned" {
  with_plan(() => {
    do_all("ann", ["start acme backup"])

    // Whether a few bytes are left over depends on the size of each change.
    reversal = do_other_job(each(100, 101, 102))
    fill_disk()
    do_all("ann", ["abandon other -- full"])
    refused = reversal.find_where(line => outcome("ann", line) != "OK") else panic("it all fit")
    expect outcome("ann", reversal[refused]) == "try_later"

    if each(false, true) { restart() }
    do_all("ann", ["abandon acme -- full"])
    expect shown("UNDO")
      == ["UNDO backup running by=ann since=00:00:00Z takes=0s -- Back up the database"]

    free_disk()
    do_all("ann", reversal[refused..])
    expect send("ann", "show other").contains("\nSTATUS other reversed ")
  })
}

test "whatever is done on a full disk, jobs of any size can still be abandoned, as README.md says" {
  size = each(10, 70)
  has_rival = each(false, true)  // Another program takes whatever space comes free.
  team = List.filled_by(6, n => "team{n}")
  reason = "x".repeat(200)
  jobs = ["large"] + List.filled_by(if has_rival { 6 } else { 99 }, n => n.zero_pad(32))
  with_job(() => {
    open_large_job("large", 100)
    open_large_job("other", size)
    for job in jobs[1..] { do_all("lea", ["open {job} 6h"]) }
    do_all("lea", ["abandon other enough", "abandon acme enough"])
    for connection in team { sign_in(connection, "lea") }
    fill_disk()

    // The whole team changes a job at once until it's refused, and then does so to a tiny one.
    for job in ["other", "acme"] {
      loop {
        outcomes = tasks.map(team, connection => {
          if has_rival { fill_disk() }
          outcome(connection, "crew {job} 2")
        })

        expect outcomes.all(it => it is "OK" | "try_later")
        if not outcomes.has("OK") { break }
      }
    }

    for job in jobs {
      if has_rival { fill_disk() }
      do_all("lea", ["abandon {job} -- {reason}"])
    }

    restart()
    expect send("bo", "show large").contains("\nUNDO {0.zero_pad(32)} running ")
    for job in jobs {
      expect send("bo", "show {job}").contains("\nABANDONED by=lea ")
    }
  })
}
