// What's pushed to a connection that watches a job, and when.
import tasks
import time
import server/scenarios { wait, write_bytes }
import ./helpers {
  do_all, lines_with, outcome, pushed, send, set_clock, sign_in, status, watch, with_job, with_plan,
}

with scenarios

test "each change is pushed to every watcher, and abandoning switches all of their screens" {
  with_plan(() => {
    screens = ["wall", "laptop"]
    for screen in screens { watch(screen) }
    do_all("ann", ["start acme backup"])
    for screen in screens {
      expect pushed(screen).contains("\nSTEP backup running by=ann ")
    }

    // Neither another job nor a refused request is news.
    do_all("ann", ["open other 1h", "add other a 1m 1m"])
    expect outcome("ann", "start acme app") == "not_ready"
    expect pushed("wall") == ""

    do_all("lea", ["abandon acme the customer called"])
    for screen in screens {
      news = pushed(screen)
      expect news.contains("\nUNDO backup running ") and not news.contains("\nSTEP ")
    }
  })
}

test "a connection watches the last job that it asked for, unless that was refused" {
  with_job(() => {
    watch("wall")
    do_all("ann", ["open other 1h"])
    expect send("wall", "watch other").starts_with("OK\nJOB other ")
    expect outcome("wall", "watch missing") == "no_such_job"
    do_all("ann", ["add acme a 1m 1m"])
    expect pushed("wall") == ""
    do_all("ann", ["add other a 1m 1m"])
    expect pushed("wall").starts_with("JOB other ")
  })
}

test "a watcher can send commands, and half of one doesn't hold up its screen" {
  with_plan(() => {
    watch("wall")
    expect write_bytes("wall", "finish ac", 1s).bytes() == ""
    do_all("ann", ["start acme backup"])
    expect pushed("wall").contains("\nSTEP backup running ")
    reply = send("wall", "me backup")
    expect reply.starts_with("OK\nJOB acme ") and reply.contains("\nSTEP backup finished ")
  })
}

test "a watcher that stops reading holds nobody up, and then skips to the latest screen" {
  with_job(() => {
    watch("stuck")
    for n in 0..60 { do_all("ann", ["add acme s{n} 1m 1m -- {"x".repeat(200)}"]) }
    do_all("ann", ["abandon acme enough"])
    news = pushed("stuck")
    expect news.count("JOB acme ") < 60
    expect news.contains("\nABANDONED by=ann ") and news.ends_with("\nEND\n")
  })
}

test "when several people act at once, a watcher ends up with all of their changes" {
  with_job(() => {
    watch("wall")
    simulate(only: [], () => {
      _ = tasks.map(["lea", "ann", "bo"], user => do_all(user, ["add acme {user} 1m 1m"]))
    })

    last_screen = pushed("wall").split_text("JOB acme ").last() else ""
    expect lines_with("STEP", last_screen).size == 3
  })
}

// ## Between changes

test "a quiet watcher gets a status each minute, and the second that it's too late to back out" {
  with_job(() => {
    do_all("ann", ["add acme a 1m 1h", "start acme a"])
    sign_in("wall", "bo")
    set_clock("04:58:30")
    _ = send("wall", "watch acme")
    wait(160s)
    late = "turn_back_by=05:00:00Z back_out=too_late"
    expect lines_with("", pushed("wall")) == [
      "STATUS acme working now=04:59:30Z finish=04:59:30Z spare=1h30s turn_back_by=05:00:00Z back_out=safe",
      "STATUS acme working now=05:00:01Z finish=05:00:01Z spare=59m59s {late}",
      "STATUS acme working now=05:01:01Z finish=05:01:01Z spare=58m59s {late}",
    ]
  })
}

test "a watcher is told the second that it's too late for the crew to back out" {
  with_job(() => {
    do_all("lea", ["crew acme 2", "add acme a 1m 1h", "add acme b 1m 1h"])
    do_all("ann", ["start acme a", "start acme b", "finish acme a", "finish acme b"])
    set_clock("04:59:30")
    watch("wall")
    wait(40s)
    expect lines_with("", pushed("wall"))
      == ["STATUS acme finished now=05:00:01Z turn_back_by=05:00:00Z back_out=too_late"]
  })
}

test "a watcher is told at once if the clock jumps past the time to turn back" {
  with_job(() => {
    do_all("ann", ["add acme a 1m 1h", "start acme a"])
    set_clock("04:58:00")
    watch("wall")
    set_clock("05:03:00")
    expect pushed("wall").ends_with(" back_out=too_late\n")
  })
}

test "however the clock is set, a watcher's last status is recent, and right about backing out" {
  times = ["04:00:00", "04:59:20", "04:59:55", "05:00:10", "06:30:00"]
  with_job(() => {
    do_all("ann", ["add acme a 1m 1h", "start acme a"])
    set_clock(each(times))
    sign_in("wall", "bo")
    var seen = send("wall", "watch acme")
    set_clock(each(times))
    for pause in [0s, 20s, 30s] {
      wait(pause)
      seen += "\n{pushed("wall")}"
      line = seen.lines().last_where(it => it.starts_with("STATUS ")) else panic("no status")
      stamp = line.words().filter_map(word => word.strip_prefix("now=")).first() else ""
      age = Clock.now() - (time.parse(stamp) else panic("no time in {line}"))
      expect 0s <= age <= 61s
      expect line.ends_with(" back_out=safe") == status().ends_with(" back_out=safe")
    }
  })
}

test "once the job is abandoned, the time to turn back gets no status of its own" {
  with_job(() => {
    do_all("ann", ["add acme a 1m 1h", "start acme a", "abandon acme enough"])
    set_clock("04:59:30")
    watch("wall")
    wait(50s)
    expect pushed("wall") == ""
  })
}
