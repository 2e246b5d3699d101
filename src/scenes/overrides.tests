// When a step needs the lead's override, and how long one lasts.
import runtime
import sim
import tasks
import server/scenarios { move_clock, send_sigterm, set_disk_fault, wait }
import ./helpers {
  bo_fails_the_backup, do_all, due_times, fill_disk, free_disk, lines_with, open_large_job, outcome,
  pushed, restart, send, set_clock, shown, sign_in, status, Stop, wait_until, watch,
  with_backup_finished, with_job, with_job_until, with_plan,
}

with scenarios

// Lea overrides each of these steps at 01:00. None of them could start without that.
fn with_overrides(steps: [Str], scene: fn()) {
  with_job(() => {
    for step in steps { do_all("ann", ["add acme {step} 7h 1m"]) }
    for step in steps {
      do_all("lea", ["override acme {step} agreed"], at: "01:00:00")
    }

    scene()
  })
}

// Something that happens while a step waits on an override. Times are in even minutes, so none
// falls on a limit.
type Happening = time_passes(minutes: Int) | clock_is_set(minutes: Int) | restart | override_again

fn random_happening() -> Happening {
  match Sim.below(8) {
    0..=2 => :time_passes(sim.one_of([2, 6, 8]))
    3..=5 => :clock_is_set(sim.one_of([-60, -6, -2, 2, 6, 60]))
    6 => :restart
    else => :override_again
  }
}

// An override, going by the words of README.md.
type Approval { clock_age: Int = 0, real_age: Int = 0, has_lapsed: Bool = false }

fn Approval.follow(edit self, happening: Happening) {
  match happening {
    :time_passes(minutes) => {
      @clock_age += minutes
      @real_age += minutes
    }
    :clock_is_set(minutes) => @clock_age += minutes
    :restart => @real_age = @clock_age
    :override_again => self = Approval {}
  }

  if @real_age > 15 or not (0 <= @clock_age <= 15) { @has_lapsed = true }
}

// ## Giving and using one

test "a step that would leave too little time to back out waits for the lead's override" {
  with_plan(() => {
    do_all("ann", ["start acme backup", "finish acme backup"])
    set_clock("04:20:01")
    expect outcome("ann", "start acme schema") == "needs_override"
    expect outcome("lea", "start acme schema") == "needs_override"
    expect outcome("ann", "override acme schema I'm sure") == "not_lead"
    expect outcome("lea", "override acme schema") == "bad_arguments"

    do_all("lea", ["override acme schema the customer accepts the risk"])
    expect shown("OVERRIDE")
      == ["OVERRIDE schema by=lea until=04:35:01Z -- the customer accepts the risk"]
    do_all("ann", ["start acme schema"])
    expect shown("OVERRIDE").is_empty()
    expect shown("STEP app") == ["STEP app ready start_by=override takes=20m undo=15m after=backup"]
  })
}

test "when there's time to back out of one step but not two, only one of three at once starts" {
  with_job(() => {
    users = ["lea", "ann", "bo"]
    for user in users { do_all(user, ["add acme {user} 1h 3h"]) }
    outcomes =
      simulate(only: [], () => tasks.map(users, user => outcome(user, "start acme {user}")))
    expect outcomes.sorted() == ["OK", "needs_override", "needs_override"]
  })
}

test "an override's times are shown with the job's offset" {
  with_job(() => {
    do_all("lea", ["open east 2030-01-31T06:00:00+05:30", "add east a 20m 15m"], at: "00:00:00")
    expect outcome("ann", "start east a") == "needs_override"
    do_all("lea", ["override east a agreed"], at: "00:00:00")
    expect lines_with("", send("bo", "show east", at: "00:00:00"))[1..5] == [
      "STEP a ready start_by=05:25:00+05:30 takes=20m undo=15m",
      "OVERRIDE a by=lea until=05:45:00+05:30 -- agreed",
      "LAST 05:30:00+05:30 lea override a -- agreed",
      "STATUS east working now=05:30:00+05:30 finish=05:50:00+05:30 spare=10m turn_back_by=06:00:00+05:30 back_out=safe",
    ]
    expect lines_with("LOG", send("bo", "log east 1"))
      == ["LOG 2 05:30:00+05:30 lea override a -- agreed"]
  })
}

test "an override that's given again replaces the first, and one start uses it up for good" {
  with_overrides(["a"], () => {
    wait_until("01:10:00")
    do_all("lea", ["override acme a still agreed"])
    expect shown("OVERRIDE") == ["OVERRIDE a by=lea until=01:25:00Z -- still agreed"]
    wait_until("01:20:00")
    do_all("ann", ["start acme a", "fail acme a oops"])
    restart()
    expect shown("OVERRIDE").is_empty()
    expect outcome("ann", "start acme a") == "needs_override"
  })
}

test "the lead can approve several steps together" {
  with_job_until("01:00:00", () => {
    do_all("lea", ["add acme schema 31m 30m", "add acme web 31m 30m"])
    do_all("lea", ["override acme schema agreed", "override acme web agreed"])
    do_all("ann", ["start acme web"])
    expect shown("OVERRIDE") == ["OVERRIDE schema by=lea until=00:15:00Z -- agreed"]
    do_all("ann", ["start acme schema"])
  })
}

test "an override lapses when another step starts without one, and the lead can give it again" {
  with_job_until("01:00:00", () => {
    do_all("lea", ["add acme schema 31m 30m", "add acme dns 1m 55m", "override acme schema close"])
    do_all("ann", ["start acme dns"])
    expect outcome("ann", "start acme schema") == "needs_override"
    expect shown("OVERRIDE").is_empty()

    restart(after: :power_loss)
    expect outcome("lea", "start acme schema") == "needs_override"
    do_all("lea", ["override acme schema even so", "start acme schema"])
    log = lines_with("LOG", send("lea", "log acme"))
    expect log.filter_map(line => line.cut_text(" lea override ").1)
      == ["schema -- close", "schema -- even so"]
  })
}

test "an override outlasts an earlier step's finish, and a start that's refused" {
  with_job_until("01:00:00", () => {
    do_all("ann", ["add acme notify 1m 0s", "add acme schema 31m 30m", "add acme web 31m 30m"])
    do_all("ann", ["start acme notify"])
    do_all("lea", ["override acme schema agreed"])
    do_all("ann", ["finish acme notify"])
    expect outcome("ann", "start acme web") == "needs_override"
    do_all("ann", ["start acme schema"])
  })
}

test "a step whose own override has run out starts without one, so the others lapse" {
  with_job_until("02:00:00", () => {
    do_all("lea", ["add acme notify 1m 0s", "add acme schema 90m 40m", "override acme notify fine"])
    set_clock("00:10:00")
    do_all("lea", ["override acme schema agreed"])
    set_clock("00:16:00")
    do_all("ann", ["start acme notify"])
    expect outcome("ann", "start acme schema") == "needs_override"
  })
}

test "a start in time isn't approved by its own lapsed override, so the others lapse too" {
  with_overrides(["a"], () => {
    do_all("lea", ["add acme quick 1m 0s", "override acme quick fine"])
    wait(10m)
    do_all("lea", ["override acme a again"])
    wait(6m)
    move_clock(-4m)
    do_all("ann", ["start acme quick"])
    expect outcome("ann", "start acme a") == "needs_override"
  })
}

test "overrides outlast a change of crew, but not a new step that makes backing out take longer" {
  with_job_until("02:00:00", () => {
    do_all(
      "lea",
      [
        "crew acme 2",
        "add acme db 10m 30m",
        "add acme app 10m 30m",
        "add acme big 100m 0s",
        "start acme db",
        "finish acme db",
        "start acme app",
        "fail acme app oops",
      ],
      at: "00:00:00",
    )
    expect status().contains(" turn_back_by=01:30:00Z ")
    do_all("lea", ["override acme big agreed", "crew acme 1", "crew acme 3"], at: "00:00:00")
    do_all("ann", ["add acme note 1m 0s", "add acme look 1m 5m before=app"])
    expect shown("OVERRIDE") == ["OVERRIDE big by=lea until=00:15:00Z -- agreed"]

    do_all("ann", ["add acme fix 5m 5m after=db before=app"])
    expect status(at: "00:00:00").contains(" turn_back_by=01:00:00Z ")
    expect shown("OVERRIDE").is_empty()
    expect outcome("ann", "start acme big") == "needs_override"
    do_all("lea", ["abandon acme enough"], at: "00:00:00")
    expect due_times(at: "00:00:00") == "app 00:00, db 00:30"
  })
}

test "taking back a finish leaves overrides alone" {
  with_backup_finished(() => {
    do_all("lea", ["add acme big 6h 0s", "override acme big agreed"], at: "00:30:00")
    bo_fails_the_backup()
    expect shown("OVERRIDE") == ["OVERRIDE big by=lea until=00:45:00Z -- agreed"]
    do_all("ann", ["start acme big"])
  })
}

// ## Running out, and the clock being set

test "a command's time stands still if the clock is set back a little, but follows a larger step" {
  with_job(() => {
    do_all("ann", ["add acme a 7h 1m", "add acme b 7h 1m"])
    set_clock("01:00:00")
    do_all("lea", ["override acme a agreed", "override acme b agreed"])
    set_clock("00:59:10")
    wait(each(0s, 5s))
    expect shown("OVERRIDE").size == 2
    do_all("ann", ["start acme a"])
    expect shown("LAST") == ["LAST 01:00:00Z ann start a"]

    set_clock("00:58:00")
    expect outcome("ann", "start acme b") == "needs_override"
  })
}

test "an override that lapsed when the clock was set back stays lapsed when the clock catches up" {
  with_overrides(["a"], () => {
    set_clock("00:00:00")
    if each(true, false) { expect outcome("ann", "start acme a") == "needs_override" }
    wait(65m)
    expect status().contains(" now=01:05:00Z ")
    expect outcome("ann", "start acme a") == "needs_override"
    expect shown("OVERRIDE").is_empty()

    do_all("lea", ["override acme a even so"])
    do_all("ann", ["start acme a"])
    expect send("bo", "log acme").count(" lea override a ") == 2
  })
}

test "an override that has run out stays lapsed when the clock is set back" {
  with_overrides(["a"], () => {
    wait(65m)
    expect outcome("ann", "start acme a") == "needs_override"
    first_screen = shown("OVERRIDE")
    move_clock(-1h)
    expect outcome("ann", "start acme a") == "needs_override"
    expect first_screen.is_empty() and shown("OVERRIDE").is_empty()
  })
}

test "an override's line says when it will really lapse, once the clock has been set" {
  (step, until) = each((-10m, "01:05:00"), (2m, "01:15:00"))
  with_overrides(["a"], () => {
    wait(12m)
    move_clock(step)
    expect shown("OVERRIDE") == ["OVERRIDE a by=lea until={until}Z -- agreed"]
    wait_until(until)
    wait(1s)
    expect shown("OVERRIDE").is_empty()
  })
}

test "an override lapses once it's really 15 minutes old, even if the clock is set back to hide it" {
  with_overrides(["a", "b"], () => {
    wait(15m - 1s)
    move_clock(-10m)
    do_all("ann", ["start acme a"])
    wait(1s)
    expect outcome("ann", "start acme b") == "needs_override"
  })
}

test "setting the clock back a little each minute doesn't keep an override in force" {
  with_overrides(["a"], () => {
    for _ in 0..16 {
      wait(1m)
      move_clock(-50s)
    }

    expect status().contains(" now=01:02:40Z ")
    if each(false, true) { restart() }
    expect shown("OVERRIDE").is_empty()
    expect outcome("ann", "start acme a") == "needs_override"
  })
}

test "a pushed screen leaves out an override that has just lapsed, which isn't news in itself" {
  with_overrides(["a"], () => {
    watch("wall")
    move_clock(1h)
    sign_in("new", "bo")
    expect not send("new", "watch acme").contains("OVERRIDE")
    move_clock(-1h)
    expect not pushed("wall").contains("JOB ")
    do_all("ann", ["add acme b 1m 1m"])
    news = pushed("wall")
    expect news.contains("\nSTEP b ") and not news.contains("OVERRIDE")
  })
}

test "an override that lapses while nothing can be saved stays lapsed, and that's saved later" {
  with_overrides(["a"], () => {
    match each(0..3) {
      0 => fill_disk()
      1 => set_disk_fault(:full)
      else => set_disk_fault(:error)
    }

    expect outcome("ann", "add acme b 1m 1m") is "try_later" | "maybe_saved"
    move_clock(1h)
    wait(2s)
    move_clock(-1h)
    expect shown("OVERRIDE").is_empty()
    set_disk_fault(:ok)
    free_disk()
    wait(30s)
    expect outcome("ann", "start acme a") == "needs_override"
    restart()
    expect outcome("ann", "start acme a") == "needs_override"
  })
}

test "when an override is given again as its lapse is noticed, the new one stands" {
  with_overrides(["a"], () => {
    move_clock(20m)
    (_, given, started) = simulate(only: [], () => {
      tasks.all(
        () => shown("OVERRIDE"),
        () => outcome("lea", "override acme a again"),
        () => outcome("ann", "start acme a"),
      )
    })

    expect given == "OK" and started is "OK" | "needs_override"
    restart()
    expect shown("OVERRIDE")
      == if started == "OK" { [] } else { ["OVERRIDE a by=lea until=01:35:00Z -- again"] }
  })
}

test "however the clock is set, an override can be used until it first lapses, and never after" (
  _night: u8,
) {
  with_overrides(["a"], () => {
    do_all("lea", ["estimate acme a 24h 1m"])  // It's then late, however far back the clock goes.
    var approval = Approval {}
    for _ in 0..6 {
      happening = random_happening()
      approval.follow(happening)
      match happening {
        :time_passes(minutes) => wait(1m * minutes)
        :clock_is_set(minutes) => move_clock(1m * minutes)
        :restart => restart(after: sim.one_of(Stop.all))
        :override_again => do_all("lea", ["override acme a again"])
      }

      // The server has to notice, whether or not anyone asks.
      match Sim.below(3) {
        0 => expect shown("OVERRIDE").is_empty() == approval.has_lapsed
        1 if approval.has_lapsed => expect outcome("ann", "start acme a") == "needs_override"
        else => wait(1100ms)
      }
    }

    expect outcome("ann", "start acme a")
      == if approval.has_lapsed { "needs_override" } else { "OK" }
  })
}

// ## Restarts

test "a restart keeps an override for the rest of its 15 minutes" {
  with_overrides(["a", "b"], () => {
    wait(5m)
    restart(after: each(Stop.all))
    expect shown("OVERRIDE") == [
      "OVERRIDE a by=lea until=01:15:00Z -- agreed",
      "OVERRIDE b by=lea until=01:15:00Z -- agreed",
    ]
    wait_until("01:14:00")
    do_all("ann", ["start acme a"])
    wait_until("01:15:01")
    expect outcome("ann", "start acme b") == "needs_override"
  })
}

test "a restart keeps an override if the clock is up to a minute behind it, but not if it's more" {
  (clock, answer) = each(("00:59:10", "OK"), ("00:58:50", "needs_override"))
  with_overrides(["a"], () => {
    scenarios.kill()
    set_clock(clock)
    restart()
    wait(each(0s, 2m))
    expect outcome("ann", "start acme a") == answer
  })
}

test "an override that's given while a command's time stands still is kept by a restart" {
  with_overrides(["a"], () => {
    wait(16m)
    move_clock(-2m)
    do_all("lea", ["override acme a again"])
    restart()
    expect shown("OVERRIDE").size == 1
    do_all("ann", ["start acme a"])
  })
}

test "a start isn't dated before its override, though the clock is behind that after a restart" {
  with_overrides(["a"], () => {
    scenarios.kill()
    set_clock("00:59:10")
    restart()
    do_all("ann", ["start acme a"])
    expect shown("STEP") == ["STEP a running by=ann since=01:00:00Z takes=7h undo=1m"]
    expect shown("LAST") == ["LAST 01:00:00Z ann start a"]
  })
}

test "a restart with the clock set back keeps the logs, a reversal, a lapse and a later override" {
  with_job(() => {
    do_all("lea", ["add acme a 7h 1m", "add acme b 7h 1m", "open other 6h", "add other x 10m 30m"])
    do_all("lea", ["start other x", "finish other x"])
    do_all(
      "lea",
      ["abandon other enough", "undo other x", "override acme a agreed"],
      at: "01:00:00",
    )
    wait_until("01:10:00")
    do_all("lea", ["override acme b agreed"])
    wait_until("01:16:00")
    logs = ["acme", "other"].map(job => send("bo", "log {job}"))
    send_sigterm()
    set_clock("01:12:00")
    restart()

    expect ["acme", "other"].map(job => send("bo", "log {job}")) == logs
    expect lines_with("", send("bo", "show other"))[1..3] == [
      "ABANDONED by=lea at=01:00:00Z -- enough",
      "UNDO x undoing by=lea since=01:00:00Z takes=30m",
    ]
    expect shown("OVERRIDE") == ["OVERRIDE b by=lea until=01:25:00Z -- agreed"]
    expect outcome("ann", "start acme a") == "needs_override"
    do_all("ann", ["start acme b"])
  })
}

test "a restart on a full disk keeps an override" {
  with_overrides(["a"], () => {
    open_large_job("large", 80)  // The store then has too little room to copy its data.
    fill_disk()
    while outcome("lea", "crew large 2") == "OK" {}
    do_all("ann", ["abandon large enough"])
    restart(after: each(Stop.all))
    expect shown("OVERRIDE").size == 1
    free_disk()
    wait(1m)
    do_all("ann", ["start acme a"])
  })
}

test "if the store takes no changes at first, a restart's overrides can be used once it does" {
  with_overrides(["a"], () => {
    runtime.simulate_memory_shortage(true)
    restart()
    expect outcome("ann", "start acme a") == "needs_override"
    runtime.simulate_memory_shortage(false)
    wait(1s)
    do_all("ann", ["start acme a"])
  })
}
