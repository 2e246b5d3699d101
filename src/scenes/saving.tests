// What has been confirmed is kept, whatever fails.
import server/scenarios { set_disk_fault }
import ./helpers {
  do_all, outcome, pushed, restart, screen_and_log, send, shown, sign_in, watch, with_job,
  with_plan,
}

with scenarios

test "a job survives a power failure" {
  with_job(() => {
    restart(after: :power_loss)
    expect shown("JOB") == ["JOB acme lead=lea closes=06:00:00Z"]
  })
}

test "every kind of change is still on the screen and in the log after a power failure" {
  with_plan(() => {
    for line in [
      "estimate acme backup 7h 1m",
      "override acme backup agreed",
      "start acme backup",
      "fail acme backup out of disk",
      "add acme grow 1m 1m before=backup -- Grow the disk",
      "start acme grow",
      "finish acme grow",
      "abandon acme still no room",
      "undo acme backup",
      "undone acme backup",
    ] {
      do_all("lea", [line])
      saved = screen_and_log()
      restart(after: :power_loss)
      expect screen_and_log() == saved
    }
  })
}

test "a change that can't be saved is refused, and no screen shows it" {
  with_plan(() => {
    watch("wall")
    set_disk_fault(:full)
    expect outcome("ann", "start acme backup") == "try_later"
    expect pushed("wall") == ""
    set_disk_fault(:ok)
    do_all("ann", ["start acme backup"])
  })
}

test "a change that was written but couldn't be synced isn't said to have changed nothing" {
  with_plan(() => {
    set_disk_fault(:error)
    expect outcome("ann", "start acme backup") == "maybe_saved"
  })
}

// This runs many times, with a crash, a power loss or a bad disk at each write and sync in turn.
test "whatever fails, a confirmed start is in the reversal plan, and its override is in the log" {
  with_job(() => {
    do_all("ann", ["add acme a 7h 1m"])
    (overridden, started) = simulate(() => {
      (outcome("lea", "override acme a agreed"), outcome("ann", "start acme a"))
    })

    sign_in("afterward", "bo")
    do_all("afterward", ["abandon acme the server restarted"])
    restart(after: :power_loss)

    log = send("bo", "log acme")
    has_override = log.contains(" lea override a -- agreed\n")
    has_start = log.contains(" ann start a\n")
    expect has_start == (shown("UNDO a ").size == 1)
    if overridden == "OK" or has_start { expect has_override }
    if started == "OK" { expect has_start }
    if started == "try_later" { expect not has_start }
  })
}
