// Notices when overrides lapse, so that setting the clock afterward can't bring them back.
import tasks
import server/rules
import server/saved_state
import ./state { database }
import ./timer { Now, Timer }
import ./values { Name }

// This is outside the store, because it has to work while the store takes no changes.
pub shared port UnsavedLapses = Lapses { add, all }

pub data Lapses { timers: Set<Timer> = Set() }

fn Lapses.add(edit self, lapsed: [Timer], steady: MonotonicTime) {
  @timers.extend(lapsed)
  @timers.retain(timer => steady <= timer.ends)  // The rest have ended anyway.
}

fn Lapses.all(self) -> Set<Timer> { @timers }

pub fn now() -> Now {
  Now { clock: Clock.now(), steady: Clock.monotonic(), lapsed: UnsavedLapses.all() }
}

// Moves `earlier` on to a change's time, which stands still if the clock is set back a little.
pub fn in_change(tx: saved_state.Tx, earlier: Now) -> Now {
  Now { ..earlier, clock: tx.now, steady: Clock.monotonic() }
}

// Makes it final for any of the job's overrides that has lapsed. Call it before each command and
// screen.
pub fn check_overrides(name: Name) {
  seen = now()
  lapsed = database.state().timers_of(name).filter(timer => not timer.is_in_force(seen))
  if lapsed.is_empty() { return }
  database.change(rules.no_caller(), (state, tx) => {
    state.save_lapses(name, in_change(tx, seen))
  }) catch _ {
    UnsavedLapses.add(lapsed, seen.steady)  // The next check tries to save them again.
  }
}

// Gives a timer to each saved override that hasn't lapsed. Returns false if the store refuses.
pub fn resume_overrides(started: Now) -> Bool {
  database.change(rules.no_caller(), (state, tx) => {
    state.resume_timers(started)
    tx.allow_when_full()  // Timers aren't saved, so they take none of the disk.
  }) catch _ {
    return false
  }

  true
}

// The clock may be set, and set again, while nobody sends anything.
pub fn check_each_second(started: Now, has_resumed: Bool) {
  var is_waiting = not has_resumed
  while tasks.sleep(1s) is :woke {
    if is_waiting { is_waiting = not resume_overrides(started) }
    for name in database.state().jobs_with_timers() { check_overrides(name) }
  }
}
