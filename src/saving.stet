// Makes a change to a job, and waits until it's on disk. room.stet decides whether there's room.
import error
import server/rules
import server/slots
import ./refusal { Refusal }
import ./room { Room }
import ./state { check_overrides, database, Now, State }
import ./values { Name }

// The store fails with this status, Insufficient Storage, when the disk or memory is short.
const no_room_status = 507

type Outcome = saved | failed(error.Error)

// Runs `apply` as one change to the named job, at the current time.
pub fn change(data: Path, name: Name, apply: pure fn(edit State, Now) fails Refusal uses nothing)
    fails Refusal {
  arrived = check_overrides(name)
  var outcome = save(name, arrived, Room(), apply)

  // Measuring the disk's reserve takes time, so it's only done for a reversal that needs it. Those
  // go one at a time, so that each sees what the last has left.
  if lacked_room(outcome) and database.state().is_abandoned(name) {
    outcome = slots.run_when_free("reserve", () => 1, forever, () => {
      left = room.reserve_left_after_saving(data, database.state().job(name))
      if not room.fits_on_full_disk(:reversing, left) { return outcome }
      save(name, arrived, Room(reserve_left: left), apply)
    }) else fail Refusal.try_later
  }

  if outcome is :failed(failure) {
    Log.line("can't save a change: {failure}")
    fail if failure.had_no_effect() { Refusal.try_later } else { Refusal.maybe_saved }
  }
}

fn lacked_room(outcome: Outcome) -> Bool {
  outcome is :failed(failure) and failure.status == no_room_status
}

fn save(
  name: Name,
  arrived: Now,
  available: Room,
  apply: pure fn(edit State, Now) fails Refusal uses nothing,
) -> Outcome {
  database.change(rules.no_caller(), (state, tx) => {
    was_abandoned = state.is_abandoned(name)
    apply(edit state, arrived.in_change(tx))
    available.admit(room.purpose(was_abandoned, state.is_abandoned(name)), edit state, edit tx)
  }) catch error.Error(failure) {
    return :failed(failure)
  }

  :saved
}
