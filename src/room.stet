// Decides which changes go ahead when memory or the disk is full, to keep room to abandon a job.
import bytes
import io
import server/config
import server/saved_state
import ./job { Job }
import ./refusal { Refusal }
import ./state { State }

// What a change is for. Each of these comes before the ones to its left.
pub type Purpose = new_work | reversing | abandoning

pub fn purpose(was_abandoned: Bool, is_abandoned: Bool) -> Purpose {
  if was_abandoned { :reversing } else if is_abandoned { :abandoning } else { :new_work }
}

// How much room there is, just before a change.
pub type Room {
  is_memory_full: Bool,
  // The bytes of the disk's reserve that the change would leave, if that has been measured.
  reserve_left: Int? = none,
}

pub fn Room.new(reserve_left: Int? = none) -> Room {
  Room { is_memory_full: is_memory_full(), reserve_left }
}

// Refuses a change that memory has no room for. Only the store can tell that the disk is full, so
// this tells it whether the change may go ahead if so.
pub fn Room.admit(self, purpose: Purpose, edit state: State, edit tx: saved_state.Tx) {
  if @is_memory_full and not fits_in_full_memory(purpose, state.changes_while_full) {
    fail Refusal.try_later
  }

  state.count_change(@is_memory_full)
  if fits_on_full_disk(purpose, @reserve_left) { tx.allow_when_full() }
}

// ## Memory

// From 75% of the memory limit, a connection that needs much memory is reset, and the store refuses
// nothing until then. So new work stops this far short of 70%, which leaves enough to abandon the
// largest job and show it.
const memory_kept = 8 << 20

// This many can reverse the largest job three times over, and add about 2 MB to the logs at most.
const max_changes_while_full = 5_000

// Whether a change goes ahead with memory full, when this many have since it filled.
fn fits_in_full_memory(purpose: Purpose, changes_while_full: Int) -> Bool {
  match purpose {
    :new_work => false
    :reversing => changes_while_full < max_changes_while_full
    :abandoning => true
  }
}

fn is_memory_full() -> Bool { not config.has_memory_for_growth(memory_kept) }

// ## The disk

// The store's reserve is this file in its folder, which it shortens as the disk needs the room. It
// has no call that says how much is left, and a count of our own would miss what other programs
// take. The tests of a full disk would fail if these facts about it changed.
const reserve_file = "state.room"
const kept_by_store = 659_456  // No change of ours can use this part.

// Besides its job's plan, a change saves under 1 KB, and the store frees up to 12 KB to spare.
const overhead_of_change = 16 << 10

const kept_for_abandoning = 100_000

// Whether a change goes ahead with the disk full, when it would leave this much of the reserve.
pub fn fits_on_full_disk(purpose: Purpose, reserve_left: Int?) -> Bool {
  match purpose {
    :new_work => false
    :reversing => reserve_left is some(left) and left >= kept_for_abandoning
    :abandoning => true
  }
}

pub fn reserve_left_after_saving(data: Path, job: Job) -> Int? {
  reserve = io.stat("{data}/{reserve_file}") catch e {
    Log.line("can't measure the store's reserve: {e}")
    return none
  }

  (try reserve).size - kept_by_store - bytes.encode(job.plan).size - overhead_of_change
}
