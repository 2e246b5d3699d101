// Decides which changes go ahead when memory or the disk is full, to keep room to abandon a job.
import bytes
import io
import server/config
import ./job { Job }

// What a change is for. Each of these comes before the ones to its left.
pub type Purpose = new_work | reversing | abandoning

pub fn purpose(was_abandoned: Bool, is_abandoned: Bool) -> Purpose {
  if was_abandoned { :reversing } else if is_abandoned { :abandoning } else { :new_work }
}

// ## Memory

// From 75% of the memory limit, a connection that needs much memory is reset, and the store refuses
// nothing until then. So new work stops this far short of 70%, which leaves enough to abandon the
// largest job and show it.
const memory_kept = 8 << 20

// This many can reverse the largest job three times over, and add about 2 MB to the logs at most.
const max_changes_while_full = 5_000

pub fn has_memory_for_new_work() -> Bool { config.has_memory_for_growth(memory_kept) }

// Whether a change goes ahead with memory full, when this many have since it filled.
pub fn fits_in_full_memory(purpose: Purpose, changes_while_full: Int) -> Bool {
  match purpose {
    :new_work => false
    :reversing => changes_while_full < max_changes_while_full
    :abandoning => true
  }
}

// ## The disk

// The store's reserve is this file in its folder, which it shortens as the disk needs the room. It
// has no call that says how much is left, and a count of our own would miss what other programs
// take. The tests of a full disk would fail if these facts about it changed.
const reserve_file = "state.room"
const kept_by_store = 659_456  // No change of ours can use this part.

// Besides its job's plan, a change saves under 1 KB, and the store frees up to 12 KB to spare.
const overhead_of_change = 16 << 10

const kept_for_abandoning = 100_000

// Whether the reserve can take a change to this job, and still have room to abandon others.
pub fn fits_in_reserve(data: Path, job: Job) -> Bool {
  reserve = io.stat("{data}/{reserve_file}") catch e {
    Log.line("can't measure the store's reserve: {e}")
    return false
  }

  needed = bytes.encode(job.plan).size + overhead_of_change
  reserve is some(file) and file.size - needed >= kept_by_store + kept_for_abandoning
}
