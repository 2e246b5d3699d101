// Decides which changes go ahead when memory is short, so that there's room to abandon a job.
import server/config

// What a change is for. Each of these comes before the ones to its left.
pub type Purpose = new_work | reversing | abandoning

pub fn purpose(was_abandoned: Bool, is_abandoned: Bool) -> Purpose {
  if was_abandoned { :reversing } else if is_abandoned { :abandoning } else { :new_work }
}

// From 75% of the memory limit, a connection that needs much memory is reset, and the store refuses
// nothing until then. So new work stops this far short of 70%, which leaves enough to abandon the
// largest job and show it.
const memory_kept = 8 << 20

// That's enough to reverse the largest job three times over, and their log entries take up 2 MB at
// most.
const max_changes_while_full = 5_000

pub fn has_memory_for_new_work() -> Bool { config.has_memory_for_growth(memory_kept) }

// Whether a change goes ahead with memory full, when this many have since it filled.
pub fn fits_in_full_memory(purpose: Purpose, changes_while_full: Int) -> Bool {
  match purpose {
    :new_work => false
    :reversing => changes_while_full < max_changes_while_full
    :abandoning => true
  }
}
