// Proves that a team which turns back in time is done in time. The server runs none of this.
import ./forecast { reversal_finish, turn_back_by }
import ./job { Job }

// The time to turn back is the last at which the reversal is projected to end within the window.
pub proof fn turning_back_in_time(job: Job, now: Moment) {
  require job.abandoned is none

  claim (now <= turn_back_by(job.plan, job.closes))
    == (reversal_finish(job.plan, now) <= job.closes)
}
