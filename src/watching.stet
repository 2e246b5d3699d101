// Decides what to push to a client that watches a job, and when. There's no queue: a client that
// falls behind skips to the latest screen, so it can't hold anyone else up.
import tasks
import server/listener
import ./job { Job }
import ./screen
import ./state { check_overrides, database, State }
import ./values { Name }

const status_interval = 1m

pub type Watcher {
  job: Name,
  shown_log_size: Int? = none,  // Every change adds to the job's log, so this dates the screen.
  // The last status is good from `shown_at` until `status_due`. Both are whole seconds by the clock
  // that the window is measured on, which can be set forward or back.
  shown_at: Moment = Moment.epoch(),
  status_due: Moment = Moment.epoch(),
}

pub fn Watcher.new(state: State, job: Name) -> Watcher {
  _ = state.job(job)
  Watcher { job }
}

fn Watcher.is_behind(self, state: State) -> Bool { @shown_log_size != state.log_size(@job) }

fn Watcher.is_status_due(self, now: Moment) -> Bool { not (@shown_at <= now < @status_due) }

// Returns a whole screen if the job has changed, a STATUS line if one is due, or else nothing.
pub fn Watcher.take_news(edit self) -> Text {
  now = check_overrides(@job)
  state = database.state()
  if not @is_behind(state) and not @is_status_due(now.clock) { return "" }

  // `state.job` makes a copy, so this holds only one at a time.
  @status_due = now.second() + time_until_status(state.job(@job), now.second())
  news = if @is_behind(state) {
    screen.screen(state, @job, now)
  } else {
    screen.status(@job, state.job(@job), now.second())
  }

  @shown_log_size = state.log_size(@job)
  @shown_at = now.second()
  news
}

// A screen mustn't go on saying that it's safe to back out, so that moment gets a line of its own.
fn time_until_status(job: Job, now: Moment) -> Duration {
  too_late = job.forecast().turn_back_by(job.closes) + 1s
  if job.abandoned is none and now < too_late {
    min(too_late - now, status_interval)
  } else {
    status_interval
  }
}

// Reads the client's next line, or returns none as soon as there's news for it.
pub fn Watcher.read_line_or_news(
  self,
  edit connection: listener.Connection,
  max_line_size: Int,
) -> List<u8>? {
  change = database.watch(state => @is_behind(state)) catch e {
    Log.line("can't watch a job: {e}")
    fail listener.EndReason.aborted
  }

  tasks.cancel_when(
    () => connection.read_line_or(
      max_line_size,
      change.key,
      () => change.is_due() or @is_status_due(Clock.now()),
    ),
    () => {
      // A sleep doesn't notice the clock being set, so this looks at it each second.
      while tasks.sleep(rest_of_second(Clock.now())) is :woke {
        if @is_status_due(Clock.now()) { change.key.wake_all() }
      }
    },
  )
}

fn rest_of_second(now: Moment) -> Duration { now.round_down(1s) + 1s - now }
