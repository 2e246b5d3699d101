// The stored data, and the rules that every change to it has to follow.
part overrides

import tasks
import server/rules
import server/saved_state
import server/store
import ./job { Action, can_start, Decision, Job }
import ./refusal { Refusal }
import ./values { Name }

const log_page_size = 200

// One line of a job's record of who did what.
pub data Entry { at: Moment, by: Text, action: Action }

pub type State {
  jobs: store.Table<Name, Job> = store.Table(),
  // An abandon is saved apart from its job, so that it needs little room however large the job is.
  // `State.job` puts the two together.
  abandons: store.Table<Name, Decision> = store.Table(),
  log: store.Table<(Name, Int), Entry> = store.Table(),  // Each job's entries count from 1.
  // These two are keyed by job and step, and overrides.stet explains them.
  timers: store.Table<(Name, Name), Timer, store.Unsaved> = store.Table(),
  lapses: store.Table<(Name, Name), Bool> = store.Table(),
  pub readonly changes_while_full: Int = 0,  // How many there have been since memory filled.
}

pub State is store.Tables

pub const database = saved_state.Database<State>.new()

pub State is saved_state.Stored {
  // This runs after every change, and nothing is saved if a rule is broken. Each `proved require`
  // shows that no command can break one.
  fn rules(before: State, after: State, edit tx: saved_state.Tx) {
    kept_log =
      tx.keeps_rule("the log is never rewritten", after.log.all_old_rows(before.log, _ => false))
    proved require kept_log

    is_recorded = after.jobs.all_changes(before.jobs, (name, old_job, _) => {
      old_job is none or after.log_size(name) > before.log_size(name)
    })
      and after.abandons.all_changes(before.abandons, (name, _, _) => {
        after.log_size(name) > before.log_size(name)
      })

    kept_record = tx.keeps_rule("every change to a job is in its log", is_recorded)
    proved require kept_record

    is_kept = after.jobs.all_changes(before.jobs, (_, _, job) => job is not none)
    kept_jobs = tx.keeps_rule("a job is never removed", is_kept)
    proved require kept_jobs

    // So what's proved of `Job.apply` holds of every saved job, and its log tells the truth.
    if not tx.skips_proof {
      proved require every name: Name { follows_its_log(before, after, name) }
    }
  }
}

// A job begins empty. A change either leaves it and its log alone, or adds one entry and does just
// what that says, and a start is approved only if it has an override from the last 15 minutes.
spec fn follows_its_log(before: State, after: State, name: Name) -> Bool {
  added = after.log.count_in(:under(name)) - before.log.count_in(:under(name))
  job = whole_job(after, name) else return added == 0
  was = whole_job(before, name)
    else return added == 0
      and job.plan.steps.is_empty()
      and job.overrides.is_empty()
      and job.abandoned is none
      and job.crew is none

  if added == 0 { return identical(job, was) }
  entry = after.log.row((name, after.log.count_in(:under(name)))) else return false
  may_be_approved = entry.action is :start(step) and is_overridden(was.overrides, step, entry.at)
  added == 1
    and (identical(replayed(was, entry, is_approved: false), some(job))
      or identical(replayed(was, entry, is_approved: may_be_approved), some(job)))
}

spec fn whole_job(state: State, name: Name) -> Job? {
  job = try state.jobs.row(name)
  with_abandon(job, state.abandons.row(name))
}

fn with_abandon(take job: Job, decision: Decision?) -> Job {
  if job.abandoned is none and decision is some(it) { job.abandon(it) }
  job
}

fn replayed(job: Job, entry: Entry, is_approved: Bool) -> Job? {
  var next = copy job
  next.apply(entry.by, entry.at, entry.action, is_approved) catch _ { return none }
  next
}

pub fn State.new() -> State { State {} }

pub fn State.job(self, name: Name) -> Job {
  with_abandon(@jobs.get(name) else fail Refusal.no_such_job, @abandons.get(name))
}

// This is quicker than `State.job`, which makes a copy. Earlier versions saved an abandon in the
// job itself, so their data has none in `abandons`.
pub fn State.is_abandoned(self, name: Name) -> Bool {
  @abandons.has(name) or @jobs.read(name, job => job.abandoned is not none) == true
}

pub fn State.log_size(self, name: Name) -> Int { @log.count_under(name) }

// Returns a page of the entries that follow the one numbered `after`.
pub fn State.log_page(self, name: Name, after: Int) -> List<(Int, Entry)> {
  if not @jobs.has(name) { fail Refusal.no_such_job }
  @log.all()
    .under(name)
    .after((name, after))
    .limit(log_page_size)
    .to_list()
    .map(((key, entry)) => (key.1, entry))
}

pub fn State.latest_entry(self, name: Name) -> Entry? { @log.get((name, @log_size(name))) }

pub fn State.open_job(edit self, name: Name, take job: Job) {
  if @jobs.has(name) or @abandons.has(name) { fail Refusal.job_exists }
  @jobs.insert(name, job)
}

pub fn State.count_change(edit self, is_memory_full: Bool) {
  @changes_while_full = if is_memory_full { @changes_while_full + 1 } else { 0 }
}

pub fn State.act(edit self, name: Name, user: Str, now: Now, action: Action) {
  // The store's rules need this.
  claim if succeeds {
    every other: Name { follows_its_log(old self, self, other) }
  }

  // **A late start** needs an override from the last 15 minutes, with a timer that's in force. So
  // by the last claim, the override is really no more than 15 minutes old.
  claim if succeeds and action is :start(step) {
    (@jobs.row(name) is some(after) and after.has_time_to_back_out(now.command_time))
      or ((old @jobs).row(name) is some(was)
        and (old @timers).row((name, step)) is some(timer)
        and is_overridden(was.overrides, step, max(now.command_time, timer.given_at))
        and now.steady <= timer.ends
        and not now.unsaved_lapses.has(timer))
  }

  // A ready step is never refused while it has an override from the last 15 minutes that hasn't
  // lapsed.
  claim if action is :start(step) and whole_job(old self, name) is some(was) {
    succeeds or not can_start(was, step) or not has_live_override(old self, name, was, step, now)
  }

  // Only the lead's override of a step gives it a timer, or takes its lapse away.
  claim every key: (Name, Name) {
    (@timers.row(key) == (old @timers).row(key) and @lapses.row(key) == (old @lapses).row(key))
      or (key.0 == name
        and action is :override(step, _)
        and key.1 == step
        and (old @jobs).row(name)?.lead == user
        and @timers.row(key)?.ends == now.steady + 15m)
  }

  var job = @job(name)
  approval = if action is :start(step) { @approval(name, job, step, now) } else { none }
  at = approval?.start_time else now.command_time

  // This step makes the proof of a late start much quicker.
  prove if action is :start(step) and approval is not none {
    @jobs.row(name) is some(was) and is_overridden(was.overrides, step, at)
  }

  job.apply(user, at, action, is_approved: approval is not none)
  if action is :override(step, _) { @start_timer(name, step, now) }
  @record(name, job, Entry { at, by: user, action })
}

// Saves what the entry has done to the job, and adds the entry to its log.
fn State.record(edit self, name: Name, take job: Job, take entry: Entry) {
  if entry.action is :abandon(_) and job.abandoned is some(decision) {
    @abandons.insert(name, decision)
  } else {
    @jobs.put(name, job)
  }

  @log.insert((name, @log_size(name) + 1), entry)
}
