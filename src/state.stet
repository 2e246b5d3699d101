// The stored data, and the rules that every change to it has to follow.
import server/saved_state
import server/store
import ./job { Action, Job }
import ./refusal { Refusal }
import ./values { Name }

pub type State { jobs: store.Table<Name, Job> = store.Table() }

pub State is store.Tables

pub const database = saved_state.Database<State>.new()

pub State is saved_state.Stored {
  fn rules(_before: State, _after: State, edit _tx: saved_state.Tx) {}
}

pub fn State.job(self, name: Name) -> Job { @jobs.get(name) else fail Refusal.no_such_job }

pub fn State.open_job(edit self, name: Name, take job: Job) {
  if @jobs.has(name) { fail Refusal.job_exists }
  @jobs.insert(name, job)
}

pub fn State.act(edit self, name: Name, user: Str, now: Moment, action: Action) {
  edit job = @jobs.get_to_edit(name) else fail Refusal.no_such_job
  job.apply(user, now, action)
}
