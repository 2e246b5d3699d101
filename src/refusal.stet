// Why a request was refused. Nothing has changed, except perhaps after `maybe_saved`.

// The client gets "ERR", the case's name and the message.
pub table Refusal | message: Str {
  unknown_command | "that isn't a command"
  bad_token       | "begin with hello and a valid token"
  bad_arguments   | "a word is missing, or doesn't belong"
  bad_name        | "a name is 1 to 32 of a-z, 0-9, '-', '_' and '.'"
  bad_window      | "a window closes at a later time, such as 2030-01-31T06:00:00+01:00, or after one such as 6h"
  too_long        | "the line is too long"
  try_later       | "the server can't do that now, and nothing has changed"
  maybe_saved     | "the change may or may not have been saved, so look before you send it again"
  no_such_job     | "there's no job with that name"
  job_exists      | "a job already has that name"
  bad_duration    | "a duration is whole seconds up to a week, such as 90s, 15m or 1h30m"
  bad_note        | "a title or a reason is 1 to 200 bytes, with no control characters"
  no_such_step    | "the job has no step with that name"
  step_exists     | "a step already has that name"
  plan_full       | "a job has at most 500 steps, with 50 prerequisites each"
  not_ready       | "the step has a prerequisite that hasn't finished"
  already_started | "the step is running or has finished"
  not_running     | "the step isn't running"
  needs_override  | "the step would leave too little time to back out, so the lead has to override"
  not_lead        | "only the job's lead may do that"
  abandoned       | "the job has been abandoned"
  names_a_step    | "this turns back the whole job, not one step, and to do that, send abandon JOB -- REASON"
  not_abandoned   | "steps are undone only after the job is abandoned"
  still_running   | "the step is running, so finish or fail it first"
  nothing_to_undo | "the step never started, or someone has begun to undo it"
  still_needed    | "a step that depends on this one has to be undone first"
  not_undoing     | "nobody is undoing the step"
  bad_number      | "that isn't the number of a log entry"
  cycle           | "the step would have to come both before and after another"
  bad_crew        | "a crew is a whole number from 1 to 50"
  relied_on       | "a step that depends on this one is running or has finished, so fail that one first"
}
