// Why a request was refused. A refused request changes nothing.

// The client gets "ERR", the case's name and the message.
pub table Refusal | message: Str {
  unknown_command | "that isn't a command"
  bad_token       | "begin with hello and a valid token"
  bad_arguments   | "the command has too few or too many words"
  bad_name        | "a name is 1 to 32 of a-z, 0-9, '-', '_' and '.'"
  bad_window      | "a window closes at a later time, such as 2030-01-31T06:00:00+01:00, or after one such as 6h"
  too_long        | "the line is too long"
  try_later       | "the server can't do that now, and nothing has changed"
  maybe_saved     | "the change may or may not have been saved, so look before you send it again"
  no_such_job     | "there's no job with that name"
  job_exists      | "a job already has that name"
}
