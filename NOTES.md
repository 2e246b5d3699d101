# Notes

## Open questions about the spec
- **Are steps reversed one at a time, or side by side?** The time to back out assumes one at a
  time, so it's the sum of the undo times. That holds however few people are left, but a large team
  will be asked for an override earlier than it needs one.
- **What is "too little time to back out"?** A start needs the override unless this step, and every
  step that's running, can reach its planned end with time left to reverse all the started work.
  Ending exactly as the window closes is in time.
- **Can a running step be stopped at once?** The time to turn back assumes so, and counts its whole
  undo time. If a step can't be interrupted, the team has to allow for that in its undo time.
- **Who may abandon the job?** Anyone who is signed in, since turning back mustn't wait for the
  lead. It can't be taken back, and isn't confirmed first. Nor can the reversal plan be seen
  beforehand.
- **Should the lead have to approve a new step's estimates?** Anyone may add a step with any times,
  and the server believes them. So someone who is refused a start could add the same work again
  with shorter times, and start that with no override. The log shows who did, but the time to turn
  back is then too late by the difference in undo times.
- **Can a report be corrected?** A mistaken `finish` or `undone` stands, and lets the next steps go
  ahead.
- **Can someone take over from the lead?** No, so a job whose lead is away, or has lost their token,
  gets no more overrides or corrected estimates. Whoever runs the server can only give that name a
  new token, and restart it.
- **Should there be a quota, or should old jobs be removed?** There's neither, and every job and log
  is held in memory. So one person's script can fill it, and stop new work on every job.

## Rules that must always hold
1. No step starts before its prerequisites finish. Not even the lead can override that.
2. A step that would leave too little time to back out starts only with the lead's recorded
   override.
3. The reversal plan lists every started step once, after all started steps that depended on it.
4. If we turn back by the time on the screen, the estimates hold and no undo fails, everything is
   reversed before the window closes.
5. Once the job is abandoned, no step starts, and every screen shows the reversal plan.
6. What the server has confirmed is never lost, and the record of who did what is never rewritten.
7. No step starts late on an override that was given before another step started without one.
8. Anyone who is signed in can turn back a job with `abandon JOB -- REASON`, whatever its steps are
   called.
9. A step whose undo has failed is still in the reversal plan, once, and nothing that it depends on
   can be undone before it is.

## Other rules
- Everyone with a token can see and work on every job, and can report a step that someone else
  started. A job's lead and window never change, and neither a job nor a step can be removed.
- The time to turn back covers the work started so far, so it moves earlier as steps start.
- The projected finish assumes that there are enough people to run all ready steps at once, that an
  overrunning step ends now, and that a failed one is tried again in full. An undo that has overrun
  is also taken to end now.
- A failed step has to be reversed like any other started step, and once, however often it was tried.
- A step can't be undone until every started step that depends on it has been, even if that's only
  through a step that never started.
- A job whose steps have all finished can still get new steps, or be abandoned.
- Times are whole seconds by the server's clock, when it gets the command. If that's set back by up
  to a minute, a command's time stands still until it catches up, so a start can be refused that
  much before its `start_by`.
- An override also lapses if the clock is set back by over a minute, to before it was given.
- A connection watches one job, the last that it asked for. A slow one skips to the latest screen.
- A refused command changes nothing. After `ERR maybe_saved` or no reply, look at the job's log.
- A line is checked before the job is looked at. So an `abandon` whose reason is empty, too long or
  unprintable gets `ERR bad_note`, even if it names a step or the job is abandoned already.
- When the disk or memory is full, changes are refused, except for abandoning a job and changes to
  one that's abandoned. Those use a reserve, of about 1 MB on disk, and each takes up the size of
  the whole job. So a large job can get its reversal plan, and then be unable to tick it all off.
  With memory full, a connection that asks for a very large screen may be dropped.
- A bad `hello`, or a line over 4,096 bytes, ends the connection. Other mistakes don't.
- A job has at most 500 steps, with 50 prerequisites each. A name is at most 32 bytes, a title or a
  reason 200, and a duration a week.
