# Notes

## Open questions about the spec
None.

## Rules that must always hold
1. No step starts before its prerequisites finish. Not even the lead can override that.
2. A step that would leave too little time to back out starts only with the lead's recorded
   override.
3. The reversal plan lists every started step once, after all started steps that depended on it.
4. If we turn back by the time on the screen, the estimates hold and no undo fails, everything is
   reversed before the window closes. With a crew, that's if we keep the crew and begin each undo
   when the latest screen says it's due, and it holds even if some end early.
5. Once the job is abandoned, no step starts, and every screen shows the reversal plan.
6. What the server has confirmed is never lost, unless someone cuts short or replaces the data. The
   record of who did what is never rewritten.
7. No step starts late on an override that was given before another step started without one.
8. Anyone who is signed in can turn back a job with `abandon JOB -- REASON`, whatever its steps are
   called.
9. A step whose undo has failed is still in the reversal plan, once, and nothing that it depends on
   can be undone before it is.
10. While the screen shows `margin`, a team that keeps to the timetable needs no override.
11. Nothing is due before what it waits for has ended, or while the whole crew is busy.
12. The log keeps both a `finish` and the `fail` that took it back, with who sent each and when.
13. Taking back a finish doesn't move the time to turn back, and the step is still in the reversal
    plan, once.
14. With memory or the disk full, anyone who is signed in can still abandon a job and see its
    reversal plan, within the limits that README.md gives.
15. However the clock is set while the server runs, no step starts on an override that has lapsed,
    or that's really more than 15 minutes old.

## Other rules
- With no crew, steps are taken to be reversed one at a time, so the time to back out is the sum of
  the undo times. With one, it's the length of the reversal's timetable.
- A job's crew can be changed, but not taken away.
- A start leaves "too little time to back out" unless this step, and every step that's running, can
  reach its planned end with time left to reverse all the started work. Ending exactly as the window
  closes is in time.
- A running step is taken to stop at once, and its whole undo time counts. If a step can't be
  interrupted, the team has to allow for that in its undo time.
- Anyone who is signed in may abandon a job. That can't be taken back and isn't confirmed first, and
  the reversal plan can't be seen beforehand.
- Anyone may add a step with any times, and the lead doesn't approve them. With a crew, that may
  bring `turn_back_by` forward, even to before a running step's end. The screen shows the plan as it
  is.
- Until the job is abandoned, anyone may take back a `finish` with `fail`, and the step is then like
  any other that has failed. After that, a `finish` stands, even if it was a mistake. An `undone`
  always does, and lets the next undos go ahead.
- Taking back a finish leaves overrides alone, even that of a step which is then `waiting` again.
  That step still can't start until its prerequisites have finished.
- Nobody can take over from the lead. A job whose lead is away, or has lost their token, gets no
  more overrides, corrected estimates or changes of crew, unless whoever runs the server gives that
  name a new token.
- There's no quota, and every job and log is held in memory. So one person's script can fill it, and
  stop new work on every job.
- Everyone with a token can see and work on every job, and can report a step that someone else
  started. A job's lead and window never change, and neither a job nor a step can be removed.
- The time to turn back covers the work started so far, so it moves earlier as steps start.
- The projected finish assumes that a step or an undo that has overrun ends now, and that a failed
  one is tried again in full. With no crew, it assumes enough people to run all ready steps at once.
- A failed step has to be reversed like any other started step, and once, however often it was tried.
- A step can't be undone until every started step that depends on it has been, even if that's only
  through a step that never started.
- A job whose steps have all finished can still get new steps, or be abandoned.
- Times are whole seconds by the server's clock, when it gets the command. If that's set back by up
  to a minute, a command's time stands still until it catches up, so a start can be refused that
  much before its `start_by`.
- An upgrade keeps the overrides that are saved. So one that a version from before rule 7 had kept
  past another step's start is usable for what's left of its 15 minutes.
- A connection watches one job, the last that it asked for. A slow one skips to the latest screen.
  One that stops reading may be dropped with no message, after a minute, and has to connect again.
- A refused command changes nothing. After `ERR maybe_saved` or no reply, look at the job's log.
- A line is checked before the job is looked at. So an `abandon` whose reason is empty, too long or
  unprintable gets `ERR bad_note`, even if it names a step or the job is abandoned already.
- A bad `hello`, or a line over 4,096 bytes, ends the connection. Other mistakes don't.
- A job has at most 500 steps, with 50 prerequisites each. A name is at most 32 bytes, a title or a
  reason 200, and a duration a week.
