# Notes

## Open questions about the spec
None.

## Rules that must always hold
1. No step starts before its prerequisites finish. Not even the lead can override that.
2. A step that would leave too little time to back out starts only with the lead's recorded
   override. It never starts on one that was given before another step started without one. However
   the clock is set while the server runs, no step starts on an override that has lapsed, or that's
   really more than 15 minutes old.
3. The reversal plan lists every started step once, after all started steps that depended on it.
   That includes a step whose finish was taken back or whose undo has failed, and nothing that it
   depends on can be undone before it is.
4. If we turn back by the time on the screen, the estimates hold and no undo fails, everything is
   reversed before the window closes. With a crew, that's if we keep the crew and begin each undo
   when the latest screen says it's due, and it holds even if some end early. Taking back a finish
   doesn't move that time.
5. Anyone who is signed in can turn back a job with `abandon JOB -- REASON`, whatever its steps are
   called. After that no step starts, and every screen shows the reversal plan. That holds with
   memory or the disk full too, within the limits that README.md gives.
6. What the server has confirmed is never lost, unless someone cuts short or replaces the data. The
   record of who did what, and when, is never rewritten, so it keeps both a `finish` and the `fail`
   that took it back.
7. Nothing in a crew's timetable is due before what it waits for has ended, or while the whole crew
   is busy. While the screen shows `margin`, a team that keeps to the timetable needs no override.

## Other rules
**People**
- Everyone with a token can see and work on every job, and can report a step that someone else
  started.
- Nobody can take over from the lead. A job whose lead is away, or has lost their token, gets no
  more overrides, corrected estimates or changes of crew, unless whoever runs the server gives that
  name a new token.
- A job's crew can be changed, but not taken away.

**The work**
- The lead doesn't approve new steps. With a crew, anyone's `add` may bring `turn_back_by` forward,
  even to before a running step's end.
- A job whose steps have all finished can still get new steps.
- Ending exactly as the window closes is in time.
- The projected finish assumes that a step or an undo that has overrun ends now, and that a failed
  one is tried again in full.

**Backing out**
- A running step's whole undo time counts. If a step can't be interrupted, the team has to allow for
  that in its undo time.
- An `abandon` isn't confirmed first, and the reversal plan can't be seen beforehand.
- An `undone` can't be taken back, even if it was a mistake, and it lets the next undos go ahead.

**The clock**
- Times are whole seconds by the server's clock, when it gets the command. If that's set back by up
  to a minute, a command's time stands still until it catches up, so a start can be refused that
  much before its `start_by`.
- A start is never dated before the override that it uses, even if the clock is behind after a
  restart.

**Connections and limits**
- A connection watches one job, the last that it asked for. A slow one skips to the latest screen.
  One that stops reading may be dropped with no message, after a minute, and has to connect again.
- After `ERR maybe_saved` or no reply, the job's log says whether the change was made.
- A line is checked before the job is looked at. So an `abandon` whose reason is empty, too long or
  unprintable gets `ERR bad_note`, even if it names a step or the job is abandoned already.
- A bad first `hello`, or a line over 4,096 bytes, ends the connection. Other mistakes don't. A
  second `hello` gets `ERR unknown_command`, and doesn't change who is signed in.
- A job has at most 500 steps, with 50 prerequisites each. A name is at most 32 bytes, a title or a
  reason 200, and a duration a week.
- There's no quota, and every job and log is held in memory. So one person's script can fill it, and
  stop new work on every job.
