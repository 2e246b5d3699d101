# Notes

## Open questions about the spec
- **Are steps reversed one at a time, or side by side?** The time to back out assumes one at a
  time, so it's the sum of the undo times. That holds however few people are left, but a large team
  will be asked for an override earlier than it needs one.
- **What is "too little time to back out"?** A start needs the override unless this step, and every
  step that's running, can reach its planned end with time left to reverse all the started work.
  Ending exactly as the window closes is in time.
- **Who may abandon the job?** Anyone who is signed in, since turning back mustn't wait for the
  lead. It can't be taken back.

## Rules that must always hold
1. No step starts before its prerequisites finish. Not even the lead can override that.
2. A step that would leave too little time to back out starts only with the lead's recorded
   override.
3. The reversal plan lists every started step once, after all started steps that depended on it.
4. If we turn back by the time on the screen, and the estimates hold, everything is reversed before
   the window closes.
5. Once the job is abandoned, no step starts, and every screen shows the reversal plan.
6. What the server has confirmed is never lost, and the record of who did what is never rewritten.
