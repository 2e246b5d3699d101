# Reviews

## 2027-01-07, of 91dd6ac: no bug found

### What was tried
All of it was on the built server, over TCP.
- 369 random jobs, with a crew and without, against a model written for this review. They had about
  12,700 accepted changes, 748 take-backs and 47 restarts by `kill -9`. Every acceptance, refusal,
  status, order and time on the screens agreed with it.
- Odd windows, durations, names, titles and log numbers, lines of 4,096 and 4,097 bytes, a line cut
  off by a closed connection, and 40 bad tokens before a good one.
- 300 races of two take-backs, two starts of a dependent and an abandon. No race had more than one
  take-back or start accepted, and the log matched the replies.
- Watchers: the push at the second that it's too late, half a typed line, and one that stops reading.
- The largest job: 500 steps with the longest names and titles, up to 50 prerequisites each, 450
  overrides and a crew of 50. The slowest command took 0.16 s, and a restart 0.8 s.
- `kill -9` under six writers, which lost none of 1,877 confirmed changes. Also a second server on
  the same data, and data that was reached through a link, cut short, replaced or removed.

Not tried: a full disk or memory, setting the clock, and waiting for an override to run out.

### For the owner to decide
Each was seen, and each could hurt a team. None is counted as a bug.

1. **A bad step can't be flagged while a later one is running or has finished.** This is the open
   question in NOTES.md. `schema` and `purge` both come after `backup`, which has finished, and
   `schema` is running. `fail acme backup the file is empty` gets `ERR relied_on`, and nothing is
   logged or pushed. So `backup` still shows `finished`, and `start acme purge` gets `OK`. The only
   way to report it is to fail `schema` too, even if it's still running. The ticket's own example,
   an empty backup noticed five minutes later, is likely to meet this. Should the `fail` be accepted,
   or at least recorded and shown?
2. **With a crew, anyone's `add` can use up the time to back out, with no override.** The window is
   2h and the crew 2, with `db 10m 50m` finished, `app 10m 50m` failed, and `long 60m 0s` just
   started, in time. ann's `add acme fix 1m 0s after=db before=app` gets `OK`, and `turn_back_by`
   goes from 1h10m into the window to 20m, which is 40m before `long` ends. The screen shows the new
   time, and README.md says that it can move. Should that need the lead?
3. **Confirmed changes can be lost if the data is tampered with,** though rule 6 in NOTES.md makes no
   exception. In both cases, a started step came back as `ready`, and so out of the reversal plan.
   - After a `kill -9`, with the journal's last entry cut short, the server starts without it, and
     says so only in its own log. After a clean stop, it refuses to start.
   - With the data folder swapped for a copy straight after a change, two more starts got `OK`, and
     were gone after a restart. Later changes got `ERR try_later`. When the server had been idle for
     two seconds before the swap, all of them did.
4. **A watcher that stops reading can be dropped.** NOTES.md says that a slow one skips to the latest
   screen. One that read nothing for over two minutes, while a 500-step job changed 150 times, was
   disconnected with no message, and never got the reversal plan. That's the server library's limit
   of 60 s. Should NOTES.md say so?

These named gaps are as README.md describes them, and the owner has already accepted them:
- A refused `schema 31m 30m`, added again as `schema2 0s 0s`, starts with no override, and the time
  to turn back leaves out its 30m.
- `abandon acme shcema`, with the step's name misspelled, abandons the whole job for good.
- A mistaken `undone` can't be taken back, and the screen says `reversed`.
