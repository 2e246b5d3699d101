# Reviews

The bugs below have been fixed, and the owner has settled every other point. README.md and NOTES.md
give the rules as they are now.

## 2027-01-07, of 91dd6ac: no bug found

### What was tried
All of it was on the built server, over TCP.
- 369 random jobs, with a crew and without, against a model written for this review. They had about
  12,700 accepted changes, 748 take-backs and 47 restarts by `kill -9`. Every acceptance, refusal,
  status, order and time on the screens agreed with it.
- Odd windows, durations, names, titles and log numbers, lines of 4,096 and 4,097 bytes, a line cut
  off by a closed connection, and 40 bad tokens before a good one.
- 300 races of two take-backs, two starts of a dependent and an abandon. No race had more than one
  take-back or start accepted, and the log matched the replies.
- Watchers: the push at the second that it's too late, half a typed line, and one that stops reading.
- The largest job: 500 steps with the longest names and titles, up to 50 prerequisites each, 450
  overrides and a crew of 50. The slowest command took 0.16 s, and a restart 0.8 s.
- `kill -9` under six writers, which lost none of 1,877 confirmed changes. Also a second server on
  the same data, and data that was reached through a link, cut short, replaced or removed.

Not tried: a full disk or memory, setting the clock, and waiting for an override to run out.

### For the owner to decide
Each was seen, and each could hurt a team. None is counted as a bug.

1. **A bad step can't be flagged while a later one is running or has finished.** This is the open
   question in NOTES.md. `schema` and `purge` both come after `backup`, which has finished, and
   `schema` is running. `fail acme backup the file is empty` gets `ERR relied_on`, and nothing is
   logged or pushed. So `backup` still shows `finished`, and `start acme purge` gets `OK`. The only
   way to report it is to fail `schema` too, even if it's still running. The ticket's own example,
   an empty backup noticed five minutes later, is likely to meet this. Should the `fail` be accepted,
   or at least recorded and shown?
2. **With a crew, anyone's `add` can use up the time to back out, with no override.** The window is
   2h and the crew 2, with `db 10m 50m` finished, `app 10m 50m` failed, and `long 60m 0s` just
   started, in time. ann's `add acme fix 1m 0s after=db before=app` gets `OK`, and `turn_back_by`
   goes from 1h10m into the window to 20m, which is 40m before `long` ends. The screen shows the new
   time, and README.md says that it can move. Should that need the lead?
3. **Confirmed changes can be lost if the data is tampered with,** though rule 6 in NOTES.md makes no
   exception. In both cases, a started step came back as `ready`, and so out of the reversal plan.
   - After a `kill -9`, with the journal's last entry cut short, the server starts without it, and
     says so only in its own log. After a clean stop, it refuses to start.
   - With the data folder swapped for a copy straight after a change, two more starts got `OK`, and
     were gone after a restart. Later changes got `ERR try_later`. When the server had been idle for
     two seconds before the swap, all of them did.
4. **A watcher that stops reading can be dropped.** NOTES.md says that a slow one skips to the latest
   screen. One that read nothing for over two minutes, while a 500-step job changed 150 times, was
   disconnected with no message, and never got the reversal plan. That's the server library's limit
   of 60 s. Should NOTES.md say so?

These named gaps are as README.md describes them, and the owner has already accepted them:
- A refused `schema 31m 30m`, added again as `schema2 0s 0s`, starts with no override, and the time
  to turn back leaves out its 30m.
- `abandon acme shcema`, with the step's name misspelled, abandons the whole job for good.
- A mistaken `undone` can't be taken back, and the screen says `reversed`.

## 2027-01-07, of 0a7cfc0: two bugs, with memory full and with the clock set back

### What was tried
This looked where the review above didn't. Setting the clock and filling the disk were done in
scenes, which run the real `main` in a simulation. The rest was on the built server, over TCP.
- Memory filled with jobs, at `STET_MEMORY` of 64M, 256M and 512M, and a restart while it's full.
- A full disk with two jobs on it, a power loss while it's full, and freeing it again.
- The clock set back an hour around an override, and set 400 days ahead and back across a restart.
- Waiting 15 minutes for an override, with a `kill -9` on the way. It worked in its last second, and
  not in the next. A quiet watcher got a status each minute.
- Upgrades from three earlier versions (cf26056, c5822a4 and ec249c2), each alone and all in turn,
  on random jobs, after a clean stop and after `kill -9`. The steps, overrides and logs were the
  same. Going back to a version from before crews is refused, and loses nothing.
- Pasted plans, with CRLF, a half-closed connection, or SIGTERM partway. No confirmed line was lost.
  Pasting 500 steps took 0.7 s with no watchers and 55 s with 50, and a change to another job waited
  0.6 s at most.
- A log of 200,000 entries, 5,000 watchers that hung up, odd `TOKENS`, and reasons in other scripts.
  With 3,000 connections open that never signed in, a sign-in took 12 s.

Not tried: a real disk filling up, setting a real clock, and backups.

### Bugs
1. **With memory full, a large job can't be abandoned.**
   - Input: run with `STET_MEMORY=256M`. Open `acme`, and add 500 steps, each with a name of 32
     bytes, a title of 200, and the 50 steps before it, or as many as there are, in `after=`. Start
     the first. Add other jobs, each like its first 60 steps, until a change gets `ERR try_later`
     (about 790 jobs, in a minute). Then send `abandon acme -- full`.
   - Right answer: `OK`, and the reversal plan. Rule 8 in NOTES.md says that anyone can turn back a
     job. NOTES.md also says that abandoning isn't refused when memory is full, and warns only that
     a connection which asks for a very large screen may be dropped.
   - What it did: it reset the connection with no reply, and the job wasn't abandoned. That happened
     at each of three tries, and again after a restart. `show acme` was reset too, so the team has
     neither screen. Before memory filled, the same `abandon` of an identical job got `OK`, and so
     did this one after a restart with no limit.
   - At 64M, a job of 150 such steps failed in the same way. At 512M, the largest job was abandoned,
     and a job of 20 steps was at all three limits.
2. **An override that has lapsed comes back after the clock is set back.** Both inputs have a window
   that closes at 06:00, `add acme a 7h 1m`, and lea's `override acme a agreed` at 01:00.
   - Input: set the clock back to 00:00, and ann's `start acme a` gets `ERR needs_override`. Wait 65
     minutes, and she sends it again.
   - Or: wait 65 minutes, and her `start acme a` gets `ERR needs_override`. Set the clock back an
     hour, and she sends it again.
   - Right answer: `ERR needs_override` again. NOTES.md says that an override lapses if the clock is
     set back by over a minute, to before it was given. README.md gives it "the next 15 minutes".
   - What it did: `OK`, both times. So a step that leaves no time to back out started on an override
     that was 65 minutes old, and that the server had already turned down.

### For the owner to decide
Each was seen, and follows from a gap that README.md or NOTES.md names.

1. **On a full disk, one job's reversal can stop another job from being abandoned.** `other` has 100
   finished steps with one-line titles, and `acme` has four steps, with one running. The disk fills,
   and `other` is abandoned. Only 46 of its steps can be ticked off. Then `abandon acme -- full` gets
   `ERR try_later`, until space is freed. With 60 steps in `other`, all of it worked. NOTES.md warns
   only about the large job's own reversal, and README.md says that a small job can be abandoned on
   a full disk. Should some of the reserve be kept for `abandon`?
2. **A step's name with punctuation or a capital gets past `ERR names_a_step`.** With a step called
   `schema`, each of these abandons the whole job for good: `abandon acme schema: it is stuck`,
   `abandon acme schema, stuck`, `abandon acme Schema is stuck`, and `abandon acme schema stuck`
   with a no-break space after `schema`. README.md does say "exactly", but these aren't
   misspellings, and the first is a natural way to write it. Should they be refused too?
