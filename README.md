# Maintenance Night Runbook

A TCP server that mirrors a night's maintenance steps. As people start, finish, fail or add steps,
it pushes the projected finish and the latest safe time to turn back. If they abandon the job, every
screen switches to a plan that reverses the work actually done. Everything is saved before it's
confirmed, so a restart in the middle of the night loses nothing.

## Running it
Give each person a random token of at least 16 bytes. The protocol isn't encrypted, so listen on
loopback and connect through SSH or a VPN. Jobs are kept in ./data, or the folder after `--data`.

    stet build
    TOKENS=lea:change-me-0123456789,ann:change-me-9876543210 tmp/main --listen 127.0.0.1:7000

Connect with a line client such as `nc 127.0.0.1 7000`, and type:

    hello change-me-0123456789
    open acme 6h
    add acme backup 30m 0s -- Back up the database
    add acme schema 1h 40m after=backup
    start acme backup
    finish acme backup
    start acme schema
    watch acme

Each line gets `OK`, and then, if it's midnight, the screen is:

    JOB acme lead=lea closes=2030-01-31T06:00:00Z
    STEP backup finished takes=30m undo=0s -- Back up the database
    STEP schema running by=lea since=2030-01-31T00:00:00Z takes=1h undo=40m after=backup
    LAST 2030-01-31T00:00:00Z lea start schema
    STATUS acme working now=2030-01-31T00:00:00Z finish=2030-01-31T01:00:00Z spare=5h turn_back_by=2030-01-31T05:20:00Z back_out=safe
    END

## Commands
A request is one line. Its reply ends with a line that begins `OK`, or is `ERR code message`
(src/refusal.stet lists the codes). A duration is written as `90s`, `15m` or `1h30m`.

| Command | What it does |
|-|-|
| `hello TOKEN` | Signs in. It has to come first. |
| `open JOB CLOSES` | Opens a job, which you lead. Its window closes after a duration, or at a time such as `2030-01-31T06:00:00+01:00`, whose offset the screens then use. |
| `add JOB STEP TAKES UNDO [after=A,B] [before=C,D] [-- TITLE]` | Adds a step. `before` makes it a prerequisite of steps that are waiting or have failed. With a crew, that can move `turn_back_by` earlier, and then all of the job's unused overrides lapse. |
| `estimate JOB STEP TAKES UNDO` | The lead corrects a step's times. |
| `crew JOB N` | The lead says how many people are working, from 1 to 50, at any time, even after abandoning. The job then has a timetable. Overrides are left alone. |
| `start JOB STEP`, `finish JOB STEP`, `fail JOB STEP REASON` | Reports the work. A failed step can be started again. |
| `fail JOB STEP REASON`, after a finish | Takes the finish back, until the job is abandoned. Anyone may do this. The step is then like any other that has failed, and those that were `ready` after it are `waiting` again. The log keeps both reports, and overrides and `turn_back_by` stay as they were. If a step that depends on it is running or has finished, it gets `ERR relied_on`, so fail that one first, or hold back the others as shown below. |
| `override JOB STEP REASON` | The lead lets a ready step start once in the next 15 minutes, even if it leaves too little time to back out. When any step starts or is retried with no override of its own in force, all of the job's unused overrides lapse, and the lead may give them again. |
| `abandon JOB [--] REASON` | Turns back the whole job, for good. Without the `--`, a reason whose first word is exactly the name of one of the job's steps gets `ERR names_a_step`. A name that's misspelled, or has a capital or punctuation added, isn't caught, and abandons the job. After `--`, which isn't part of it, the reason can begin with anything. |
| `undo JOB STEP`, `undone JOB STEP` | Reports that reversing a step has begun, or is done. |
| `fail JOB STEP REASON`, during an undo | Reports that the undo has failed. The step is `ready` again in the same place, its whole undo time counts again, and it needs a new `undo`. Anyone may do this, any number of times. |
| `show JOB` | Sends the screen once. |
| `watch JOB` | Sends the screen now and after each change. Between changes it sends the STATUS line each minute, and the second that it's too late to back out, even if the server's clock has been set meanwhile. |
| `log JOB [N]` | Lists who did what: up to 200 entries, after the one numbered N. |

The server believes the times that a new step is given, and can't tell that two steps are the same
work. So someone who is refused a start could add the same work again with shorter times, and start
that with no override. The time to turn back is then too late by the difference in undo times. The
log shows who gave the times.

### Holding back steps after a bad finish
Say that `backup` has finished but was bad, `schema` is running after it, and `purge` is ready after
it. `fail acme backup` gets `ERR relied_on`, since no step starts before its prerequisites finish.
To hold back the steps that haven't started, put a new step before them:

    add acme backup2 30m 0s before=purge -- The first file was empty

`purge` is then `waiting` until `backup2` has finished, even if it has an override.

### When an override runs out
An override lapses once 15 minutes have really passed, or sooner if the clock says that they have.
It also lapses if the clock is set back to before it was given, and over a minute before the
server's last change. It then stays lapsed until the lead gives it again, even after a restart. That
isn't logged or pushed. The server looks at the clock each second, and at each command and screen.

**A restart goes by the clock.** An override that hadn't lapsed gets what the clock says is left of
its 15 minutes, or none if it's dated over a minute ahead. So if the clock was set back since it was
given, a restart can lengthen it by that much. That can even bring back one that ran out while the
server was stopped or couldn't save.

## Screens
| Line | What it says |
|-|-|
| `JOB` | The lead, the window's end, and any `crew`. |
| `STEP` | `waiting`, `ready`, `running`, `finished` or `failed`. `start_by` is the last moment that it can start without an override, or is `override` if it needs one whenever it starts. |
| `OVERRIDE` | An override that hasn't been used, and when it lapses. One that has lapsed isn't listed. |
| `ABANDONED`, `UNDO` | The reversal plan, which replaces the lines above. Work from the top, or with a crew, go by `due`. A step is `running` (finish or fail it first), `waiting`, `ready`, `undoing` or `undone`. |
| `LAST` | The latest entry in the log. |
| `STATUS` | `working`, `finished`, `reversing` or `reversed`. `finish` is the projected end of the work or the reversal, and `spare` or `late` compares that with the window. `back_out` is `safe` through `turn_back_by`, and then `too_late`. |

## The timetable
With no crew, the projected finish supposes endless people, and backing out supposes one. After
`crew`, both come from a timetable, in which each step or undo takes one person. Starting from now:

1. Whatever is under way holds a person until its planned end, or now if it has overrun. If there
   are more of those than people, the ones that end last count. On backing out, a running step stops
   at once, and holds nobody.
2. The rest are taken by longest chain first. For the work, a step's chain is its TAKES plus the
   longest chain of any step that depends on it. For the reversal, it's its UNDO plus the longest
   chain of any of its prerequisites. Chains count every step, whatever its status. Ties go in the
   order of the STEP lines, or for the reversal, the opposite order.
3. Each goes to the person who's free first. It's due once that person is free and all that it waits
   for has ended, and they do nothing else until it ends.

The timetable needn't be the shortest possible, and anyone is taken to be able to do any step. It's
advice: no `start` or `undo` is refused for being out of turn, or because everyone is busy.

| With a crew | What it is |
|-|-|
| `due` | When to begin a step or an undo that's still to do. It's as of the last whole screen, so if something is running late, `show` gives new times. |
| `finish` | The end of the work's timetable, or the reversal's once the job is abandoned. |
| `turn_back_by` | The window's end, less the length of the reversal's timetable for the started steps. `start_by` uses that length with the step counted as started. |
| `margin`, or below zero `short` | It ends a `working` status. It's the window's end, less the projected finish, less the length of the reversal's timetable if every step had started. `short` warns that later steps may need overrides. |
| The reversal plan | It's listed by longest chain first, undone steps included. |

## When memory or the disk is full
Abandoning comes first, then other changes to abandoned jobs, and then new work. A change that
there's no room for gets `ERR try_later`.

**Memory** is limited by `STET_MEMORY`, as in `STET_MEMORY=256M`, or else by the machine. It's full
once the jobs and logs come within 8 MB of 70% of that. New work is then refused, and abandoned jobs
can have 5,000 more changes between them. Abandons count toward those, but don't stop there.
- Give it at least 64M. The largest job can then be abandoned and shown with memory full, and so can
  a few thousand others, since an abandon keeps under 1 KB.
- Connections use that room too. One that's slow to read the largest job's screen holds about 2 MB,
  so with several of those, a connection that asks for a very large screen may be dropped.
- If the data is already past that mark, as when an earlier version filled it or the limit was
  lowered, there may be too little room. Restart with a higher limit.

**The disk** has a reserve of about 650 KB, which new work can't use, and which is filled again once
space is freed.
- The last 100 KB is kept for abandoning. An abandon takes under 1 KB, however large the job, so
  that's room for at least 100. If another program keeps taking whatever space comes free, each
  takes about 12 KB, and there's room for at least 7.
- Any other change to an abandoned job takes the size of its whole plan. So one of 50 steps with
  one-line titles can be wholly reversed, if it's alone. A larger one gets its reversal plan, and
  may have to wait for space to tick it all off.
- The server only sets the reserve aside if the disk has about 21 MB free.
- Avoid restarting while the disk is full. Even after a clean stop, the store may have to copy its
  data before it takes any change, including an abandon. Its log then says how much space to free.
  Screens and logs can still be read.

NOTES.md has the finer rules.

## What's proved
These hold for the plan and the job, whatever is done to them.

**The work**
- A step that's running or finished has only finished prerequisites. A plan has no cycles, no step
  loses a prerequisite, and a step that has started is never forgotten. A step keeps its title, and
  gains a prerequisite only from an `add` that names it in `before`.
- A step's status changes only by a command about that step: to running from waiting or failed, to
  finished or failed from running, to failed from finished, to undoing from finished or failed, and
  to undone or failed from undoing. A running step can always be finished or failed, and an undo can
  always be failed.
- A finished step can be failed, by anyone, exactly when the job isn't abandoned and no running or
  finished step has it as a prerequisite. That changes no other step and no override, and doesn't
  move the time to turn back. The step is still in the reversal plan, once.
- An accepted command does what it says, and a refused one leaves the job as it was.
- With no crew, the projected finish is the earliest time at which all the work can be done, given
  the prerequisites, the estimates and the assumptions in NOTES.md.

**The override**

These are proved of the overrides that are left once any that have run out are dropped. Deciding
which have is only tested, apart from the second point.
- Without an override from the last 15 minutes, a step starts only if all running work can reach
  its planned end with time left to reverse everything started. A ready step that leaves that time,
  or has such an override that hasn't lapsed, is never refused, unless the job is abandoned.
- However the clock is set, a step that's late starts only while its override's timer is running, by
  a clock that can't be set. A timer runs for at most 15 minutes from the lead's `override` or from
  a restart, and a restart gives none to an override whose lapse was saved.
- Only the lead's own command makes an override, and the step's start uses it up.
- All overrides lapse when a step starts with none of its own in force, or an `add` lengthens the
  time to reverse. No other command takes away one that's in force, except `abandon`.
- While an override stands, the time to reverse grows only by the lead's `estimate` or `crew`, or by
  a start that the lead has also overridden.
- Once a step is in the plan, only the lead's `estimate` changes its times. Only the lead's `crew`
  changes the crew. The lead and the window never change.

**Backing out**
- A job that isn't abandoned can always be. That's final, no step starts after it, and no step is
  undone before it.
- The reversal plan lists every started step once and no others, each after the started steps that
  depend on it, even through steps that never started. Undoing a finished or failed step can begin
  once those are undone, and no sooner.
- When an undo fails, no other step changes or moves. The step is still in the reversal plan, once,
  with its whole undo time left, and nothing that it depends on can be undone until it has been.
- With no crew, the time to turn back is the window's end, less the undo time of every step that has
  started. The reversal's projected finish is now, plus the undo time that's left.
- From any state with no crew, a team that works down the reversal plan from the top is never
  refused, undoes everything, and is done by that projected finish. If it abandons by the time to
  turn back, it's done within the window. Both times suppose that no undo overruns or fails, that a
  running step stops at once, and that no time is lost between steps.

**The timetable**

These are proved of the timetable as it's set up. Setting it up is only tested: that it has the
job's crew size and each step's time and status, and takes the longest chain first. So with a crew,
the times on the screen and the need for an override rest partly on tests.
- Each step or undo is due as soon as all that it waits for has ended, and someone is free of what's
  under way or ahead of it in the order.
- Nothing is due before what it waits for has ended, or while the whole crew is busy. Something that
  takes no time may be due along with the next thing that its person does.
- The time to turn back is the last at which the reversal's timetable ends within the window.
- If the reversal is projected to end within the window, its finish gets no later while the crew
  begins each undo when it's due, and none overruns or fails. Running steps may stop, and undos may
  end early.
- While there's a margin, no step is due after the last moment that it can start without an
  override. The margin doesn't shrink while the crew starts each step when it's due, and none
  overruns or fails. Steps may finish early.
- Those promises about the finish and the margin are proved one move at a time. They suppose that
  nobody adds a step, corrects an estimate, takes back a finish or changes the crew.

**What's saved**
- A job is saved with no steps at first, and is never removed. Each later change adds one entry to
  its log, and does exactly what that entry says, as that person and at that time, though a start
  may find that its override has lapsed. The log is never rewritten. This takes the store's word for
  how its tables work.

The server also checks each change as it runs, and refuses one that would remove a job, rewrite a
log, or change a job without adding to its log.

## What's only tested
The proofs begin once a line has been parsed and its sender is known, and end before a screen is
written or the disk is touched. So a command that the rules never refuse can still fail if the
server can't save it. It could also fail by a panic, which is ruled out only for working out the
time to reverse, for the projected finish with no crew, and for working down the reversal plan.
These are only tested:
- Parsing, sign-in, and that a command is carried out as the person who sent it, at the time that it
  arrives. A token is never sent back, logged or saved, unless someone gives it as a name, a title
  or a reason.
- That a valid `open` or `add` is accepted, that `open` saves the right lead and window, and which
  error a refusal gives.
- That an `abandon` which names a step is refused, and that `abandon JOB -- REASON` isn't, whatever
  the steps are called.
- That an override stays in force for its whole time, how much of that a restart leaves it, and that
  a lapse is noticed, made final and left off the screens. Random nights, with the clock set and the
  server restarted, are compared with a model.
- The text of screens, including the switch to the reversal plan, and when they're pushed. On random
  nights, each screen's `start_by`, `ready` and `waiting` are compared with what the job accepts,
  and its times with the proved ones.
- How a timetable is set up, and the size of `margin` or `short`. Random nights are compared with a
  slow model.
- That a crew which keeps to its screens is never refused, and gets to the end of the work or the
  reversal. The proofs cover each move, and random nights are played from end to end.
- That at 500 steps, with a crew of 50, a change or a screen takes under a second. Each watcher's
  screen is worked out in turn, so with 50 watching such a job, the last can wait a few seconds.
- That people who act at the same time are dealt with one by one.
- That confirmed changes survive a crash, a power loss or a failed write. They may be lost if
  someone cuts short or replaces the data.
- All that's said above about full memory and a full disk. The disk is simulated. Memory is filled
  in the built server, and slow/full_memory_at_more_sizes.sh does so at the larger sizes.
