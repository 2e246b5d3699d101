# Maintenance Night Runbook

This is a TCP server for a team that upgrades a customer's systems overnight, and has to be done
before the office opens. They share a plan whose steps have prerequisites, a time to do and a time
to undo. As people start, finish, fail or add steps, the server shows when the work will end, and
the last moment at which they can still turn back. If they abandon the job, every screen switches to
a plan that reverses the work actually done. Every change is saved before it's confirmed, so a
restart loses nothing.

## Running a night
Build and start the server, with a random token of at least 16 bytes for each person. The protocol
isn't encrypted, so listen on loopback and connect through SSH or a VPN. Jobs are kept in ./data, or
the folder after `--data`.

    stet build
    TOKENS=lea:change-me-0123456789,ann:change-me-9876543210 tmp/main --listen 127.0.0.1:7000

Connect with a line client such as `nc 127.0.0.1 7000`. Here Lea signs in and opens a job, which
makes her its lead. Its window closes in six hours. She adds two steps, each with how long it takes
and how long it takes to undo, and reports the work as it happens.

    hello change-me-0123456789
    open acme 6h
    add acme backup 30m 0s -- Back up the database
    add acme schema 1h 40m after=backup
    start acme backup
    finish acme backup
    start acme schema
    show acme

Each reply ends with a line that begins `OK`, and `show` sends the screen before that. These screens
suppose that it's midnight on 2030-01-31, so your times will differ.

    JOB acme lead=lea closes=2030-01-31T06:00:00Z
    STEP backup finished takes=30m undo=0s -- Back up the database
    STEP schema running by=lea since=2030-01-31T00:00:00Z takes=1h undo=40m after=backup
    LAST 2030-01-31T00:00:00Z lea start schema
    STATUS acme working now=2030-01-31T00:00:00Z finish=2030-01-31T01:00:00Z spare=5h turn_back_by=2030-01-31T05:20:00Z back_out=safe
    END

The work should end at 01:00. Undoing what has started would take 40 minutes, so the team can turn
back until 05:20. A step that would leave too little time for that is refused, unless the lead
overrides it. To be sent a new screen after every change, use `watch acme` in place of `show`.

Now the schema change goes wrong, and Lea abandons the job.

    fail acme schema a lock timed out
    abandon acme -- no time to retry
    show acme

The screen becomes the reversal plan.

    JOB acme lead=lea closes=2030-01-31T06:00:00Z
    ABANDONED by=lea at=2030-01-31T00:00:00Z -- no time to retry
    UNDO schema ready takes=40m
    UNDO backup waiting takes=0s -- Back up the database
    LAST 2030-01-31T00:00:00Z lea abandon -- no time to retry
    STATUS acme reversing now=2030-01-31T00:00:00Z finish=2030-01-31T00:40:00Z spare=5h20m
    END

The team works down it from the top, and reports when each undo begins and ends. After these lines,
the status is `reversed`.

    undo acme schema
    undone acme schema
    undo acme backup
    undone acme backup

## What's proved
These hold for a job, whatever is done to it.

**The work.** No step starts before its prerequisites finish, and a plan has no cycles. A step never
loses its title or a prerequisite, never goes back to being unstarted, and changes status only by a
report about it that fits. An accepted command does what it says, and a refused one changes nothing.
Only the lead changes a step's times or the crew, and the lead and the window never change. With no
crew, the projected finish is the earliest that the prerequisites and estimates allow.

**Overrides.** A step that leaves too little time to back out starts only on the lead's override
from the last 15 minutes, and uses it up. Setting the clock can't stretch those minutes while the
server runs, and a restart doesn't undo a lapse that was saved. A ready step that leaves enough
time, or has such an override that hasn't lapsed, is never refused until the job is abandoned.
Commands take overrides away just as the finer rules below say. While an override stands, the time
to back out grows only by the lead's own commands, or by starts that the lead has also overridden.

**Backing out.** A job can always be abandoned, once. No step starts after that, and none is undone
before it. The reversal plan lists every started step once and no others, each after the started
steps that depend on it. A finished or failed step can be undone once those have been, and no
sooner. A running step, an undo or a finish can be failed just when the finer rules say. That
changes no other step, doesn't move the time to turn back, and leaves the step in the reversal plan.

With no crew, a team that works down that plan is never refused, and is done by its projected
finish. If they turned back by the time on the screen, that's within the window. This supposes that
no undo overruns or fails, that a running step stops at once, and that no time is lost between
steps.

**A crew's timetable.** Each step or undo is due as soon as what it waits for has ended and someone
is free of what's under way or ahead of it, and no sooner. The time to turn back is the last at
which the reversal's timetable ends within the window. While there's a margin, no step is due so
late that it needs an override. If the crew begins each thing when it's due, a margin doesn't
shrink, and a reversal that fits the window gets no later. That's proved one move at a time. Things
may end early, but it supposes that nothing overruns or fails, and that nobody changes the plan or
the crew.

**What's saved.** A job begins with no steps, and is never removed. Each change adds one entry to
its log and does just what that says, and the log is never rewritten. This takes the store's word
for how its tables work. As it runs, the server also refuses any change that would remove a job,
rewrite a log or go unlogged.

## What's only tested
The proofs begin once a line has been parsed and its sender is known, and end before a screen is
written or the disk is touched. So a command that the rules never refuse can still fail if it can't
be saved. It could also panic, which is ruled out only for the time to back out, the projected
finish with no crew, and working down the reversal plan. These are only tested:
- Lines are parsed and carried out as their sender, at the time that they arrive, and one by one. A
  valid `open` or `add` is accepted, `open` saves the right lead and window, and each refusal has
  the right code. That includes an `abandon` that names a step.
- A token is never sent back, logged or saved, unless someone gives it as a name, title or reason.
- An override is timed for its whole 15 minutes, a restart leaves it the right amount, and its lapse
  is noticed, made final and left off the screens.
- Screens have the right text, and are pushed at the right times.
- A timetable is set up with the job's crew, times and statuses, and the longest chain first, and
  `margin` or `short` is the right size. So with a crew, the times on the screen and the need for an
  override rest partly on tests. So does a whole night of keeping to the timetable.
- At 500 steps with a crew of 50, a change or a screen takes under a second.
- Confirmed changes survive a crash, a power loss or a failed write.
- Full memory and a full disk are handled as described below. The disk is simulated, and memory is
  filled in the built server.

Overrides, forecasts and screens are also compared with slow models or with what a job accepts, on
random nights.

## Commands
A request is one line. A refused one gets `ERR code message`, and src/refusal.stet lists the codes.
A duration is written as `90s`, `15m` or `1h30m`.

| Command | What it does |
|-|-|
| `hello TOKEN` | Signs in. It has to come first. |
| `open JOB CLOSES` | Opens a job, which you lead. |
| `add JOB STEP TAKES UNDO [after=A,B] [before=C,D] [-- TITLE]` | Adds a step. |
| `estimate JOB STEP TAKES UNDO` | The lead corrects a step's times. |
| `crew JOB N` | The lead says how many people are working, from 1 to 50. |
| `start JOB STEP`, `finish JOB STEP` | Reports the work. |
| `fail JOB STEP REASON` | Reports that a step or its undo has failed. |
| `override JOB STEP REASON` | The lead lets a ready step start late. |
| `abandon JOB [--] REASON` | Turns back the whole job, for good. |
| `undo JOB STEP`, `undone JOB STEP` | Reports that reversing a step has begun, or is done. |
| `show JOB` | Sends the screen once. |
| `watch JOB` | Sends the screen now and after each change. |
| `log JOB [N]` | Lists who did what: up to 200 entries, after the one numbered N. |

## Screens
| Line | What it says |
|-|-|
| `JOB` | The lead, the window's end, and any `crew`. |
| `STEP` | `waiting`, `ready`, `running`, `finished` or `failed`. `start_by` is the last moment that it can start without an override, or is `override` if it needs one whenever it starts. |
| `OVERRIDE` | An override that's in force, and when it lapses. |
| `ABANDONED`, `UNDO` | The reversal plan, which replaces the steps and overrides. A step is `running` (finish or fail it first), `waiting`, `ready`, `undoing` or `undone`. |
| `LAST` | The latest entry in the log. |
| `STATUS` | `working`, `finished`, `reversing` or `reversed`. `finish` is the projected end of the work or the reversal, and `spare` or `late` compares that with the window. `back_out` is `safe` through `turn_back_by`, and then `too_late`. |

Between changes, a watcher gets the STATUS line each minute, and the second that it's too late to
back out, even if the server's clock has been set meanwhile.

## The finer rules
### The plan
A window closes after a duration, or at a time such as `2030-01-31T06:00:00+01:00`, whose offset the
screens then use. `before` makes a new step a prerequisite of steps that are waiting or have failed,
and nothing else gives a step a new prerequisite. A step can't be removed.

With no crew, the projected finish supposes endless people, and backing out supposes one. So
`turn_back_by` is the window's end, less the undo time of every step that has started. The
reversal's projected finish is now, plus the undo time that's left.

The server believes the times that a new step is given, and can't tell that two steps are the same
work. So someone who is refused a start could add the same work again with shorter times, and start
that with no override. The time to turn back is then too late by the difference in undo times. The
log shows who gave the times.

### Failures
A running step can always be finished or failed. A failed one can be started again, and is reversed
once, however often it was tried.

Until the job is abandoned, anyone may fail a finished step, which takes the finish back. It's then
like any other that has failed, and those that were `ready` after it are `waiting` again. Overrides
and `turn_back_by` stay as they were.

If a step that depends on it is running or has finished, that gets `ERR relied_on`, so fail the
later one first. Or hold back the steps that haven't started, by putting a new step before them. Say
that `backup` was bad, `schema` is running after it, and `purge` is ready after it. After `add acme
backup2 30m 0s before=purge`, `purge` is `waiting` until `backup2` has finished, even if it has an
override.

Anyone may fail an undo, any number of times. The step is then `ready` again in the same place, its
whole undo time counts again, and it needs a new `undo`.

### Overrides
A start leaves too little time to back out unless all the running work, with this step, can reach
its planned end with time left to reverse everything started. An override lets it start anyway,
once.

All of a job's unused overrides lapse when any step starts or is retried with none of its own in
force. They also lapse when an `add` moves `turn_back_by` earlier, as `before` can with a crew. No
other command takes one away, except `abandon`, and the lead may give them again.

An override runs out once 15 minutes have really passed, or sooner if the clock says that they have.
It also lapses if the clock is set back to before it was given, and over a minute before the
server's last change. It then stays lapsed until the lead gives it again, even after a restart. That
isn't logged or pushed. The server looks at the clock each second, and at each command and screen.

A restart goes by the clock. An override that hadn't lapsed gets what the clock says is left of its
15 minutes, or none if it's dated over a minute ahead. So if the clock was set back since it was
given, a restart can lengthen it by that much. That can even bring back one that ran out while the
server was stopped or couldn't save.

### Abandoning
Without the `--`, a reason whose first word is exactly the name of one of the job's steps gets `ERR
names_a_step`. A name that's misspelled, or has a capital or punctuation added, isn't caught, and
abandons the job. After `--`, which isn't part of it, the reason can begin with anything.

A step's undo waits for every started step that depends on it, even if that's only through a step
that never started.

### The timetable
The lead can send `crew` at any time, even after abandoning. The projected finish and the time to
back out then come from a timetable, in which each step or undo takes one person. Starting from now:

1. Whatever is under way holds a person until its planned end, or now if it has overrun. If there
   are more of those than people, the ones that end last count. On backing out, a running step stops
   at once, and holds nobody.
2. The rest are taken by longest chain first. For the work, a step's chain is its TAKES plus the
   longest chain of any step that depends on it. For the reversal, it's its UNDO plus the longest
   chain of any of its prerequisites. Chains count every step, whatever its status. Ties go in the
   order of the STEP lines, or for the reversal, the opposite order.
3. Each goes to the person who's free first. It's due once that person is free and all that it waits
   for has ended, and they do nothing else until it ends. Something that takes no time may be due
   along with the next thing that its person does.

The timetable needn't be the shortest possible, and anyone is taken to be able to do any step. It's
advice: no `start` or `undo` is refused for being out of turn, or because everyone is busy.

| With a crew | What it is |
|-|-|
| `due` | When to begin a step or an undo that's still to do. It's as of the last whole screen, so if something is running late, `show` gives new times. |
| `finish` | The end of the work's timetable, or the reversal's once the job is abandoned. |
| `turn_back_by` | The window's end, less the length of the reversal's timetable for the started steps. `start_by` uses that length with the step counted as started. |
| `margin`, or below zero `short` | It ends a `working` status. It's the window's end, less the projected finish, less the length of the reversal's timetable if every step had started. `short` warns that later steps may need overrides. |
| The reversal plan | It's listed by longest chain first, undone steps included. Go by `due`, and not from the top. |

## Limits
Each watcher's screen is worked out in turn, so with 50 watching the largest job, the last can wait
a few seconds. Confirmed changes may be lost if someone cuts short or replaces the data.

When memory or the disk is full, abandoning comes first, then other changes to abandoned jobs, and
then new work. A change that there's no room for gets `ERR try_later`.

**Memory** is limited by `STET_MEMORY`, as in `STET_MEMORY=256M`, or else by the machine. It's full
once the jobs and logs come within 8 MB of 70% of that. New work is then refused, and abandoned jobs
can have 5,000 more changes between them. Abandons count toward those, but don't stop there.
- Give it at least 64M. The largest job can then be abandoned and shown with memory full, and so can
  a few thousand others, since an abandon keeps under 1 KB.
- Connections use that room too. One that's slow to read the largest job's screen holds about 2 MB,
  so with several of those, a connection that asks for a very large screen may be dropped.
- If the data is already past that mark, as when an earlier version filled it or the limit was
  lowered, there may be too little room. Restart with a higher limit.

**The disk** has a reserve of about 650 KB, which new work can't use, and which is filled again once
space is freed.
- The last 100 KB is kept for abandoning. An abandon takes under 1 KB, however large the job, so
  that's room for at least 100. If another program keeps taking whatever space comes free, each
  takes about 12 KB, and there's room for at least 7.
- Any other change to an abandoned job takes the size of its whole plan. So one of 50 steps with
  one-line titles can be wholly reversed, if it's alone. A larger one gets its reversal plan, and
  may have to wait for space to tick it all off.
- The server only sets the reserve aside if the disk has about 21 MB free.
- Avoid restarting while the disk is full. Even after a clean stop, the store may have to copy its
  data before it takes any change, including an abandon. Its log then says how much space to free.
  Screens and logs can still be read.

NOTES.md has the rules that must always hold, the limits on sizes, and a few other details.
