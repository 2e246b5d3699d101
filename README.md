# Maintenance Night Runbook

A TCP server that mirrors a night's maintenance steps. As people start, finish, fail or add steps,
it pushes the projected finish and the latest safe time to turn back. If they abandon the job, every
screen switches to a plan that reverses the work actually done. Everything is saved before it's
confirmed, so a restart in the middle of the night loses nothing.

## Running it
Give each person a random token of at least 16 bytes. The protocol isn't encrypted, so listen on
loopback and connect through SSH or a VPN. Jobs are kept in ./data, or the folder after `--data`.

    stet build
    TOKENS=lea:change-me-0123456789,ann:change-me-9876543210 tmp/main --listen 127.0.0.1:7000

Connect with a line client such as `nc 127.0.0.1 7000`, and type:

    hello change-me-0123456789
    open acme 6h
    add acme backup 30m 0s -- Back up the database
    add acme schema 1h 40m after=backup
    start acme backup
    finish acme backup
    start acme schema
    watch acme

Each line gets `OK`, and then, if it's midnight, the screen is:

    JOB acme lead=lea closes=2030-01-31T06:00:00Z
    STEP backup finished takes=30m undo=0s -- Back up the database
    STEP schema running by=lea since=2030-01-31T00:00:00Z takes=1h undo=40m after=backup
    LAST 2030-01-31T00:00:00Z lea start schema
    STATUS acme working now=2030-01-31T00:00:00Z finish=2030-01-31T01:00:00Z spare=5h turn_back_by=2030-01-31T05:20:00Z back_out=safe
    END

## Commands
A request is one line. Its reply ends with a line that begins `OK`, or is `ERR code message`
(src/refusal.stet lists the codes). A duration is written as `90s`, `15m` or `1h30m`.

| Command | What it does |
|-|-|
| `hello TOKEN` | Signs in. It has to come first. |
| `open JOB CLOSES` | Opens a job, which you lead. Its window closes after a duration, or at a time such as `2030-01-31T06:00:00+01:00`, whose offset the screens then use. |
| `add JOB STEP TAKES UNDO [after=A,B] [before=C,D] [-- TITLE]` | Adds a step. `before` makes it a prerequisite of steps that are waiting or have failed. |
| `estimate JOB STEP TAKES UNDO` | The lead corrects a step's times. |
| `start JOB STEP`, `finish JOB STEP`, `fail JOB STEP REASON` | Reports the work. A failed step can be started again. |
| `override JOB STEP REASON` | The lead lets a ready step start once in the next 15 minutes, even if it leaves too little time to back out. |
| `abandon JOB REASON` | Turns back, for good. |
| `undo JOB STEP`, `undone JOB STEP` | Reports that reversing a step has begun, or is done. |
| `show JOB` | Sends the screen once. |
| `watch JOB` | Sends the screen now and after each change. Between changes it sends the STATUS line each minute, and the second that it's too late to back out. |
| `log JOB [N]` | Lists who did what: up to 200 entries, after the one numbered N. |

## Screens
| Line | What it says |
|-|-|
| `STEP` | `waiting`, `ready`, `running`, `finished` or `failed`. `start_by` is the last moment that it can start without an override, or is `override` if it needs one whenever it starts. |
| `OVERRIDE` | An override that hasn't been used, and when it lapses. |
| `ABANDONED`, `UNDO` | The reversal plan, which replaces the lines above. Work from the top. A step is `running` (finish or fail it first), `waiting`, `ready`, `undoing` or `undone`. |
| `LAST` | The latest entry in the log. |
| `STATUS` | `working`, `finished`, `reversing` or `reversed`. `finish` is the projected end of the work or the reversal, and `spare` or `late` compares that with the window. `back_out` is `safe` through `turn_back_by`, and then `too_late`. |

NOTES.md has the finer rules, and the open questions.

## What's proved
These hold for the plan and the job, whatever is done to them:
- A step that's running or finished has only finished prerequisites. A plan has no cycles, no step
  loses a prerequisite, and a step that has started is never forgotten.
- Without an override from the last 15 minutes, a step starts only if all running work can reach
  its planned end with time left to reverse everything started. A ready step that leaves that time
  is never refused, unless the job is abandoned.
- Only the lead's own command makes an override, and a start uses it up. The lead and the window
  never change.
- The time to turn back is the window's end, less the undo time of every step that has started.
- The reversal plan lists every started step once and no others, each after the started steps that
  have it as a prerequisite. Undoing a step can't begin until those are undone.
- Abandoning is final, and no step starts after it.

Checked on every change, which is refused otherwise: each change to a job, such as an override,
adds to its log, and the log is never rewritten.

The rest is only tested. That includes the projected finishes, the reversal's order where a
dependency runs through a step that never started, that `add` and `estimate` store what was typed,
parsing, sign-in, the text of screens and when they're pushed, and that confirmed changes survive a
crash, a power loss or a bad disk.
