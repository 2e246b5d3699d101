#!/bin/bash
# Runs the largest jobs on the built server, with real sockets and a real disk. One is killed partway
# through and then reversed, and the other has to get each answer within a second.
source "$(dirname "$0")/client.bash"

start_server
open_large_job acme 500
send 'add acme extra 1m 1m' 'ERR plan_full *'

for step in "${steps[@]:0:20}"; do
  send "start acme $step"
  send "finish acme $step"
done
send "fail acme ${steps[18]} $title" 'ERR relied_on *'
send "fail acme ${steps[19]} $title"

kill -9 "$pid"
wait "$pid" 2> /dev/null || true
start_server
send 'watch acme'
expect_line "STEP ${steps[18]} finished *"
expect_line "STEP ${steps[19]} failed start_by=*"
expect_line 'STATUS acme working * back_out=safe'
send "abandon acme ${steps[499]}" 'ERR names_a_step *'
send "abandon acme -- $title"
for n in $(seq 19 -1 0); do expect_line "UNDO ${steps[n]} *"; done
expect_line 'STATUS acme reversing *'

send "undo acme ${steps[19]}"
expect_line "UNDO ${steps[19]} undoing *"
send "fail acme ${steps[19]} $title"
expect_line "UNDO ${steps[19]} ready *"
expect_line "UNDO ${steps[18]} waiting *"

# Sends a request as `send` does, and fails unless it's answered within a second.
send_quickly() {
  began=$(date +%s%3N)
  send "$@"
  took=$(($(date +%s%3N) - began))
  ((took < 1000)) || { echo "$1 took $took ms"; exit 1; }
}

# The costliest screen: 450 started steps, each with 50 prerequisites and a timetable
# for its start_by.
sign_in
send 'open wide 12h'
send 'crew wide 50'
for n in $(seq 450); do
  send "add wide $n 1m ${n}s"
  send "start wide $n"
  send "fail wide $n oops"
done

for fix in $(seq -f 'fix%g' 50); do
  send_quickly "add wide $fix 1m 10s before=$(seq -s , 450)"
  send_quickly "start wide $fix"
  send "finish wide $fix"
done

# Taking back this finish holds up all 450 of them.
send_quickly 'fail wide fix50 oops'
send_quickly 'start wide fix50'
send 'finish wide fix50'

send_quickly 'show wide' 'JOB wide * crew=50'
expect_line 'STEP 450 failed start_by=* due=*'
expect_line 'STATUS wide working * margin=*'
expect_line OK
send_quickly 'abandon wide enough'
send_quickly 'crew wide 49'
send_quickly 'show wide' 'JOB wide * crew=49'
expect_line 'UNDO 450 ready due=*'
expect_line 'UNDO fix1 waiting due=*'
expect_line OK

stop_server
