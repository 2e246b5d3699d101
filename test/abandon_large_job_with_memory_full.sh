#!/bin/bash
# Fills the built server's memory with other jobs, and then abandons a large one, with a restart
# first and without. $1 is the memory limit, and $2 is the job's number of steps.
source "$(dirname "$0")/client.bash"
export STET_MEMORY=${1:-64M}

expect_reversal_plan() {
  expect_line 'ABANDONED by=lea * -- full'
  read -r -t 30 undo <&3
  read -r -t 30 next <&3
  [[ $undo == "UNDO ${steps[0]} running "* && $next == LAST* ]] || { echo "got: $undo"; exit 1; }
  expect_line END
}

abandon_and_look() {
  send 'abandon acme -- full'
  for _ in 1 2; do
    send 'show acme' 'JOB acme *'
    expect_reversal_plan
    expect_line OK
    send 'watch acme'
    expect_reversal_plan
    stop_server
    start_server
  done
}

start_server
open_large_job acme "${2:-500}"
send "start acme ${steps[0]}"
fill_memory
cp -r data filled
abandon_and_look

stop_server
rm -r data
mv filled data
start_server
abandon_and_look
