#!/bin/bash
# However memory was used up, every job can be abandoned, and its screens switch. $1 is the
# memory limit. The costliest job has $2 steps, $3 watchers, and a crew of $4 if that's given.
source "$(dirname "$0")/client.bash"
export STET_MEMORY=${1:-32M}
size=${2:-150}

start_server
open_large_job acme "$size"
[[ -z $4 ]] || send "crew acme $4"
for step in "${steps[@]:0:size}"; do
  send "start acme $step"
  send "finish acme $step"
done

for job in live back; do
  open_large_job $job 1
  send "start $job ${steps[0]}"
done
send 'abandon back enough'

# Sends these changes in turn, again and again, until one is refused for lack of room.
repeat_until_refused() {
  while true; do
    for change in "$@"; do fits "$change" || return 0; done
  done
}

fill_memory
repeat_until_refused "fail live ${steps[0]} $title" "override live ${steps[0]} $title" \
  "estimate live ${steps[0]} 1m 1m" 'crew live 2' "start live ${steps[0]}"

# With memory full, a reversal still goes ahead, but it can't go on forever.
send "fail back ${steps[0]} $title"
repeat_until_refused "undo back ${steps[0]}" "fail back ${steps[0]} $title"

# The first doesn't read its screen, so the server is left holding that.
watchers=()
for n in $(seq "${3:-3}"); do
  sign_in
  send 'watch acme'
  ((n == 1)) || timeout 30 grep -q '^END' <&3
  exec {watcher}<&3
  watchers+=("$watcher")
done

sign_in
send "abandon acme -- $title"
for watcher in "${watchers[@]}"; do
  timeout 30 grep -q "^UNDO ${steps[0]} waiting " <&"$watcher" || { echo 'no plan pushed'; exit 1; }
done

for job in live $(seq -f 'other%g' $((others - 1))); do send "abandon $job -- $title"; done
for job in acme live $(seq -f 'other%g' $((others - 1))); do
  send "show $job" 'ABANDONED by=lea *'
  expect_line OK
done

stop_server
