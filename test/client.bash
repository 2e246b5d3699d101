# Starts the built server and talks to it. The test runner sets PROGRAM and PORT.
set -e
trap 'kill "$pid" 2> /dev/null || true' EXIT
export TOKENS=lea:lea-0123456789abcdef

# Opens a connection as file descriptor 3.
connect() { exec 3<> "/dev/tcp/127.0.0.1/$PORT"; }

# Reads lines until one matches the pattern $1, and fails at an error or at silence.
expect_line() {
  line='no reply'
  while read -r -t 30 line <&3; do
    case $line in
      $1) return ;;
      ERR*) break ;;
    esac
  done
  echo "expected $1, but got: $line"
  exit 1
}

# Sends the request $1, and expects the line $2, or else OK.
send() {
  printf '%s\n' "$1" >&3
  expect_line "${2:-OK}"
}

sign_in() {
  connect
  send 'hello lea-0123456789abcdef' 'OK lea'
}

start_server() {
  "$PROGRAM" --listen "127.0.0.1:$PORT" &
  pid=$!
  for _ in $(seq 600); do
    (connect) 2> /dev/null && break
    sleep 0.1
  done
  sign_in
}

stop_server() {
  kill "$pid"
  wait "$pid" || { echo "the server didn't exit cleanly on SIGTERM"; exit 1; }
}

# The largest plan has 500 steps with the longest names and titles, and up to 50 prerequisites each.
title=$(printf '%0200d' 0)
steps=($(seq -f '%032g' 500))
definitions=()
for n in "${!steps[@]}"; do
  first=$((n > 50 ? n - 50 : 0))
  needs=$(IFS=,; echo "${steps[*]:first:n-first}")
  definitions+=("${steps[n]} 1m 10s ${needs:+after=$needs} -- $title")
done

# Opens the job $1, with the first $2 steps of the largest plan.
open_large_job() {
  send "open $1 12h"
  for definition in "${definitions[@]:0:$2}"; do send "add $1 $definition"; done
}

# Sends the change $1, and returns whether there was room for it. Any other answer ends the script.
fits() {
  printf '%s\n' "$1" >&3
  read -r -t 30 line <&3 || line='no reply'
  case $line in
    OK) return 0 ;;
    'ERR try_later '*) return 1 ;;
  esac
  echo "${1:0:60} got: $line"
  exit 1
}

# Adds jobs of 60 steps until a change is refused.
fill_memory() {
  while fits "open other$((++others)) 12h"; do
    for definition in "${definitions[@]:0:60}"; do
      fits "add other$others $definition" || return 0
    done
  done
}
