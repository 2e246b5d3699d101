#!/bin/bash
# Runs the built server on real sockets and a real disk, and kills it partway through a job.
# The test runner sets PROGRAM and PORT.
set -e
trap 'kill "$pid" 2> /dev/null || true' EXIT
export TOKENS=lea:lea-0123456789abcdef

# Opens a connection as file descriptor 3.
connect() { exec 3<> "/dev/tcp/127.0.0.1/$PORT"; }

# Reads lines until one matches the pattern $1, and fails at an error or at silence.
expect_line() {
  while read -r -t 30 line <&3; do
    case $line in
      $1) return ;;
      ERR*) break ;;
    esac
  done
  echo "expected $1, but got: $line"
  exit 1
}

# Sends the request $1, and expects the line $2, or else OK.
send() {
  printf '%s\n' "$1" >&3
  expect_line "${2:-OK}"
}

start_server() {
  "$PROGRAM" --listen "127.0.0.1:$PORT" &
  pid=$!
  for _ in $(seq 600); do
    (connect) 2> /dev/null && break
    sleep 0.1
  done
  connect
  send 'hello lea-0123456789abcdef' 'OK lea'
}

start_server
send 'open acme 1h'

kill -9 "$pid"
wait "$pid" 2> /dev/null || true
start_server
send 'show acme' 'JOB acme lead=lea *'

kill "$pid"
wait "$pid" || { echo "the server didn't exit cleanly on SIGTERM"; exit 1; }
