#!/bin/bash
# Runs the scripts on full memory at other sizes, which takes a few minutes. After `stet build`, run
# it from the project's top.
set -e
export PROGRAM=$PWD/tmp/main PORT=${PORT:-7000}
scripts=$PWD/test
folder=$(mktemp -d)
trap 'rm -r "$folder"' EXIT
for run in \
  'abandon_large_job_with_memory_full.sh 64M 150' \
  'abandon_large_job_with_memory_full.sh 256M 500' \
  'abandon_every_job_with_memory_full.sh 64M 500 7' \
  'abandon_every_job_with_memory_full.sh 64M 500 7 50' \
  'abandon_every_job_with_memory_full.sh 256M 500 31'; do
  mkdir "$folder/$run"
  (cd "$folder/$run" && "$scripts"/$run)
done
