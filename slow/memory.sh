#!/bin/bash
# Runs test/memory.sh at other sizes, which takes a few minutes. After `stet build`, run it from the
# project's top.
set -e
export PROGRAM=$PWD/tmp/main PORT=${PORT:-7000}
script=$PWD/test/memory.sh
folder=$(mktemp -d)
trap 'rm -r "$folder"' EXIT
for size in '64M 150' '256M 500'; do
  mkdir "$folder/$size"
  (cd "$folder/$size" && "$script" $size)
done
