#!/bin/sh
# Runs the newsroom's load through a real build, since `stet test` uses neither threads nor vector
# instructions. The expected answers are those of the version that had one thread and no index.
set -eu

folder=$(mktemp -d)
trap 'rm -rf "$folder"' EXIT

expected='65310 matches, 65 interruptions
250 absent, digest 593d5213d18cde11'

# The record is 128 MiB, and the peak is about 284. A second copy of the record makes it 412.
max_mib=350

stet build bench/newsroom.stet -o "$folder/newsroom"
for cores in 1 4; do
  answers=$(STET_CORES=$cores "$folder/newsroom" 2> "$folder/log") || { cat "$folder/log"; exit 1; }
  if [ "$answers" != "$expected" ]; then
    echo "On $cores cores, the answers were: $answers"
    exit 1
  fi

  peak=$(sed -n 's/^peak MiB //p' "$folder/log")
  if ! [ "$peak" -le "$max_mib" ]; then
    echo "On $cores cores, the peak memory was $peak MiB, and not at most $max_mib."
    exit 1
  fi
done
