#!/bin/sh
# Runs each example in README.md and REFERENCE.md, and compares what it prints with the text that's
# shown after it. Inside this project the package is imported without the scope that a caller adds.
set -eu

mkdir -p tmp
folder=$(mktemp -d tmp/examples.XXXXXX)
trap 'rm -rf "$folder"' EXIT

awk -v folder="$folder" '
  /^```stet$/ { file = folder "/example_" ++count ".stet"; next }
  /^```text$/ { file = folder "/example_" count ".txt"; next }
  /^```$/ { file = "" }
  file { sub("^import press/", "import "); print > file }
' README.md REFERENCE.md

for example in "$folder"/*.stet; do
  stet run "$example" > "$folder/printed"
  diff "${example%.stet}.txt" "$folder/printed"
done
