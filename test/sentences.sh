#!/bin/sh
# Widens passages in 128 MiB of debates, and in records that are one long sentence. The time limit is
# several times what's usual, and far below what rereading a turn or a word's gap would take.
set -eu

folder=$(mktemp -d)
trap 'rm -rf "$folder"' EXIT

cat > "$folder/expected" <<END
debates: 886507 widened to 504021547 bytes
one turn: 927949 widened to 830249772 bytes
no marks: 1 widened to 16777212 bytes
titles: 1 widened to 16777228 bytes
inside words: 1 widened to 16777220 bytes
one pause: 1 widened to 16777232 bytes
interruptions: 1 widened to 16777214 bytes
long gaps: 1 widened to 4194330 bytes
many passages: 10000 widened to 800040000 bytes
END

stet build bench/sentences.stet -o "$folder/sentences"
"$folder/sentences" > "$folder/answers" 2> "$folder/log" || { cat "$folder/log"; exit 1; }
diff "$folder/expected" "$folder/answers"

# Each line of the log starts with a time in milliseconds.
awk '$1 > 15000 { print "Too slow:", $0; failed = 1 } END { exit failed }' "$folder/log"
