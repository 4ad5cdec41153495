#!/bin/sh
# Checks quotations against 128 MiB of debates, and against records that give each part many places.
# The time limits are several times what's usual, and far below what a quadratic check would take.
set -eu

folder=$(mktemp -d)
trap 'rm -rf "$folder"' EXIT

sentences='verbatim: 1, to 134217774..134217848
edited: 1, to 134217780..134217848
edited: 1, to 134217774..134217848
not found after 11: 1, to 134217774..134217840
not found after 0: 0
edited: 3914, to 134165285..134165325'

cat > "$folder/expected" <<END
$sentences
not found after 1: 886507, to 134217738..134217741
$sentences
not found after 1: 927949, to 134217738..134217741
edited: 1, to 1599997..1600008
not found after 2: 200000, to 1599997..1600004
edited: 1, to 1592005..1600008
verbatim: 1, to 1520005..1600008
not found after 2001: 199000, to 1591997..1599999
edited: 198001, to 1584005..1600004
edited: 1, to 2599992..2602999
edited: 1, to 599997..1200003
END

stet build bench/checks.stet -o "$folder/checks"
"$folder/checks" > "$folder/verdicts" 2> "$folder/log" || { cat "$folder/log"; exit 1; }
diff "$folder/expected" "$folder/verdicts"

# Each line of the log has a kind of check, and then its time in milliseconds.
awk '
  ($1 ~ /sentence/ && $2 > 250) || ($1 ~ /places/ && $2 > 5000) { print "Too slow:", $0; failed = 1 }
  END { exit failed }
' "$folder/log"
