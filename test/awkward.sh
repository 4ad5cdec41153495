#!/bin/sh
# Compares a real build with the plain version on awkward records, under each sample of rules. It
# does so on one core and on four, and with and without the widest vector instructions.
set -eu

folder=$(mktemp -d)
trap 'rm -rf "$folder"' EXIT

stet build tests/at_scale.stet -o "$folder/widest"
stet build tests/at_scale.stet --no-avx512 -o "$folder/narrow"
STET_CORES=4 "$folder/widest"
STET_CORES=1 "$folder/widest"
STET_CORES=4 "$folder/narrow"
