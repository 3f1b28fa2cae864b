#!/bin/sh
# A new diff of a million lines has to take a second or two at most, whatever they are. Each of
# these takes about one at most on an idle machine, so this allows four for a busy one.
set -eu

folder=$(mktemp -d)
trap 'rm -rf "$folder"' EXIT
stet build bench/comparisons.stet -o "$folder/comparisons"

"$folder/comparisons" > "$folder/times"
cat "$folder/times"

awk '$2 > 4000000 { print $1 " took too long"; exit 1 }' "$folder/times"
