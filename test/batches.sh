#!/bin/bash
# Batches of 100,000 edits in a million lines give the right blocks, on one thread. Each has to take
# about a second at most. They take under half of one on an idle machine, and 18 s as separate
# edits, so this allows two for a busy one. The same goes for a restart after such a batch.
set -eu

folder=$(mktemp -d)
trap 'rm -rf "$folder"' EXIT
stet build bench/batches.stet -o "$folder/batches"

TIMEFORMAT='%R %U %S'
{ time "$folder/batches" > "$folder/times" 2>&3; } 3>&2 2> "$folder/total"
cat "$folder/times" "$folder/total"

awk '$2 > 2000000 { print $1 " took too long"; exit 1 }' "$folder/times"
awk '$2 + $3 > 1.1 * $1 { print "it took more CPU time than time"; exit 1 }' "$folder/total"
