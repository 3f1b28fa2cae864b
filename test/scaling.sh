#!/bin/bash
# In a file that's 100 times as long, an edit takes only a few times as long, and on one thread.
# That's about 4 times on an idle machine, and 100 if the time is in proportion to the file.
set -eu

folder=$(mktemp -d)
trap 'rm -rf "$folder"' EXIT
stet build bench/scaling.stet -o "$folder/scaling"

TIMEFORMAT='%R %U %S'
{ time "$folder/scaling" > "$folder/rounds" 2>&3; } 3>&2 2> "$folder/total"
cat "$folder/rounds" "$folder/total"

awk '$3 > 15 * $2 { print $1 " slows down as the file grows"; exit 1 }' "$folder/rounds"
awk '$2 + $3 > 1.1 * $1 { print "it took more CPU time than time"; exit 1 }' "$folder/total"
