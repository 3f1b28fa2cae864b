#!/bin/sh
# With the default budget, 100,000 small edits have to take about a second at most, whatever the
# lines are. This allows two for a busy machine.
set -eu

folder=$(mktemp -d)
trap 'rm -rf "$folder"' EXIT
stet build bench/replace_all.stet -o "$folder/replace_all"

"$folder/replace_all" > "$folder/times"
cat "$folder/times"

awk '$2 > 2000000 { print $1 " took too long"; exit 1 }' "$folder/times"
