#!/bin/sh
# `stet test` runs parallel loops on one thread, so this plays the start of the benchmark's session
# in a real build, with threads and without. The digest is the one that untuned code gives.
set -eu

folder=$(mktemp -d)
trap 'rm -rf "$folder"' EXIT
stet build bench/session.stet -o "$folder/session"

expected="199597 lines, digest 2b74b24c597a9338"
for cores in 1 4; do
  printed=$(STET_CORES=$cores "$folder/session" 200000 120000)
  if [ "$printed" != "$expected" ]; then
    echo "on $cores cores it printed '$printed', and not '$expected'"
    exit 1
  fi
done
