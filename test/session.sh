#!/bin/sh
# Plays the start of the benchmark's session in a real build. The digest is the one that untuned
# code gives.
set -eu

folder=$(mktemp -d)
trap 'rm -rf "$folder"' EXIT
stet build bench/session.stet -o "$folder/session"

expected="199597 lines, digest 2b74b24c597a9338"
printed=$("$folder/session" 200000 120000)
if [ "$printed" != "$expected" ]; then
  echo "it printed '$printed', and not '$expected'"
  exit 1
fi
