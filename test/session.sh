#!/bin/sh
# Plays the start of the benchmark's session in a real build. The digest is the one that untuned
# code gives.
set -eu

folder=$(mktemp -d)
trap 'rm -rf "$folder"' EXIT
stet build bench/session.stet -o "$folder/session"

expected="199280 lines, digest 8c0a00641b95831d"
printed=$("$folder/session" 200000 120000)
if [ "$printed" != "$expected" ]; then
  echo "it printed '$printed', and not '$expected'"
  exit 1
fi
