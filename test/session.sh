#!/bin/bash
# Plays the start of the benchmark's session in a real build. The digest is the one that untuned
# code gives.
source test/harness.bash

run_benchmark session 200000 120000
expect_printed "199280 lines, digest 8c0a00641b95831d"
