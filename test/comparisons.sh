#!/bin/bash
# A new diff of a million lines has to take a second or two at most, whatever they are. Each of
# these takes about one at most on an idle machine, so this allows four for a busy one.
source test/harness.bash

run_benchmark comparisons
expect_seconds_at_most 4
