#!/bin/bash
# With the default budget, 100,000 small edits have to take about a second at most, whatever the
# lines are. This allows two for a busy machine.
source test/harness.bash

run_benchmark replace_all
expect_seconds_at_most 2
