#!/bin/bash
# Batches of 100,000 edits in a million lines give the right blocks, on one thread. Each has to take
# about a second at most. They take under half of one on an idle machine, and 18 s as separate
# edits, so this allows two for a busy one. The same goes for a restart after such a batch.
source test/harness.bash

run_benchmark batches
expect_seconds_at_most 2
expect_one_thread
