#!/bin/bash
# In a file that's 100 times as long, an edit takes only a few times as long, and on one thread.
# That's about 4 times on an idle machine, and 100 if the time is in proportion to the file.
source test/harness.bash

run_benchmark scaling
refuse_line '$3 > 15 * $2' "that slows down as the file grows"
expect_one_thread
