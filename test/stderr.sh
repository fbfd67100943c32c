#!/bin/sh
# The warnings, on a real standard error. src/end_to_end/warnings.tests checks when they're given.
. "$(dirname "$0")/checks.sh"

# They show while the work goes on.
arguments='--meters 5000 --slot 40ms --noise 0.02 --schedule 4096,2048,1024'
timeout 3 "$PROGRAM" $arguments 2> out || true
expect_line 'reconnect: --noise 0.02 is read as 2%'
expect_line 'reconnect: with over 1,000 meters, this can take minutes or hours'

# Nothing else changes if they can't be written.
warned() { "$PROGRAM" --meters 1001 --slot 40ms --noise 0.5 --schedule 1 || echo "exit code $?"; }
warned > expected 2> /dev/null
warned 2> /dev/full | cmp - expected
warned 2>&- | cmp - expected
{ { sleep 1; warned 2>&1 >&3; } | true; } 3>&1 | cmp - expected
