#!/bin/sh
# Runs the built program, $PROGRAM, on neighborhoods of a real size. best.stet checks the same
# recommendations against a reference, so the answers here aren't just the program's own. It leaves
# out the one with 128 windows, which the reference agrees with but takes too long over.
set -eu

expect_line() {
  grep -qxF -- "$1" out || { echo "expected the line '$1', but got:"; cat out; exit 1; }
}

# The example in README.md.
"$PROGRAM" --meters 20,100 --slot 40ms --noise 2% --windows 8,16,32,64,128,256 > out
expect_line 'Best schedule: 128,64,64,32,16,16,16,8 (8 rounds, 13.760 s)'
expect_line 'Worst odds that all are heard: 99.0674%, with 100 meters'

# A large neighborhood, with 19 million schedules to choose from.
"$PROGRAM" --meters 100,500 --slot 40ms --noise 5% --windows 8,16,32,64,128,256,512,1024 > out
expect_line 'Best schedule: 512,512,256,256,128,64,16,16 (8 rounds, 70.400 s)'
expect_line 'Worst odds that all are heard: 99.0015%, with 500 meters'

# These 500 meters' exact odds are between the two targets, which no float can tell apart. The
# estimates mustn't rule the schedule out for the first, and the exact odds must for the second.
close_call() {
  "$PROGRAM" --meters 500 --slot 40ms --noise 5% --windows 16,64,128,256,512 --target "$1" > out
}
close_call 0.990015571755638979241082473009
expect_line 'Best schedule: 512,512,256,256,128,64,16,16 (8 rounds, 70.400 s)'
close_call 0.990015571755638979241082473010
if grep -q 512,512,256,256,128,64,16,16 out; then echo "it misses the target by a hair"; exit 1; fi

# Every window size up to 64, and up to 16 rounds.
"$PROGRAM" --meters 50 --slot 40ms --noise 5% --windows "$(seq 64 | paste -sd, -)" --retries 15 > out
expect_line 'Best schedule: 50,37,27,20,14,10,7,5,4,3,2 (11 rounds, 7.160 s)'

# Every window size up to 128. Millions of the shortest schedules reach the target, and finding the
# safest of them should take about a second.
timeout 20 "$PROGRAM" --meters 100 --slot 40ms --noise 2% --windows "$(seq 128 | paste -sd, -)" > out ||
  { echo "expected a schedule within 20 s, but got exit code $?"; exit 1; }
expect_line 'Best schedule: 111,77,53,36,25,17,12,8 (8 rounds, 13.560 s)'

code=0
"$PROGRAM" --meters 200 --slot 40ms --noise 2% --windows 8,16 > out || code=$?
expect_line 'No permitted schedule reaches the target.'
[ "$code" = 1 ] || { echo "expected exit code 1 for a missed target, but got $code"; exit 1; }

# The widest windows and a slot of 34,000 years take more microseconds than an i128 holds.
widest=$(yes 72057594037927936 | head -n 2500 | paste -sd, -)
"$PROGRAM" --meters 1 --slot 300000000h --pause 1us --noise 0 --schedule "$widest" > out
expect_line "Schedule: $widest (2,500 rounds, 194555503902405427200000000000000.002499 s)"

# The warnings show while the work goes on, and nothing else changes if they can't be written.
timeout 3 "$PROGRAM" --meters 5000 --slot 40ms --noise 0.02 --schedule 4096,2048,1024 2> out || true
expect_line 'reconnect: --noise 0.02 is read as 2%'
expect_line 'reconnect: with over 1,000 meters, this can take minutes or hours'

warned() { "$PROGRAM" --meters 1001 --slot 40ms --noise 0.5 --schedule 1 || echo "exit code $?"; }
warned > expected 2> /dev/null
warned 2> /dev/full | cmp - expected
warned 2>&- | cmp - expected
{ { sleep 1; warned 2>&1 >&3; } | true; } 3>&1 | cmp - expected
