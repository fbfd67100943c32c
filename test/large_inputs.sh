#!/bin/sh
# Neighborhoods of a real size, and the largest numbers. best.stet checks the same recommendations
# against a reference, so the answers here aren't just the program's own.
. "$(dirname "$0")/checks.sh"

# The example of a real size in README.md.
run 0 --meters 20,100 --slot 40ms --noise 2% --windows 8,16,32,64,128,256
expect_line 'Best schedule: 128,64,64,32,16,16,16,8 (8 rounds, 13.760 s)'
expect_line 'Worst odds that all are heard: 99.0674%, with 100 meters'

# A large neighborhood, with 19 million schedules to choose from.
run 0 --meters 100,500 --slot 40ms --noise 5% --windows 8,16,32,64,128,256,512,1024
expect_line 'Best schedule: 512,512,256,256,128,64,16,16 (8 rounds, 70.400 s)'
expect_line 'Worst odds that all are heard: 99.0015%, with 500 meters'

# These 500 meters' exact odds are between the two targets, which no float can tell apart. The
# estimates mustn't rule the schedule out for the first, and the exact odds must for the second.
close_call() { run 0 --meters 500 --slot 40ms --noise 5% --windows 16,64,128,256,512 --target "$1"; }
close_call 0.990015571755638979241082473009
expect_line 'Best schedule: 512,512,256,256,128,64,16,16 (8 rounds, 70.400 s)'
close_call 0.990015571755638979241082473010
if grep -q 512,512,256,256,128,64,16,16 out; then fail "a schedule that doesn't miss by a hair"; fi

# Every window size up to 64, and up to 16 rounds.
run 0 --meters 50 --slot 40ms --noise 5% --windows "$(up_to 64)" --retries 15
expect_line 'Best schedule: 50,37,27,20,14,10,7,5,4,3,2 (11 rounds, 7.160 s)'

run 1 --meters 200 --slot 40ms --noise 2% --windows 8,16
expect_line 'No permitted schedule reaches the target.'

# The widest windows and a slot of 34,000 years take more microseconds than an i128 holds.
widest=$(yes 72057594037927936 | head -n 2500 | paste -sd, -)
run 0 --meters 1 --slot 300000000h --pause 1us --noise 0 --schedule "$widest"
expect_line "Schedule: $widest (2,500 rounds, 194555503902405427200000000000000.002499 s)"
