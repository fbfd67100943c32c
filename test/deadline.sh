#!/bin/sh
# Runs the built program, $PROGRAM, on the largest searches with a share or a deadline that should
# take seconds. Most of these have thousands of schedules that are as safe as the answer, or nearly.
# The answers are the program's own. best.stet and src/search.tests check smaller ones of each kind.
set -eu

# Each takes under 5 s, and the limit allows for a slow or busy machine.
expect_line() {
  line=$1
  shift
  timeout 60 "$PROGRAM" --slot 1s --windows 1,2,4,8,16,32,64,128,256,512 "$@" > out || [ $? = 1 ] ||
    { echo "expected a report within 60 s for $*"; exit 1; }
  grep -qxF -- "$line" out || { echo "expected the line '$line' for $*, but got:"; cat out; exit 1; }
}

expect_line 'Best schedule: 256,256,128,128,64,64,64,16 (8 rounds, 976.000 s)' \
  --meters 19,200,300 --noise 10% --heard 95%

# Every schedule fits.
expect_line 'Safest schedule: 512,512,512,512,512,512,512,512 (8 rounds, 4096.000 s)' \
  --meters 200,290,300 --noise 60% --heard 95% --deadline 5000s
expect_line 'No permitted schedule has odds of 0.0001% or more within 5000.000 s.' \
  --meters 200,290,300 --noise 90% --heard 95% --deadline 5000s

# The slots that are left over are worth less than a float can show.
expect_line 'Safest schedule: 128,8,4,2 (4 rounds, 142.000 s)' \
  --meters 100,200,300 --noise 2% --heard 10% --deadline 143s
expect_line 'Safest schedule: 256,256,128,2 (4 rounds, 642.000 s)' \
  --meters 100,200,300 --noise 2% --heard 80% --deadline 643s
expect_line 'Safest schedule: 128,64,16,8,4,2 (6 rounds, 222.000 s)' \
  --meters 1,200,300 --noise 99.9% --heard 1% --deadline 223s

# Any one meter will do, so the order of the windows makes no difference.
expect_line 'Safest schedule: 2,4,8,16,32,64,128 (7 rounds, 254.000 s)' \
  --meters 100,200,300 --noise 90% --heard 0.1% --deadline 255s

# The single meter is the worst size, and only the number of rounds matters to it.
expect_line 'Safest schedule: 1,1,1,1,1,1,1,256 (8 rounds, 263.000 s)' \
  --meters 1,200,300 --noise 50% --heard 10% --deadline 4000s --target 99.9%

# Pauses use up some of the slots that were left over, and can make fewer rounds the best.
expect_line 'Safest schedule: 128,8,4 (3 rounds, 141.000 s)' \
  --meters 100,200,300 --noise 2% --heard 10% --deadline 143s --pause 500ms
expect_line 'Safest schedule: 1,1,1,1,1,1,1,256 (8 rounds, 273.500 s)' \
  --meters 1,200,300 --noise 50% --heard 10% --deadline 4000s --target 99.9% --pause 1500ms
expect_line 'Best schedule: 256,256,256,128,64,64 (6 rounds, 1324.000 s)' \
  --meters 19,200,300 --noise 10% --heard 95% --pause 60s
