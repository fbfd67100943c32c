#!/bin/sh
# Runs the built program, $PROGRAM, on searches where a great many schedules are almost as good as
# the best. The last four answers are the program's own, and drawn.stet and src/search.tests check
# others of its kind.
set -eu

# Each takes 2 s at most, and the limit allows for a slow or busy machine.
limit=30
expect_best() {
  line="Best schedule: $1"
  shift
  timeout $limit "$PROGRAM" --slot 40ms "$@" > out ||
    { echo "expected a schedule within $limit s for $*, but got exit code $?"; exit 1; }
  grep -qxF -- "$line" out || { echo "expected the line '$line' for $*, but got:"; cat out; exit 1; }
}

expect_odds() {
  grep -q -- "^Worst odds .*: $1\$" out || { echo "expected odds of $1, but got:"; cat out; exit 1; }
}

up_to() { seq "$1" | paste -sd, -; }

# Noisy lines, with many retries.
expect_best '100,76,57,43,33,25,19,14,11,8,6,5,3,3,2 (15 rounds, 16.200 s)' \
  --meters 100 --noise 20% --windows "$(up_to 128)" --retries 15
expect_best '20,18,16,15,14,13,11,10,9,9,8,7,6,6,5,5,4,4,3,3,3,2,2,2,2,2,1,1 (28 rounds, 8.040 s)' \
  --meters 20 --noise 50% --target 99.99% --windows "$(up_to 32)" --retries 31
expect_best '10,10,9,9,8,8,7,7,6,6,6,5,5,5,5,4,4,4,3,3,3,3,3,2,2,2,2,2,2,2,1,1,1 (33 rounds, 6.000 s)' \
  --meters 10 --noise 70% --windows "$(up_to 16)" --retries 40
expect_odds '99.0609%, with 10 meters'
expect_best '16,16,16,16,16,16,15,13,13,12,11,10,9,9,8,7,7,6,6,5,5,5,4,4,4,3,3,3,2,2,2,2,2,1,1 (35 rounds, 10.800 s)' \
  --meters 20 --noise 70% --windows "$(up_to 16)" --retries 34
expect_odds '99.0035%, with 20 meters'

# A very small size beside a large one.
expect_best '87,74,62,52,44,3,2 (7 rounds, 12.960 s)' \
  --meters 3,100 --noise 30% --heard 50% --target 99.999% --windows "$(up_to 128)"
expect_best '37,35,34,32,30,30,10 (7 rounds, 9.520 s)' \
  --meters 5,50 --noise 50% --heard 25% --target 99.9999% --windows "$(up_to 64)" --pause 200ms
expect_odds '99.9999%, with 5 meters'
expect_best '44,41,38,8,8,8,8,7 (8 rounds, 6.480 s)' \
  --meters 2,4,69 --noise 50% --heard 10% --target 99.99% --windows "$(up_to 64)" --deadline 20354ms
expect_odds '99.9903%, with 69 meters'
expect_best '90,77,65,55,47,4,3,2 (8 rounds, 13.720 s)' \
  --meters 2,100 --noise 30% --heard 50% --target 99.9999% --windows "$(up_to 128)"

# With few windows and many retries, their order decides, by less than a float can show. It makes no
# difference to 2 meters, so if they're the worst, the narrow windows win the tie by coming first.
few='1,2,4,8,16,32,64,128,256,512'
expect_best '256,256,256,256,128,4,4,4,4,4,4,4,4,2 (14 rounds, 47.440 s)' \
  --meters 2,300 --noise 50% --heard 50% --target 99.9999% --windows $few --retries 15
expect_best '2,2,2,2,2,2,2,2,256,256,256,128,128,128,64,64 (16 rounds, 51.840 s)' \
  --meters 2,300 --noise 52% --heard 50% --target 99.9999% --windows $few --retries 15

# A small size, closely spaced windows and many retries, all at once. This takes 5 s.
limit=75
expect_best '92,83,74,66,59,53,47,4,3,3,3,3,3,3,3 (15 rounds, 19.960 s)' \
  --meters 3,100 --noise 50% --heard 50% --target 99.9999% --windows "$(up_to 128)" --retries 15
