#!/bin/sh
# Searches where a great many schedules are as good as the answer, or nearly, and that have to take
# only seconds. The limits allow for a slow or busy machine. Most of the answers are the program's
# own. best.stet, drawn.stet and src/search.tests check others of each kind.
. "$(dirname "$0")/checks.sh"

powers='1,2,4,8,16,32,64,128,256,512'

# Every window size up to 128. Millions of the shortest schedules reach the target, and finding the
# safest of them should take about a second. The reference agrees, but takes too long to run here.
limit=20
run 0 --slot 40ms --meters 100 --noise 2% --windows "$(up_to 128)"
expect_line 'Best schedule: 111,77,53,36,25,17,12,8 (8 rounds, 13.560 s)'

# Noisy lines, with many retries. Each of these takes 2 s at most.
limit=30
run 0 --slot 40ms --meters 100 --noise 20% --windows "$(up_to 128)" --retries 15
expect_line 'Best schedule: 100,76,57,43,33,25,19,14,11,8,6,5,3,3,2 (15 rounds, 16.200 s)'
run 0 --slot 40ms --meters 20 --noise 50% --target 99.99% --windows "$(up_to 32)" --retries 31
expect_line 'Best schedule: 20,18,16,15,14,13,11,10,9,9,8,7,6,6,5,5,4,4,3,3,3,2,2,2,2,2,1,1 (28 rounds, 8.040 s)'
run 0 --slot 40ms --meters 10 --noise 70% --windows "$(up_to 16)" --retries 40
expect_line 'Best schedule: 10,10,9,9,8,8,7,7,6,6,6,5,5,5,5,4,4,4,3,3,3,3,3,2,2,2,2,2,2,2,1,1,1 (33 rounds, 6.000 s)'
expect_line 'Worst odds that all are heard: 99.0609%, with 10 meters'
run 0 --slot 40ms --meters 20 --noise 70% --windows "$(up_to 16)" --retries 34
expect_line 'Best schedule: 16,16,16,16,16,16,15,13,13,12,11,10,9,9,8,7,7,6,6,5,5,5,4,4,4,3,3,3,2,2,2,2,2,1,1 (35 rounds, 10.800 s)'
expect_line 'Worst odds that all are heard: 99.0035%, with 20 meters'

# A very small size beside a large one.
run 0 --slot 40ms --meters 3,100 --noise 30% --heard 50% --target 99.999% --windows "$(up_to 128)"
expect_line 'Best schedule: 87,74,62,52,44,3,2 (7 rounds, 12.960 s)'
run 0 --slot 40ms --meters 5,50 --noise 50% --heard 25% --target 99.9999% \
  --windows "$(up_to 64)" --pause 200ms
expect_line 'Best schedule: 37,35,34,32,30,30,10 (7 rounds, 9.520 s)'
expect_line 'Worst odds that at least 25% are heard: 99.9999%, with 5 meters'
run 0 --slot 40ms --meters 2,4,69 --noise 50% --heard 10% --target 99.99% \
  --windows "$(up_to 64)" --deadline 20354ms
expect_line 'Best schedule: 44,41,38,8,8,8,8,7 (8 rounds, 6.480 s)'
expect_line 'Worst odds that at least 10% are heard within 20.354 s: 99.9903%, with 69 meters'
run 0 --slot 40ms --meters 2,100 --noise 30% --heard 50% --target 99.9999% --windows "$(up_to 128)"
expect_line 'Best schedule: 90,77,65,55,47,4,3,2 (8 rounds, 13.720 s)'

# With few windows and many retries, their order decides, by less than a float can show. It makes no
# difference to 2 meters, so if they're the worst, the narrow windows win the tie by coming first.
run 0 --slot 40ms --meters 2,300 --noise 50% --heard 50% --target 99.9999% --windows $powers \
  --retries 15
expect_line 'Best schedule: 256,256,256,256,128,4,4,4,4,4,4,4,4,2 (14 rounds, 47.440 s)'
run 0 --slot 40ms --meters 2,300 --noise 52% --heard 50% --target 99.9999% --windows $powers \
  --retries 15
expect_line 'Best schedule: 2,2,2,2,2,2,2,2,256,256,256,128,128,128,64,64 (16 rounds, 51.840 s)'

# A small size, closely spaced windows and many retries, all at once. This takes 5 s.
limit=75
run 0 --slot 40ms --meters 3,100 --noise 50% --heard 50% --target 99.9999% \
  --windows "$(up_to 128)" --retries 15
expect_line 'Best schedule: 92,83,74,66,59,53,47,4,3,3,3,3,3,3,3 (15 rounds, 19.960 s)'

# The rest have three sizes up to 300, with a share or a deadline. Each takes under 5 s.
limit=60
run_powers() { run "$@" --slot 1s --windows $powers; }

run_powers 0 --meters 19,200,300 --noise 10% --heard 95%
expect_line 'Best schedule: 256,256,128,128,64,64,64,16 (8 rounds, 976.000 s)'

# Every schedule fits.
run_powers 1 --meters 200,290,300 --noise 60% --heard 95% --deadline 5000s
expect_line 'Safest schedule: 512,512,512,512,512,512,512,512 (8 rounds, 4096.000 s)'
run_powers 1 --meters 200,290,300 --noise 90% --heard 95% --deadline 5000s
expect_line 'No permitted schedule has odds of 0.0001% or more within 5000.000 s.'

# The slots that are left over are worth less than a float can show.
run_powers 1 --meters 100,200,300 --noise 2% --heard 10% --deadline 143s
expect_line 'Safest schedule: 128,8,4,2 (4 rounds, 142.000 s)'
run_powers 1 --meters 100,200,300 --noise 2% --heard 80% --deadline 643s
expect_line 'Safest schedule: 256,256,128,2 (4 rounds, 642.000 s)'
run_powers 1 --meters 1,200,300 --noise 99.9% --heard 1% --deadline 223s
expect_line 'Safest schedule: 128,64,16,8,4,2 (6 rounds, 222.000 s)'

# Any one meter will do, so the order of the windows makes no difference.
run_powers 1 --meters 100,200,300 --noise 90% --heard 0.1% --deadline 255s
expect_line 'Safest schedule: 2,4,8,16,32,64,128 (7 rounds, 254.000 s)'

# The single meter is the worst size, and only the number of rounds matters to it.
run_powers 1 --meters 1,200,300 --noise 50% --heard 10% --deadline 4000s --target 99.9%
expect_line 'Safest schedule: 1,1,1,1,1,1,1,256 (8 rounds, 263.000 s)'

# Pauses use up some of the slots that were left over, and can make fewer rounds the best.
run_powers 1 --meters 100,200,300 --noise 2% --heard 10% --deadline 143s --pause 500ms
expect_line 'Safest schedule: 128,8,4 (3 rounds, 141.000 s)'
run_powers 1 --meters 1,200,300 --noise 50% --heard 10% --deadline 4000s --target 99.9% \
  --pause 1500ms
expect_line 'Safest schedule: 1,1,1,1,1,1,1,256 (8 rounds, 273.500 s)'
run_powers 0 --meters 19,200,300 --noise 10% --heard 95% --pause 60s
expect_line 'Best schedule: 256,256,256,128,64,64 (6 rounds, 1324.000 s)'
