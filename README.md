# reconnect

When power returns, every smart meter picks a random slot in a window to announce itself. Those that
collide, or that noise drowns out, try again in the next window. This command counts exactly how
that goes, round by round, and finds the best schedule of windows: the shortest one that hears every
meter with the target odds, in each neighborhood size that you list.

Build it with `stet build`, which writes tmp/main.

    $ tmp/main --meters 20,100 --slot 40ms --noise 2% --windows 8,16,32,64,128,256
    Best schedule: 128,64,64,32,16,16,16,8 (8 rounds, 13.760 s)
    Worst odds that all are heard: 99.0674%, with 100 meters
    Target: 99%, reached
    ...
    100 meters
    Round  Slots   Ends at    Lone  Collided  Noise   Heard  Waiting  All heard
        1    128   5.120 s  46.002    53.998  0.920  45.082   54.918   <0.0001%
        2     64   7.680 s  23.384    31.534  0.468  67.999   32.001   <0.0001%
    ...
        8      8  13.760 s   0.065     0.024  0.001  99.975    0.025   99.0674%
    Average time until all are heard or retries run out: 12.448 s
    Average failures (meters that run out of retries): 0.025

Lone and Collided are the average numbers of meters that had a slot to themselves in that round, and
that shared one. Noise is how many of the lone ones were lost to it. Heard and Waiting are the
totals when the round ends, and All heard is the odds that nobody is waiting by then.

| Option | |
|-|-|
| `--meters 20,100` | the possible numbers of meters |
| `--slot 40ms` | the length of one slot |
| `--noise 2%` | the chance that noise spoils a slot, which can also be written 0.02 |
| `--windows 8,16,32` | the permitted window sizes, in slots |
| `--retries 7` | the most rounds after the first, which is 7 unless given |
| `--target 99%` | the odds needed that all are heard, from 0.0001% to 99.9999%, and 99% unless given |
| `--schedule 64,32,16` | report on this schedule, in place of `--windows` and `--retries` |
| `--fractions` | also print the final odds as exact fractions |

A comma always begins another number, so write twelve hundred as `1200`: `1,200` means 1 and 200.

It exits with 0 if the target is reached, 1 if it's missed, 2 for a wrong command line and 3 if the
report can't be written. If no permitted schedule reaches the target, it reports on the longest.

There's no limit on the size of a problem, and a large one takes long. Doubling the meters takes
about ten times as long, so tens of thousands are out of reach. If memory runs out, it exits with
102. These times are for four cores.

| Meters | Windows | Retries | Time |
|-|-|-|-|
| 100 | powers of two | 7 | 0.1 s |
| 500 | powers of two | 7 | 3 s |
| 1000 | powers of two | 7 | 25 s |
| 500 | powers of two | 255 | 90 s |
| 100 | every size from 1 to 128 | 7 | 1 s |
| 100 | every size from 1 to 128 | 15 | 8 s |
| 200 | every size from 1 to 255 | 7 | 6 s |
| 150 | every size from 1 to 255 | 15 | 160 s |

## How it works
Every printed figure comes from whole-number counts of any size (src/contest.stet,
src/neighborhood.stet and src/forecast.stet). The search goes through schedules by length. It uses
floating point, with a margin for rounding, only to rule out those that can't be best
(src/estimate.stet and src/shortlist.stet), and exact odds decide among the rest (src/search.stet).

## What's proved
The proofs measure the program against src/outcomes.stet, a short definition that lists every slot
and every draw of noise for each waiting meter. *True* below means what that list gives. They hold
for any number of meters, windows and noise.

- A round's counts of heard meters are the true ones: each way that it can go is counted, just once.
- Only the waiting meters compete in a round, so one that has been heard stays heard. The odds that
  at most so many are waiting never fall.
- Between none and all of the meters are waiting after each round, and the odds of those cases add
  up to exactly 100%. The average numbers of heard and waiting meters add up to the starting number.
- Before they're rounded, the Heard, Waiting and All heard figures of each round are the true ones
  for the schedule and noise in question. So are the final odds, and the failures, which are the
  meters still waiting after the last round.
- The odds that a schedule is judged by are the lowest across the sizes.
- The figures that the report is made from are for the noise and just the sizes that were read from
  the command line. Its schedule is the given one, in the given order, or else:
  - a recommended one, which uses only permitted windows, keeps to the retries and has true odds
    that reach the target for every size
  - or the longest, with the widest permitted window in every round that the retries allow.
- The search is given all the permitted windows and retries, and the target that was read. Whatever
  it finds is recommended, and the longest is reported only if it finds nothing.
- Of the schedules that the search works out exactly, none that reaches the target is shorter than
  the recommended one, or as short with better worst odds, or as good in fewer rounds. If any of
  them reaches the target, one is recommended. But estimates usually leave just one to work out, so
  that the recommended schedule is the best of all is only tested.
- A command line that's accepted gets a report. The exit code is 3 if that can't be written.
  Otherwise it's 0 if the true odds reach the target for every size, and 1 if they don't.

The proofs are about runs that finish, so they don't rule out a panic or running out of time or
memory. They take the claims of Stet's libraries as given, such as those on big numbers.

## What's only tested
- That the floating-point estimates never rule out the best schedule. So it's only tested that no
  permitted schedule is better than the recommended one, and that none is found only when none
  reaches the target. So is the last tie-break, by the narrower window.
  - Up to 12 meters, the search is compared with working out every schedule exactly.
  - test/best.stet compares the built program with a floating-point reference that shares no code
    with it. The reference tries every schedule for the example above, for 500 meters with 19 million
    schedules, and for 60 random problems of up to 120 meters. For 13 problems of up to 50 meters with
    every window size in a range, it skips hopeless schedules by the same idea as the program.
  - The estimates are for the largest size alone. That one more meter never improves the odds is
    tried with up to 31 meters.
  - Targets too close to a schedule's odds for a float to tell are tried with up to 500 meters.
- That src/outcomes.stet describes real outages. The counts are compared with the textbook formula,
  with simulated outages and with a second list of every outcome.
- That a search of about 100 meters, with every window size in a range and up to 7 retries, takes
  seconds.
- The Lone, Collided and Noise columns, and the times.
- Reading the options, and turning the figures into text, including which way each is rounded. Whole
  reports are compared with figures that were worked out separately.

That no count goes negative, and that the divisions in counting are exact, is checked on every call.
