# reconnect

When power returns, every smart meter picks a random slot in a window to announce itself. Those that
collide, or that noise drowns out, try again in the next window. This command counts exactly how
that goes, round by round, and finds the best schedule of windows: the shortest one that hears every
meter with the target odds, in each neighborhood size that you list.

Build it with `stet build`, which writes tmp/main.

    $ tmp/main --meters 20,100 --slot 40ms --noise 2% --windows 8,16,32,64,128,256
    Best schedule: 128,64,64,32,16,16,16,8 (8 rounds, 13.760 s)
    Worst odds that all are heard: 99.0674%, with 100 meters
    Target: 99%, reached
    ...
    100 meters
    Round  Slots   Ends at    Lone  Collided  Noise   Heard  Waiting  All heard
        1    128   5.120 s  46.002    53.998  0.920  45.082   54.918   <0.0001%
        2     64   7.680 s  23.384    31.534  0.468  67.999   32.001   <0.0001%
    ...
        8      8  13.760 s   0.065     0.024  0.001  99.975    0.025   99.0674%
    Average time until all are heard or retries run out: 12.448 s
    Average failures (meters that run out of retries): 0.025

Lone and Collided are the average numbers of meters that had a slot to themselves in that round, and
that shared one. Noise is how many of the lone ones were lost to it. Heard and Waiting are the
totals when the round ends, and All heard is the odds that nobody is waiting by then.

| Option | |
|-|-|
| `--meters 20,100` | the possible numbers of meters |
| `--slot 40ms` | the length of one slot |
| `--noise 2%` | the chance that noise spoils a slot, which can also be written 0.02 |
| `--windows 8,16,32` | the permitted window sizes, in slots |
| `--retries 7` | the most rounds after the first, which is 7 unless given |
| `--target 99%` | the odds needed that all are heard, from 0.0001% to 99.9999%, and 99% unless given |
| `--schedule 64,32,16` | report on this schedule, in place of `--windows` and `--retries` |
| `--fractions` | also print the final odds as exact fractions |

It exits with 0 if the target is reached, 1 if it's missed, 2 for a wrong command line and 3 if the
output can't be written. If no permitted schedule reaches the target, it reports on the longest.

On four cores, with windows that are powers of two and 7 retries, 100 meters take 0.05 s, 500 take
3 s and 1,000 take 35 s. More retries or many close window sizes take longer: 100 meters with every
size from 1 to 128 take 30 s. There's no limit on the number of meters, but doubling it takes about
ten times as long, and a number in the millions runs out of time or memory.

## How it works
Every printed figure comes from whole-number counts of any size (src/contest.stet,
src/neighborhood.stet and src/forecast.stet). The search goes through schedules by length. It uses
floating point, with a margin for rounding, only to rule out those that can't be best
(src/estimate.stet and src/shortlist.stet), and exact odds decide among the rest (src/search.stet).

## What's proved
- A round never adds to the waiting meters: the odds that at most so many are waiting never fall.
- Between none and all of the meters are waiting after each round, and the odds of those cases add
  up to exactly 100%. The average numbers of heard and waiting meters add up to the starting number.
- A forecast's failures equal the waiting meters that it gives for its last round.
- The odds that a schedule is judged by are the lowest among its forecasts, one for each size.
- A schedule that the search returns uses only permitted windows, keeps to the retries, and has
  forecast odds that reach the target for every size.

## What's only tested
- That each count is the right one, and so that only waiting meters compete. The counts are compared
  with lists of every outcome, the textbook formula and simulated outages.
- That no permitted schedule is better than the recommended one, and that none is found only when
  none reaches the target. The search is compared with trying every schedule, in small cases.
- The times, reading the options and the printed report, including which way each figure is rounded.

That no count goes negative, and that the divisions in counting are exact, is checked on every call.
