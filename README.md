# reconnect

When power returns to a neighborhood, every smart meter tries at once to announce itself to the
concentrator, which is the station that collects their readings. This command works out exactly how
long that takes, and finds the quickest way to arrange the retries.

A *slot* is the time that one meter needs to announce itself, such as 40 ms. A *window* is a number
of slots in a row. In a *round*, the concentrator opens one window, and each meter that's still
waiting picks one of its slots at random. A meter is heard if it has its slot to itself and noise
doesn't spoil it. Otherwise it tries again in the next round. A *schedule* gives the window for each
round, so 8,4 means a round of 8 slots and then one retry of 4. A meter that's still waiting after
the last round has failed.

A wide window has fewer collisions, but takes longer. The *best* schedule is the shortest one that
hears every meter with the odds that you ask for, which are the *target*. If you aren't sure how
many meters there are, list several *sizes* of neighborhood, and it has to reach the target for
each. The command can also plan for terms such as "95% of the meters within 30 seconds".

## Finding the best schedule
Build the program with `stet build`, which writes tmp/main. This asks for the best schedule for six
meters, with windows of 4, 8 or 16 slots and up to four retries.

    $ tmp/main --meters 6 --slot 40ms --noise 2% --windows 4,8,16 --retries 4
    Best schedule: 8,8,8,4,4 (5 rounds, 1.280 s)
    Worst odds that all are heard: 99.3111%, with 6 meters
    Target: 99%, reached

    6 meters
    Round  Slots  Ends at   Lone  Collided  Noise  Heard  Waiting  All heard
        1      8  0.320 s  3.077     2.923  0.062  3.015    2.985    6.8125%
        2      8  0.640 s  2.128     0.856  0.043  5.101    0.899   60.0264%
        3      8  0.960 s  0.739     0.160  0.015  5.826    0.174   91.1309%
        4      4  1.120 s  0.127     0.047  0.003  5.951    0.049   97.5405%
        5      4  1.280 s  0.035     0.013  0.001  5.986    0.014   99.3111%
    Average time until all are heard or retries run out: 0.764 s
    Average failures (meters that run out of retries): 0.014

Lone and Collided are the average numbers of meters that had a slot to themselves in that round, and
that shared one. Noise is how many of the lone ones were lost to it. Heard and Waiting are the
totals when the round ends, and All heard is the odds that nobody is waiting by then. The average
time counts to the end of the round that hears the last meter, or else of the last round.

With several sizes, the report has a table for each, and its first lines name the worst.

    $ tmp/main --meters 20,100 --slot 40ms --noise 2% --windows 8,16,32,64,128,256 | head -n 3
    Best schedule: 128,64,64,32,16,16,16,8 (8 rounds, 13.760 s)
    Worst odds that all are heard: 99.0674%, with 100 meters
    Target: 99%, reached

## Options, warnings and exit codes
| Option | What it gives |
|-|-|
| `--meters 20,100` | the possible numbers of meters |
| `--slot 40ms` | the length of one slot |
| `--pause 200ms` | the time from the end of one round to the start of the next, which is 0s unless given |
| `--noise 2%` | the chance that noise spoils a slot, which can also be written 0.02 |
| `--windows 8,16,32` | the permitted window sizes, in slots |
| `--retries 7` | the most rounds after the first, which is 7 unless given |
| `--target 99%` | the odds needed that enough are heard in time, from 0.0001% to 99.9999%, and 99% unless given |
| `--heard 95%` | the share of the meters that's enough, with its percent sign, and all of them unless given |
| `--deadline 30s` | the time within which they have to be heard |
| `--schedule 64,32,16` | report on this schedule, in place of `--windows` and `--retries` |
| `--fractions` | also print the final odds as exact fractions |

A comma always begins another number, so write twelve hundred as `1200`: `1,200` means 1 and 200.
The slot, the pause and the deadline have to be in whole microseconds, so `833.333us` is refused.

Noise without a percent sign is a fraction of 1. Unless it's zero, a line on standard error says so
before the work begins, and another follows if any size is above 1,000. Neither changes the report
or the exit code.

    reconnect: --noise 0.5 is read as 50%
    reconnect: with over 1,000 meters, this can take minutes or hours

It exits with 0 if the target is reached, 1 if it's missed, 2 for a wrong command line and 3 if the
report can't be written. If no permitted schedule reaches the target, it reports on the longest, or
with a deadline on the safest.

## A share of the meters, by a deadline
`--heard` and `--deadline` work alone or together, in a search or with `--schedule`.

    $ tmp/main --meters 19,100 --slot 40ms --noise 10% --windows 8,16,32,64,128,256 --retries 3 \
        --heard 95% --deadline 30s | head -n 5
    Best schedule: 256,128,64,64 (4 rounds, 20.480 s)
    Worst odds that at least 95% are heard within 30.000 s: 99.5941%, with 19 meters
    Target: 99%, reached

    19 meters, 19 needed

With `--heard`, each size needs the smallest whole number of meters that's at least that share, so
a small size may be the worst. Each table gains Enough heard, the odds of that after each round.

With `--deadline`, only the rounds that end by then count toward the target. A given schedule is
still shown whole. A search permits only schedules that end by then, and if none reaches the target,
it reports on the safest, which has the best worst odds. If none fits, or none has odds of 0.0001%,
it says just that, and exits with 1.

With either, `--fractions` also prints the exact odds that each size is judged by.

## The pause between rounds
After each window, a concentrator needs a moment to acknowledge the meters that it heard and to
announce the next window. `--pause` allows for that, in a search or with `--schedule`. It needn't be
a whole number of slots.

    $ tmp/main --meters 20 --slot 40ms --noise 2% --schedule 64,32,16 --pause 200ms
    Schedule: 64,32,16 (3 rounds, 4.880 s)
    Worst odds that all are heard: 93.3417%, with 20 meters
    Target: 99%, missed

    20 meters
    Round  Slots  Ends at    Lone  Collided  Noise   Heard  Waiting  All heard
        1     64  2.560 s  14.827     5.173  0.297  14.531    5.469    2.3973%
        2     32  4.040 s   4.589     0.880  0.092  19.028    0.972   59.4950%
        3     16  4.880 s   0.860     0.111  0.017  19.872    0.128   93.3417%
    Average time until all are heard or retries run out: 4.345 s
    Average failures (meters that run out of retries): 0.128

There's one pause between each two rounds, and none before the first or after the last. Ends at and
the schedule's length include them. The average time includes a pause only for the outages that go
on to the next round. These times have six decimals unless the slot and the pause are both whole
milliseconds.

A search goes by that length, so a pause can make a schedule with fewer and wider windows the best.
With `--pause 1s`, the best for the 20 or 100 meters above becomes 128,64,64,32,32,32,16. The pauses
before a round also count toward a deadline.

## How long it takes
There's no limit on the size of a problem, and a large one takes long. If memory runs out, it exits
with 102. Three things make a search slow, and they multiply.
- **Many meters.** Doubling them takes about ten times as long, so tens of thousands are out of
  reach.
- **Many rounds, with closely spaced windows.** More noise or a higher target needs more rounds, and
  then a great many schedules are almost as good as the best. Retries that go unused cost some time
  too.
- **A very small size beside a large one, with `--heard`.** The small size wants many narrow windows
  and the large one a few wide ones, so more lengths have to be ruled out.

These times are for four idle cores, and a busy machine can take three times as long. The target is
99% unless one is given.

| Meters | Noise | Windows | Retries | Other options | Time |
|-|-|-|-|-|-|
| 100 | 2% | powers of two | 7 | | 0.1 s |
| 500 | 2% | powers of two | 7 | | 3 s |
| 1000 | 2% | powers of two | 7 | | 20 s |
| 500 | 2% | powers of two | 255 | | 40 s |
| 100 | 2% | every size from 1 to 128 | 7 | | 0.5 s |
| 100 | 2% to 30% | every size from 1 to 128 | 15 | | 1 s |
| 100 | 20% | every size from 1 to 128 | 255 | | 7 s |
| 100 | 50% | every size from 1 to 128 | 31 | | 4 s |
| 100 | 70% | every size from 1 to 128 | 63 | | 20 s |
| 20 | 50% | every size from 1 to 32 | 31 | a target of 99.99% | 0.2 s |
| 200 | 2% | every size from 1 to 255 | 7 | | 4 s |
| 150 | 2% | every size from 1 to 255 | 15 | | 4 s |
| 200 | 50% | every size from 1 to 255 | 31 | | 35 s |
| three sizes up to 300 | 0% to 99% | powers of two up to 512 | 7 | a share or a deadline | up to 5 s |
| 500 and 1000 | 2% | powers of two | 7 | 95% heard within 100 s, in slots of 40ms | 35 s |
| 3 and 100 | 30% | every size from 1 to 128 | 7 | 50% heard, and a target of 99.999% | 0.5 s |
| 3 and 100 | 50% | every size from 1 to 128 | 15 | 50% heard, and a target of 99.9999% | 5 s |
| 3 and 100 | 70% | every size from 1 to 128 | 31 | the same | 80 s |
| 2 and 300 | 50% | powers of two up to 512 | 15 | the same | 2 s |
| 2 and 300 | 70% | powers of two up to 512 | 31 | the same | 8 s |

## What's proved, and what's only tested
It's proved that the odds and times behind a report are exact, and that a schedule that's called
best is permitted and reaches the target. **That no other schedule is better is only partly
proved.** The search rules out most schedules by estimates, and it's only tested that those never
rule out the best. The same goes for the safest. Reading the options and printing the figures are
only tested too.

### What's proved
The proofs measure the program against src/outcomes.stet, a short definition that lists every slot
and every draw of noise for each waiting meter. *True* below means what that list gives. They hold
for any number of meters, windows and noise. They're about the exact figures that a report is made
from, before those are rounded.

**The figures**
- Each way that a round can go is counted, just once.
- Only the waiting meters compete in a round, so one that has been heard stays heard.
- After each round, the average numbers of heard and waiting meters add up to the starting number,
  and the odds of each possible number waiting add up to exactly 100%.
- Each round's Heard, Waiting, All heard and Enough heard are the true ones. So are the final odds,
  and the failures, which are the meters still waiting after the last round.
- Each round's Ends at is the slots so far, and one pause between each two of those rounds.
- The average time is the true one, counting to the end of the round that hears the last meter, or
  else of the last round. It's never more than the last round's end.
- A size needs the smallest whole number of meters that's at least the share.
- A size is judged by its true odds that enough are heard in the rounds whose Ends at is within the
  deadline. A schedule is judged by the lowest of those odds across the sizes.
- The figures are for the sizes, slot, pause, noise, share and deadline that were read from the
  command line. With `--schedule`, they're for those windows, in that order.

**The schedule that a search reports**
- It uses only permitted windows, keeps to the retries and ends by any deadline, pauses included.
- If it's called best, its true odds reach the target for every size.
- If it's called safest, there's a deadline, and its true odds are at least 0.0001% for every size.
- If it's called longest, there's no deadline, and it has the widest permitted window in every round
  that the retries allow.
- Of the schedules that the search works out exactly, which is usually just one, none beats the best
  or the safest. The best goes by length, then worst odds, then fewer rounds, and the safest puts
  worst odds first. Lengths include the pauses.
- The search is given all the permitted windows and retries. The report says "No permitted schedule"
  only if the search finds none.

**The exit code and the warnings**
- A command line that's accepted gets a report. The exit code is 3 if that can't be written.
  Otherwise it's 0 if the true odds reach the target for every size, and 1 if they don't or if
  there's no schedule.
- With a size above 1,000, it tries to write that warning before any work begins. A command line
  that's refused gets neither warning.

The proofs are about runs that finish, so they don't rule out a panic or running out of time or
memory. They take the claims of Stet's libraries as given, such as those on big numbers. That no
count goes negative, and that the divisions in counting are exact, is checked on every call.

### What's only tested
- It's only tested that the estimates, and the shortcuts for ties, never rule out the best or the
  safest schedule, and that a search finds none only when there is none. So is the last tie-break,
  by the narrower window.
  - Small searches are compared with working out every schedule exactly.
  - Searches of a real size are compared with a floating-point reference that shares no code with
    the program (test/best.stet). Where it can't try every schedule, it skips the hopeless ones by
    the same idea as the program.
  - For searches that are too large even for that, the tests check only that the answer reaches the
    target and that no small change to it does better (test/drawn.stet).
  - The estimates rely on one more waiting meter never improving the odds, if no more can be spared.
    That's tested, and not proved.
  - A long search also relies on a narrow window doing best after a wider one. It checks that first,
    for its own windows, noise and sizes, and does without if it's false.
- It's only tested that src/outcomes.stet describes real outages. The counts are compared with the
  textbook formula, with simulated outages and with a second list of every outcome.
- The Lone, Collided and Noise columns are only tested, and so is that the length that's printed for
  a schedule is its last round's Ends at.
- Reading the options and turning the figures into text are only tested, by comparing whole reports
  with figures that were worked out separately. That includes which way each figure is rounded, and
  the words "reached" and "missed".
- The warnings' wording and order are only tested, as is that the one on noise is written, and that
  neither is written needlessly.
- Speed is only tested. Searches of about 100 meters with every window size in a range, and of three
  sizes up to 300 with a share or a deadline, have time limits in test/speed.sh and the other
  scripts. The times in the table were measured by hand.

`stet prove` checks the proofs, and `stet test --scripts` runs the tests.

## How it works
Every printed figure comes from whole-number counts of any size (src/contest.stet,
src/neighborhood.stet and src/forecast.stet).

The search is in src/search.stet, and goes through schedules by length. It uses floating point, with
a margin for rounding, only to rule out those that can't be best. src/shortlist.stet does that, and
begins with a guide to its steps. Close calls are then compared to hundreds of binary places
(src/runoff.stet), and exact odds decide among the rest. src/ties.stet says which schedule wins a
tie.
