# reconnect

When power returns, every smart meter picks a random slot in a window to announce itself. Those that
collide, or that noise drowns out, try again in the next window. This command counts exactly how
that goes, round by round, and finds the best schedule of windows: the shortest one that hears every
meter with the target odds, in each neighborhood size that you list. It can also plan for terms such
as "95% of the meters within 30 seconds".

Build it with `stet build`, which writes tmp/main.

    $ tmp/main --meters 20,100 --slot 40ms --noise 2% --windows 8,16,32,64,128,256
    Best schedule: 128,64,64,32,16,16,16,8 (8 rounds, 13.760 s)
    Worst odds that all are heard: 99.0674%, with 100 meters
    Target: 99%, reached
    ...
    100 meters
    Round  Slots   Ends at    Lone  Collided  Noise   Heard  Waiting  All heard
        1    128   5.120 s  46.002    53.998  0.920  45.082   54.918   <0.0001%
        2     64   7.680 s  23.384    31.534  0.468  67.999   32.001   <0.0001%
    ...
        8      8  13.760 s   0.065     0.024  0.001  99.975    0.025   99.0674%
    Average time until all are heard or retries run out: 12.448 s
    Average failures (meters that run out of retries): 0.025

Lone and Collided are the average numbers of meters that had a slot to themselves in that round, and
that shared one. Noise is how many of the lone ones were lost to it. Heard and Waiting are the
totals when the round ends, and All heard is the odds that nobody is waiting by then.

| Option | |
|-|-|
| `--meters 20,100` | the possible numbers of meters |
| `--slot 40ms` | the length of one slot |
| `--pause 200ms` | the time from the end of one round to the start of the next, which is 0s unless given |
| `--noise 2%` | the chance that noise spoils a slot, which can also be written 0.02 |
| `--windows 8,16,32` | the permitted window sizes, in slots |
| `--retries 7` | the most rounds after the first, which is 7 unless given |
| `--target 99%` | the odds needed that enough are heard in time, from 0.0001% to 99.9999%, and 99% unless given |
| `--heard 95%` | the share of the meters that's enough, with its percent sign, and all of them unless given |
| `--deadline 30s` | the time within which they have to be heard |
| `--schedule 64,32,16` | report on this schedule, in place of `--windows` and `--retries` |
| `--fractions` | also print the final odds as exact fractions |

A comma always begins another number, so write twelve hundred as `1200`: `1,200` means 1 and 200.
The slot, the pause and the deadline have to be in whole microseconds, so `833.333us` is refused.

Noise without a percent sign is a fraction of 1. Unless it's zero, a line on standard error says so
before the work begins, and another follows if any size is above 1,000. Neither changes the report
or the exit code.

    reconnect: --noise 0.5 is read as 50%
    reconnect: with over 1,000 meters, this can take minutes or hours

It exits with 0 if the target is reached, 1 if it's missed, 2 for a wrong command line and 3 if the
report can't be written. If no permitted schedule reaches the target, it reports on the longest, or
with a deadline on the safest.

## A share of the meters, by a deadline
The two options work alone or together, in a search or with `--schedule`.

    $ tmp/main --meters 19,100 --slot 40ms --noise 10% --windows 8,16,32,64,128,256 --retries 3 \
        --heard 95% --deadline 30s
    Best schedule: 256,128,64,64 (4 rounds, 20.480 s)
    Worst odds that at least 95% are heard within 30.000 s: 99.5941%, with 19 meters
    Target: 99%, reached

    19 meters, 19 needed
    ...

With `--heard`, each size needs the smallest whole number of meters that's at least that share, so
a small size may be the worst. Each table gains Enough heard, the odds of that after each round.

With `--deadline`, only the rounds that end by then count toward the target. A given schedule is
still shown whole. A search permits only schedules that end by then, and if none reaches the target,
it reports on the safest, which has the best worst odds. If none fits, or none has odds of 0.0001%,
it says just that, and exits with 1.

With either, `--fractions` also prints the exact odds that each size is judged by.

## The pause between rounds
After each window, a concentrator needs a moment to acknowledge the meters that it heard and to
announce the next window. `--pause` allows for that, in a search or with `--schedule`. It needn't be
a whole number of slots.

    $ tmp/main --meters 20 --slot 40ms --noise 2% --schedule 64,32,16 --pause 200ms
    Schedule: 64,32,16 (3 rounds, 4.880 s)
    ...
    Round  Slots  Ends at    Lone  Collided  Noise   Heard  Waiting  All heard
        1     64  2.560 s  14.827     5.173  0.297  14.531    5.469    2.3973%
        2     32  4.040 s   4.589     0.880  0.092  19.028    0.972   59.4950%
        3     16  4.880 s   0.860     0.111  0.017  19.872    0.128   93.3417%
    Average time until all are heard or retries run out: 4.345 s
    ...

There's one pause between each two rounds, and none before the first or after the last. Ends at and
the schedule's length include them. The average time includes a pause only for the outages that go
on to the next round. These times have six decimals unless the slot and the pause are both whole
milliseconds.

A search goes by that length, so a pause can make a schedule with fewer and wider windows the best.
With `--pause 1s`, the first example's becomes 128,64,64,32,32,32,16. The pauses before a round also
count toward a deadline.

## How long it takes
There's no limit on the size of a problem, and a large one takes long. If memory runs out, it exits
with 102. Three things make a search slow, and they multiply.
- **Many meters.** Doubling them takes about ten times as long, so tens of thousands are out of
  reach.
- **Many rounds, with closely spaced windows.** More noise or a higher target needs more rounds, and
  then a great many schedules are almost as good as the best. Retries that go unused cost some time
  too.
- **A very small size beside a large one, with `--heard`.** The small size wants many narrow windows
  and the large one a few wide ones, so more lengths have to be ruled out.

These times are for four idle cores, and a busy machine can take three times as long. The target is
99% unless one is given.

| Meters | Noise | Windows | Retries | Other options | Time |
|-|-|-|-|-|-|
| 100 | 2% | powers of two | 7 | | 0.1 s |
| 500 | 2% | powers of two | 7 | | 3 s |
| 1000 | 2% | powers of two | 7 | | 20 s |
| 500 | 2% | powers of two | 255 | | 40 s |
| 100 | 2% | every size from 1 to 128 | 7 | | 0.5 s |
| 100 | 2% to 30% | every size from 1 to 128 | 15 | | 1 s |
| 100 | 20% | every size from 1 to 128 | 255 | | 7 s |
| 100 | 50% | every size from 1 to 128 | 31 | | 4 s |
| 100 | 70% | every size from 1 to 128 | 63 | | 20 s |
| 20 | 50% | every size from 1 to 32 | 31 | a target of 99.99% | 0.2 s |
| 200 | 2% | every size from 1 to 255 | 7 | | 4 s |
| 150 | 2% | every size from 1 to 255 | 15 | | 4 s |
| 200 | 50% | every size from 1 to 255 | 31 | | 35 s |
| three sizes up to 300 | 0% to 99% | powers of two up to 512 | 7 | a share or a deadline | up to 5 s |
| 500 and 1000 | 2% | powers of two | 7 | 95% heard within 100 s, in slots of 40ms | 35 s |
| 3 and 100 | 30% | every size from 1 to 128 | 7 | 50% heard, and a target of 99.999% | 0.5 s |
| 3 and 100 | 50% | every size from 1 to 128 | 15 | 50% heard, and a target of 99.9999% | 5 s |
| 3 and 100 | 70% | every size from 1 to 128 | 31 | the same | 80 s |
| 2 and 300 | 50% | powers of two up to 512 | 15 | the same | 2 s |
| 2 and 300 | 70% | powers of two up to 512 | 31 | the same | 8 s |

## How it works
Every printed figure comes from whole-number counts of any size (src/contest.stet,
src/neighborhood.stet and src/forecast.stet). The search goes through schedules by length. It uses
floating point, with a margin for rounding, only to rule out those that can't be best
(src/estimate.stet and src/shortlist.stet). If too many are left, it sharpens those estimates, by
grouping the schedules that begin or end much alike (src/routes.stet). Where that leaves close
calls, it drops those that are bound to lose a tie, and compares the others to hundreds of binary
places (src/orders.stet, src/runoff.stet and src/fine_estimate.stet). Exact odds decide among the
rest (src/search.stet).

## What's proved
The proofs measure the program against src/outcomes.stet, a short definition that lists every slot
and every draw of noise for each waiting meter. *True* below means what that list gives. They hold
for any number of meters, windows and noise.

They're about the exact figures that a report is made from. Reading the options, and rounding and
printing those figures, are only tested. That includes the words "reached" and "missed", though the
exit code is proved.

**The figures**
- Each way that a round can go is counted, just once.
- Only the waiting meters compete in a round, so one that has been heard stays heard.
- After each round, the average numbers of heard and waiting meters add up to the starting number,
  and the odds of each possible number waiting add up to exactly 100%.
- Each round's Heard, Waiting, All heard and Enough heard are the true ones. So are the final odds,
  and the failures, which are the meters still waiting after the last round.
- Each round's Ends at is the slots so far, and one pause between each two of those rounds.
- The average time is the true one, counting to the end of the round that hears the last meter, or
  else of the last round. It's never more than the last round's end.
- A size needs the smallest whole number of meters that's at least the share.
- A size is judged by its true odds that enough are heard in the rounds whose Ends at is within the
  deadline. A schedule is judged by the lowest of those odds across the sizes.
- The figures are for the sizes, slot, pause, noise, share and deadline that were read from the
  command line. With `--schedule`, they're for those windows, in that order.

**The schedule that a search reports**
- It uses only permitted windows, keeps to the retries and ends by any deadline, pauses included.
- If it's called best, its true odds reach the target for every size.
- If it's called safest, there's a deadline, and its true odds are at least 0.0001% for every size.
- If it's called longest, there's no deadline, and it has the widest permitted window in every round
  that the retries allow.
- No permitted schedule should beat the best or the safest, but that's proved only among the
  schedules that the search works out exactly, which is usually just one. The best goes by length,
  then worst odds, then fewer rounds, and the safest puts worst odds first. Lengths include the
  pauses. That the estimates are right to rule out all the others is only tested.
- The search is given all the permitted windows and retries. The report says "No permitted schedule"
  only if the search finds none. That there really is none is only tested.

**The exit code**
- A command line that's accepted gets a report. The exit code is 3 if that can't be written.
  Otherwise it's 0 if the true odds reach the target for every size, and 1 if they don't or if
  there's no schedule.

**The warnings**
- With a size above 1,000, it tries to write that warning before any work begins. A command line
  that's refused gets neither warning. Their wording, their order, and that they aren't written
  needlessly are only tested, as is the rest of the one on noise.

The proofs are about runs that finish, so they don't rule out a panic or running out of time or
memory. They take the claims of Stet's libraries as given, such as those on big numbers.

## What's only tested
- That the estimates, and the shortcuts for ties, never rule out the best or the safest schedule. So
  it's only tested that no permitted schedule beats the one that's reported, and that none is found
  only when none has the odds. So is the last tie-break, by the narrower window.
  - Up to 12 meters, both searches are compared with working out every schedule exactly, with and
    without a pause. So is the one for the safest with 90 meters and no pause, where a float can't
    tell the candidates apart, and the one for the best with 100 meters beside up to 3. Each is also
    run with the sharper estimates that otherwise only a long search uses.
  - test/best.stet compares the built program with a floating-point reference that shares no code
    with it. The reference tries every schedule for the example above, for 500 meters with 19 million
    schedules, and for 260 random problems of up to 120 meters. Of those, 200 have a share and a
    deadline, and half of these have a pause too. For 13 problems of up to 50 meters with every
    window size in a range, it skips hopeless schedules by the same idea as the program.
  - test/drawn.stet draws 36 searches that are too large for that, with much noise and up to 40
    retries, or with a small size beside a large one. It only checks that each answer reaches the
    target, and that dropping a slot, moving one or swapping two windows doesn't beat it.
  - The estimates rely on one more waiting meter never improving the odds, if no more can be spared.
    That's tried with up to 61 meters.
  - A long search also relies on a narrow window doing best after a wider one. It checks that first,
    for its own windows, noise and sizes, and does without if it's false.
  - Targets too close to a schedule's odds for a float to tell are tried with up to 500 meters.
- That src/outcomes.stet describes real outages. The counts are compared with the textbook formula,
  with simulated outages and with a second list of every outcome.
- That a search of about 100 meters, with every window size in a range and up to 7 retries, takes
  seconds. So does one of three sizes up to 300 with a share or a deadline, even with thousands of
  close calls (test/deadline.sh). So do those of test/drawn.stet and test/quick.sh, which has a
  limit of 30 s for most. The times in the table were measured by hand.
- The Lone, Collided and Noise columns, and that the length that's printed for a schedule is its
  last round's Ends at.
- Reading the options, and turning the figures into text, including which way each is rounded. Whole
  reports are compared with figures that were worked out separately.

That no count goes negative, and that the divisions in counting are exact, is checked on every call.
