# Notes

## Open questions about the spec
None.

## Rules that must always hold
1. A meter that has been heard never competes again.
2. Heard plus waiting meters always equal the starting number.
3. The odds are exact: every way that a round can go is counted, and counted once.
4. Meters that run out of retries count as failures, and rounding never hides one.
5. A schedule is judged by its worst result across the listed neighborhood sizes.
6. The recommended schedule uses only permitted windows, keeps to the retries and reaches the target.
7. No permitted schedule beats the one that's called best or safest, and none is missed.
8. A meter that's heard after the deadline never counts toward the target, and no schedule that a
   search reports runs past it.
9. "Reached" means that every listed size has at least the target odds of enough meters being heard
   in time.
10. The printed times count each pause just once, and never one after the round that they count to.
11. Without a pause, or with one of 0s, a schedule takes just its slots, and the search is as quick
    as if there were no such option.
12. A warning never changes the report or the exit code, even if it can't be written, and a refused
    command line gets none.

## Other rules
- A schedule's length is its slots and the pauses between its rounds. That's what "shortest" and
  "shorter" compare, so a pause can make a schedule with more slots and fewer rounds the best.
- A deadline is compared with a round's "Ends at", which includes the pauses before it. So a pause
  can make a round too late to count, but the pause after a round never does.
- Between equally short schedules that reach the target, the better worst odds win, then fewer
  rounds, and then the narrower window where they first differ.
- Between equally safe schedules that miss it, the shorter wins, then fewer rounds, and then the
  narrower window where they first differ.
- Odds that equal the target reach it, and a round that ends just at the deadline counts.
- Noise spoils each slot by itself, with the same chance in every round. It never rescues a
  collision, and the acknowledgment of a meter that was heard isn't lost.
- Sizes are compared by their plain odds. The largest decides, except that with `--heard` any may.
- A size needs the smallest whole number of meters that's at least the share: 95% of 19 is 19.
  It's printed like the size, as in "1,200 meters, 1,140 needed".
- Meters go on calling once enough are heard, and past the deadline. So neither option changes the
  other columns, the average time or the failures of a schedule.
- A given schedule with no round that ends by the deadline has odds of 0.
- Windows may come in any order in a schedule, and may repeat.
- A round always lasts its whole window, and the next begins after the pause, in which no meter
  calls. The average time counts to the end of the round that hears the last meter, or else of the
  last round.
- Odds, and lone and heard meters, are rounded down. Collided, waiting and failed meters are rounded
  up. So 100.0000% means certain, and 0.0000% means impossible. The Noise column and the average time
  go to the nearest digit, and a tie to the even one.
- Sizes are reported in ascending order, each once. If several tie for worst, the largest is named.
- A chance without a percent sign is a fraction of 1, so `--noise 1` is 100%. A share has to have
  the sign, and is printed as it was typed. `--heard 100%` gets the same wording as any other share.
- A deadline is printed with three decimals, or six if it isn't whole milliseconds. The other times
  have three if the slot and the pause are both whole milliseconds, and otherwise six, even with
  just one round.
- A time that's too fine is told to be in whole microseconds. One that's negative, or isn't a time
  at all, is told to be a length of time.
- The line on noise gives the value as it was typed, and then its exact percentage without needless
  zeros. A target without a percent sign gets no such line.
- An option that's given twice is refused.
- A number in a list can't begin with 0, so `1,024` is refused.
