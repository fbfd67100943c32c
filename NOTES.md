# Notes

## Rules that must always hold
1. A meter that has been heard never competes again.
2. Heard plus waiting meters always equal the starting number.
3. The odds are exact: every way that a round can go is counted, and counted once.
4. Meters that run out of retries count as failures, and rounding never hides one.
5. A schedule is judged by its worst odds, across the listed sizes, that enough meters are heard in
   time. "Reached" means that those odds are at least the target.
6. A round is in time if its "Ends at" is at or before the deadline. A meter that's heard in a later
   round never counts toward the target, so with no round in time the odds are 0. No schedule that a
   search reports has a later round.
7. A round's "Ends at", a schedule's length and the average time count each pause just once, and
   never one after the round that they count to.
8. The recommended schedule uses only permitted windows, keeps to the retries and reaches the
   target.
9. No permitted schedule beats the one that's called best or safest, and none is missed.
10. A warning never changes the report or the exit code, even if it can't be written, and a refused
    command line gets none.

## Other rules
- Ties: between equally short schedules that reach the target, the better worst odds win. Between
  equally safe ones that miss it, the shorter wins. After that, fewer rounds win, and then the
  narrower window where they first differ.
- Rounding: odds, and lone and heard meters, are rounded down. Collided, waiting and failed meters
  are rounded up. So 100.0000% means certain, and 0.0000% means impossible. The Noise column and the
  average time go to the nearest digit, and a tie to the even one.
- Noise spoils each slot by itself, with the same chance in every round. It never rescues a
  collision, and the acknowledgment of a meter that was heard isn't lost.
- A round always lasts its whole window, and no meter calls in a pause.
- Windows may come in any order in a schedule, and may repeat.
- Meters go on calling once enough are heard, and past the deadline. So neither option changes the
  other columns, the average time or the failures of a schedule.
- Sizes are reported in ascending order, each once. If several tie for worst, the largest is named.
- The meters that a size needs are printed like the size, as in "1,200 meters, 1,140 needed".
- A share is printed as it was typed, and `--heard 100%` gets the same wording as any other share.
- A deadline is printed with three decimals, or six if it isn't whole milliseconds. A pause that
  isn't gives the other times six even with just one round.
- A target without a percent sign is a fraction of 1, as noise is, but gets no line that says so.
  The line on noise gives the value as it was typed, and then its exact percentage without needless
  zeros.
- A time that's too fine is told to be in whole microseconds. One that's negative, or isn't a time
  at all, is told to be a length of time.
- An option that's given twice is refused.
- A number in a list can't begin with 0, so `1,024` is refused.
