# Notes

## Open questions about the spec
- **What makes a schedule "best"?** The spec doesn't say. By odds alone, the widest window in every
  round would win, and by time alone the narrowest. So the engineer names a target (99% unless
  given), and the best schedule is the shortest one whose worst odds of completion reach it.
  Least average time would be another fair reading, and could pick another schedule.
- **What bounds a schedule?** We take it to be the number of retries, which is 7 unless given.
- **What does noise do?** We take it to spoil each slot by itself, with the same chance in every
  round. It never rescues a collision, and the acknowledgment of a meter that was heard isn't lost.
- **Should the worst result allow for size?** We compare plain odds, and more meters never improve
  those, so the largest listed size is always the one that decides.
- **Should a list refuse whatever could be one number with a thousands separator?** `--meters 1,200`
  is read as 1 and 200, and the report names both. We don't refuse it, since `20,100` has the same
  form. Another separator for lists would settle it.

## Rules that must always hold
1. A meter that has been heard never competes again.
2. Heard plus waiting meters always equal the starting number.
3. The odds are exact: every way that a round can go is counted, and counted once.
4. Meters that run out of retries count as failures, and rounding never hides one.
5. A schedule is judged by its worst result across the listed neighborhood sizes.
6. The recommended schedule uses only permitted windows, keeps to the retries and reaches the target.
7. No permitted schedule is better than the recommended one, and none is missed.

## Other rules
- Between equally short schedules, the better worst odds win, then fewer rounds, and then the
  narrower window where they first differ.
- Odds that equal the target reach it.
- Windows may come in any order in a schedule, and may repeat.
- A round always lasts its whole window, and the next begins at once. The average time counts to
  the end of the round that hears the last meter.
- Odds, and lone and heard meters, are rounded down. Collided, waiting and failed meters are rounded
  up. So 100.0000% means certain, and 0.0000% means impossible. The Noise column and the average time
  go to the nearest digit, and a tie to the even one.
- Sizes are reported in ascending order, each once. If several tie for worst, the largest is named.
- A chance without a percent sign is a fraction of 1, so `--noise 1` is 100%.
- A slot is a whole number of microseconds. An option that's given twice is refused.
- A number in a list can't begin with 0, so `1,024` is refused.
