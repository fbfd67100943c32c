# Notes

## Open questions about the spec
- **What makes a schedule "best"?** The spec doesn't say. By odds alone, the widest window in every
  round would win, and by time alone the narrowest. So the engineer names a target (99% unless
  given), and the best schedule is the shortest one whose worst odds of completion reach it.
- **What bounds a schedule?** We take it to be the number of retries, which is 7 unless given.
- **What does noise do?** We take it to spoil each slot by itself, with the same chance in every
  round. It never rescues a collision, and the acknowledgment of a meter that was heard isn't lost.

## Rules that must always hold
1. A meter that has been heard never competes again.
2. Heard plus waiting meters always equal the starting number.
3. The odds are exact: every way that a round can go is counted, and counted once.
4. Meters that run out of retries count as failures, and rounding never hides one.
5. A schedule is judged by its worst result across the listed neighborhood sizes.
6. The recommended schedule uses only permitted windows, keeps to the retries and reaches the target.
7. No permitted schedule is better than the recommended one, and none is missed.
