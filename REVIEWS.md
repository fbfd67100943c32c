# Reviews

## 2027-01-09, after the pause was added
One bug: some searches with `--heard` take minutes. I found no wrong figure or schedule.

### What I tried
- About 84,000 random problems of up to 70 meters and 5 rounds, against a separate program that uses
  exact fractions and tries every schedule. They mixed pauses, shares, ties, noise from 0% to 100%,
  and deadlines at a round's end and a microsecond to each side. Every figure and exit code matched.
- About 16,000 random searches of up to 300 meters, for time and panics only. None panicked. Seven
  were stopped at 25 s, and those led to the bug. With powers of two up to 512, three sizes, a share,
  a deadline and 7 retries, the slowest of 1,110 took 4.4 s.
- Odd durations, chances and lists, an option given twice, up to 2^56 retries, windows of up to
  65,536 slots, and output that's full or closed.

### Bug: with `--heard`, listing a very small size beside a large one can take minutes
    tmp/main --slot 40ms --meters 3,100 --noise 30% --heard 50% --target 99.999% \
        --windows "$(seq -s, 128)"

**The right answer** is a report within seconds. README.md says that a search of about 100 meters,
with every window size in a range and up to 7 retries, takes seconds, and its table gives 1 s for
these windows. With `--meters 3` or `--meters 100` alone, this search takes 0.2 s or less.

**The program** printed nothing for 372 s, and then `Best schedule: 87,74,62,52,44,3,2`.

These do the same, each with `--slot 40ms`. The machine was running other searches too, but these
keep only one core busy, and each had over 80% of one.

| `--meters` | `--noise` | `--heard` | `--target` | Other options | Time |
|-|-|-|-|-|-|
| 2,100 | 30% | 50% | 99.9999% | `--windows "$(seq -s, 128)"` | stopped at 9 minutes |
| 2,4,69 | 50% | 10% | 99.99% | `--windows "$(seq -s, 64)" --deadline 20354ms` | stopped at 9 minutes |
| 2,300 | 50% | 50% | 99.9999% | `--windows 1,2,4,8,16,32,64,128,256,512 --retries 15` | stopped at 9 minutes |
| 5,50 | 50% | 25% | 99.9999% | `--windows "$(seq -s, 64)" --pause 200ms` | 78 s |
| 2,100 | 20% | 50% | 99.9999% | `--windows "$(seq -s, 128)"` | 47 s |

In the first and third rows, either size alone takes under a second. It's rare: each case that I
saw had a size of 5 or fewer, a share of 50% or less, noise of 20% or more and a target of 99.99% or
more.

### For the owner to decide
These are documented, so they aren't bugs, but each could hurt a user.
- **`--noise 0.5` is 50%, and the report never says what noise it used.** Someone who meant 0.5%
  gets "No permitted schedule reaches the target" for README.md's first example, where `0.5%` gets a
  schedule of 13.440 s. Should the report give the noise, or the option need its percent sign?
- **`--meters 1,200` is 1 and 200, though the report itself writes "1,200 meters".** With 2% noise
  and the powers of two from 8 to 1024, it recommends 26.880 s of slots and exits with 0, where
  `1200` needs 161.280 s. The report does name the sizes that it used. Should it warn as well?
- **A problem that's too large gets no warning and no sign of progress.** With 2% noise,
  `--meters 5000 --schedule 4096,2048,1024` had printed nothing when I stopped it at 2 minutes.

## 2027-01-09, a second review of the same code
One new bug: searches with many retries and closely spaced windows can take minutes, with one size
and no `--heard`. I found no wrong figure or schedule.

### What I tried
The review above checked answers up to 70 meters and 5 rounds, so I went past both.
- About 35,000 random searches with 6 to 16 rounds and up to 30 meters, and 2,300 with 71 to 300
  meters, against a separate floating-point program that tries every schedule. They had up to nine
  sizes, unsorted lists, shares, pauses and deadlines. The schedule, its length, its worst odds and
  the exit code all matched. Exact fractions settled 2,265 ties. In 323 others I checked only that
  the answer was among the tied ones, and I left out 824 more problems with odds right at the target.
- About 7,400 random searches with 10 to 255 retries and up to 100 meters, for time and panics. None
  panicked. I stopped 29 at 20 s, and those led to the bug.
- A hundred sizes at once, every window up to 1024, noise with 18 decimals, `--fractions` with 300
  meters, decimal commas, times finer than a microsecond, and README.md's examples.

### Bug: with ordinary noise, 15 retries can take over 11 minutes where README.md gives 8 s
    tmp/main --slot 40ms --meters 100 --noise 20% --windows "$(seq -s, 128)" --retries 15

**The right answer** is a report within seconds. README.md's table gives 8 s for just these meters,
windows and retries, and doesn't say that the noise matters. With `--noise 2%` it does take 8 s. With
20%, it takes 1 s with 11 retries, and 15 s with 13, which finds a schedule that's just as short.

**The program** printed nothing for 696 s, and then
`Best schedule: 100,76,57,43,33,25,19,14,11,8,6,5,3,3,2 (15 rounds, 16.200 s)`.

These do the same, each with `--slot 40ms` and every window size from 1 to the widest. Other searches
were running during most of them, but each had over 90% of a core.

| `--meters` | `--noise` | Widest | `--retries` | `--target` | Time |
|-|-|-|-|-|-|
| 20 | 50% | 32 | 31 | 99.99% | stopped at 20 minutes, but under 0.1 s with 20 retries |
| 20 | 70% | 16 | 40 | 99% | stopped at 150 s, but 0.1 s with 31 retries |
| 50 | 40% | 64 | 31 | 99% | stopped at 2 minutes |
| 100 | 30% | 128 | 15 | 99% | 125 s |
| 100 | 10% | 128 | 15 | 99.99% | stopped at 2 minutes |

Unlike the bug above, it needs no share, no second size and no unusual target. Even 20 meters are
enough, and allowing a few more retries can turn an instant answer into none. With only powers of
two, 100 meters, 63 retries and noise of 50% to 80%, searches took under 6 s.

### For the owner to decide
- **A time that's finer than a microsecond is refused without saying why.** `--slot 833.333us` gets
  "--slot has to be a length of time, such as 250ms, 30s or 1h30m". Only NOTES.md gives the rule.
  Should the message or the help give it?
