// What a schedule is judged by: the odds that enough of the meters are heard in time.
import ./contest { Count }
import ./fraction { Fraction, nat }
import ./outcomes { is_enough, micros_of }
import ./timing { Span, Timing }

pub type Portion = Fraction where not it.numerator.is_zero() and it.compare(Fraction(1, 1)) <= 0

pub const all_meters: Portion = Fraction(1, 1)

// The lowest odds that a report can print, and that estimates of the risk can tell apart. A target
// has to be at least this far from 0% and from 100%.
pub const least_odds = Fraction(1, 1_000_000)

pub data Goal { share: Portion = all_meters, deadline: Span? = none, timing: Timing }

// Whether the last of so many rounds counts, if they have this many slots in all.
pub fn Goal.is_in_time(self, slots: i128, rounds: Int) -> Bool {
  claim result == @has_time_for(slots, rounds)

  limit = @deadline else return true
  @timing.is_within(slots, rounds, limit)
}

pub spec fn Goal.has_time_for(self, slots: Int, rounds: Int) -> Bool {
  limit = @deadline else return true
  micros_of(slots, rounds, @timing) <= limit.micros()
}

// The smallest whole number that's at least the share of these meters.
pub fn Goal.needed(self, meters: Size) -> Size {
  claim result <= meters
  claim every heard in 0..=meters { (heard >= result) == is_enough(heard, meters, @share) }

  needed = @share.times(Fraction(meters, 1)).units(0, :up)
  Int(needed.to_u64() else panic("a share is no more than the whole"))
}

// What the goal asks of one size: `needed` meters have to be heard, and `spare` more needn't be.
pub data Need { needed: Size, spare: Size }

pub fn Need.meters(self) -> Size { @needed + @spare }

// The needs of the sizes that may have a schedule's worst odds.
//
// One more meter can only add collisions, so it never leaves fewer waiting. A size is thus no worse
// off than a larger one that has no more to spare. If all are needed, just the largest is left.
pub fn Goal.hardest_needs(self, sizes: [Count]) -> List<Need> {
  var needs = List<Need>()
  for meters in reverse sizes.sorted() {
    needed = @needed(meters)
    spare = meters - needed
    if needs.all(larger => larger.spare > spare) { needs.push(Need { needed, spare }) }
  }

  needs
}
