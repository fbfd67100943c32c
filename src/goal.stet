// What a schedule is judged by: the odds that enough of the meters are heard.
import ./fraction { Fraction, nat }
import ./outcomes { is_enough }

pub type Portion = Fraction where not it.numerator.is_zero() and it.compare(Fraction(1, 1)) <= 0

pub const all_meters: Portion = Fraction(1, 1)

pub data Goal { share: Portion = all_meters }

// The smallest whole number that's at least the share of these meters.
pub fn Goal.needed(self, meters: Size) -> Size {
  claim result <= meters
  claim every heard in 0..=meters { (heard >= result) == is_enough(heard, meters, @share) }

  needed = @share.times(Fraction(meters, 1)).units(0, :up)
  Int(needed.to_u64() else panic("a share is no more than the whole"))
}
