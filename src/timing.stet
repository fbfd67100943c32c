// How long rounds take: their slots, and one pause between each two.
import big { Nat }
import ./contest { Window }
import ./fraction { nat }

pub type Period = Duration where it > 0s, "has to be longer than 0s"
pub type Pause = Duration where it >= 0s

pub data Timing { slot: Period, pause: Pause = 0s }

// The microseconds that this window adds to a schedule that has so many rounds before it.
pub fn Timing.micros_added(self, window: Window, earlier_rounds: Size) -> Nat {
  pause = if earlier_rounds == 0 { 0 } else { @pause.micros() }
  nat(pause).add(nat(window).mul(nat(@slot.micros())))
}

// A time, as whole slots and the microseconds left over. So it's quick to compare, and can't
// overflow, as a schedule's microseconds could in an i128.
pub data Length { slots: i128, micros: Int }

pub Length is Ordered

fn Timing.in_slots(self, micros: i128) -> Length {
  Length { slots: micros / @slot.micros(), micros: Int(micros % @slot.micros()) }
}

// How long so many rounds take, if they have this many slots in all.
pub fn Timing.length(self, slots: i128, rounds: Int) -> Length {
  pauses = @in_slots(i128(max(rounds - 1, 0)) * @pause.micros())
  Length { ..pauses, slots: slots + pauses.slots }
}

pub fn Timing.is_within(self, length: Length, limit: Duration) -> Bool {
  length <= @in_slots(limit.micros())
}
