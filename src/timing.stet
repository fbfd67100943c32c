// How long rounds take: their slots, and one pause between each two.
import big { Nat }
import ./contest { Window }
import ./fraction { nat }
import ./outcomes { micros_of }

pub type Period = Duration where it > 0s, "has to be longer than 0s"
pub type Span = Duration where it >= 0s

pub data Timing { slot: Period, pause: Span = 0s }

// The microseconds that this window adds to a schedule that has so many rounds before it.
pub fn Timing.micros_added(self, window: Window, earlier_rounds: Size) -> Nat {
  claim result.value()
    == window * @slot.micros() + if earlier_rounds == 0 { 0 } else { @pause.micros() }

  pause = if earlier_rounds == 0 { 0 } else { @pause.micros() }
  nat(pause).add(nat(window).mul(nat(@slot.micros())))
}

// A time, as whole slots and the microseconds left over. So it's quick to compare, and can't
// overflow, as a schedule's microseconds could in an i128.
pub data Length { slots: i128, micros: Int }

pub Length is Ordered

pub spec fn Length.equals(self, micros: Int, timing: Timing) -> Bool {
  opaque
  @slots * timing.slot.micros() + @micros == micros and 0 <= @micros < timing.slot.micros()
}

fn Timing.in_slots(self, micros: i128) -> Length {
  require micros >= 0
  claim result.equals(micros, self)

  Length { slots: micros / @slot.micros(), micros: Int(micros % @slot.micros()) }
}

// How long so many rounds take, if they have this many slots in all.
pub fn Timing.length(self, slots: i128, rounds: Int) -> Length {
  claim result.equals(micros_of(slots, rounds, self), self)

  pauses = @in_slots(i128(max(rounds - 1, 0)) * @pause.micros())
  Length { ..pauses, slots: slots + pauses.slots }
}

pub fn Timing.is_within(self, slots: i128, rounds: Int, limit: Span) -> Bool {
  claim result == (micros_of(slots, rounds, self) <= limit.micros())

  @length(slots, rounds) <= @in_slots(limit.micros())
}
