// Counts the ways that one round can go.
//
// Each meter picks one of the window's slots. To keep the counts whole, it also draws one of
// `noise.denominator` tickets, of which `noise.numerator` mean that noise spoils its message. All
// these choices are equally likely. A meter is heard if it's alone in its slot with a clear ticket.
import big { Nat }
import ./fraction { Fraction, divide_exactly, nat }
import ./outcomes { newcomer_heard_in, ways_to_hear }

// A number of meters or of slots, as an engineer gives it.
pub type Count = Size where it >= 1
pub type Window = Count

// How many equally likely choices one meter has.
pub fn choices(window: Window, noise: Fraction) -> Nat {
  claim result.value() == window * noise.denominator.value()

  nat(window).mul(noise.denominator)
}

pub spec fn total(ways: [Nat]) -> Int { ways.sum(count => count.value()) }

pub type Contest {
  pub readonly window: Window,
  pub readonly noise: Fraction,
  pub readonly meters: Size,
  // `ways[heard]` counts the combinations of choices in which just that many meters are heard.
  pub readonly ways: List<Nat>,
}
  // A round hears no more meters than took part, nor more than it has slots.
  claim @ways.size == min(@meters, @window) + 1
  // Each count is the one that a list of every outcome would give.
  claim every heard, count in @ways {
    count.value() == ways_to_hear(heard, @meters, @window, @noise)
  }
  // The counts add up to the number of combinations that there are.
  claim total(@ways) == big.power(@window * @noise.denominator.value(), @meters)

// Starts with no meters.
pub fn Contest.new(window: Window, noise: Fraction) -> Contest {
  claim result.window == window and result.noise == noise and result.meters == 0

  Contest { window, noise, meters: 0, ways: [nat(1)] }
}

// Recounts with one more meter, in a few operations for each count. That rests on two facts.
//
// Exactly `heard` of the earlier meters are still heard if that many were heard before and the
// newcomer avoids their slots, or if one more was and the newcomer collides with one of them. These
// are the outcomes with `heard` in all and the newcomer waiting, together with those that have
// `heard + 1` in all and the newcomer heard.
//
// And the meters are alike, so among the outcomes with `heard` in all, those where the newcomer is
// heard are to those where it waits as `heard` is to the number that wait.
pub fn Contest.add_meter(edit self) {
  claim @meters == old @meters + 1 and @window == old @window and @noise == old @noise

  meters = @meters + 1
  most_heard = @ways.size - 1
  tickets = @noise.denominator
  clear_tickets = tickets.checked_sub(@noise.numerator) else panic("noise is at most 100%")

  // These two are carried down from the count for one more heard meter.
  var newcomer_heard = @ways[most_heard].mul(nat(@window - most_heard)).mul(clear_tickets)
  var collisions = nat(0)
  proof outcomes.most_heard_facts(most_heard, @meters, @window, @noise)

  var descending = List<Nat>()
  if most_heard < @window { descending.push(newcomer_heard) }

  for heard in reverse 0..@ways.size {
    invariant descending.size == min(meters, @window) + 1 - heard
    invariant heard > 0 or (newcomer_heard.value() == 0 and collisions.value() == 0)
    invariant newcomer_heard.value() == newcomer_heard_in(heard, @meters, @window, @noise)
    invariant collisions.value() == heard * ways_to_hear(heard, @meters, @window, @noise)
    invariant every at, count in descending {
      count.value() == ways_to_hear(min(meters, @window) - at, meters, @window, @noise)
    }

    // What's counted so far is every extension of the old counts from `heard` up, apart from the
    // two amounts that are being carried down.
    invariant total(descending) + tickets.value() * collisions.value()
      == tickets.value() * @window * total(@ways[heard..]) + newcomer_heard.value()

    spec counted = total(descending)
    earlier_heard = @ways[heard].mul(nat(@window - heard)).add(collisions).mul(tickets)
    newcomer_waits =
      earlier_heard.checked_sub(newcomer_heard) else panic("a part is no more than the whole")
    newcomer_heard = divide_exactly(newcomer_waits.mul(nat(heard)), nat(meters - heard))
    proof outcomes.recounted(
      heard,
      @meters,
      @window,
      @noise,
      newcomer_waits.value(),
      newcomer_heard.value(),
    )
    collisions = @ways[heard].mul(nat(heard))
    descending.push(newcomer_waits.add(newcomer_heard))
    prove total(descending) == counted + newcomer_waits.value() + newcomer_heard.value()
  }

  descending.reverse()
  @ways = descending
  @meters = meters
}

// Counts the combinations of choices that leave just this many meters waiting.
pub fn Contest.ways_to_leave(self, waiting: Size) -> Nat {
  require waiting <= @meters
  claim result.value() == ways_to_hear(@meters - waiting, @meters, @window, @noise)

  heard = @meters - waiting
  if heard <= @window { @ways[heard] } else { nat(0) }
}
