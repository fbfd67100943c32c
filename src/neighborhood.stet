// Follows a neighborhood from round to round, by the odds of each number of meters still waiting.
import big { Nat }
import parallel
import ./contest { Contest, Window, choices, total }
import ./fraction { Fraction, nat }
import ./goal { Goal }
import ./outcomes {
  histories_leaving, is_average_waiting, is_enough, is_odds_all_heard, is_odds_enough_heard,
  ways_to_hear,
}

part proofs/neighborhood

pub type Neighborhood {
  pub readonly meters: Size,
  // Of `histories` equally likely histories, `ways[waiting]` leave that many meters waiting. The
  // rest of the meters have been heard.
  pub readonly ways: List<Nat>,
  pub readonly histories: Nat,
}
  // Between none and all of the meters are waiting, and the odds of those cases add up to 100%.
  claim @ways.size == @meters + 1
  claim total(@ways) == @histories.value() and @histories.value() > 0

pub spec fn Neighborhood.counts(self) -> List<Int> { @ways.map(ways => ways.value()) }

// The power has just returned, so every meter is waiting.
pub fn Neighborhood.new(meters: Size) -> Neighborhood {
  claim result.meters == meters and result.ways[meters].value() == result.histories.value()
  claim every waiting, ways in result.ways {
    ways.value() == if waiting == meters { 1 } else { 0 }
  }

  var ways = List.filled(meters, nat(0))
  ways.push(nat(1))
  Neighborhood { meters, ways, histories: nat(1) }
}

// Lets the waiting meters, and only those, compete for the slots of one window.
pub fn Neighborhood.after_round(self, window: Window, noise: Fraction) -> Neighborhood {
  claim result.meters == @meters
  claim result.histories.value()
    == big.power(window * noise.denominator.value(), @meters) * @histories.value()

  // The counts are those of every outcome for the waiting meters, and the heard ones stay heard.
  claim result.counts() == outcomes.after_round(@counts(), window, noise)

  // A round never adds to the waiting: for any limit, the odds of being under it don't fall.
  claim every limit in 0..=@ways.size {
    total(result.ways[..limit]) * @histories.value()
      >= total(@ways[..limit]) * result.histories.value()
  }

  scale = choices(window, noise)
  var contest = Contest(window, noise)
  var ways: List<Nat> = [@ways[0]]
  proof none_waiting(@counts(), window, noise)
  for waiting in 1..@ways.size {
    invariant contest.meters == waiting - 1 and contest.window == window and contest.noise == noise
    invariant ways.size == waiting
      and follows_from(ways, @ways, big.power(scale.value(), contest.meters))
    invariant every left, count in ways {
      count.value() == histories_leaving(left, @counts()[..waiting], window, noise)
    }

    contest.add_meter()
    spec smaller = ways
    spec factor = big.power(scale.value(), waiting - 1)
    prove total(contest.ways) == big.power(scale.value(), waiting)
    prove total(contest.ways) == scale.value() * factor
    ways = with_contest(ways, contest, @ways[waiting])
    proof still_follows(ways, smaller, @ways, factor, scale.value())
    prove every left, count in ways {
      count.value() == histories_leaving(left, @counts()[..waiting + 1], window, noise)
    } by {
      one_more_waiting(left, @counts(), waiting, window, noise)
    }
  }

  histories = scale.pow(@meters).mul(@histories)
  proof odds_rise(
    ways,
    @ways,
    big.power(scale.value(), @meters),
    @histories.value(),
    histories.value(),
  )
  Neighborhood { meters: @meters, ways, histories }
}

// Adds the outcomes of a contest that `weight` histories lead to. `smaller` holds those of all the
// smaller contests. They had one meter's choices fewer, so they're scaled up to match.
fn with_contest(smaller: [Nat], contest: Contest, weight: Nat) -> List<Nat> {
  require smaller.size == contest.meters
  spec factor = contest.window * contest.noise.denominator.value()
  claim result.size == smaller.size + 1
  claim every left, count in result {
    count.value()
      == factor * value_at(smaller, left)
        + weight.value() * ways_to_hear(
          contest.meters - left,
          contest.meters,
          contest.window,
          contest.noise,
        )
  }

  claim total(result) == factor * total(smaller) + weight.value() * total(contest.ways)
  claim every limit in 0..=smaller.size {
    total(result[..limit]) >= factor * total(smaller[..limit])
  }

  scale = choices(contest.window, contest.noise)
  merged = parallel.filled_by(contest.meters + 1, waiting => {
    carried = if waiting < smaller.size { smaller[waiting].mul(scale) } else { nat(0) }
    carried.add(contest.ways_to_leave(waiting).mul(weight))
  })

  prove every limit in 0..=merged.size {
    adds_up(merged, smaller, factor, contest.ways, weight.value(), limit)
  } by {
    merged_adds_up(merged, smaller, factor, contest.ways, weight.value(), limit)
  }

  prove adds_up(merged, smaller, factor, contest.ways, weight.value(), merged.size)
  merged
}

pub fn Neighborhood.odds_all_heard(self) -> Fraction {
  claim result.numerator == @ways[0] and result.denominator == @histories
  claim is_odds_all_heard(result, @counts())

  Fraction { numerator: @ways[0], denominator: @histories }
}

pub fn Neighborhood.odds_enough_heard(self, goal: Goal) -> Fraction {
  claim is_odds_enough_heard(result, @counts(), goal.share)

  needed = goal.needed(@meters)
  var enough = nat(0)
  for waiting, ways in @ways {
    invariant enough.value()
      == range_list(0, waiting).sum(each => if is_enough(@meters - each, @meters, goal.share) {
        @counts()[each]
      } else {
        0
      })

    if @meters - waiting >= needed { enough = enough.add(ways) }
  }

  Fraction { numerator: enough, denominator: @histories }
}

// Counts the histories in which some meter is still waiting.
pub fn Neighborhood.unfinished_histories(self) -> Nat {
  claim result.value() == @counts().sum() - @counts()[0]

  @histories.checked_sub(@ways[0]) else panic("the ways add up to the histories")
}

// The average numbers of meters that have been heard and that haven't.
pub data Headcount { heard: Fraction, waiting: Fraction }

// Heard plus waiting meters equal the starting number.
pub spec fn Headcount.adds_up_to(self, meters: Int) -> Bool {
  @heard.denominator == @waiting.denominator
    and @heard.numerator.value() + @waiting.numerator.value() == meters * @heard.denominator.value()
}

pub fn Neighborhood.headcount(self) -> Headcount {
  claim result.adds_up_to(@meters)
  claim is_average_waiting(result.waiting, @counts())

  var heard = nat(0), waiting = nat(0)
  for count, ways in @ways {
    invariant heard.value() + waiting.value() == @meters * total(@ways[..count])
    invariant waiting.value() == range_list(0, count).sum(each => each * @counts()[each])

    heard = heard.add(ways.mul(nat(@meters - count)))
    waiting = waiting.add(ways.mul(nat(count)))
  }

  Headcount {
    heard: Fraction { numerator: heard, denominator: @histories },
    waiting: Fraction { numerator: waiting, denominator: @histories },
  }
}

// The average number of meters that will have a slot to themselves, if this window comes next.
pub fn Neighborhood.average_lone(self, window: Window) -> Fraction {
  var lone = nat(0)
  for waiting in 1..@ways.size {
    // Each of them is alone with the chance ((window - 1) / window) ^ (waiting - 1).
    others_avoid = nat(window - 1).pow(waiting - 1).mul(nat(window).pow(@meters - waiting + 1))
    lone = lone.add(@ways[waiting].mul(others_avoid.mul(nat(waiting))))
  }

  Fraction { numerator: lone, denominator: @histories.mul(nat(window).pow(@meters)) }
}
