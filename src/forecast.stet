// Works out what one schedule does for each neighborhood size, and judges it by the worst.
import big { Nat }
import ./contest { Count, Window, choices }
import ./fraction { Fraction, at_most, nat }
import ./goal { Goal }
import ./neighborhood { Headcount, Neighborhood }
import ./outcomes {
  histories_after, is_average_waiting, is_odds_all_heard, is_odds_enough_heard, micros_of_all,
  micros_taken, reaches_target, rounds_in_time,
}
import ./timing { Length, Timing }

// The window of each round: the first attempt, and then the retries.
pub type Schedule = List<Window> where it.size > 0

pub fn length(schedule: Schedule, timing: Timing) -> Length {
  claim result.equals(micros_taken(schedule, timing), timing)

  timing.length(schedule.sum(window => i128(window)), schedule.size)
}

pub type Sizes = List<Count> where it.size > 0

// The meters are counted as averages over all outages.
pub data RoundFigures {
  window: Window,
  // The microseconds until its last slot ends.
  ends_at: Nat,
  // These three are about this round. Those that are lost to noise are among the lone ones.
  lone: Fraction,
  collided: Fraction,
  lost_to_noise: Fraction,
  // These are the totals when it ends.
  headcount: Headcount,
  odds_all_heard: Fraction,
  odds_enough_heard: Fraction,
}

pub data Forecast {
  meters: Size,
  rounds: List<RoundFigures>,
  // The odds that every meter is heard before the retries run out.
  odds: Fraction,
  // The average number of meters that aren't.
  failures: Fraction,
  // The average microseconds until a round ends with every meter heard, or the last round ends.
  average_time: Fraction,
  // The odds of meeting the goal, which are what's ranked and compared with the target.
  goal_odds: Fraction,
}

// Whether these are the true totals for that many meters, when the last of these windows ends.
spec fn RoundFigures.is_right(
  self,
  windows: [Window],
  meters: Size,
  noise: Fraction,
  goal: Goal,
) -> Bool {
  histories = histories_after(windows, meters, noise)
  windows.last() == @window
    and @ends_at.value() == micros_taken(windows, goal.timing)
    and is_odds_all_heard(@odds_all_heard, histories)
    and is_odds_enough_heard(@odds_enough_heard, histories, goal.share)
    and is_average_waiting(@headcount.waiting, histories)
    and @headcount.adds_up_to(meters)
}

// Whether the odds, the failures, the times and each round's totals are the true ones for this
// schedule.
pub spec fn Forecast.is_right(self, schedule: [Window], noise: Fraction, goal: Goal) -> Bool {
  histories = histories_after(schedule, @meters, noise)
  in_time = histories_after(rounds_in_time(schedule, goal), @meters, noise)
  is_odds_all_heard(@odds, histories)
    and is_odds_enough_heard(@goal_odds, in_time, goal.share)
    and is_average_waiting(@failures, histories)
    and @average_time.numerator.value() == micros_of_all(schedule, @meters, noise, goal.timing)
    and @average_time.denominator.value() == histories.sum()
    and @rounds.size == schedule.size
    and every at, round in @rounds { round.is_right(schedule[..at + 1], @meters, noise, goal) }
}

pub fn forecast(meters: Size, schedule: Schedule, noise: Fraction, goal: Goal) -> Forecast {
  claim result.meters == meters and result.rounds.size == schedule.size
  claim result.is_right(schedule, noise, goal)

  claim every round in result.rounds { round.headcount.adds_up_to(meters) }

  // Whoever is still waiting after the last round has failed.
  claim result.failures == result.rounds[schedule.size - 1].headcount.waiting
  claim result.odds == result.rounds[schedule.size - 1].odds_all_heard

  // No time includes a pause before the first round, or after the last.
  claim result.rounds[0].ends_at.value() == schedule[0] * goal.timing.slot.micros()
  claim result.average_time.numerator.value()
    <= result.average_time.denominator.value() * result.rounds[schedule.size - 1].ends_at.value()

  var neighborhood = Neighborhood(meters)
  var rounds = List<RoundFigures>()
  var time_used = nat(0)  // This is a sum over all the neighborhood's histories.
  var slots: i128 = 0, ends_at = nat(0), goal_odds = neighborhood.odds_enough_heard(goal)
  for done, window in schedule {
    invariant neighborhood.meters == meters and rounds.size == done
    invariant neighborhood.counts() == histories_after(schedule[..done], meters, noise)
    invariant slots == schedule[..done].sum()
    invariant ends_at.value() == micros_taken(schedule[..done], goal.timing)
    invariant time_used.value() == micros_of_all(schedule[..done], meters, noise, goal.timing)
    invariant time_used.value() <= neighborhood.histories.value() * ends_at.value()
    invariant is_odds_enough_heard(
      goal_odds,
      histories_after(rounds_in_time(schedule[..done], goal), meters, noise),
      goal.share,
    )
    invariant every at, round in rounds { round.is_right(schedule[..at + 1], meters, noise, goal) }

    // Only the outages that need this round wait for it, and for the pause before it.
    added = goal.timing.micros_added(window, done)
    unfinished = neighborhood.unfinished_histories()
    spec earlier = time_used.value()
    spec ways = big.power(window * noise.denominator.value(), meters)
    time_used = time_used.add(unfinished.mul(added)).mul(choices(window, noise).pow(meters))
    prove time_used.value() == (earlier + unfinished.value() * added.value()) * ways
    proof none_waits_longer(
      earlier,
      neighborhood.histories.value(),
      ends_at.value(),
      unfinished.value(),
      added.value(),
      ways,
    )
    ends_at = ends_at.add(added)
    proof outcomes.one_more_round_takes(schedule[..done + 1], goal.timing)

    lone = neighborhood.average_lone(window)
    collided = neighborhood.headcount().waiting.minus(lone)
    neighborhood = neighborhood.after_round(window, noise)
    prove schedule[..done + 1][..done] == schedule[..done]
    proof outcomes.unfinished_wait_longer(
      schedule[..done + 1],
      meters,
      noise,
      goal.timing,
      earlier,
      unfinished.value(),
      added.value(),
      ways,
    )
    prove time_used.value() == micros_of_all(schedule[..done + 1], meters, noise, goal.timing)
    rounds.push(RoundFigures {
      window,
      ends_at,
      lone,
      collided,
      lost_to_noise: lone.times(noise),
      headcount: neighborhood.headcount(),
      odds_all_heard: neighborhood.odds_all_heard(),
      odds_enough_heard: neighborhood.odds_enough_heard(goal),
    })

    slots += window
    if goal.is_in_time(slots, done + 1) { goal_odds = rounds[done].odds_enough_heard }
  }

  proof outcomes.one_more_round_takes(schedule[..1], goal.timing)
  last = rounds[rounds.size - 1]
  Forecast {
    meters,
    rounds,
    odds: last.odds_all_heard,
    failures: last.headcount.waiting,
    average_time: Fraction { numerator: time_used, denominator: neighborhood.histories },
    goal_odds,
  }
}

// The average time stays within the schedule's, since at most all the histories wait for a round.
proof fn none_waits_longer(
  so_far: Int,
  histories: Int,
  ends_at: Int,
  unfinished: Int,
  added: Int,
  ways: Int,
) {
  require so_far <= histories * ends_at, unfinished <= histories, added >= 0, ways >= 0
  claim (so_far + unfinished * added) * ways <= (ways * histories) * (ends_at + added)
}

pub type Assessment {
  pub readonly schedule: Schedule,
  pub readonly noise: Fraction,
  pub readonly goal: Goal,
  pub readonly forecasts: List<Forecast>,
  worst_at: Size,
}
  // Every forecast is of this schedule, with this noise and goal.
  claim every listed in @forecasts { listed.is_right(@schedule, @noise, @goal) }
  claim @worst_at < @forecasts.size
  // No neighborhood size has lower odds than the one that the schedule is judged by.
  claim every other in @forecasts { at_most(@forecasts[@worst_at].goal_odds, other.goal_odds) }

// Whether there's a forecast for each of these sizes.
pub spec fn Assessment.covers(self, sizes: [Count]) -> Bool {
  @forecasts.size == sizes.size and every at in 0..sizes.size { @forecasts[at].meters == sizes[at] }
}

pub fn assess(schedule: Schedule, sizes: Sizes, noise: Fraction, goal: Goal) -> Assessment {
  claim result.schedule == schedule and result.noise == noise and result.goal == goal
  claim result.covers(sizes)

  forecasts = sizes.map(meters => forecast(meters, schedule, noise, goal))
  var worst_at = 0
  for at in 1..forecasts.size {
    if forecasts[at].goal_odds.compare(forecasts[worst_at].goal_odds) <= 0 { worst_at = at }
  }

  Assessment { schedule, noise, goal, forecasts, worst_at }
}

pub fn Assessment.length(self) -> Length { length(@schedule, @goal.timing) }

// The forecast with the lowest odds of meeting the goal, or the last of several.
pub fn Assessment.worst(self) -> read Forecast {
  claim @forecasts.has(result)
  claim every listed in @forecasts { at_most(result.goal_odds, listed.goal_odds) }

  @forecasts[@worst_at]
}

pub fn Assessment.reaches(self, target: Fraction) -> Bool {
  claim result == every listed in @forecasts { at_most(target, listed.goal_odds) }
  claim result == every listed in @forecasts {
    reaches_target(@schedule, listed.meters, @noise, @goal, target)
  }

  @worst().goal_odds.compare(target) >= 0
}
