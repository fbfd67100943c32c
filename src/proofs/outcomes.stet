// Why the two facts that `Contest.add_meter` rests on are true of a list of every outcome.
//
// What a newcomer can do to an outcome depends only on its *tally*: how many of its slots hear a
// meter, and how many are empty. So we count the outcomes with each tally, and then add up over the
// number of empty slots.
part of outcomes

spec fn clear_tickets(noise: Fraction) -> Int {
  noise.denominator.value() - noise.numerator.value()
}

spec fn empty_in(outcome: [Pick], window: Int) -> Int {
  range_list(0, window).count(slot => callers(outcome, slot) == 0)
}

spec data Tally { heard: Int, empty: Int }

spec fn tally_of(outcome: [Pick], window: Int, noise: Fraction) -> Tally {
  Tally { heard: heard_in(outcome, window, noise), empty: empty_in(outcome, window) }
}

// 1 if the tally would be the wanted one after these changes, and otherwise 0.
spec fn leads_to(wanted: Tally, tally: Tally, more_heard: Int, more_empty: Int) -> Int {
  if wanted.heard == tally.heard + more_heard and wanted.empty == tally.empty + more_empty {
    1
  } else {
    0
  }
}

spec fn tallied(outcomes: [List<Pick>], wanted: Tally, window: Int, noise: Fraction) -> Int {
  outcomes.count(outcome => tally_of(outcome, window, noise) == wanted)
}

// How many of these picks by a newcomer give the wanted tally.
spec fn picks_giving(
  wanted: Tally,
  picks: [Pick],
  outcome: [Pick],
  window: Int,
  noise: Fraction,
) -> Int {
  picks.count(pick => tally_of(outcome + [pick], window, noise) == wanted)
}

proof fn one_pick(outcome: [Pick], pick: Pick, window: Int, noise: Fraction) {
  spec is_inside = 0 <= pick.slot < window
  spec is_alone = is_inside and callers(outcome, pick.slot) == 0
  claim empty_in(outcome + [pick], window)
    == empty_in(outcome, window) - if is_alone { 1 } else { 0 }
  claim heard_in(outcome + [pick], window, noise)
    == heard_in(outcome, window, noise)
      + (if is_alone and pick.ticket >= noise.numerator.value() { 1 } else { 0 })
      - (if is_inside and is_heard(outcome, pick.slot, noise) { 1 } else { 0 })

  if window > 0 { one_pick(outcome, pick, window - 1, noise) }
}

proof fn one_slot(
  wanted: Tally,
  outcome: [Pick],
  slot: Int,
  tickets: Int,
  window: Int,
  noise: Fraction,
) {
  require 0 <= slot < window, tickets >= 0

  spec tally = tally_of(outcome, window, noise)
  spec spoiled = min(tickets, noise.numerator.value())
  claim picks_giving(
    wanted,
    range_list(0, tickets).map(ticket => Pick { slot, ticket }),
    outcome,
    window,
    noise,
  )
    == if callers(outcome, slot) == 0 {
      (tickets - spoiled) * leads_to(wanted, tally, 1, -1)
        + spoiled * leads_to(wanted, tally, 0, -1)
    } else if is_heard(outcome, slot, noise) {
      tickets * leads_to(wanted, tally, -1, 0)
    } else {
      tickets * leads_to(wanted, tally, 0, 0)
    }

  if tickets > 0 {
    one_slot(wanted, outcome, slot, tickets - 1, window, noise)
    one_pick(outcome, Pick { slot, ticket: tickets - 1 }, window, noise)
  }
}

proof fn first_slots(wanted: Tally, outcome: [Pick], slots: Int, window: Int, noise: Fraction) {
  require 0 <= slots <= window, clear_tickets(noise) >= 0

  spec tally = tally_of(outcome, window, noise)
  spec heard = heard_in(outcome, slots, noise)
  spec empty = empty_in(outcome, slots)
  claim picks_giving(wanted, every_pick(slots, noise), outcome, window, noise)
    == empty * clear_tickets(noise) * leads_to(wanted, tally, 1, -1)
      + empty * noise.numerator.value() * leads_to(wanted, tally, 0, -1)
      + heard * noise.denominator.value() * leads_to(wanted, tally, -1, 0)
      + (slots - heard - empty) * noise.denominator.value() * leads_to(wanted, tally, 0, 0)

  if slots > 0 {
    first_slots(wanted, outcome, slots - 1, window, noise)
    one_slot(wanted, outcome, slots - 1, noise.denominator.value(), window, noise)
    prove every_pick(slots, noise) == every_pick(slots - 1, noise) + picks_of(slots - 1, noise)
  }
}

// A newcomer is heard in an empty slot, is lost to noise in one, collides with a meter that would
// have been heard, or joins a slot that's lost already.
proof fn newcomer_tallies(
  outcomes: [List<Pick>],
  heard: Int,
  empty: Int,
  window: Int,
  noise: Fraction,
) {
  require window >= 0, clear_tickets(noise) >= 0
  claim tallied(with_newcomer(outcomes, window, noise), Tally { heard, empty }, window, noise)
    == (empty + 1) * clear_tickets(noise)
        * tallied(outcomes, Tally { heard: heard - 1, empty: empty + 1 }, window, noise)
      + (empty + 1) * noise.numerator.value()
        * tallied(outcomes, Tally { heard, empty: empty + 1 }, window, noise)
      + (heard + 1) * noise.denominator.value()
        * tallied(outcomes, Tally { heard: heard + 1, empty }, window, noise)
      + (window - heard - empty) * noise.denominator.value()
        * tallied(outcomes, Tally { heard, empty }, window, noise)

  if outcomes.last() is some(last) {
    spec rest = outcomes[..outcomes.size - 1]
    spec wanted = Tally { heard, empty }
    newcomer_tallies(rest, heard, empty, window, noise)
    first_slots(wanted, last, window, window, noise)
    prove with_newcomer(outcomes, window, noise)
      == with_newcomer(rest, window, noise) + every_pick(window, noise).map(pick => last + [pick])
    prove tallied(with_newcomer(outcomes, window, noise), wanted, window, noise)
      == tallied(with_newcomer(rest, window, noise), wanted, window, noise)
        + picks_giving(wanted, every_pick(window, noise), last, window, noise)
  }
}

spec fn ways_to_tally(heard: Int, empty: Int, meters: Int, window: Int, noise: Fraction) -> Int {
  opaque
  tallied(every_outcome(meters, window, noise), Tally { heard, empty }, window, noise)
}

proof fn one_more_meter(heard: Int, empty: Int, meters: Int, window: Int, noise: Fraction) {
  require meters >= 0, window >= 0, clear_tickets(noise) >= 0
  claim ways_to_tally(heard, empty, meters + 1, window, noise)
    == (empty + 1) * clear_tickets(noise)
        * ways_to_tally(heard - 1, empty + 1, meters, window, noise)
      + (empty + 1) * noise.numerator.value()
        * ways_to_tally(heard, empty + 1, meters, window, noise)
      + (heard + 1) * noise.denominator.value()
        * ways_to_tally(heard + 1, empty, meters, window, noise)
      + (window - heard - empty) * noise.denominator.value()
        * ways_to_tally(heard, empty, meters, window, noise)

  newcomer_tallies(every_outcome(meters, window, noise), heard, empty, window, noise)
}

proof fn no_meters(heard: Int, empty: Int, window: Int, noise: Fraction) {
  require window >= 0
  claim ways_to_tally(heard, empty, 0, window, noise)
    == if heard == 0 and empty == window { 1 } else { 0 }
}

// Each meter is heard in as many of the outcomes with some tally as the last meter is.
proof fn meters_are_alike(heard: Int, empty: Int, meters: Int, window: Int, noise: Fraction) {
  require meters >= 0, window >= 0, clear_tickets(noise) >= 0
  decreases meters
  claim heard * ways_to_tally(heard, empty, meters, window, noise)
    == meters * (empty + 1) * clear_tickets(noise)
      * ways_to_tally(heard - 1, empty + 1, meters - 1, window, noise)

  if meters == 0 {
    no_meters(heard, empty, window, noise)
  } else {
    one_more_meter(heard, empty, meters - 1, window, noise)
    meters_are_alike(heard - 1, empty + 1, meters - 1, window, noise)
    meters_are_alike(heard, empty + 1, meters - 1, window, noise)
    meters_are_alike(heard + 1, empty, meters - 1, window, noise)
    meters_are_alike(heard, empty, meters - 1, window, noise)
    if meters > 1 {
      one_more_meter(heard - 1, empty + 1, meters - 2, window, noise)
    }
  }
}

// The outcomes that hear this many meters, and have fewer empty slots than the limit.
spec fn ways_below(limit: Int, heard: Int, meters: Int, window: Int, noise: Fraction) -> Int {
  if limit <= 0 { return 0 }

  ways_below(limit - 1, heard, meters, window, noise)
    + ways_to_tally(heard, limit - 1, meters, window, noise)
}

// The number of empty slots in all of those outcomes together.
spec fn empties_below(limit: Int, heard: Int, meters: Int, window: Int, noise: Fraction) -> Int {
  claim result >= 0

  if limit <= 0 { return 0 }

  empties_below(limit - 1, heard, meters, window, noise)
    + (limit - 1) * ways_to_tally(heard, limit - 1, meters, window, noise)
}

proof fn tallies_add_up(limit: Int, heard: Int, meters: Int, window: Int, noise: Fraction) {
  claim ways_below(limit, heard, meters, window, noise)
    == every_outcome(meters, window, noise).count(
      outcome => heard_in(outcome, window, noise) == heard and empty_in(outcome, window) < limit
    )

  if limit > 0 { tallies_add_up(limit - 1, heard, meters, window, noise) }
}

proof fn add_up_one_more(limit: Int, heard: Int, meters: Int, window: Int, noise: Fraction) {
  require limit >= 0, meters >= 0, window >= 0, clear_tickets(noise) >= 0
  claim ways_below(limit, heard, meters + 1, window, noise)
    == clear_tickets(noise) * empties_below(limit + 1, heard - 1, meters, window, noise)
      + noise.numerator.value() * empties_below(limit + 1, heard, meters, window, noise)
      + (heard + 1) * noise.denominator.value()
        * ways_below(limit, heard + 1, meters, window, noise)
      + (window - heard) * noise.denominator.value()
        * ways_below(limit, heard, meters, window, noise)
      - noise.denominator.value() * empties_below(limit, heard, meters, window, noise)

  if limit > 0 {
    add_up_one_more(limit - 1, heard, meters, window, noise)
    one_more_meter(heard, limit - 1, meters, window, noise)
  }
}

proof fn add_up_alike(limit: Int, heard: Int, meters: Int, window: Int, noise: Fraction) {
  require limit >= 0, meters >= 0, window >= 0, clear_tickets(noise) >= 0
  claim heard * ways_below(limit, heard, meters + 1, window, noise)
    == (meters + 1) * clear_tickets(noise)
      * empties_below(limit + 1, heard - 1, meters, window, noise)

  if limit > 0 {
    add_up_alike(limit - 1, heard, meters, window, noise)
    meters_are_alike(heard, limit - 1, meters + 1, window, noise)
  }
}

proof fn nothing_is_left_out(heard: Int, meters: Int, window: Int, noise: Fraction) {
  require window >= 0
  claim ways_below(window + 1, heard, meters, window, noise)
    == ways_to_hear(heard, meters, window, noise)
  claim ways_to_tally(heard, window + 1, meters, window, noise) == 0

  tallies_add_up(window + 1, heard, meters, window, noise)
}

// With one more meter, how many of the outcomes that hear this many have that meter among them.
pub spec fn newcomer_heard_in(heard: Int, meters: Int, window: Int, noise: Fraction) -> Int {
  opaque
  clear_tickets(noise) * empties_below(window + 1, heard - 1, meters, window, noise)
}

// The two facts: how many of the earlier meters are still heard, and that the meters are alike.
proof fn newcomer_facts(heard: Int, meters: Int, window: Int, noise: Fraction) {
  require meters >= 0, window >= 0, clear_tickets(noise) >= 0
  claim ways_to_hear(heard, meters + 1, window, noise)
      - newcomer_heard_in(heard, meters, window, noise)
      + newcomer_heard_in(heard + 1, meters, window, noise)
    == noise.denominator.value() * (
      (window - heard) * ways_to_hear(heard, meters, window, noise)
        + (heard + 1) * ways_to_hear(heard + 1, meters, window, noise)
    )
  claim heard * ways_to_hear(heard, meters + 1, window, noise)
    == (meters + 1) * newcomer_heard_in(heard, meters, window, noise)

  add_up_one_more(window + 1, heard, meters, window, noise)
  add_up_alike(window + 1, heard, meters, window, noise)
  nothing_is_left_out(heard, meters + 1, window, noise)
  nothing_is_left_out(heard - 1, meters, window, noise)
  nothing_is_left_out(heard, meters, window, noise)
  nothing_is_left_out(heard + 1, meters, window, noise)
}

// No more meters are heard than take part, and if all of them are, they fill that many slots.
proof fn impossible_tally(heard: Int, empty: Int, meters: Int, window: Int, noise: Fraction) {
  require meters >= 0, window >= 0, clear_tickets(noise) >= 0
  require heard > meters or (heard == meters and empty != window - meters)
  decreases meters
  claim ways_to_tally(heard, empty, meters, window, noise) == 0

  if meters == 0 {
    no_meters(heard, empty, window, noise)
  } else {
    one_more_meter(heard, empty, meters - 1, window, noise)
    impossible_tally(heard - 1, empty + 1, meters - 1, window, noise)
    impossible_tally(heard, empty + 1, meters - 1, window, noise)
    impossible_tally(heard + 1, empty, meters - 1, window, noise)
    impossible_tally(heard, empty, meters - 1, window, noise)
  }
}

proof fn add_up_impossible(limit: Int, meters: Int, window: Int, noise: Fraction) {
  require meters >= 0, window >= 0, clear_tickets(noise) >= 0
  claim ways_below(limit, meters + 1, meters, window, noise) == 0
  claim empties_below(limit, meters, meters, window, noise)
    == (window - meters) * ways_below(limit, meters, meters, window, noise)

  if limit > 0 {
    add_up_impossible(limit - 1, meters, window, noise)
    impossible_tally(meters + 1, limit - 1, meters, window, noise)

    // If every meter is heard, only one number of empty slots is possible.
    if limit - 1 != window - meters { impossible_tally(meters, limit - 1, meters, window, noise) }
  }
}

proof fn one_for_each_slot(heard: Int, meters: Int, window: Int, noise: Fraction) {
  require heard > window >= 0
  claim ways_to_hear(heard, meters, window, noise) == 0
}

// Where the recount starts, at the most meters that could be heard so far.
pub proof fn most_heard_facts(most: Int, meters: Int, window: Int, noise: Fraction) {
  require meters >= 0, window >= 0, clear_tickets(noise) >= 0, most == min(meters, window)
  claim ways_to_hear(most + 1, meters, window, noise) == 0
  claim newcomer_heard_in(most + 1, meters, window, noise)
    == ways_to_hear(most, meters, window, noise) * (window - most) * clear_tickets(noise)
  claim ways_to_hear(most + 1, meters + 1, window, noise)
    == newcomer_heard_in(most + 1, meters, window, noise)

  newcomer_facts(most + 1, meters, window, noise)
  if most == window {
    one_for_each_slot(most + 1, meters, window, noise)
  } else {
    add_up_impossible(window + 1, meters, window, noise)
    nothing_is_left_out(meters, meters, window, noise)
    nothing_is_left_out(meters + 1, meters, window, noise)
  }
}

pub proof fn nobody_to_hear(window: Int, noise: Fraction) {
  claim ways_to_hear(0, 0, window, noise) == 1
}

// One pass of the recount: its subtraction and its division give the right numbers.
pub proof fn recounted(
  heard: Int,
  meters: Int,
  window: Int,
  noise: Fraction,
  waits: Int,
  quotient: Int,
) {
  require 0 <= heard <= meters, window >= 0, clear_tickets(noise) >= 0
  require waits + newcomer_heard_in(heard + 1, meters, window, noise)
    == noise.denominator.value() * (
      (window - heard) * ways_to_hear(heard, meters, window, noise)
        + (heard + 1) * ways_to_hear(heard + 1, meters, window, noise)
    )
  require quotient * (meters + 1 - heard) == waits * heard
  claim quotient == newcomer_heard_in(heard, meters, window, noise)
  claim waits + quotient == ways_to_hear(heard, meters + 1, window, noise)

  newcomer_facts(heard, meters, window, noise)
}

// The last round adds its slots, and a pause unless it's the first.
pub proof fn one_more_round_takes(windows: [Int], timing: Timing) {
  require windows.size > 0

  spec done = windows.size - 1
  claim micros_taken(windows, timing)
    == micros_taken(windows[..done], timing)
      + windows[done] * timing.slot.micros()
      + if done == 0 { 0 } else { timing.pause.micros() }
}

// What the last round adds to a schedule's time, it adds to just the histories that still need it.
pub proof fn unfinished_wait_longer(
  windows: [Int],
  meters: Size,
  noise: Fraction,
  timing: Timing,
  so_far: Int,
  unfinished: Int,
  added: Int,
  ways: Int,
) {
  require windows.size > 0

  spec earlier = windows[..windows.size - 1]
  spec before = histories_after(earlier, meters, noise)

  require so_far == micros_of_all(earlier, meters, noise, timing)
  require unfinished == before.sum() - before[0]
  require added == micros_taken(windows, timing) - micros_taken(earlier, timing)
  require ways == big.power(windows[windows.size - 1] * noise.denominator.value(), meters)
  require histories_after(windows, meters, noise).sum() == ways * before.sum()

  claim micros_of_all(windows, meters, noise, timing) == (so_far + unfinished * added) * ways
}
