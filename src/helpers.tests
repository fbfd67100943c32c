// What the tests of several modules share. It may call the program, which the models mustn't.
import ./contest { Window }
import ./forecast { Schedule, forecast }
import ./fraction { Fraction }
import ./goal { Goal, Need, Portion }
import ./timing { Timing }

// These are for a test's drawn inputs.
pub type OneTo<most> = Int where 1 <= it <= most
pub type ZeroTo<most> = Int where 0 <= it <= most
pub type Percent = ZeroTo<100>

// These goals have slots of one second, and no pause.
pub const everyone = Goal { timing: Timing { slot: 1s } }

pub fn at_least(share: Portion) -> Goal { Goal { ..everyone, share } }

pub fn within_slots(slots: Size) -> Goal {
  Goal { ..everyone, deadline: slots * everyone.timing.slot }
}

// The chance that these windows hear too few meters for this need. With no windows, that's certain.
pub fn exact_risk(need: Need, windows: [Window], noise: Fraction) -> Fraction {
  schedule = Schedule.of(copy windows) else return Fraction(1, 1)
  goal = at_least(Fraction(need.needed, need.meters()))
  forecast(need.meters(), schedule, noise, goal).goal_odds.complement()
}
