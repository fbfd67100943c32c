import ./forecast { forecast }
import ./goal { Goal }

type Few = Int where 1 <= it <= 12
type Slots = Int where 1 <= it <= 40
type Percent = Int where 0 <= it <= 100
type Places = Int where 1 <= it <= 300

test "the exact risk is from the estimate up to its margin above, however schedules overlap" (
  needed: Few,
  spare: Few,
  windows: [Slots; 4],
  percent: Percent,
  places: Places,
) {
  (need, noise) = (Need { needed, spare: spare - 1 }, Fraction(percent, 100))
  [a, b, c, d] = windows
  schedules: List<List<Window>> = [[a, b, c, d], [a, b], [d, a], [a, b, d, c], [a, c, c], [a, b]]
  estimates = risks(schedules, noise, need, places)
  goal = Goal { share: Fraction(needed, need.meters()) }
  for schedule in schedules {
    exact = forecast(need.meters(), schedule, noise, goal).goal_odds.complement()
    least = estimates.get(schedule) else panic("each schedule has an estimate")
    most = least.add(margin(needed, schedule.size))
    expect exact.compare(Fraction { numerator: least, denominator: nat(2).pow(places) }) >= 0
    expect exact.compare(Fraction { numerator: most, denominator: nat(2).pow(places) }) <= 0
  }
}
