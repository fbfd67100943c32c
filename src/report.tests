import ./forecast { assess }
import ./helpers { OneTo, everyone }

expect percent(Fraction(0, 1)) == "0.0000%"
expect percent(Fraction(1, 1_000_001)) == "<0.0001%"
expect percent(Fraction(1, 1_000_000)) == "0.0001%"
expect percent(Fraction(999_999_999, 1_000_000_000)) == "99.9999%"
expect percent(Fraction(1, 1)) == "100.0000%"

expect end_of_round(nat(120_000), Timing { slot: 40ms }) == "0.120 s"
expect end_of_round(nat(750), Timing { slot: 250us }) == "0.000750 s"
expect end_of_round(nat(120_000), Timing { slot: 40ms, pause: 200ms }) == "0.120 s"
expect end_of_round(nat(120_000), Timing { slot: 40ms, pause: 250us }) == "0.120000 s"
expect end_of_round(nat(1000), Timing { slot: 500us, pause: 500us }) == "0.001000 s"

const plain = Style { shows_fractions: false }

test "a failure that's one in a billion still shows" {
  assessment = assess([1], [1], Fraction(1, 1_000_000_000), everyone)
  target = Chance.read("99%") else panic("that's a chance")
  report = describe(:given, assessment, target, plain)
  expect report.contains("0.999    0.001   99.9999%")
  expect report.contains("(meters that run out of retries): 0.001\n")
}

test "the meters that are needed are written like the size" {
  assessment = assess([1], [1000], Fraction(0, 1), everyone)
  target = Chance.read("99%") else panic("that's a chance")
  style = Style { ..plain, share: Share.read("100%") }
  expect describe(:given, assessment, target, style).contains("\n1,000 meters, 1,000 needed\n")
}

test "the printed heard and waiting meters add up" (
  meters: OneTo<12>,
  first: OneTo<12>,
  second: OneTo<12>,
) {
  assessment = assess([first, second], [meters], Fraction(1, 7), everyone)
  rows = round_table(assessment.worst(), everyone, plain).lines()
  expect rows.size == 3
  for row in rows[1..] {
    [.., heard, waiting, _] = row.words().list() else panic("a row has all its columns")
    expect thousandths(heard) + thousandths(waiting) == meters * 1000
  }
}

fn thousandths(cell: Str) -> Int { cell.replace(".", "").to_int() else panic("it's a number") }

// The cubes make odds that are very close to 0% or to 100% common.
test "printed odds are never too high, and only the certain and the impossible look so" (
  part: OneTo<1_000_000>,
  rest: OneTo<1_000_000>,
) {
  (heard, all) = (part.pow(3) - 1, part.pow(3) - 1 + rest.pow(3))
  printed = percent(Fraction(heard, all))
  expect printed != "100.0000%" and (printed == "0.0000%") == (heard == 0)

  millionths = i128(heard) * 1_000_000 / all
  if heard > 0 and millionths == 0 {
    expect printed == "<0.0001%"
  } else {
    expect printed == "{millionths / 10_000}.{Int(millionths % 10_000).zero_pad(4)}%"
  }
}
