fn chance(text: Str) -> Fraction? { Chance.read(text)?.fraction }

expect chance("2.5%") == Fraction(1, 40)
expect chance("0.025") == Fraction(1, 40)
expect chance(".5") == Fraction(1, 2)
expect chance("0") == Fraction(0, 1)
expect chance("100%") == Fraction(1, 1)
expect chance("0.000000000000000001") == Fraction(1, 1_000_000_000_000_000_000)

type Millionths = Int where 0 <= it <= 1_000_000

test "a chance is read exactly, as a percentage or as a fraction of 1" (millionths: Millionths) {
  typed = each(
    "{millionths / 10_000}.{(millionths % 10_000).zero_pad(4)}%",
    "{millionths / 1_000_000}.{(millionths % 1_000_000).zero_pad(6)}",
  )
  expect chance(typed)?.compare(Fraction(millionths, 1_000_000)) == 0
}

test "what isn't a chance is refused" {
  expect chance(each("", "%", ".", "2", "100.01%", "-1%", "1e-3", "0,5", "0.1.2", "5%%")) is none
}

expect Share.read("99.50%")?.portion == Fraction(199, 200)
expect Share.read("100%")?.portion == Fraction(1, 1)

test "what isn't a share is refused" {
  expect Share.read(each("", "%", "1", "0.95", "95", "0%", "0.00%", "100.01%", "-5%")) is none
}

expect Counts.read("64,16, 16")?.numbers == [64, 16, 16]
expect Counts { numbers: [64, 16, 16] }.distinct() == [16, 64]

test "counts are read in the order that they're typed, with their repeats" (counts: Counts) {
  expect Counts.read("{counts}") == counts
}

type Typed = Int where 1 <= it <= 1_000_000

test "a list that's accepted has just the digits that were typed" (numbers: List<Typed>) {
  typed = numbers.map(number => number.with_commas()).join(",")
  if Counts.read(typed) is some(counts) { expect "{counts}" == typed }
}

test "what isn't a list of counts is refused" {
  expect Counts.read(each("", "0", "4,", "4,,8", "-4", "1.5", "99999999999999999999")) is none
}

test "any text is read or refused without a panic" (text: Text) {
  _ = Chance.read(text)
  _ = Share.read(text)
  _ = Counts.read(text)
}
