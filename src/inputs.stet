// The values that an engineer types on the command line.
import big { Nat }
import ./contest { Count }
import ./fraction { Fraction, nat }
import ./goal { Portion }

// A chance, typed as 2.5% or as 0.025.
pub type Chance { pub readonly fraction: Fraction, typed: Text }

pub Chance is Shown, FromText {
  misfit = "has to be a chance from 0% to 100%, such as 2.5% or 0.025"

  fn text(self) -> Text { @typed }

  fn read(text: Str) -> Chance? {
    (whole, after_point) = (text.strip_suffix("%") else text).cut('.')
    decimals = after_point else ""
    numerator = try Nat.parse_decimal("{whole}{decimals}", text.size)
    places = if text.ends_with("%") { decimals.size + 2 } else { decimals.size }
    fraction = Fraction { numerator, denominator: nat(10).pow(places) }
    if fraction.compare(Fraction(1, 1)) > 0 { return none }

    // The counts grow with the denominator, so 5% is much quicker as 1/20.
    Chance { fraction: fraction.in_lowest_terms(), typed: text }
  }
}

pub fn Chance.has_percent_sign(self) -> Bool { @typed.ends_with("%") }

// The exact percentage, without needless zeros. It can't have more decimals than were typed.
pub fn Chance.percent(self) -> Text {
  var digits = @fraction.times(Fraction(100, 1)).to_fixed(@typed.size + 1, :down)
  while digits.ends_with("0") { _ = digits.pop() }

  "{digits.trim_suffix(".")}%"
}

// A share of the meters, typed as 95%. It needs the sign, so that nobody takes it for a count.
pub type Share { pub readonly portion: Portion, typed: Text }

pub Share is Shown, FromText {
  misfit = "has to be a share above 0% and up to 100%, with its percent sign, such as 95%"

  fn text(self) -> Text { @typed }

  fn read(text: Str) -> Share? {
    if not text.ends_with("%") { return none }

    Share { portion: try Portion.of((try Chance.read(text)).fraction), typed: text }
  }
}

// One or more numbers of meters or of slots, typed as 16,32,64.
pub data Counts { numbers: List<Count> } where numbers.size > 0

pub Counts is Shown, FromText {
  misfit = "has to be whole numbers from 1 up, with commas only between them, such as 16,1024"

  fn text(self) -> Text { @numbers.map(number => "{number}").join(",") }

  fn read(text: Str) -> Counts? {
    var numbers = List<Count>()
    for part in text.split(',') {
      digits = part.trim()
      if digits.starts_with("0") { return none }  // Or else 1,024 would be taken for 1 and 24.

      numbers.push(try Count.of(try digits.to_int()))
    }

    Counts { numbers }
  }
}

// The numbers in ascending order, each of them once.
pub fn Counts.distinct(self) -> List<Count> {
  claim every number in @numbers { result.has(number) }
  claim every number in result { @numbers.has(number) }
  claim every at in 1..result.size { result[at - 1] < result[at] }

  var numbers = @numbers.sorted()
  numbers.dedup()
  numbers
}
