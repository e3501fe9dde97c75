// Lower-case roman numerals, in their usual form.

pub const largest = 3999

// The longest is mmmdccclxxxviii.
pub type Numeral = Text where it.size <= 15

const numerals: List<Numeral> = List.filled_by(largest + 1, spell)
const values = Map.of_pairs(List.filled_by(largest, index => (numerals[index + 1], index + 1)))

fn spell(number: Int) -> Numeral {
  "m".repeat(number / 1000)
    + spell_digit(number / 100 % 10, "c", "d", "m")
    + spell_digit(number / 10 % 10, "x", "l", "c")
    + spell_digit(number % 10, "i", "v", "x")
}

fn spell_digit(digit: Int, one: Str, five: Str, ten: Str) -> Text {
  match digit {
    4 => one + five
    9 => one + ten
    else => five.repeat(digit / 5) + one.repeat(digit % 5)
  }
}

pub spec fn numeral_text(number: Int) -> [u8] {
  if 1 <= number <= largest { numerals[number].bytes } else { [] }
}

pub inline fn numeral(number: Int) -> Str {
  require 1 <= number <= largest
  claim result.bytes == numeral_text(number) and result.size <= 15

  numerals[number]
}

// Returns none unless the text is just what `numeral` gives for some number.
pub fn parse(text: Str) -> Size? { Size(try values.get(text)) }
