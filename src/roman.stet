// Lower-case roman numerals, in their usual form.

pub const largest = 3999

// The longest is mmmdccclxxxviii.
data Numeral { letters: [u8; 15], size: u8 where it <= 15 }

// It has no pointers, so it takes no memory unless it's used.
const numerals: List<Numeral> = List.filled_by(largest + 1, number => Numeral.of(spell(number)))

fn Numeral.of(text: Str) -> Numeral {
  var letters = [u8(0); 15]
  letters[..text.size].copy_from(text)
  Numeral { letters, size: u8(text.size) }
}

pub fn spell(number: Int) -> Text {
  "m".repeat(number / 1000)
    + spell_digit(number / 100 % 10, "c", "d", "m")
    + spell_digit(number / 10 % 10, "x", "l", "c")
    + spell_digit(number % 10, "i", "v", "x")
}

fn spell_digit(digit: Int, one: Str, five: Str, ten: Str) -> Text {
  match digit {
    4 => one + five
    9 => one + ten
    else => five.repeat(digit / 5) + one.repeat(digit % 5)
  }
}

pub spec fn numeral_text(number: Int) -> [u8] {
  if 1 <= number <= largest { numerals[number].letters[..numerals[number].size] } else { [] }
}

// Does as `spell` does, from a table.
pub inline fn numeral(number: Int) -> [u8] {
  require 1 <= number <= largest
  claim result == numeral_text(number) and result.size <= 15

  numerals[number].letters[..numerals[number].size]
}

const letter_values = [1, 5, 10, 50, 100, 500, 1000]

// Returns none unless the text is just what `numeral` gives for some number.
pub fn parse(text: Str) -> Size? {
  var number = 0, after = 0
  for letter in reverse text.bytes {
    value = letter_values[try "ivxlcdm".find(letter)]
    number += if value < after { -value } else { value }
    after = value
  }

  if 1 <= number <= largest and numeral(number) == text.bytes { number } else { none }
}
