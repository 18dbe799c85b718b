// Reads amounts as cooks write them, such as "1 1/2 cups", "½ lb" or "400g".
import ./units { Amount, Grains, Unit }

pub type ReadError = bad_number | too_large | no_amount | no_name

pub table explain(error: ReadError) -> Str {
  :bad_number => "Use a number above zero, such as 2, 1.5 or 1 1/2."
  :too_large  => "That's more than a kitchen could hold."
  :no_amount  => "Give an amount, such as 3, 2 cups or 8 oz."
  :no_name    => "Say what it is, as in “2 cups rice”."
}

data Fraction { top: Int, bottom: Int } where top >= 0 and bottom > 0

const fraction_signs = [
  ("½", "1/2"), ("⅓", "1/3"), ("⅔", "2/3"), ("¼", "1/4"), ("¾", "3/4"),
  ("⅛", "1/8"), ("⅜", "3/8"), ("⅝", "5/8"), ("⅞", "7/8"),
]

table unit_by_other_name(word: Str) -> Unit? {
  "teaspoon" or "teaspoons" or "tsps" or "t" => :tsp
  "tablespoon" or "tablespoons" or "tbsps" or "tbs" => :tbsp
  "fluid ounce" or "fluid ounces"            => :fl_oz
  "c"                                        => :cup
  "pt"                                       => :pint
  "qt"                                       => :quart
  "gal"                                      => :gallon
  "milliliter" or "milliliters" or "millilitres" => :ml
  "l" or "litre" or "litres"                 => :liter
  "ounce" or "ounces"                        => :oz
  "pound" or "pounds" or "lbs"               => :lb
  "gram" or "grams"                          => :gram
  "kilogram" or "kilograms" or "kilo" or "kilos" => :kg
  "each" or "count" or "ct"                  => :whole
  "rib" or "ribs"                            => :stalk
  "tin" or "tins"                            => :can
  "package" or "packages" or "packet" or "packets" => :pack
  else                                       => none
}

pub fn read_unit(written: Str) -> Unit? {
  // In a recipe, a capital T is a tablespoon, and a small one is a teaspoon.
  if written == "T" or written == "T." { return :tbsp }
  word = written.lower_ascii().replace(".", "")
  if word.is_empty() { return none }
  Unit.all.first_where(unit => unit.singular == word or unit.plural == word)
    else unit_by_other_name(word)
}

// Reads the amount at the start of a text, and returns it with the words that follow it.
// Returns none if the text doesn't start with a number.
pub fn read_leading_amount(text: Str) -> (Amount, Text)? {
  plain = with_plain_numbers(text)
  if plain.starts_with("-") { fail ReadError.bad_number }
  words = split_words(plain)
  (number, used) = try read_range(words)
  (unit, unit_words) = leading_unit(words[used..])
  if number.top == 0 { fail ReadError.bad_number }

  exact = i128(number.top) * unit.grains / number.bottom
  grains = Grains.of(max(exact, 1)) else fail ReadError.too_large
  (Amount { grains, unit }, words[used + unit_words..].join(" "))
}

// Reads a text that's an amount and nothing else.
pub fn read_amount(text: Str) -> Amount {
  (amount, rest) = read_leading_amount(text) else fail ReadError.no_amount
  if not rest.is_empty() { fail ReadError.no_amount }
  amount
}

fn with_plain_numbers(text: Str) -> Text {
  var plain = text.replace("\u{2044}", "/").replace("–", "-").replace("\u{a0}", " ")
  for (sign, spelled) in fraction_signs { plain = plain.replace(sign, " {spelled}") }
  plain.trim()
}

const number_bytes = ascii_set("0123456789./,")

// Splits at spaces, and also parts the leading numbers from what touches them, as in "400g" or
// "2-3". The name keeps its own numbers, as in "1 cup 2% milk".
fn split_words(text: Str) -> List<Text> {
  var words = List<Text>(), rest = text
  while starts_with_number(rest) {
    end = rest.bytes.skip(0, number_bytes)
    if words.last() is some(last) and last != "-" and not rest[..end].has('/') { break }
    words.push(rest[..end])
    rest = rest[end..].trim()
    if (rest.strip_prefix("-") else rest.strip_prefix("to ")) is some(after) {
      rest = after.trim()
      if starts_with_number(rest) { words.push("-") }
    }
  }

  for word in rest.words() { words.push(word) }
  words
}

fn starts_with_number(text: Str) -> Bool {
  end = text.bytes.skip(0, number_bytes)
  text.bytes[..end].any(byte => byte.is_digit()) and not text.bytes[end..].starts_with("%")
}

// Returns a number, and how many words it took. Of a range such as "2-3", that's the larger end,
// so that there's enough.
fn read_range(words: [Text]) -> (Fraction, Int)? {
  (low, used) = try read_mixed_number(words)
  if words.get(used) != "-" { return (low, used) }
  (high, more) = read_mixed_number(words[used + 1..]) else fail ReadError.bad_number

  // "2-14 oz cans" isn't a range, and guessing at it would buy too little.
  if high.top * low.bottom > 4 * low.top * high.bottom { fail ReadError.bad_number }
  (if high.top * low.bottom > low.top * high.bottom { high } else { low }, used + 1 + more)
}

// Reads "2", "1 1/2" or "1-1/2".
fn read_mixed_number(words: [Text]) -> (Fraction, Int)? {
  if not starts_with_number(try words.first()) { return none }
  first = read_number(words[0]) else fail ReadError.bad_number
  next = if words.get(1) == "-" { 2 } else { 1 }
  if first.bottom == 1
      and read_number(words.get(next) else "") is some(part)
      and part.top < part.bottom {
    return (Fraction { top: first.top * part.bottom + part.top, bottom: part.bottom }, next + 1)
  }

  (first, 1)
}

fn read_number(word: Str) -> Fraction? {
  if word.cut('/') is (top, some(below)) {
    bottom = try read_digits(below)
    return if bottom > 0 { Fraction { top: try read_digits(top), bottom } } else { none }
  }

  (whole, after_point) = word.cut('.')
  decimals = after_point else ""
  top = try read_digits("{whole}{decimals}")
  Fraction { top, bottom: 10.pow(decimals.size) }
}

// Six digits are plenty for a kitchen, and keep the arithmetic above from overflowing.
fn read_digits(digits: Str) -> Int? {
  if digits.size <= 6 { digits.parse_digits(10) } else { none }
}

// Returns the unit that the words start with, and how many words it took.
fn leading_unit(words: [Text]) -> (Unit, Int) {
  for length in [2, 1] {
    if length <= words.size and read_unit(words[..length].join(" ")) is some(unit) {
      return (unit, length)
    }
  }

  if words is [adjective, next, ..]
      and adjective.lower_ascii() is "large" | "medium" | "small" | "level" | "packed" | "more"
        | "extra"
      and read_unit(next) is some(unit) {
    return (unit, 2)
  }

  (:whole, 0)
}
