// Reads amounts as cooks write them, such as "1 1/2 cups", "½ lb", "400g" or "half a cup".
import ./hyphens { after_joining_hyphen, split_at_hyphen }
import ./product { Product }
import ./units { Amount, Grains, Unit }
import ./wording { after_any, is_container, single_spaced, skipping, with_ribs_as_stalks }

pub type ReadError = bad_number | too_large | no_amount | no_name

pub table explain(error: ReadError) -> Str {
  :bad_number => "Use a number above zero, such as 2, 1.5 or 1 1/2."
  :too_large  => "That's more than a kitchen could hold."
  :no_amount  => "Give an amount, such as 3, 2 cups or 8 oz."
  :no_name    => "Say what it is, as in “2 cups rice”."
}

pub data Fraction { top: Int, bottom: Int } where top >= 0 and bottom > 0

fn Fraction.is_proper(self) -> Bool { @top < @bottom }

const fraction_signs = [
  ("½", "1/2"), ("⅓", "1/3"), ("⅔", "2/3"), ("¼", "1/4"), ("¾", "3/4"),
  ("⅛", "1/8"), ("⅜", "3/8"), ("⅝", "5/8"), ("⅞", "7/8"),
]

table unit_by_other_name(word: Str) -> Unit? {
  "teaspoon" or "teaspoons" or "tsps" or "t" => :tsp
  "tablespoon" or "tablespoons" or "tbsps" or "tbs" => :tbsp
  "fluid ounce" or "fluid ounces"            => :fl_oz
  "c"                                        => :cup
  "pt"                                       => :pint
  "qt"                                       => :quart
  "gal"                                      => :gallon
  "milliliter" or "milliliters" or "millilitres" => :ml
  "l" or "litre" or "litres"                 => :liter
  "ounce" or "ounces"                        => :oz
  "pound" or "pounds" or "lbs"               => :lb
  "gram" or "grams"                          => :gram
  "kilogram" or "kilograms" or "kilo" or "kilos" => :kg
  "each" or "count" or "ct"                  => :whole
  "tin" or "tins"                            => :can
  "package" or "packages" or "packet" or "packets" => :pack
  else                                       => none
}

pub fn read_unit(written: Str) -> Unit? {
  // In a recipe, a capital T is a tablespoon, and a small one is a teaspoon.
  if written == "T" or written == "T." { return :tbsp }
  word = written.lower_ascii().replace(".", "")
  if word.is_empty() { return none }
  Unit.all.first_where(unit => unit.singular == word or unit.plural == word)
    else unit_by_other_name(word)
}

// Which end of a range such as "2-3" or "2 or 3" counts. So that there's enough, a need takes the
// larger, and what's at home or in a package the smaller.
pub type RangeEnd = smaller | larger

// Reads the amount at the start of a text, and returns it with the words that follow it.
// Returns none if the text doesn't start with a number.
pub fn read_leading_amount(text: Str, end: RangeEnd = :larger) -> (Amount, Text)? {
  plain = with_plain_numbers(text)
  if plain.starts_with("-") { fail ReadError.bad_number }
  (count, rest) = try read_dozens(plain, end)
  (unit, after_unit) = leading_unit(skipping(rest, ["-"]))
  (number, description) = and_a_half(count, after_unit)
  if number.top == 0 { fail ReadError.bad_number }

  exact = i128(number.top) * unit.grains / number.bottom
  grains = Grains.of(max(exact, 1)) else fail ReadError.too_large
  (Amount { grains, unit }, description)
}

// The same for a text that needn't be an amount at all, so a bad number gives none too.
pub fn try_leading_amount(text: Str) -> (Amount, Text)? {
  read_leading_amount(text) catch _ { none }
}

// Reads a text that's an amount and nothing else.
pub fn read_amount(text: Str, end: RangeEnd = :larger) -> Amount {
  (amount, rest) = read_leading_amount(text, end) else fail ReadError.no_amount
  is_one_number = split_at_hyphen(text)?.by_its_numbers() is none | some(:one_number)
  if not rest.is_empty() or not is_one_number { fail ReadError.no_amount }
  amount
}

// Reads how much of a product is at home or in a package, or one side of its conversion.
pub fn read_supply(text: Str, product: Product) -> Amount {
  read_amount(if product.is_celery() { with_ribs_as_stalks(text) } else { text }, end: :smaller)
}

const lead_ins = [
  "the ", "finely ", "freshly ", "fresh ", "grated ",
  "zest and ", "zest & ", "juice and ", "juice & ",
  "juice of ", "juice from ", "zest of ", "zest from ",
  "about ", "around ", "roughly ", "approximately ", "approx.", "approx ", "~",
]

// Turns "Juice of about 2 lemons" into "2 lemons", and "pinch of salt" into "a pinch of salt".
pub fn without_lead_in(text: Str) -> Text {
  rest = skipping(text, lead_ins)
  (first, some(after)) = rest.cut(' ') else return rest
  is_one = read_unit(first) is not none or is_container(first)
  if is_one and after_any(after, ["of "]) is not none { "a {rest}" } else { rest }
}

pub fn with_plain_numbers(text: Str) -> Text {
  var plain = text.replace("\u{2044}", "/").replace("–", "-")
  for (sign, spelled) in fraction_signs { plain = plain.replace(sign, " {spelled}") }
  single_spaced(plain)
}

const number_bytes = ascii_set("0123456789./,")

// The name keeps its own numbers, as in "2% milk".
pub fn starts_with_figures(text: Str) -> Bool {
  end = text.bytes.skip(0, number_bytes)
  text.bytes[..end].any(byte => byte.is_digit()) and not text.bytes[end..].starts_with("%")
}

// Returns a number, which may be in dozens, and the text after it.
fn read_dozens(text: Str, end: RangeEnd) -> (Fraction, Text)? {
  (number, rest) = try read_range(text, end)
  after = after_any("{rest} ", ["dozen ", "-dozen "]) else return (number, rest)
  (dozens, description) = and_a_half(number, after)
  (Fraction { ..dozens, top: 12 * dozens.top }, description)
}

// Adds the half that may follow a unit, as in "a pound and a half".
fn and_a_half(number: Fraction, after_unit: Str) -> (Fraction, Text) {
  if number.bottom == 1 and after_any("{after_unit} ", ["and a half "]) is some(rest) {
    return (Fraction { top: 2 * number.top + 1, bottom: 2 }, rest)
  }

  (number, after_unit)
}

fn read_range(text: Str, end: RangeEnd) -> (Fraction, Text)? {
  (low, rest) = try read_mixed_number(text)
  next =
    after_joining_hyphen(text, rest) else after_any(rest, ["to ", "or "]) else return (low, rest)
  (high, after) = read_mixed_number(next) else return (low, rest)

  // So wide a range may be meant as a count and a size, and guessing at it would buy too little.
  is_choice = after_any(rest, ["or "]) is not none
  if not is_choice and high.top * low.bottom > 4 * low.top * high.bottom {
    fail ReadError.bad_number
  }

  is_rising = high.top * low.bottom > low.top * high.bottom
  (if is_rising == (end == :larger) { high } else { low }, after)
}

// Reads "2", "1 1/2", "1-1/2", "one and a half" or "half of an".
pub fn read_mixed_number(text: Str) -> (Fraction, Text)? {
  (first, rest) = try leading_number(text)
  if first.is_proper() {
    return (first, after_any("{rest} ", ["a ", "an ", "of a ", "of an "]) else rest)
  }

  // Without an "and", "two 1/2 lb steaks" is a count and a size.
  after_and = after_any(rest, ["and ", "&"])
  next = after_and else after_joining_hyphen(text, rest) else rest
  if first.bottom == 1
      and (after_and is not none or (starts_with_figures(text) and starts_with_figures(next)))
      and (leading_number(next) catch _ { none }) is some((part, after))
      and part.is_proper() {
    return (Fraction { top: first.top * part.bottom + part.top, bottom: part.bottom }, after)
  }

  (first, rest)
}

fn leading_number(text: Str) -> (Fraction, Text)? {
  if not starts_with_figures(text) { return leading_number_word(text) }
  end = text.bytes.skip(0, number_bytes)
  (read_number(text[..end]) else fail ReadError.bad_number, text[end..].trim())
}

const number_words = [
  ("half", "1/2"), ("a half", "1/2"), ("one half", "1/2"), ("one-half", "1/2"),
  ("a", "1"), ("an", "1"),
  ("one", "1"), ("two", "2"), ("three", "3"), ("four", "4"), ("five", "5"), ("six", "6"),
  ("seven", "7"), ("eight", "8"), ("nine", "9"), ("ten", "10"), ("eleven", "11"), ("twelve", "12"),
]

// These only start like numbers.
const set_phrases = [
  "a little", "a few", "a couple", "half and half", "half & half", "half n half",
  "five spice ", "seven spice ", "seven grain ", "three cheese blend", "four cheese blend",
  "six-pack", "six pack ",
]

fn leading_number_word(text: Str) -> (Fraction, Text)? {
  if after_any("{text.cut(',').0} ", set_phrases) is not none or text.lower_ascii() is "a" | "an" {
    return none
  }

  for (word, figures) in number_words {
    if not text.bytes.starts_with_no_case_ascii(word) { continue }
    rest = text[word.size..]

    // "Five-ounce" has a number, and "five-spice" doesn't.
    touching = rest.cut(' ').0
    if touching.lower_ascii() is "" | "-dozen"
        or read_unit(touching.strip_prefix("-") else "") is not none {
      return (try read_number(figures), rest.trim())
    }
  }

  none
}

fn read_number(word: Str) -> Fraction? {
  if word.cut('/') is (top, some(below)) {
    bottom = try read_digits(below)
    return if bottom > 0 { Fraction { top: try read_digits(top), bottom } } else { none }
  }

  (whole, after_point) = word.cut('.')
  decimals = after_point else ""
  top = try read_digits("{whole}{decimals}")
  Fraction { top, bottom: 10.pow(decimals.size) }
}

// Six digits are plenty for a kitchen, and keep the arithmetic above from overflowing.
fn read_digits(digits: Str) -> Int? {
  if digits.size <= 6 { digits.parse_digits(10) } else { none }
}

const unit_endings = ascii_set("/+")

// Returns the unit that a single-spaced text starts with, and what follows it.
fn leading_unit(text: Str) -> (Unit, Text) {
  plain = after_any(text, ["large ", "medium ", "small ", "level ", "packed ", "more ", "extra "])
    else text
  words = plain.cut_in(unit_endings).0.words_n(3)
  for length in [2, 1] {
    written = words.first_items(length).join(" ")
    if read_unit(written) is some(unit) { return (unit, plain[written.size..].trim()) }
  }

  (:whole, text)
}
