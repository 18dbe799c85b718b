// Decides what a hyphen between two numbers means. The first of these that fits wins.
//
//   "4-15 oz cans"    a count and a size, by the words after it    `Hyphenated.counts_pieces`
//   "8-6 oz salmon"   a count and a size, as it doesn't rise       `Hyphenated.by_its_numbers`
//   "3-2 onions"      unclear, as it doesn't rise and has no size  `Hyphenated.by_its_numbers`
//   "1-1/2" or "2-3"  a mixed number, or else a range              `after_joining_hyphen`
import ./amount_reading {
  read_mixed_number, starts_with_figures, try_leading_amount, with_plain_numbers,
}
import ./units { Amount, one }
import ./wording { after_any, is_plural, leading_container, names_cuts }

// A text that starts with a whole number in figures and a hyphen, such as 4 and "15 oz cans".
pub data Hyphenated { first: Int, after: Text }

pub fn split_at_hyphen(text: Str) -> Hyphenated? {
  (before, some(after)) = text.replace("–", "-").cut('-') else return none
  first = try with_plain_numbers(before).parse_digits(10)
  Hyphenated { first, after: with_plain_numbers(after) }
}

// A larger number before a hyphen is seldom a count.
const max_count = 12

// Returns the first number, if it can be a count.
pub fn Hyphenated.count(self) -> Amount? {
  if 1 <= @first <= max_count { Amount { grains: @first * one, unit: :whole } } else { none }
}

// Whether the words after a size show that there are several of it. "14-15 oz can" is a range.
pub fn Hyphenated.counts_pieces(self, size: Amount, words: Str) -> Bool {
  // "1-1/2 lb" is a mixed number.
  if not size.unit.is_size() or size.grains < size.unit.grains { return false }
  match leading_container(words) {
    some((word, _)) => is_plural(word) or size.grains >= 2 * @first * size.unit.grains
    // Six ounces are too little for several steaks.
    none => size.unit == :oz and @first <= 6 and names_cuts(words)
  }
}

pub type Meaning = one_number | count_and_size(count: Amount, size: Amount, rest: Text) | unclear

// Nobody writes a range from 8 down to 6, or from 4 to 4.
pub fn Hyphenated.by_its_numbers(self) -> Meaning {
  (second, _) = (read_mixed_number(@after) catch _ { none }) else return :one_number
  is_fraction = 0 < second.top < second.bottom
  is_rising = second.top.ceil_div(second.bottom) > @first
  if is_fraction or is_rising { return :one_number }

  count = @count() else return :unclear
  (size, rest) = try_leading_amount(@after) else return :unclear
  if size.unit.is_size() { :count_and_size(count, size, rest) } else { :unclear }
}

// Within one number, a hyphen stands for "and" before a fraction, and otherwise for "to". But it
// only joins figures to figures, or words to words, so "Two - 8 oz cans" starts with just a count.
// `text` starts with a number, and `rest` is what follows that number.
pub fn after_joining_hyphen(text: Str, rest: Str) -> Text? {
  after = try after_any(rest, ["-"])
  if starts_with_figures(text) == starts_with_figures(after) { after } else { none }
}
