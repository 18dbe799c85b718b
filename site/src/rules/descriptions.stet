// Numbers that say what kind of thing it is, and not how much: "6-inch" and "80/20".
import ./amount_reading { try_leading_amount, with_plain_numbers, without_lead_in }
import ./wording { after_any, punctuation }

// After the name, such words only start like an amount. A lead-in such as "about" may come first.
pub fn starts_with_length_or_blend(text: Str) -> Bool {
  plain = without_lead_in(text.trim())
  starts_with_length(plain) or starts_with_blend(plain)
}

fn starts_with_length(text: Str) -> Bool {
  var rest = after_count(text) else return false

  // "9x13-inch" is one size, but "8 x 6-inch" is a count and a size.
  while not rest.starts_with("x ")
      and after_any(rest, ["to ", "by ", "x", "×"]) is some(next)
      and after_count(next) is some(after) {
    rest = after
  }

  if after_any(rest, ["\"", "”", "\u{2033}", "''"]) is not none { return true }
  match rest.lower_ascii().replace("-", " ").words().list().map(it => it.trim_chars(punctuation)) {
    ["in", "total" | "all" | "the" | "a" | "an" | "each", ..] => false
    ["in" | "inch" | "inches" | "cm" | "mm", ..] => true
    else => false
  }
}

// Returns what follows a number that has no unit.
fn after_count(text: Str) -> Text? {
  (amount, rest) = try try_leading_amount(text)
  if amount.unit == :whole { rest } else { none }
}

const digits = ascii_set("0123456789")
const blend_marks = ascii_set("/:-")

// "40-60" is a range, and "80/20 cups" a fraction.
fn starts_with_blend(text: Str) -> Bool {
  plain = with_plain_numbers(text)
  (before, some(after)) = plain.cut_in(blend_marks) else return false
  end = after.trim_start().bytes.skip(0, digits)
  first = before.trim().parse_digits(10) else return false
  second = after.trim_start()[..end].parse_digits(10) else return false
  is_range = plain[before.size] == '-' and second > first
  is_measured = try_leading_amount(after)?.0.unit.is_size() == true
  first == 100 - second and not is_range and not is_measured
}
