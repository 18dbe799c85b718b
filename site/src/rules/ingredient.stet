// Reads a line of a recipe, such as "2 (15 oz) cans black beans, drained".
import json { Json }
import ./amount_reading { ReadError, read_amount, read_leading_amount, read_unit }
import ./units { Amount, Grains, a_little, one }

// `written` is the whole line as it was typed, which is kept for the recipe's editor.
pub data Ingredient { name: Text, amount: Amount, written: Text = "" }
pub Ingredient is Json

pub fn read_ingredient(line: Str) -> Ingredient {
  written = without_bullet(line.trim())
  (amount, description) = amount_first(written) else amount_last(written) else (a_little, written)
  name = name_in(description)
  if name.is_empty() { fail ReadError.no_name }
  Ingredient { name, amount, written }
}

fn amount_first(line: Str) -> (Amount, Text)? {
  (stated, rest) = try read_leading_amount(with_digit_for_article(line))
  (amount, description) =
    in_containers(stated, rest) else with_second_part(stated, rest) else (stated, rest)
  is_a_size = amount.unit.measure is :weight | :volume
  (amount, if is_a_size { without_container(description) } else { description })
}

// Reads "rice, 2 cups", "rice: 2 cups" or "rice (2 cups)".
fn amount_last(line: Str) -> (Amount, Text)? {
  marked = line.replace(":", ",").replace("(", ",").replace(")", "")
  (name, some(after)) = marked.cut(',') else return none
  (amount, _) = try read_leading_amount(after.replace(", ", " ").replace("about ", ""))
  (amount, name)
}

// Reads the rest of "1 lb 4 oz beef" or "1 cup plus 2 tbsp flour".
fn with_second_part(first: Amount, text: Str) -> (Amount, Text)? {
  after_plus = text.strip_prefix("plus ") else text.strip_prefix("+") else text
  (second, rest) = try (read_leading_amount(after_plus) catch _ { none })
  if second.unit == :whole or second.unit.measure != first.unit.measure { return none }
  grains = Grains.of(first.grains + second.grains) else fail ReadError.too_large
  (Amount { grains, unit: first.unit }, rest)
}

// Lists that are pasted from a web page often have these.
fn without_bullet(line: Str) -> Text {
  for bullet in ["- ", "* ", "•", "▢"] {
    if line.strip_prefix(bullet) is some(rest) { return rest.trim() }
  }

  line
}

// Turns "an onion" into "1 onion", and "pinch of salt" into "1 pinch of salt".
fn with_digit_for_article(line: Str) -> Text {
  (first, some(rest)) = line.cut(' ') else return line
  is_vague = rest.cut(' ').0 is "little" | "few" | "couple" | "dozen"
  if first.lower_ascii() is "a" | "an" | "one" and not is_vague { return "1 {rest}" }
  if read_unit(first) is not none and rest.starts_with("of ") { "1 {line}" } else { line }
}

const containers = [
  "can", "tin", "jar", "bag", "box", "bottle", "carton", "block", "package", "pack",
]

// Reads "(15 oz) cans beans" or "15-oz cans beans" after a count, as the amount in all the cans.
fn in_containers(count: Amount, text: Str) -> (Amount, Text)? {
  if count.unit is :can | :jar | :pack and text.strip_prefix("(") is some(inside) {
    (size, some(after)) = inside.cut(')') else return none
    return (times(count, read_amount(size) catch _ { return none }), after)
  }

  if count.unit != :whole { return none }
  unbracketed = match text.strip_prefix("(")?.cut(')') {
    some((size, some(after))) => "{size} {after}"
    else => "{text.strip_prefix("x ") else text}"
  }

  (size, rest) = try (read_leading_amount(unbracketed) catch _ { none })
  if size.unit == :whole { return none }
  (times(count, size), rest)
}

fn without_container(description: Str) -> Text {
  (word, rest) = description.cut(' ')
  is_container = containers.any(it => word.lower_ascii().strip_prefix(it) is some("" | "s" | "es"))
  if is_container { rest else "" } else { description }
}

fn times(count: Amount, size: Amount) -> Amount {
  grains = Grains.of(max(i128(count.grains) * size.grains / one, 1)) else fail ReadError.too_large
  Amount { grains, unit: size.unit }
}

// Leaves out the remarks, as in "of parsley (flat-leaf), chopped".
fn name_in(description: Str) -> Text {
  var plain = "", depth = 0
  for char in description.chars {
    match char {
      '(' => depth += 1
      ')' => depth = max(depth - 1, 0)
      ',' if depth == 0 and not is_only_adjective(plain) => break
      ',' => {}
      else => if depth == 0 { plain.push_char(char) }
    }
  }

  var name = plain.words().list().join(" ")
  for prefix in ["of ", "a little "] { name = copy (name.strip_prefix(prefix) else name) }
  for suffix in [" to taste", " for serving", " to serve"] {
    name = copy (name.strip_suffix(suffix) else name)
  }

  name
}

// The comma in "boneless, skinless chicken" doesn't start a remark.
fn is_only_adjective(words: Str) -> Bool {
  words.trim().lower_ascii() is "boneless" | "skinless" | "bone-in" | "large" | "small" | "ripe"
}
