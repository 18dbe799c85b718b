// Reads the amount that some words start with, which may have several parts, as in "2 x 400g/14oz
// tins". The brackets have gone already.
import ./amount_reading {
  read_leading_amount, read_unit, split_false_range, try_leading_amount, without_lead_in,
}
import ./amount_sums { sum_of }
import ./names { name_key }
import ./portion { Portion }
import ./restatement { Restatement }
import ./units { Amount, one }
import ./wording { after_any, is_plural, leading_container, names_cuts, skipping }

pub fn leading_portion(text: Str) -> Portion? {
  portion = try counted_portion(without_lead_in(text))
  unit = portion.amount.unit
  word = if unit is :can | :jar | :pack {
    "{unit.singular}"
  } else {
    (leading_container(portion.description) else return portion).0
  }

  Portion { ..portion, container: name_key(read_unit(word)?.singular else word) }
}

// Reads "2 cups rice", or a count and a size, as in "2 15-oz cans" or "2 x 400g tins".
fn counted_portion(text: Str) -> Portion? {
  stated = try stated_portion(with_count_apart(text) else text)
  if stated.amount.unit != :whole { return stated }
  size = (stated_portion(skipping(stated.description, ["x "])) catch _ { none }) else return stated
  if size.amount.unit == :whole { return stated }
  Portion { ..size.repeated(stated.amount), remarks: stated.remarks + size.remarks }
}

// A larger number before a hyphen is seldom a count.
const max_hyphenated_count = 12

// Turns "4-15 oz cans" into "4 x 15 oz cans". Returns none for a range, such as "14-15 oz can".
fn with_count_apart(text: Str) -> Text? {
  hyphenated = text.replace("–", "-")
  (before, some(after)) = hyphenated.cut('-') else return none
  count = try before.trim().parse_digits(10)
  size = try (stated_portion(after) catch _ { none })
  (grains, unit) = (size.amount.grains, size.amount.unit)

  // "1-1/2 lb" is a mixed number.
  if not 1 <= count <= max_hyphenated_count or not unit.is_size() or grains < unit.grains {
    return none
  }

  is_count = match leading_container(size.description) {
    some((word, _)) => is_plural(word) or grains >= 2 * count * unit.grains
    // Six ounces are too little for several steaks.
    none => unit == :oz and count <= 6 and names_cuts(size.description)
  }

  if is_count { "{count} x {after}" } else { none }
}

// Reads an amount, and any repeats of it in other units, as in "200g/7oz".
pub fn stated_portion(text: Str) -> Portion? {
  var portion = try amount_in_parts(text)
  while portion.amount.unit != :whole
      and after_any(portion.description, ["/", "or "]) is some(next) {
    first = copy (portion.size else portion.amount)
    other = (amount_in_parts(next) catch _ { none }) else break
    written = next.trim_suffix(other.description)
    portion.add_restatement(Restatement { first, second: other.amount, is_of_each: true, written })
    portion.remarks.extend(other.remarks)
    portion.description = other.description
  }

  portion
}

// Reads "1 lb beef", "1 lb 4 oz beef" or "1 cup plus 2 tbsp flour".
fn amount_in_parts(text: Str) -> Portion? {
  first = try one_amount(text)
  rest = after_any(first.description, ["plus ", "+"]) else first.description
  if (one_amount(rest) catch _ { none }) is some(second)
      and second.amount.unit != :whole
      and second.amount.unit.measure == first.amount.unit.measure {
    return Portion {
      amount: sum_of(first.amount, second.amount),
      description: second.description,
      remarks: first.remarks + second.remarks,
    }
  }

  first
}

// Reads "2-3 lb" as a range, and "8-6 oz" as a count and a size. "3-2 onions" is neither, so it
// counts as 3, and is kept as a remark too.
fn one_amount(text: Str) -> Portion? {
  (amount, description) = try read_leading_amount(text)
  (count, after) = split_false_range(text) else return Portion { amount, description }
  if 1 <= count <= max_hyphenated_count
      and try_leading_amount(after) is some((size, rest))
      and size.unit.is_size() {
    each = Portion { amount: size, description: rest }
    return each.repeated(Amount { grains: count * one, unit: :whole })
  }

  Portion { amount, description, remarks: ["{count}-{after.trim_suffix(description)}"] }
}
