// Reads the amount that some words start with, which may have several parts, as in "2 x 400g/14oz
// tins". The brackets have gone already.
import ./amount_reading { read_leading_amount, read_unit, without_lead_in }
import ./amount_sums { sum_of }
import ./hyphens { split_at_hyphen }
import ./names { name_key }
import ./portion { Portion }
import ./restatement { Restatement }
import ./wording { after_any, leading_container, skipping }

pub fn leading_portion(text: Str) -> Portion? {
  portion = try counted_portion(without_lead_in(text))
  unit = portion.amount.unit
  word = if unit is :can | :jar | :pack {
    "{unit.singular}"
  } else {
    (leading_container(portion.description) else return portion).0
  }

  Portion { ..portion, container: name_key(read_unit(word)?.singular else word) }
}

// Reads "2 cups rice", or a count and a size, as in "2 15-oz cans" or "2 x 400g tins".
fn counted_portion(text: Str) -> Portion? {
  if hyphenated_pieces(text) is some(pieces) { return pieces }
  stated = try stated_portion(text)
  if stated.amount.unit != :whole { return stated }
  var size =
    (stated_portion(skipping(stated.description, ["x "])) catch _ { none }) else return stated
  if size.amount.unit == :whole { return stated }
  size.take_notes_of(stated)
  size.repeated(stated.amount)
}

// Reads "4-15 oz cans". Its size is read in full, since that may have parts or be restated.
fn hyphenated_pieces(text: Str) -> Portion? {
  pair = try split_at_hyphen(text)
  count = try pair.count()
  size = try (stated_portion(pair.after) catch _ { none })
  if pair.counts_pieces(size.amount, size.description) { size.repeated(count) } else { none }
}

// Reads an amount, and any repeats of it in other units, as in "200g/7oz".
pub fn stated_portion(text: Str) -> Portion? {
  var portion = try amount_in_parts(text)
  while portion.amount.unit != :whole
      and after_any(portion.description, ["/", "or "]) is some(next) {
    first = copy (portion.size else portion.amount)
    other = (amount_in_parts(next) catch _ { none }) else break
    written = next.trim_suffix(other.description)
    portion.add_restatement(Restatement { first, second: other.amount, is_of_each: true, written })
    portion.take_notes_of(other)
    portion.description = other.description
  }

  portion
}

// Reads "1 lb beef", "1 lb 4 oz beef" or "1 cup plus 2 tbsp flour".
fn amount_in_parts(text: Str) -> Portion? {
  first = try one_amount(text)
  rest = after_any(first.description, ["plus ", "+"]) else first.description
  if (one_amount(rest) catch _ { none }) is some(second)
      and second.amount.unit != :whole
      and second.amount.unit.measure == first.amount.unit.measure {
    has_unclear_hyphen = first.has_unclear_hyphen or second.has_unclear_hyphen
    amount = sum_of(first.amount, second.amount)
    return Portion { amount, description: second.description, has_unclear_hyphen }
  }

  first
}

// Reads "2 lb", "2-3 lb" or "8-6 oz".
fn one_amount(text: Str) -> Portion? {
  (amount, description) = try read_leading_amount(text)
  match split_at_hyphen(text)?.by_its_numbers() else :one_number {
    :one_number => Portion { amount, description }
    :count_and_size(count, size, rest) =>
      Portion { amount: size, description: rest }.repeated(count)
    :unclear => Portion { amount, description, has_unclear_hyphen: true }
  }
}
