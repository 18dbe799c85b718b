// One amount of something, with its container and the words around it, as a line gave them.
import ./amount_reading { read_unit }
import ./amount_sums { scaled, sum_of, times }
import ./product { Product }
import ./restatement { Restatement, amount_meant }
import ./units { Amount, Grains, one }
import ./wording { has_figures, name_in, with_adjectives_joined }

// No part of a line is thrown away. What doesn't go into the amount is kept in the description, the
// remarks or the restatements, where `has_unused_number` looks.
pub data Portion {
  amount: Amount,
  // The words that aren't in the amount or in brackets.
  description: Text,
  // Whatever else hasn't been used, such as a label or what stood in brackets.
  remarks: List<Text> = [],
  restatements: List<Restatement> = [],
  // Whether the amount was read from a pair such as "3-2", which leaves one of its numbers unused.
  has_unclear_hyphen: Bool = false,
  // The size of one, if the amount comes from a count and a size, as in "2 (15 oz) cans".
  size: Amount? = none,
  // The key of what it comes in, such as a can or a box.
  container: Text? = none,
}

pub fn Portion.name(self) -> Text { name_in(with_adjectives_joined(@description)) }

pub fn Portion.has_unused_number(self, product: Product) -> Bool {
  @has_unclear_hyphen
    or has_figures(@description)
    or @remarks.any(remark => has_figures(remark))
    or @restatements.any(it => has_figures(it.written) and not it.holds(@amount, product))
}

// Returns false, and adds nothing, if the two aren't in the same kind of unit.
pub fn Portion.add(edit self, more: Portion) -> Bool {
  var amount = more.amount
  if more.is_in_containers() {
    if more.container != @container { return false }

    // In "2 (15 oz) cans beans, plus 1 can", the third can is like the others.
    if @size is some(size) { amount = times(more.amount, size) }
  }

  if amount.unit.measure != @amount.unit.measure { return false }
  @amount = sum_of(@amount, amount)
  @remarks.push(more.description)
  @take_notes_of(more)

  // The brackets in "400 g plus 54 g (1 lb)" repeat the sum.
  for it in more.restatements {
    if not it.is_of_each { @amount = amount_meant(@amount, it.second) }
  }

  true
}

// Takes over what another portion has besides its amount and its description, so that a number
// there that isn't used still gets its warning.
pub fn Portion.take_notes_of(edit self, other: Portion) {
  @remarks.extend(other.remarks)
  @restatements.extend(other.restatements)
  if other.has_unclear_hyphen { @has_unclear_hyphen = true }
}

pub fn Portion.add_restatement(edit self, take restatement: Restatement) {
  (first, meant) = (restatement.first, amount_meant(restatement.first, restatement.second))
  if meant != first {
    @amount = scaled(@amount, first, meant)
    @size = @size.map(size => scaled(size, first, meant))
  }

  @restatements.push(restatement)
}

pub fn Portion.repeated(self, count: Amount) -> Portion {
  Portion { ..self, amount: times(count, @amount), size: @amount }
}

// Whether the amount is a number of containers, whose size isn't known.
pub fn Portion.is_in_containers(self) -> Bool {
  @container is not none and @size is none and not @amount.unit.is_size()
}

// How many cans, jars or packs there are. The store has no conversion for other containers.
pub fn Portion.container_count(self) -> Amount? {
  unit = try read_unit(try @container)
  size = @size else return if @amount.unit == unit { @amount } else { none }
  Amount { grains: try Grains.of(i128(@amount.grains) * one / size.grains), unit }
}
