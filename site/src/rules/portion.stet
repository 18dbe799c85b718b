// Reads one amount of something, with its containers and brackets, as in "2 cans beans (15 oz)".
import ./amount_reading { ReadError, read_leading_amount, read_unit, split_false_range }
import ./cans { says_canned }
import ./catalog { Catalog }
import ./descriptions { starts_with_length_or_blend }
import ./names { is_preparation, name_key }
import ./product { Product }
import ./restatement { Restatement, agree, amount_meant }
import ./units { Amount, Grains, a_little, one }
import ./wording {
  after_any, has_figures, has_own_name, is_container, is_plural, is_rib, leading_container, name_in,
  names_cuts, places_of, skipping, split_brackets, with_adjectives_joined,
}

// No part of a line is thrown away. What doesn't go into the amount is kept in the description, the
// remarks or the restatements, where `has_unused_number` looks.
pub data Portion {
  amount: Amount,
  // The words that aren't in the amount or in brackets.
  description: Text,
  // Whatever else hasn't been used, such as a label or what stood in brackets.
  remarks: List<Text> = [],
  restatements: List<Restatement> = [],
  // The size of one, if the amount comes from a count and a size, as in "2 (15 oz) cans".
  size: Amount? = none,
  // The key of what it comes in, such as a can or a box.
  container: Text? = none,
  // Whether a remark or a label says that it's canned.
  is_called_canned: Bool = false,
}

// Returns none if the text has no amount.
pub fn read_portion(text: Str, catalog: Catalog) -> Portion? {
  // A product's own name may start like an amount, as "three bean salad" does.
  if catalog.find(text.cut_in(name_endings).0) is not none { return amount_last(text, catalog) }
  amount_first(text, catalog) else amount_last(text, catalog)
}

// Reads what follows a plus, such as "an extra 2 tbsp, melted". `earlier` is the description
// before the plus, which may be the only one with a name.
pub fn read_addition(text: Str, catalog: Catalog, earlier: Str = "") -> Portion? {
  plain =
    skipping(text, ["about ", "another ", "an extra ", "an additional ", "a further ", "extra "])
  if is_no_amount(plain) { return none }
  amount_first(with_commas_apart(plain), catalog, earlier)
}

// After the name, "6-inch" and "80/20" only start like amounts.
pub fn is_no_amount(text: Str) -> Bool { starts_with_length_or_blend(without_lead_in(text.trim())) }

pub fn Portion.has_unused_number(self, product: Product) -> Bool {
  has_figures(@description)
    or @remarks.any(remark => has_figures(remark))
    or @restatements.any(it => has_figures(it.written) and not it.holds(@amount, product))
}

pub fn Portion.is_canned(self) -> Bool {
  @container == "can" or @is_called_canned or @restatements.any(it => it.second.unit == :can)
}

// Returns false, and adds nothing, if the two aren't in the same kind of unit.
pub fn Portion.add(edit self, more: Portion) -> Bool {
  var amount = more.amount
  if more.is_in_containers() {
    if more.container != @container { return false }

    // In "2 (15 oz) cans beans, plus 1 can", the third can is like the others.
    if @size is some(size) { amount = times(more.amount, size) }
  }

  if amount.unit.measure != @amount.unit.measure { return false }
  @amount = sum_of(@amount, amount)
  @remarks.extend([more.description] + more.remarks)
  @restatements.extend(more.restatements)

  // The brackets in "400 g plus 54 g (1 lb)" repeat the sum.
  for it in more.restatements {
    if not it.is_of_each { @amount = amount_meant(@amount, it.second) }
  }

  true
}

fn Portion.add_restatement(edit self, take restatement: Restatement) {
  (first, meant) = (restatement.first, amount_meant(restatement.first, restatement.second))
  if meant != first {
    @amount = scaled(@amount, first, meant)
    @size = @size.map(size => scaled(size, first, meant))
  }

  @restatements.push(restatement)
}

const opening_brackets = ascii_set("([")
const name_endings = ascii_set(",:([")

fn amount_first(text: Str, catalog: Catalog, earlier: Str = "") -> Portion? {
  (plain, remarks) = split_brackets(text)
  var portion = try leading_portion(plain)
  words = leading_container(portion.description)?.1 else portion.description
  is_named = earlier.is_empty() or has_own_name(words)
  subject = subject_of(text, if is_named { words } else { earlier }, catalog)
  takes_size = portion.is_in_containers() or size_follows_count(text)
  portion.read_brackets(remarks, takes_size, subject)
  portion.is_called_canned = says_canned(text)

  // "15 oz can beans" has a container, but "1 lb brick cheese" may not.
  is_in_name = after_any(portion.description, ["bar ", "brick ", "tube "]) is not none
  if portion.size is not none or (portion.amount.unit.is_size() and not is_in_name) {
    if leading_container(portion.description) is some((_, rest)) { portion.description = rest }
  }

  portion
}

// The brackets in "4 (6 oz) salmon fillets" give a size, though there's no container.
fn size_follows_count(text: Str) -> Bool {
  (count, rest) = try_leading_amount(without_lead_in(text)) else return false
  inside = after_any(rest, ["(", "["]) else return false
  count.unit == :whole and try_leading_amount(inside) is not none
}

// Reads "rice, 2 cups", "rice: 2 cups" or "rice (2 cups)".
fn amount_last(text: Str, catalog: Catalog) -> Portion? {
  (plain, remarks) = split_brackets(text)
  (name, after) = plain.cut_in(name_endings)
  is_bracket_first = text.bytes.find_in(opening_brackets) == text.bytes.find_in(name_endings)

  var clauses: List<Text> = [after else ""] + remarks

  // In "beans (15 oz), 2 cans", the brackets only give the size of a can.
  is_count_next = (trailing_portion(clauses[0]) catch _ { none })?.is_in_containers() == true
  if is_bracket_first
      and not is_count_next
      and trailing_portion(clauses.get(1) else "") is not none {
    clauses.swap(0, 1)
  }

  // The colon in "tortillas: 6-inch" ends the name, though no amount follows.
  is_described = is_no_amount(clauses[0]) and catalog.find(name) is not none
  var portion = if is_described {
    Portion { amount: a_little, description: clauses[0] }
  } else {
    try trailing_portion(clauses[0])
  }

  portion.read_brackets(clauses[1..], portion.is_in_containers(), subject_of(text, name, catalog))
  portion.is_called_canned = says_canned(text)

  // "Lamb, 8 ribs" are lamb ribs.
  counted = name_in(portion.description)
  is_in_name = is_rib(counted) and not is_rib(last_word(name.trim()))
  whole_name: Text = if is_in_name { "{name} {counted}" } else { name }
  portion.remarks.push(replace(edit portion.description, whole_name))
  portion
}

fn trailing_portion(text: Str) -> Portion? {
  if is_no_amount(text) { return none }
  portion = try leading_portion(with_commas_apart(text))
  if portion.amount.unit != :whole or has_figures(without_lead_in(text.trim()).first_chars(2)) {
    return portion
  }

  // Remarks such as "half for the top" and "a handful" only start like counts.
  words = name_in(portion.description).words().list()
  if words.all(word => is_preparation(word) or is_container(word) or is_rib(word)) {
    portion
  } else {
    none
  }
}

// Where no name has to follow an amount, a comma may touch its unit. Elsewhere, as in "4 cloves,
// whole", the word before a comma is the name.
pub fn with_commas_apart(text: Str) -> Text { text.replace(", ", " , ").trim() }

fn leading_portion(text: Str) -> Portion? {
  portion = try counted_portion(without_lead_in(text))
  unit = portion.amount.unit
  word = if unit is :can | :jar | :pack {
    "{unit.singular}"
  } else {
    (leading_container(portion.description) else return portion).0
  }

  Portion { ..portion, container: name_key(read_unit(word)?.singular else word) }
}

// Reads "2 cups rice", or a count and a size, as in "2 15-oz cans" or "2 x 400g tins".
fn counted_portion(text: Str) -> Portion? {
  stated = try stated_portion(with_count_apart(text) else text)
  if stated.amount.unit != :whole { return stated }
  size = (stated_portion(skipping(stated.description, ["x "])) catch _ { none }) else return stated
  if size.amount.unit == :whole { return stated }
  Portion { ..size.repeated(stated.amount), remarks: stated.remarks + size.remarks }
}

fn Portion.repeated(self, count: Amount) -> Portion {
  Portion { ..self, amount: times(count, @amount), size: @amount }
}

// A larger number before a hyphen is seldom a count.
const max_hyphenated_count = 12

// Turns "4-15 oz cans" into "4 x 15 oz cans". Returns none for a range, such as "14-15 oz can".
fn with_count_apart(text: Str) -> Text? {
  hyphenated = text.replace("–", "-")
  (before, some(after)) = hyphenated.cut('-') else return none
  count = try before.trim().parse_digits(10)
  size = try (stated_portion(after) catch _ { none })
  (grains, unit) = (size.amount.grains, size.amount.unit)

  // "1-1/2 lb" is a mixed number.
  if not 1 <= count <= max_hyphenated_count or not unit.is_size() or grains < unit.grains {
    return none
  }

  is_count = match leading_container(size.description) {
    some((word, _)) => is_plural(word) or grains >= 2 * count * unit.grains
    // Six ounces are too little for several steaks.
    none => unit == :oz and count <= 6 and names_cuts(size.description)
  }

  if is_count { "{count} x {after}" } else { none }
}

// Reads an amount, and any repeats of it in other units, as in "200g/7oz".
fn stated_portion(text: Str) -> Portion? {
  var portion = try amount_in_parts(text)
  while portion.amount.unit != :whole
      and after_any(portion.description, ["/", "or "]) is some(next) {
    first = copy (portion.size else portion.amount)
    other = (amount_in_parts(next) catch _ { none }) else break
    written = next.trim_suffix(other.description)
    portion.add_restatement(Restatement { first, second: other.amount, is_of_each: true, written })
    portion.remarks.extend(other.remarks)
    portion.description = other.description
  }

  portion
}

// Reads "1 lb beef", "1 lb 4 oz beef" or "1 cup plus 2 tbsp flour".
fn amount_in_parts(text: Str) -> Portion? {
  first = try one_amount(text)
  rest = after_any(first.description, ["plus ", "+"]) else first.description
  if (one_amount(rest) catch _ { none }) is some(second)
      and second.amount.unit != :whole
      and second.amount.unit.measure == first.amount.unit.measure {
    return Portion {
      amount: sum_of(first.amount, second.amount),
      description: second.description,
      remarks: first.remarks + second.remarks,
    }
  }

  first
}

// Reads "2-3 lb" as a range, and "8-6 oz" as a count and a size. "3-2 onions" is neither, so it
// counts as 3, and is kept as a remark too.
fn one_amount(text: Str) -> Portion? {
  (amount, description) = try read_leading_amount(text)
  (count, after) = split_false_range(text) else return Portion { amount, description }
  if 1 <= count <= max_hyphenated_count
      and try_leading_amount(after) is some((size, rest))
      and size.unit.is_size() {
    each = Portion { amount: size, description: rest }
    return each.repeated(Amount { grains: count * one, unit: :whole })
  }

  Portion { amount, description, remarks: ["{count}-{after.trim_suffix(description)}"] }
}

fn try_leading_amount(text: Str) -> (Amount, Text)? {
  read_leading_amount(text) catch _ { none }
}

const lead_ins = [
  "the ", "finely ", "freshly ", "fresh ", "grated ",
  "zest and ", "zest & ", "juice and ", "juice & ",
  "juice of ", "juice from ", "zest of ", "zest from ",
  "about ", "around ", "roughly ", "approximately ", "approx.", "approx ", "~",
]

// Turns "Juice of about 2 lemons" into "2 lemons", and "pinch of salt" into "a pinch of salt".
fn without_lead_in(text: Str) -> Text {
  rest = skipping(text, lead_ins)
  (first, some(after)) = rest.cut(' ') else return rest
  is_one = read_unit(first) is not none or is_container(first)
  if is_one and after_any(after, ["of "]) is not none { "a {rest}" } else { rest }
}

// Whether the amount is a number of containers, whose size isn't known.
fn Portion.is_in_containers(self) -> Bool {
  @container is not none and @size is none and not @amount.unit.is_size()
}

// How many cans, jars or packs there are. The store has no conversion for other containers.
fn Portion.container_count(self) -> Amount? {
  unit = try read_unit(try @container)
  size = @size else return if @amount.unit == unit { @amount } else { none }
  Amount { grains: try Grains.of(i128(@amount.grains) * one / size.grains), unit }
}

// The product that a text names, and how many of its remarks in brackets come before the name.
data Subject { product: Frozen<Product>, remarks_before: Int }

fn subject_of(text: Str, description: Str, catalog: Catalog) -> Subject {
  name = name_in(with_adjectives_joined(description))
  at = places_of(text, [last_word(name)]).first() else 0
  Subject { product: catalog.product(name), remarks_before: split_brackets(text[..at]).1.size }
}

fn last_word(name: Str) -> Str { name.cut_last(' ').1 else name }

// The first amount in brackets is the size, if one is wanted. The others are restatements. So are
// cups or spoons after the name that come to about the count, and any amount after them that does.
fn Portion.read_brackets(edit self, remarks: [Text], takes_size: Bool, subject: Subject) {
  var has_repeated_count = false
  for at, remark in remarks {
    stated = read_size(remark) else {
      @remarks.push(remark)
      continue
    }

    @remarks.extend(stated.remarks)
    @restatements.extend(stated.restatements)
    next = remarks.get(at + 1)?.lower_ascii() else ""
    is_total = remark.lower_ascii().contains("total") or next == "total"
    repeats_count = at >= subject.remarks_before
      and (stated.amount.unit is :cup | :tbsp | :tsp or has_repeated_count)
      and not (is_total or says_each(remark) or next == "each")
      and @container_count().map(count => agree(count, stated.amount, subject.product)) == true

    if repeats_count {
      has_repeated_count = true
      @restatements.push(Restatement {
        first: @size else @amount,
        second: stated.amount,
        is_of_each: false,
        written: remark,
      })
    } else if takes_size and @size is none and @can_have_size(stated.amount, remark) {
      @size = if is_total { share_of(stated.amount, @amount) } else { stated.amount }
      @amount = if is_total { stated.amount } else { times(@amount, stated.amount) }
    } else {
      @restate(stated.amount, remark, is_total)
    }
  }
}

// "2 packs (10) tortillas" has a size, but "two (2) cans" and "a dozen (12) eggs" don't.
fn Portion.can_have_size(self, size: Amount, written: Str) -> Bool {
  if size.unit != :whole { return size.unit != @amount.unit }
  @container is not none and (size.grains != @amount.grains or written.to_int() is none)
}

fn Portion.restate(edit self, second: Amount, written: Str, is_total: Bool) {
  if is_total or (@size is none and not says_each(written)) {
    @add_restatement(Restatement { first: @amount, second, is_of_each: false, written })
  } else if @size is none and @amount.unit.is_size() {
    // "2 lb steaks (8 oz each)" doesn't say the same thing twice.
    @remarks.push(written)
  } else {
    first = @size else Amount { grains: one, unit: @amount.unit }
    @add_restatement(Restatement { first, second, is_of_each: true, written })
  }
}

fn says_each(remark: Str) -> Bool {
  words = remark.lower_ascii().replace(".", "").words().list()
  words.any(word => word is "each" | "ea" | "apiece" | "per")
}

const words_before_size = ["a total ", "total", "net ", "weight", ":", "of ", "each "]

const words_after_size = [
  "each", "ea", "apiece", "per", "in", "total", "net", "weight", "size", "drained", "undrained",
]

// Reads a remark that's only an amount, such as "about 28 oz total", and not "1 cup for the top".
fn read_size(remark: Str) -> Portion? {
  if is_no_amount(remark) { return none }
  size = try (stated_portion(without_lead_in(skipping(remark, words_before_size))) catch _ { none })
  words = size.description.lower_ascii().cut_text("with ").0.replace(".", "").words().list()
  is_plain_count = has_figures(remark) and words.all(word => word == "total")
  if size.amount.unit == :whole and not is_plain_count { return none }
  is_bare = words.all(it => words_after_size.has(it) or is_container(it) or is_preparation(it))
  if is_bare { size } else { none }
}

fn sum_of(first: Amount, second: Amount) -> Amount {
  grains = Grains.of(first.grains + second.grains) else fail ReadError.too_large
  Amount { grains, unit: first.unit }
}

fn times(count: Amount, size: Amount) -> Amount {
  grains = Grains.of(max(i128(count.grains) * size.grains / one, 1)) else fail ReadError.too_large
  Amount { grains, unit: size.unit }
}

// Returns what's to `amount` as `to` is to `from`.
fn scaled(amount: Amount, from: Amount, to: Amount) -> Amount {
  exact = i128(amount.grains) * to.grains / from.grains
  Amount { grains: Grains.of(max(exact, 1)) else fail ReadError.too_large, unit: to.unit }
}

fn share_of(total: Amount, count: Amount) -> Amount {
  grains = Grains.of(max(i128(total.grains) * one / count.grains, 1)) else fail ReadError.too_large
  Amount { grains, unit: total.unit }
}
