// Decides whether an amount in brackets is a container's size, a restatement or only a remark.
import ./amount_reading { try_leading_amount, without_lead_in }
import ./amount_sums { share_of, times }
import ./catalog { Catalog }
import ./descriptions { starts_with_length_or_blend }
import ./leading_portion { stated_portion }
import ./names { is_preparation }
import ./portion { Portion }
import ./product { Product }
import ./restatement { Restatement, agree }
import ./units { Amount, one }
import ./wording {
  after_any, has_figures, is_container, last_word, name_in, places_of, skipping, split_brackets,
  with_adjectives_joined,
}

// The brackets in "4 (6 oz) salmon fillets" give a size, though there's no container.
pub fn size_follows_count(text: Str) -> Bool {
  (count, rest) = try_leading_amount(without_lead_in(text)) else return false
  inside = after_any(rest, ["(", "["]) else return false
  count.unit == :whole and try_leading_amount(inside) is not none
}

// The product that a text names, and how many of its remarks in brackets come before the name.
pub data Subject { product: Frozen<Product>, remarks_before: Int }

pub fn subject_of(text: Str, description: Str, catalog: Catalog) -> Subject {
  name = name_in(with_adjectives_joined(description))
  at = places_of(text, [last_word(name)]).first() else 0
  Subject { product: catalog.product(name), remarks_before: split_brackets(text[..at]).1.size }
}

// The first amount in brackets is the size, if one is wanted. The others are restatements. So are
// cups or spoons after the name that come to about the count, and any amount after them that does.
pub fn read_brackets(edit portion: Portion, remarks: [Text], takes_size: Bool, subject: Subject) {
  var has_repeated_count = false
  for at, remark in remarks {
    stated = read_size(remark) else {
      portion.remarks.push(remark)
      continue
    }

    portion.take_notes_of(stated)
    next = remarks.get(at + 1)?.lower_ascii() else ""
    is_total = remark.lower_ascii().contains("total") or next == "total"
    repeats_count = at >= subject.remarks_before
      and (stated.amount.unit is :cup | :tbsp | :tsp or has_repeated_count)
      and not (is_total or says_each(remark) or next == "each")
      and portion.container_count().map(count => agree(count, stated.amount, subject.product))
        == true

    if repeats_count {
      has_repeated_count = true
      portion.restatements.push(Restatement {
        first: portion.size else portion.amount,
        second: stated.amount,
        is_of_each: false,
        written: remark,
      })
    } else if takes_size
        and portion.size is none
        and can_have_size(portion, stated.amount, remark) {
      portion.size = if is_total { share_of(stated.amount, portion.amount) } else { stated.amount }
      portion.amount = if is_total { stated.amount } else { times(portion.amount, stated.amount) }
    } else {
      restate(edit portion, stated.amount, remark, is_total)
    }
  }
}

// "2 packs (10) tortillas" has a size, but "two (2) cans" and "a dozen (12) eggs" don't.
fn can_have_size(portion: Portion, size: Amount, written: Str) -> Bool {
  if size.unit != :whole { return size.unit != portion.amount.unit }
  portion.container is not none
    and (size.grains != portion.amount.grains or written.to_int() is none)
}

fn restate(edit portion: Portion, second: Amount, written: Str, is_total: Bool) {
  if is_total or (portion.size is none and not says_each(written)) {
    portion.add_restatement(Restatement {
      first: portion.amount,
      second,
      is_of_each: false,
      written,
    })
  } else if portion.size is none and portion.amount.unit.is_size() {
    // "2 lb steaks (8 oz each)" doesn't say the same thing twice.
    portion.remarks.push(written)
  } else {
    first = portion.size else Amount { grains: one, unit: portion.amount.unit }
    portion.add_restatement(Restatement { first, second, is_of_each: true, written })
  }
}

fn says_each(remark: Str) -> Bool {
  words = remark.lower_ascii().replace(".", "").words().list()
  words.any(word => word is "each" | "ea" | "apiece" | "per")
}

const words_before_size = ["a total ", "total", "net ", "weight", ":", "of ", "each "]

const words_after_size = [
  "each", "ea", "apiece", "per", "in", "total", "net", "weight", "size", "drained", "undrained",
]

// Reads a remark that's only an amount, such as "about 28 oz total", and not "1 cup for the top".
fn read_size(remark: Str) -> Portion? {
  if starts_with_length_or_blend(remark) { return none }
  size = try (stated_portion(without_lead_in(skipping(remark, words_before_size))) catch _ { none })
  words = size.description.lower_ascii().cut_text("with ").0.replace(".", "").words().list()
  is_plain_count = has_figures(remark) and words.all(word => word == "total")
  if size.amount.unit == :whole and not is_plain_count { return none }
  is_bare = words.all(it => words_after_size.has(it) or is_container(it) or is_preparation(it))
  if is_bare { size } else { none }
}
