// Decides whether a line's food comes from a can, and names it so that fresh food can't meet it.
import ./amount_reading { read_unit, try_leading_amount }
import ./catalog { Catalog }
import ./names { is_preparation }
import ./portion { Portion }
import ./product { Product }
import ./wording { has_figures, places_of, punctuation, split_brackets }

// `written` is the text that the portion was read from, and `label` is any that came before it.
// A jar isn't a can here.
pub fn is_a_can(portion: Portion, written: Str, label: Str = "") -> Bool {
  portion.container == "can"
    or portion.restatements.any(it => it.second.unit == :can)
    or says_canned(written)
    or (not label.is_empty() and says_canned(label))
}

// Returns the name under which a can of something is saved. That's the store's own name for it, if
// it has one. As just "28 oz tomatoes", it would be met with fresh ones.
pub fn name_for_can(name: Str, portion: Portion, catalog: Catalog) -> Text {
  is_listed = catalog.product(name).is_sold_in_can_or_jar()
  listed: Text = if is_listed { name } else { catalog.can_or_jar_name_in(name) else name }
  product = catalog.product(listed)
  if product.is_fresh() and may_have_size(portion, product) { "canned {listed}" } else { listed }
}

// "2 cans tomatoes" has no size, so its unit already gives it a line of its own. But a number that
// wasn't used may be a size that went unread, as in "1 can tomatoes, 28 oz".
fn may_have_size(portion: Portion, product: Product) -> Bool {
  portion.amount.unit != :can or portion.has_unused_number(product)
}

// "28 oz can", "from a tin" and "canned" say so. "Fresh or canned" and "can be frozen" don't.
fn says_canned(text: Str) -> Bool {
  // In "4 tomatoes, or 1 (14 oz can)" and "fresh, canned, or frozen", it's only one of the choices.
  end = places_of(text, [", or "]).first() else text.size
  (plain, in_brackets) =
    split_brackets(text[..end].lower_ascii().replace(";", ",").replace(":", ","))
  clauses = ([plain] + in_brackets).join(",").split(',').list().map(words_of)
  is_choice = end < text.size or clauses.any(words => words.first() == "or")
  clauses.any(words => {
    is_about(words, ["can", "cans", "tin", "tins"])
      or (not is_choice and is_about(words, ["canned", "tinned"]))
  })
}

fn words_of(clause: Str) -> List<Text> {
  clause.replace("-", " ").words().list().map(word => "{word.trim_chars(punctuation)}")
}

// Whether a clause has one of the words for a can, and says only how large it is or what's in it.
fn is_about(words: [Text], can_words: [Str]) -> Bool {
  at = words.find_where(word => can_words.has(word)) else return false
  if words.get(at + 1) is some(next) and not goes_with_a_can(next) { return false }
  other = words[..at].find_where(word => not goes_with_a_can(word)) else return true

  // After its size, a can may be described in any words, as in "15 oz low-salt can".
  words[..other].any(word => has_figures(word))
    and not words[other..at].any(word => word is "or" | "for" | "not" | "inch")
}

const words_beside_a_can = [
  "from", "in", "of", "with", "and", "the", "per", "each", "total", "about", "x", "fl", "fluid",
  "big", "whole", "drained", "undrained", "rinsed", "preferably",
]

fn goes_with_a_can(word: Str) -> Bool {
  words_beside_a_can.has(word)
    or is_preparation(word)
    or has_figures(word)
    or read_unit(word) is not none
    or try_leading_amount("{word} can") is not none
}
