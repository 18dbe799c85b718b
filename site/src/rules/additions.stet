// Reads what follows a plus, and adds it if it's more of the same ingredient.
import ./cans { is_a_can }
import ./catalog { Catalog }
import ./descriptions { starts_with_length_or_blend }
import ./peppers { name_pepper_by_portion }
import ./portion { Portion }
import ./portion_reading { amount_first, read_portion, with_commas_apart }
import ./units { a_little }
import ./wording {
  after_any, has_figures, ingredient_in, places_of, punctuation, skipping, split_brackets,
  with_adjectives_joined,
}

// Reads "2 cups cheddar, plus 1 cup for topping" as 3 cups. Also returns the text before the plus.
pub fn with_additions(text: Str, catalog: Catalog) -> (Portion, Text) {
  (first, additions) = split_at_plus(text, catalog)
  var portion = read_portion(first, catalog) else unmeasured(first)
  for addition in additions { add_to(edit portion, first, addition, catalog) }
  for remark in replace(edit portion.remarks, []) {
    if after_any(remark, ["plus ", "+"]) is some(addition) {
      add_to(edit portion, first, addition, catalog)
    } else {
      portion.remarks.push(remark)
    }
  }

  (portion, first)
}

fn unmeasured(text: Str) -> Portion {
  (description, remarks) = split_brackets(text)
  Portion { amount: a_little, description, remarks }
}

fn split_at_plus(text: Str, catalog: Catalog) -> (Text, List<Text>) {
  marks = [" plus ", ",plus ", "+"]
  places = places_of(text, marks)
  var end = text.size, additions = List<Text>()
  for at in reverse places {
    after = after_any(text[at..end], marks) else continue
    if (is_addition(after, text[..places[0]], catalog) catch _ { true }) {
      additions.push(after.trim_end_chars(punctuation))
      end = at
    }
  }

  if additions.is_empty() { return (text, []) }
  (text[..end].trim_end_chars(punctuation), additions.reversed())
}

// "Salt + pepper" and "milk plus an egg" stay whole as names, so that the list still shows both.
fn is_addition(text: Str, first: Str, catalog: Catalog) -> Bool {
  if after_any(text, ["more", "extra", "additional", "some ", "a little", "a few"]) is not none {
    return true
  }

  more = read_addition(text, catalog) else return false
  has_figures(text)
    or is_more_of(more, read_portion(first, catalog) else unmeasured(first), catalog)
}

// Turns "an extra 2 tbsp, melted" into a text that starts with its amount.
fn from_amount(addition: Str) -> Text {
  skipping(addition, ["about ", "another ", "an extra ", "an additional ", "a further ", "extra "])
}

// `earlier` is the description before the plus, which may be the only one with a name.
fn read_addition(addition: Str, catalog: Catalog, earlier: Str = "") -> Portion? {
  plain = from_amount(addition)
  if starts_with_length_or_blend(plain) { return none }
  amount_first(with_commas_apart(plain), catalog, earlier)
}

// `first` is the text that the portion was read from. What can't be added is kept as a remark.
fn add_to(edit portion: Portion, first: Str, addition: Str, catalog: Catalog) {
  if (read_addition(addition, catalog, portion.description) catch :bad_number { none })
      is some(more) {
    // In "1 cup plus 2 tbsp flour", the name comes after both amounts.
    if main_ingredient(portion) is none and ingredient_in(more.description) is not none {
      portion.remarks.push(replace(edit portion.description, more.description))
    }

    if is_more_of(more, portion, catalog) {
      // If a can were added to fresh food, the sum would be bought fresh.
      is_can_beside_fresh = is_a_can(more, with_commas_apart(from_amount(addition)))
        and not is_a_can(portion, first)
        and catalog.product(portion.name()).is_fresh()
      if not is_can_beside_fresh and portion.add(more) { return }
    }
  }

  (plain, remarks) = split_brackets(addition)
  portion.remarks.extend([plain] + remarks)
}

fn is_more_of(more: Portion, first: Portion, catalog: Catalog) -> Bool {
  name = ingredient_in(more.description) else return true
  main_ingredient(first).map(it => catalog.item(name_pepper_by_portion(it, first)))
    == catalog.item(name_pepper_by_portion(name, more))
}

fn main_ingredient(portion: Portion) -> Text? {
  ingredient_in(with_adjectives_joined(portion.description))
}
