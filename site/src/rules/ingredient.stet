// Reads a line of a recipe, such as "2 (15 oz) cans black beans, drained".
import json { Json }
import ./amount_reading { ReadError }
import ./cans { says_canned }
import ./catalog { Catalog }
import ./descriptions { starts_with_length_or_blend }
import ./peppers { as_counted, name_for }
import ./portion { Portion }
import ./portion_reading { read_addition, read_portion, with_commas_apart }
import ./units { Amount, a_little }
import ./wording {
  after_any, after_line_number, has_figures, has_own_name, ingredient_in, name_in, places_of,
  punctuation, split_brackets, with_adjectives_joined, with_ribs_as_stalks, without_adjectives,
}

// `written` is the whole line as it was typed, which is kept for the recipe's editor.
pub data Ingredient { name: Text, amount: Amount, written: Text = "" }
pub Ingredient is Json

pub fn read_ingredient(line: Str, catalog: Catalog) -> Ingredient {
  read_line(line, catalog).ingredient
}

pub data LineReading { ingredient: Ingredient, has_unused_number: Bool }

pub fn read_line(line: Str, catalog: Catalog) -> LineReading {
  written = without_bullet(line.trim())
  text = without_numbering(written)
  var reading = as_ribs_of_celery(text, catalog) else read_words(text, catalog)
  reading.ingredient.written = written

  // The 2 in "2. eggs" may have been meant as the amount.
  if text != written and reading.ingredient.amount == a_little { reading.has_unused_number = true }
  reading
}

// Only the name can tell whether ribs are a unit, so they're tried as stalks first.
fn as_ribs_of_celery(text: Str, catalog: Catalog) -> LineReading? {
  in_stalks = with_ribs_as_stalks(text)
  if in_stalks == text { return none }
  reading = read_words(in_stalks, catalog) catch _ { return none }
  if catalog.product(reading.ingredient.name).is_celery() { reading } else { none }
}

fn read_words(text: Str, catalog: Catalog) -> LineReading {
  portion = after_label(text, catalog) else with_additions(text, catalog)
  var name = as_meant(name_of(portion), portion)
  if name.is_empty() { fail ReadError.no_name }

  if portion.is_canned() and not catalog.product(name).is_canned() {
    name = catalog.canned_name_in(name) else name
  }

  // As just "28 oz tomatoes", a can would be met with fresh ones. Cans with no size have a line of
  // their own already.
  product = catalog.product(name)
  has_no_size = portion.amount.unit == :can and not portion.has_unused_number(product)
  if portion.is_canned() and not has_no_size and product.is_fresh() { name = "canned {name}" }

  LineReading {
    ingredient: Ingredient { name, amount: portion.amount },
    has_unused_number: portion.has_unused_number(catalog.product(name)),
  }
}

// Returns the store's products that a line lists after a comma, as in "cheddar, salsa and a lime".
pub fn products_in_remarks(ingredient: Ingredient, catalog: Catalog) -> List<Text> {
  (plain, _) = split_brackets(ingredient.written.lower_ascii())

  // A name may have a comma of its own, as "cooked, diced bacon" does.
  last = ingredient.name.lower_ascii().words().list().last() else return []

  // The name may have been saved as a plural, as "1 pepper" is.
  end_of_name = if plain.contains(last) { last } else { last.trim_suffix("s").trim_suffix("e") }
  remarks = plain.cut_text(end_of_name).1?.cut(',').1 else return []
  remarks.replace(" and ", ",").replace(" plus ", ",").split(',').list().filter_map(remark => {
    named = read_ingredient(remark, catalog) catch _ { return none }
    catalog.find(named.name)?.name
  })
}

// Reads "For the sauce: 2 cups milk". Returns none if no label is followed by an amount and a name.
fn after_label(text: Str, catalog: Catalog) -> Portion? {
  var found: Portion? = none, start = 0
  for colon in places_of(text, [":"]) {
    if not can_be_label(text[start..colon], catalog)
        or starts_with_length_or_blend(text[colon + 1..]) {
      break
    }

    start = colon + 1
    var portion = with_additions(with_commas_apart(text[start..]), catalog)
    if portion.amount != a_little and has_name(portion.description, catalog) {
      portion.remarks.push(text[..colon])
      if says_canned(text[..colon]) { portion.is_called_canned = true }
      found = portion
    }
  }

  found
}

// After an adjective and a comma, only the store can tell a name from a remark.
fn has_name(description: Str, catalog: Catalog) -> Bool {
  if has_own_name(description) { return true }
  with_adjectives_joined(description) != description
    and description.split(',').list().any(clause => {
      catalog.find(clause) is not none or catalog.find(without_adjectives(clause)) is not none
    })
}

// Words aren't a label if the store lists them, or if they measure something, as "1 cup ale" does.
fn can_be_label(words: Str, catalog: Catalog) -> Bool {
  (plain, _) = split_brackets(words)
  portion = (read_portion(plain, catalog) catch _ { none })
    else return catalog.find(plain.replace(",", " ")) is none
  portion.amount.unit == :whole and catalog.find(name_in(portion.description)) is none
}

// Reads "2 cups cheddar, plus 1 cup for topping" as 3 cups.
fn with_additions(text: Str, catalog: Catalog) -> Portion {
  (first, additions) = split_at_plus(text, catalog)
  var portion = read_portion(first, catalog) else unmeasured(first)
  for addition in additions { add_to(edit portion, addition, catalog) }
  for remark in replace(edit portion.remarks, []) {
    if after_any(remark, ["plus ", "+"]) is some(addition) {
      add_to(edit portion, addition, catalog)
    } else {
      portion.remarks.push(remark)
    }
  }

  portion
}

fn split_at_plus(text: Str, catalog: Catalog) -> (Text, List<Text>) {
  marks = [" plus ", ",plus ", "+"]
  places = places_of(text, marks)
  var end = text.size, additions = List<Text>()
  for at in reverse places {
    after = after_any(text[at..end], marks) else continue
    if (is_addition(after, text[..places[0]], catalog) catch _ { true }) {
      additions.push(after.trim_end_chars(punctuation))
      end = at
    }
  }

  if additions.is_empty() { return (text, []) }
  (text[..end].trim_end_chars(punctuation), additions.reversed())
}

// "Salt + pepper" and "milk plus an egg" stay whole as names, so that the list still shows both.
fn is_addition(text: Str, first: Str, catalog: Catalog) -> Bool {
  if after_any(text, ["more", "extra", "additional", "some ", "a little", "a few"]) is not none {
    return true
  }

  more = read_addition(text, catalog) else return false
  has_figures(text)
    or is_more_of(more, read_portion(first, catalog) else unmeasured(first), catalog)
}

// What can't be added is kept as a remark.
fn add_to(edit portion: Portion, addition: Str, catalog: Catalog) {
  if (read_addition(addition, catalog, portion.description) catch :bad_number { none })
      is some(more) {
    // In "1 cup plus 2 tbsp flour", the name comes after both amounts.
    if main_ingredient(portion) is none and ingredient_in(more.description) is not none {
      portion.remarks.push(replace(edit portion.description, more.description))
    }

    if is_more_of(more, portion, catalog)
        and not is_can_beside_fresh(more, portion, catalog)
        and portion.add(more) {
      return
    }
  }

  (plain, remarks) = split_brackets(addition)
  portion.remarks.extend([plain] + remarks)
}

fn is_more_of(more: Portion, first: Portion, catalog: Catalog) -> Bool {
  name = ingredient_in(more.description) else return true
  main_ingredient(first).map(it => catalog.item(as_meant(it, first)))
    == catalog.item(as_meant(name, more))
}

fn is_can_beside_fresh(more: Portion, first: Portion, catalog: Catalog) -> Bool {
  more.is_canned() and not first.is_canned() and catalog.product(name_of(first)).is_fresh()
}

fn name_of(portion: Portion) -> Text { name_in(with_adjectives_joined(portion.description)) }

// "1 (8 oz) pepper" is counted, and "pepper, 1 bottle" isn't.
fn as_meant(name: Str, portion: Portion) -> Text {
  if portion.container is not none { return name }
  if portion.size is none { name_for(name, portion.amount) } else { as_counted(name) }
}

fn main_ingredient(portion: Portion) -> Text? {
  ingredient_in(with_adjectives_joined(portion.description))
}

fn unmeasured(text: Str) -> Portion {
  (description, remarks) = split_brackets(text)
  Portion { amount: a_little, description, remarks, is_called_canned: says_canned(text) }
}

fn without_numbering(line: Str) -> Text {
  var text: Text = line
  while after_line_number(text) is some(rest) { text = without_bullet(rest) }
  text
}

// Lists that are pasted from a web page often have these.
fn without_bullet(line: Str) -> Text {
  for bullet in ["- ", "* ", "•", "▢"] {
    if line.strip_prefix(bullet) is some(rest) { return rest.trim() }
  }

  line
}
