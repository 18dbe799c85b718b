// Reads a line of a recipe, such as "2 (15 oz) cans black beans, drained".
import json { Json }
import ./additions { with_additions }
import ./amount_reading { ReadError }
import ./cans { is_a_can, name_for_can }
import ./catalog { Catalog }
import ./descriptions { starts_with_length_or_blend }
import ./peppers { name_pepper_by_portion }
import ./portion { Portion }
import ./portion_reading { read_portion, with_commas_apart }
import ./units { Amount, a_little }
import ./wording {
  after_line_number, has_own_name, name_in, places_of, split_brackets, with_adjectives_joined,
  with_ribs_as_stalks, without_adjectives,
}

// `written` is the whole line as it was typed, which is kept for the recipe's editor.
pub data Ingredient { name: Text, amount: Amount, written: Text = "" }
pub Ingredient is Json

pub fn read_ingredient(line: Str, catalog: Catalog) -> Ingredient {
  read_line(line, catalog).ingredient
}

pub data LineReading { ingredient: Ingredient, has_unused_number: Bool }

pub fn read_line(line: Str, catalog: Catalog) -> LineReading {
  written = without_bullet(line.trim())
  text = without_numbering(written)
  var reading = as_ribs_of_celery(text, catalog) else read_words(text, catalog)
  reading.ingredient.written = written

  // The 2 in "2. eggs" may have been meant as the amount.
  if text != written and reading.ingredient.amount == a_little { reading.has_unused_number = true }
  reading
}

// Only the name can tell whether ribs are a unit, so they're tried as stalks first.
fn as_ribs_of_celery(text: Str, catalog: Catalog) -> LineReading? {
  in_stalks = with_ribs_as_stalks(text)
  if in_stalks == text { return none }
  reading = read_words(in_stalks, catalog) catch _ { return none }
  if catalog.product(reading.ingredient.name).is_celery() { reading } else { none }
}

// `written` is the part of the line that the portion was read from, between any label and any plus.
data LineParts { portion: Portion, written: Text, label: Text = "" }

fn read_words(text: Str, catalog: Catalog) -> LineReading {
  parts = after_label(text, catalog) else without_label(text, catalog)
  name = saved_name(parts, catalog)
  LineReading {
    ingredient: Ingredient { name, amount: parts.portion.amount },
    has_unused_number: parts.portion.has_unused_number(catalog.product(name)),
  }
}

// The list knows a food only by its name, so that has to tell cans and peppers apart.
fn saved_name(parts: LineParts, catalog: Catalog) -> Text {
  LineParts { portion, written, label } = parts
  name = name_pepper_by_portion(portion.name(), portion)
  if name.is_empty() { fail ReadError.no_name }
  if is_a_can(portion, written, label) { name_for_can(name, portion, catalog) } else { name }
}

fn without_label(text: Str, catalog: Catalog) -> LineParts {
  (portion, written) = with_additions(text, catalog)
  LineParts { portion, written }
}

// Reads "For the sauce: 2 cups milk". Returns none if no label is followed by an amount and a name.
fn after_label(text: Str, catalog: Catalog) -> LineParts? {
  var found: LineParts? = none, start = 0
  for colon in places_of(text, [":"]) {
    if not can_be_label(text[start..colon], catalog)
        or starts_with_length_or_blend(text[colon + 1..]) {
      break
    }

    start = colon + 1
    var parts = without_label(with_commas_apart(text[start..]), catalog)
    if parts.portion.amount != a_little and has_name(parts.portion.description, catalog) {
      parts.label = text[..colon]
      parts.portion.remarks.push(parts.label)
      found = parts
    }
  }

  found
}

// After an adjective and a comma, only the store can tell a name from a remark.
fn has_name(description: Str, catalog: Catalog) -> Bool {
  if has_own_name(description) { return true }
  with_adjectives_joined(description) != description
    and description.split(',').list().any(clause => {
      catalog.find(clause) is not none or catalog.find(without_adjectives(clause)) is not none
    })
}

// Words aren't a label if the store lists them, or if they measure something, as "1 cup ale" does.
fn can_be_label(words: Str, catalog: Catalog) -> Bool {
  (plain, _) = split_brackets(words)
  portion = (read_portion(plain, catalog) catch _ { none })
    else return catalog.find(plain.replace(",", " ")) is none
  portion.amount.unit == :whole and catalog.find(name_in(portion.description)) is none
}

fn without_numbering(line: Str) -> Text {
  var text: Text = line
  while after_line_number(text) is some(rest) { text = without_bullet(rest) }
  text
}

// Lists that are pasted from a web page often have these.
fn without_bullet(line: Str) -> Text {
  for bullet in ["- ", "* ", "•", "▢"] {
    if line.strip_prefix(bullet) is some(rest) { return rest.trim() }
  }

  line
}
