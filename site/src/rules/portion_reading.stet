// Finds a line's amount, before or after its name, as in "2 cups rice" or "rice, 2 cups".
import ./amount_reading { without_lead_in }
import ./brackets { read_brackets, size_follows_count, subject_of }
import ./catalog { Catalog }
import ./descriptions { starts_with_length_or_blend }
import ./leading_portion { leading_portion }
import ./names { is_preparation }
import ./portion { Portion }
import ./units { a_little }
import ./wording {
  after_any, has_figures, has_own_name, is_container, is_rib, last_word, leading_container, name_in,
  split_brackets,
}

// Returns none if the text has no amount.
pub fn read_portion(text: Str, catalog: Catalog) -> Portion? {
  // A product's own name may start like an amount, as "three bean salad" does.
  if catalog.find(text.cut_in(name_endings).0) is not none { return amount_last(text, catalog) }
  amount_first(text, catalog) else amount_last(text, catalog)
}

const opening_brackets = ascii_set("([")
const name_endings = ascii_set(",:([")

// Reads "2 cups rice". If the text names nothing, it's about the `earlier` description.
pub fn amount_first(text: Str, catalog: Catalog, earlier: Str = "") -> Portion? {
  (plain, remarks) = split_brackets(text)
  var portion = try leading_portion(plain)
  words = leading_container(portion.description)?.1 else portion.description
  is_named = earlier.is_empty() or has_own_name(words)
  subject = subject_of(text, if is_named { words } else { earlier }, catalog)
  takes_size = portion.is_in_containers() or size_follows_count(text)
  read_brackets(edit portion, remarks, takes_size, subject)

  // "15 oz can beans" has a container, but "1 lb brick cheese" may not.
  is_in_name = after_any(portion.description, ["bar ", "brick ", "tube "]) is not none
  if portion.size is not none or (portion.amount.unit.is_size() and not is_in_name) {
    if leading_container(portion.description) is some((_, rest)) { portion.description = rest }
  }

  portion
}

// Reads "rice, 2 cups", "rice: 2 cups" or "rice (2 cups)".
fn amount_last(text: Str, catalog: Catalog) -> Portion? {
  (plain, remarks) = split_brackets(text)
  (name, after) = plain.cut_in(name_endings)
  is_bracket_first = text.bytes.find_in(opening_brackets) == text.bytes.find_in(name_endings)

  var clauses: List<Text> = [after else ""] + remarks

  // In "beans (15 oz), 2 cans", the brackets only give the size of a can.
  is_count_next = (trailing_portion(clauses[0]) catch _ { none })?.is_in_containers() == true
  if is_bracket_first
      and not is_count_next
      and trailing_portion(clauses.get(1) else "") is not none {
    clauses.swap(0, 1)
  }

  // The colon in "tortillas: 6-inch" ends the name, though no amount follows.
  is_described = starts_with_length_or_blend(clauses[0]) and catalog.find(name) is not none
  var portion = if is_described {
    Portion { amount: a_little, description: clauses[0] }
  } else {
    try trailing_portion(clauses[0])
  }

  read_brackets(
    edit portion,
    clauses[1..],
    portion.is_in_containers(),
    subject_of(text, name, catalog),
  )

  // "Lamb, 8 ribs" are lamb ribs.
  counted = name_in(portion.description)
  is_in_name = is_rib(counted) and not is_rib(last_word(name.trim()))
  whole_name: Text = if is_in_name { "{name} {counted}" } else { name }
  portion.remarks.push(replace(edit portion.description, whole_name))
  portion
}

fn trailing_portion(text: Str) -> Portion? {
  if starts_with_length_or_blend(text) { return none }
  portion = try leading_portion(with_commas_apart(text))
  if portion.amount.unit != :whole or has_figures(without_lead_in(text.trim()).first_chars(2)) {
    return portion
  }

  // Remarks such as "half for the top" and "a handful" only start like counts.
  words = name_in(portion.description).words().list()
  if words.all(word => is_preparation(word) or is_container(word) or is_rib(word)) {
    portion
  } else {
    none
  }
}

// Where no name has to follow an amount, a comma may touch its unit. Elsewhere, as in "4 cloves,
// whole", the word before a comma is the name.
pub fn with_commas_apart(text: Str) -> Text { text.replace(", ", " , ").trim() }
