// The words that stand around a recipe's amounts: names, containers and remarks.
import unicode
import ./names { is_preparation, name_key }

// Returns what follows the first of the prefixes that the text starts with, in any capitals.
pub fn after_any(text: Str, prefixes: [Str]) -> Text? {
  prefix = try prefixes.first_where(it => text.bytes.starts_with_no_case_ascii(it))
  text[prefix.size..].trim()
}

// Takes off each of the prefixes in turn, if it's there.
pub fn skipping(text: Str, prefixes: [Str]) -> Text {
  var rest: Text = text
  for prefix in prefixes { rest = after_any(rest, [prefix]) else rest }
  rest
}

pub fn single_spaced(text: Str) -> Text { text.replace("\u{a0}", " ").words().list().join(" ") }

const digits = ascii_set("0123456789")

// Returns what follows the "4. " or "4)" of a numbered line. Without its space, "4.8" is an amount,
// but trimming may have taken the space from a line that's blank.
pub fn after_line_number(line: Str) -> Str? {
  text = without_indent(line)
  marked = text.trim_start_chars(digits)
  if marked == text or marked.first_chars(1) is not "." | ")" { return none }
  rest = marked[1..]
  is_decimal = marked.starts_with(".") and not rest.is_empty() and without_indent(rest) == rest
  if is_decimal { none } else { without_indent(rest) }
}

fn without_indent(text: Str) -> Str {
  var rest = text.trim_start()
  while rest.strip_prefix("\u{a0}") is some(after) { rest = after.trim_start() }
  rest
}

const percentage_bytes = ascii_set("0123456789./-")

// Whether the text has a number that isn't written in words, other than a percentage.
pub fn has_figures(text: Str) -> Bool {
  marked = single_spaced(text).lower_ascii().replace("percent", "%").replace("–", "-")
  marked.split_inclusive('%').any(part => {
    rest = part.strip_suffix("%")?.trim_end().trim_end_chars(percentage_bytes) else part
    rest.char_list().any(char => unicode.category(char) is :decimal_number | :other_number)
  })
}

// Turns "1 can (15 oz, drained) beans" into "1 can beans", and the remarks "15 oz" and "drained".
pub fn split_brackets(text: Str) -> (Text, List<Text>) {
  var outside = "", inside = "", depth = 0
  for char in text.chars {
    if char is '(' | '[' | ')' | ']' {
      depth = if char is '(' | '[' { depth + 1 } else { max(depth - 1, 0) }
      outside.add(" ")
      inside.add(";")
    } else if depth == 0 {
      outside.push_char(char)
    } else {
      inside.push_char(char)
    }
  }

  remarks = inside.replace(", ", ";").split(';').list().map(single_spaced)
  (single_spaced(outside), remarks.filter(remark => not remark.is_empty()))
}

// Returns the places, outside brackets, where one of the marks starts, in any capitals.
pub fn places_of(text: Str, marks: [Str]) -> List<Int> {
  var places = List<Int>(), depth = 0
  for at, byte in text.bytes {
    if byte is '(' | '[' { depth += 1 }
    if byte is ')' | ']' { depth = max(depth - 1, 0) }
    if depth == 0 and marks.any(mark => text.bytes[at..].starts_with_no_case_ascii(mark)) {
      places.push(at)
    }
  }

  places
}

const containers = [
  "can", "tin", "jar", "bag", "box", "bottle", "carton", "block", "package", "pack", "packet",
  "pkg", "tub", "tube", "container", "canister", "jug", "pouch", "envelope", "sachet", "wedge",
  "bar", "brick", "loaf",
]

const container_keys = containers.map(name_key)

pub fn is_container(word: Str) -> Bool { container_keys.has(name_key(word.trim_suffix("."))) }

// Splits "large boxes of rice" into "boxes" and "of rice".
pub fn leading_container(text: Str) -> (Text, Text)? {
  plain = after_any(text, ["large ", "medium ", "small ", "big ", "more ", "extra "]) else text
  (word, rest) = plain.cut(' ')
  if is_container(word) { (word, rest else "") } else { none }
}

pub fn is_plural(container: Str) -> Bool { container.lower_ascii().trim_suffix(".").ends_with("s") }

const cuts = ["fillets", "filets", "steaks", "breasts", "chops", "cutlets", "patties"]

// Whether the words after an amount name several pieces of meat or fish.
pub fn names_cuts(description: Str) -> Bool {
  name_in(description).lower_ascii().words().list().any(word => cuts.has(word))
}

// Leaves out the remarks, as in "of parsley, chopped". The brackets have gone already.
pub fn name_in(description: Str) -> Text {
  var plain = ""
  for clause in description.split(',') {
    plain.add(clause)
    if not is_only_adjective(plain) { break }
  }

  var name = skipping(single_spaced(plain), ["of ", "a little "])
  for suffix in [" to taste", " for serving", " to serve"] {
    if name.bytes.ends_with_no_case_ascii(suffix) { name.truncate(name.size - suffix.size) }
  }

  name
}

pub fn last_word(name: Str) -> Str { name.cut_last(' ').1 else name }

// The comma in "boneless, skinless chicken" doesn't start a remark.
fn is_only_adjective(words: Str) -> Bool {
  words.trim().lower_ascii() is "boneless" | "skinless" | "bone-in" | "large" | "small" | "ripe"
}

const words_that_start_a_remark = ["for", "to", "as", "if", "when", "at", "on", "in", "or", "with"]

const fillers = [
  "more", "extra", "additional", "of", "the", "and", "total", "each", "optional", "divided",
  "reserved", "topping", "garnish",
]

const conditions = [
  "packed", "heaping", "lightly", "well", "cold", "warm", "hot",
  "room", "temperature", "whole", "raw", "cooked", "uncooked", "rinsed", "washed", "drained",
  "trimmed", "halved", "quartered", "cubed", "crumbled", "sifted", "beaten", "toasted", "juiced",
]

pub const punctuation = ascii_set(" ,;:.!*-")

// Returns the ingredient that the words after an amount name. That's "butter" for "melted butter
// for the pan", and none for "more, to serve". A word that isn't known is taken for an ingredient.
pub fn ingredient_in(description: Str) -> Text? {
  var named = List<Text>()
  for written in name_in(description).lower_ascii().words() {
    word = written.trim_chars(punctuation)
    if words_that_start_a_remark.has(word) { break }
    if not (word.is_empty() or fillers.has(word) or conditions.has(word) or is_container(word)) {
      named.push(word)
    }
  }

  if named.all(word => is_preparation(word)) { none } else { named.join(" ") }
}

const kinds = [
  "dried", "dry", "frozen", "canned", "ground", "crushed", "smoked", "roasted", "firm",
  "extra-firm", "soft", "lean", "plain", "salted", "unsalted", "red", "green", "yellow", "white",
  "brown", "black",
]

// Whether the words after an amount could be a name by themselves. "Firm" only says what kind.
pub fn has_own_name(description: Str) -> Bool {
  name = ingredient_in(description) else return false
  name.words().list().any(word => not kinds.has(word) and not is_preparation(word))
}

// Turns "cooked, diced ham, warmed" into "cooked diced ham, warmed". It's for words that have to
// hold a name, which those after a plus or a colon needn't, as in "plus 2 tbsp cold, cut up".
pub fn with_adjectives_joined(description: Str) -> Text {
  var joined: Text = description
  while joined.cut(',') is (before, some(after))
      and not before.is_blank()
      and before.lower_ascii().words().list().all(word => is_adjective(word)) {
    joined = "{before} {after}"
  }

  joined
}

pub fn without_adjectives(words: Str) -> Text {
  words.lower_ascii().words().list().filter(word => not is_adjective(word)).join(" ")
}

fn is_adjective(word: Str) -> Bool {
  is_participle = word.ends_with("ed") and not word.ends_with("eed")
  is_participle
    or is_preparation(word)
    or is_only_adjective(word)
    or kinds.has(word)
    or conditions.has(word)
}

pub fn is_rib(word: Str) -> Bool { word.lower_ascii() is "rib" | "ribs" }

// Turns "2 ribs celery" into "2 stalks celery". In "2 celery ribs", they're already in the name.
pub fn with_ribs_as_stalks(text: Str) -> Text {
  var changed = "", word = ""
  for char in "{text} ".chars {
    if unicode.is_letter(char) {
      word.push_char(char)
      continue
    }

    is_unit = is_rib(word) and not changed.bytes.ends_with_no_case_ascii("celery ")
    changed.add(if is_unit { "stalks" } else { word })
    changed.push_char(char)
    word.clear()
  }

  changed.trim_suffix(" ")
}
