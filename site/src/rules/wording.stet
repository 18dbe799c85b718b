// The words that stand around a recipe's amounts: names, containers and remarks.
import ./names { name_key }

// Returns what follows the first of the prefixes that the text starts with, in any capitals.
pub fn after_any(text: Str, prefixes: [Str]) -> Text? {
  prefix = try prefixes.first_where(it => text.bytes.starts_with_no_case_ascii(it))
  text[prefix.size..].trim()
}

// Takes off each of the prefixes in turn, if it's there.
pub fn skipping(text: Str, prefixes: [Str]) -> Text {
  var rest: Text = text
  for prefix in prefixes { rest = after_any(rest, [prefix]) else rest }
  rest
}

pub fn single_spaced(text: Str) -> Text { text.replace("\u{a0}", " ").words().list().join(" ") }

// Turns "1 can (15 oz, drained) beans" into "1 can beans", and the remarks "15 oz" and "drained".
pub fn split_brackets(text: Str) -> (Text, List<Text>) {
  var outside = "", inside = "", depth = 0
  for char in text.chars {
    if char is '(' | '[' | ')' | ']' {
      depth = if char is '(' | '[' { depth + 1 } else { max(depth - 1, 0) }
      outside.add(" ")
      inside.add(";")
    } else if depth == 0 {
      outside.push_char(char)
    } else {
      inside.push_char(char)
    }
  }

  remarks = inside.replace(", ", ";").split(';').list().map(single_spaced)
  (single_spaced(outside), remarks.filter(remark => not remark.is_empty()))
}

const containers = [
  "can", "tin", "jar", "bag", "box", "bottle", "carton", "block", "package", "pack", "packet",
  "pkg", "tub", "tube", "container", "canister", "jug", "pouch", "envelope", "sachet", "wedge",
  "bar", "brick", "loaf",
]

const container_keys = containers.map(name_key)

pub fn is_container(word: Str) -> Bool { container_keys.has(name_key(word.trim_suffix("."))) }

// Splits "large boxes of rice" into "boxes" and "of rice".
pub fn leading_container(text: Str) -> (Text, Text)? {
  plain = after_any(text, ["large ", "medium ", "small ", "big "]) else text
  (word, rest) = plain.cut(' ')
  if is_container(word) { (word, rest else "") } else { none }
}

// Leaves out the remarks, as in "of parsley, chopped". The brackets have gone already.
pub fn name_in(description: Str) -> Text {
  var plain = ""
  for clause in description.split(',') {
    plain.add(clause)
    if not is_only_adjective(plain) { break }
  }

  var name = skipping(single_spaced(plain), ["of ", "a little "])
  for suffix in [" to taste", " for serving", " to serve"] {
    name = copy (name.strip_suffix(suffix) else name)
  }

  name
}

// The comma in "boneless, skinless chicken" doesn't start a remark.
fn is_only_adjective(words: Str) -> Bool {
  words.trim().lower_ascii() is "boneless" | "skinless" | "bone-in" | "large" | "small" | "ripe"
}
