// Decides when two names mean the same ingredient.
import text_search
import ./peppers { is_vegetable_pepper }

// Gives "Tomatoes" and " tomato" the same key. A key is only compared and never shown, so it
// doesn't have to be a real word.
pub fn name_key(name: Str) -> Text {
  words = text_search.fold(name).replace("-", " ").words().list()
  words.map(word => if is_vegetable_pepper(word, words) { word } else { stem(word) }).join(" ")
}

fn stem(word: Str) -> Text {
  if word == "leaves" { return "leaf" }
  if word == "loaves" { return "loaf" }
  singular = if word.ends_with("ss") { word } else { word.strip_suffix("s") else word }
  if singular.strip_suffix("y") is some(start) { return "{start}i" }
  singular.strip_suffix("e") else singular
}

// These don't change which product it is. Words such as "dried" and "ground" do, so they stay.
const preparations = [
  "large", "medium", "small", "ripe", "fresh", "freshly", "finely", "roughly", "thinly",
  "chopped", "diced", "minced", "sliced", "grated", "shredded", "peeled", "melted", "softened",
  "boneless", "skinless",
]

pub fn is_preparation(word: Str) -> Bool { preparations.has(word.lower_ascii()) }

// Turns "finely chopped onion" into "onion".
pub fn without_preparation(name: Str) -> Text {
  rest = name.words().list().filter(word => not is_preparation(word))
  if rest.is_empty() { name } else { rest.join(" ") }
}

// The key that a name shares with all that differ from it only in those words.
pub fn plain_key(name: Str) -> Text { name_key(without_preparation(name)) }

// Whether leaving some words out of a name can give the shorter one.
pub fn can_shorten_to(name: Str, shorter: Str) -> Bool {
  wanted = name_key(shorter).words().list().map(word => "{word}")
  var found = 0
  for word in name_key(name).words() {
    if wanted.get(found) == word { found += 1 }
  }

  found == wanted.size
}

// Like `without_preparation`, but "minced" stays before a name, since minced beef is bought that
// way.
pub fn as_bought(name: Str) -> Text {
  words = name.words().list()
  last = words.find_last_where(word => not is_preparation(word)) else return name
  words[..last + 1].filter(word => is_bought_so(word)).join(" ")
}

fn is_bought_so(word: Str) -> Bool { not is_preparation(word) or word.lower_ascii() == "minced" }

// A name that has been cleaned can be saved, and is the same when it's cleaned again.
pub proof fn cleaning_twice_changes_nothing(name: Str) {
  claim as_bought(as_bought(name)) == as_bought(name)
  claim without_preparation(as_bought(name)) == without_preparation(name)

  // The second cleaning builds no longer a list than the first, so it can't run out of room.
  claim if as_bought(name) returns bought { as_bought(bought) returns _ }
  claim if as_bought(name) returns bought and without_preparation(name) returns _ {
    without_preparation(bought) returns _
  }

  spec words = name.words().list()
  if words.find_last_where(word => not is_preparation(word)) is some(last) {
    spec rest = words[..last + 1].filter(word => is_bought_so(word))
    prove as_bought(name).words().list() returns _
    prove as_bought(name).words().list() == rest
    prove every word in words[last..] { is_preparation(word) returns _ }
    prove every word in words { is_preparation(word) returns _ }
    prove every word in rest { is_bought_so(word) returns _ }
    prove rest == words[..last].filter(word => is_bought_so(word)) + [words[last]]
    prove rest.find_last_where(word => not is_preparation(word)) == rest.size - 1
    prove rest.filter(word => is_bought_so(word)) == rest
    prove words == words[..last + 1] + words[last + 1..]
    prove words[last + 1..].filter(word => not is_preparation(word)).is_empty()
    the_food_stays(words[..last + 1])
    prove rest.filter(word => not is_preparation(word))
      == words.filter(word => not is_preparation(word))
  }
}

proof fn the_food_stays(words: [Str]) {
  claim words.filter(word => is_bought_so(word)).filter(word => not is_preparation(word))
    == words.filter(word => not is_preparation(word))

  if words.size > 0 { the_food_stays(words[..words.size - 1]) }
}

test "case, accents, spacing and plurals don't matter" {
  (first, second) = each(
    ("Tomatoes", " tomato"),
    ("jalapeños", "Jalapeno"),
    ("berries", "berry"),
    ("chilies", "chili"),
    ("bay leaves", "bay  leaf"),
    ("limes", "lime"),
    ("radishes", "radish"),
    ("all-purpose", "all purpose"),
  )
  expect name_key(first) == name_key(second)
}

expect name_key("peas") != name_key("pears")
expect without_preparation("Finely chopped red onion") == "red onion"
expect without_preparation("dried basil") == "dried basil"
