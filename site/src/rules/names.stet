// Decides when two names mean the same ingredient.
import text_search

// Gives "Tomatoes" and " tomato" the same key. A key is only compared and never shown, so it
// doesn't have to be a real word.
pub fn name_key(name: Str) -> Text {
  text_search.fold(name).replace("-", " ").words().list().map(stem).join(" ")
}

fn stem(word: Str) -> Text {
  if word == "leaves" { return "leaf" }
  if word == "loaves" { return "loaf" }
  singular = if word.ends_with("ss") { word } else { word.strip_suffix("s") else word }
  if singular.strip_suffix("y") is some(start) { return "{start}i" }
  singular.strip_suffix("e") else singular
}

// These don't change what's bought. Words such as "dried", "ground" and "crushed" do, so they stay.
const preparations = [
  "large", "medium", "small", "ripe", "fresh", "freshly", "finely", "roughly", "thinly",
  "chopped", "diced", "minced", "sliced", "grated", "shredded", "peeled", "melted", "softened",
  "boneless", "skinless",
]

pub fn is_preparation(word: Str) -> Bool { preparations.has(word.lower_ascii()) }

// Turns "finely chopped onion" into "onion".
pub fn without_preparation(name: Str) -> Text {
  kept = name.words().list().filter(word => not is_preparation(word))
  if kept.is_empty() { name } else { kept.join(" ") }
}

// A name that has been cleaned can be saved, and is the same when it's cleaned again.
pub proof fn cleaning_twice_changes_nothing(name: Str) {
  claim without_preparation(without_preparation(name)) == without_preparation(name)
}

test "case, accents, spacing and plurals don't matter" {
  (first, second) = each(
    ("Tomatoes", " tomato"),
    ("jalapeños", "Jalapeno"),
    ("berries", "berry"),
    ("chilies", "chili"),
    ("bay leaves", "bay  leaf"),
    ("limes", "lime"),
    ("radishes", "radish"),
    ("all-purpose", "all purpose"),
  )
  expect name_key(first) == name_key(second)
}

expect name_key("peas") != name_key("pears")
expect without_preparation("Finely chopped red onion") == "red onion"
expect without_preparation("dried basil") == "dried basil"
