// "Pepper" by itself is the spice, unless it's plural or counted. Counted pepper is saved as
// "peppers", so that from then on the name alone says which food it is.
import ./names { is_preparation, name_key, without_preparation }
import ./portion { Portion }
import ./product { Product }
import ./units { Amount }

// Whether a word of a name is the plural that makes it the vegetable, as in "large peppers". Unlike
// any other plural, that stays in the name's key. The words are in lower case.
pub fn is_vegetable_pepper(word: Str, words: [Str]) -> Bool {
  word == "peppers" and words.all(it => it == "peppers" or is_preparation(it))
}

// Turns "large pepper" into "large peppers", and leaves any other name as it is.
pub fn pepper_as_vegetable(name: Str) -> Text {
  if name_key(without_preparation(name)) != "pepper" { return name }
  name.words()
    .list()
    .map(word => if name_key(word) == "pepper" { "peppers" } else { word })
    .join(" ")
}

// Returns the name under which an amount is saved. Any name but pepper's stays as it is.
pub fn name_pepper_by_amount(name: Str, amount: Amount) -> Text {
  if amount.unit is :whole | :slice { pepper_as_vegetable(name) } else { name }
}

// The same for a recipe's line. "1 (8 oz) pepper" is counted, and "pepper, 1 bottle" isn't.
pub fn name_pepper_by_portion(name: Str, portion: Portion) -> Text {
  if portion.container is not none { return name }
  if portion.size is none {
    name_pepper_by_amount(name, portion.amount)
  } else {
    pepper_as_vegetable(name)
  }
}

// Pepper that's sold loose, by the piece, is counted too.
pub fn name_pepper_by_packages(take product: Product) -> Product {
  if not product.packages.any(it => it.size.unit == :whole and it.label.is_empty()) {
    return product
  }

  Product {
    ..product,
    name: pepper_as_vegetable(product.name),
    other_names: product.other_names.map(name => pepper_as_vegetable(name)),
  }
}
