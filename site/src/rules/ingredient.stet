// Reads a line of a recipe, such as "2 (15 oz) cans black beans, drained".
import json { Json }
import ./amount_reading { ReadError }
import ./portion { Portion, read_portion }
import ./units { Amount, a_little }
import ./wording { name_in, split_brackets }

// `written` is the whole line as it was typed, which is kept for the recipe's editor.
pub data Ingredient { name: Text, amount: Amount, written: Text = "" }
pub Ingredient is Json

pub fn read_ingredient(line: Str) -> Ingredient {
  written = without_bullet(line.trim())
  portion = read_portion(written) else unmeasured(written)
  name = name_in(portion.description)
  if name.is_empty() { fail ReadError.no_name }
  Ingredient { name, amount: portion.amount, written }
}

fn unmeasured(text: Str) -> Portion {
  (description, remarks) = split_brackets(text)
  Portion { amount: a_little, description, remarks }
}

// Lists that are pasted from a web page often have these.
fn without_bullet(line: Str) -> Text {
  for bullet in ["- ", "* ", "•", "▢"] {
    if line.strip_prefix(bullet) is some(rest) { return rest.trim() }
  }

  line
}
