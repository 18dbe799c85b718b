// Follows pasted lines all the way to the list, in the sample store.
import ../sample/sample { sample_kitchen }
import ./helpers { lines_of }
import ./kitchen { Kitchen }
import ./line_text { price_text, purchase_text }

const store = sample_kitchen().products

// Has an empty pantry, and one dinner of a recipe that serves 4.
fn planned(lines: [Str], eaters: People = 4) -> Kitchen {
  var kitchen = Kitchen()
  kitchen.products = store
  kitchen.household = eaters
  draft = RecipeDraft { title: "Pie", serves: 4, ingredients: lines.join("\n") }
  kitchen.add_recipe(draft.to_recipe())
  kitchen.add_dinner(1, :monday)
  kitchen
}

fn bought(kitchen: Kitchen) -> List<Text> {
  lines_of(kitchen)
    .filter(line => line.to_buy() > 0)
    .map(line => "{line.name}: {purchase_text(line)}, {price_text(line.price())}")
}

test "a size in brackets is bought, after the name or after a box" {
  line = each("1 can diced tomatoes (28 oz)", "2 cans diced tomatoes (28 oz total)")
  expect bought(planned([line])) == ["diced tomatoes: 2 × 14½ oz can, $2.38"]
  expect bought(planned(["2 cans diced tomatoes (28 oz each)"]))
    == ["diced tomatoes: 4 × 14½ oz can, $4.76"]
  expect bought(planned(["1 box (16 oz) spaghetti"])) == ["spaghetti: 1 × 1 lb box, $1.49"]
}
