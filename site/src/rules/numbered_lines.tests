// A line's own number, as in "4. 8 oz cheddar", is never its amount.
import sim { one_of }
import test_tabs
import ../page_helpers { groceries, open, plan_recipe, sample_store }
import ./catalog { Catalog }
import ./helpers { bought, lines_of }
import ./preview { Reading }
import ./reading_helpers { any_pattern, first_visit, is_flagged, parts, planned, readings, summary }
import ./recipe_draft { RecipeDraft, draft_of }
import ./units { Amount }

expect parts(each("- 4. 8 oz cheddar", "4. • 8 oz cheddar", "\u{a0}4. 8 oz cheddar"))
  == "8 oz | cheddar"

expect summary("4)8 oz cheddar") == "8 oz · cheddar"

expect summary("4.8 oz cheddar") == "4.8 oz · cheddar"

test "a line's number gets a warning only if no amount follows it" {
  numbered = [
    "1. 2 cups milk",
    "2. 1 lb ground beef",
    "3) 2 eggs",
    "4. 8 oz cheddar",
    "5. 1/2 cup sour cream",
  ]
  expect readings(numbered).flat_map(reading => reading.warnings) == []
  expect readings(["2. eggs", "1.5 lb ground beef"]) == [
    Reading { text: "a little · eggs", warnings: ["Check the amount"] },
    Reading { text: "1½ lb · ground beef", warnings: [] },
  ]
}

// Returns all that the list is worked out from, or none if the recipe is refused.
fn saved(lines: [Str]) -> List<(Text, Amount)>? {
  catalog = Catalog(first_visit.products)
  draft = RecipeDraft { title: "Pie", ingredients: lines.join("\n") }
  recipe = draft.to_recipe(catalog) catch _ { return none }
  expect draft_of(recipe).to_recipe(catalog) == recipe
  recipe.ingredients.map(ingredient => (ingredient.name, ingredient.amount))
}

test "numbering any line changes nothing that's bought, and warns only if it has no amount" (
  number: u32,
  count: u8,
) {
  for _ in 0..10 {
    unusual = one_of(["", "For the sauce:", "# cups milk:", "- # oz cheddar", "#. # oz cheddar"])
    line = one_of([any_pattern(), any_pattern(), unusual]).replace("#", "{count % 12 + 1}")
    space = one_of([" ", "  ", "\t", "\u{a0}"])
    numbered = "{number}{one_of([".{space}", "){space}", ")"])}{line}"
    expect (numbered, saved(["1 onion", numbered])) == (numbered, saved(["1 onion", line]))

    [reading] = readings([numbered]) else panic("expected one reading")
    match saved(["1 onion", line]) {
      some([_, (_, amount)]) if amount.unit != :to_taste => expect [reading] == readings([line])
      some(_) => expect is_flagged(reading)
      none => expect reading.warnings == readings([line])[0].warnings
    }
  }
}

test "a numbered list buys what its lines say" {
  kitchen = planned([
    "1. 2 cups milk",
    "2. 1 lb ground beef",
    "3) 2 eggs",
    "4. 8 oz cheddar",
    "5. 1/2 cup sour cream",
  ])
  expect bought(kitchen) == [
    "milk: 1 × 1 quart carton, $1.79",
    "ground beef: 1 × 1 lb pack, $5.99",
    "eggs: 1 × carton of 6, $2.19",
    "cheddar: 1 × 8 oz block, $2.79",
    "sour cream: 1 × 8 oz tub, $1.59",
  ]
  expect lines_of(kitchen).sum(line => line.cents()) == 1435
}

test "a line's number needs no space after its bracket" with test_tabs {
  tab = open("list", sample_store())
  expect plan_recipe(tab, ["4)8 oz cheddar"]) == []
  expect groceries(tab) == ["cheddar | 1 × 8 oz block | $2.79"]
}
