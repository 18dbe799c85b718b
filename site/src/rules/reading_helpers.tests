// Follows a recipe's lines to the preview, or all the way to the list, in the sample store.
import sim { one_of }
import ../sample/sample { sample_kitchen }
import ./amount_text { own_unit_text }
import ./catalog { Catalog }
import ./helpers { lines_of }
import ./ingredient { read_ingredient }
import ./kitchen { Kitchen, Stock }
import ./line_text { amount_on }
import ./preview { Reading, preview }
import ./recipe_draft { RecipeDraft }
import ./units { Amount, People, Unit }

pub const first_visit = sample_kitchen()

pub const store = first_visit.products

// Has an empty pantry, and one dinner of a recipe that serves 4.
pub fn planned(lines: [Str], eaters: People = 4) -> Kitchen {
  var kitchen = Kitchen()
  kitchen.products = store
  kitchen.household = eaters
  draft = RecipeDraft { title: "Pie", serves: 4, ingredients: lines.join("\n") }
  kitchen.add_recipe(draft.to_recipe(Catalog(store)))
  kitchen.add_dinner(1, :monday)
  kitchen
}

pub fn left_over(kitchen: Kitchen) -> List<Text> {
  lines_of(kitchen).map(line => amount_on(line, line.left_over()))
}

pub type Count = Int where 1 <= it <= 12

// How many eat, and how many of the ingredient's unit are at home.
pub data Household { eaters: People, at_home: u8 }

// Expects that a line asks for `number` of `unit`, scaled to the eaters, and that the pantry and
// the store's packages cover it. `unit` has to be of the kind that the product is added up in.
pub fn expect_covered(written: Str, number: F64, unit: Unit, name: Str, home: Household) {
  var kitchen = planned([one_of([written, written.upper_ascii()])], eaters: home.eaters)
  at_home = Int(home.at_home) * unit.grains
  if at_home > 0 {
    kitchen.pantry = [Stock { name, amount: Amount { grains: at_home, unit } }]
  }

  // Scaling drops a part of a grain, as README.md says.
  wanted = (number * F64(unit.grains) * F64(home.eaters) / 4.0).floor()

  lines = lines_of(kitchen)
  expect (written, lines.map(line => (line.name, F64(line.needed)))) == (written, [(name, wanted)])
  expect F64(at_home + lines[0].to_buy()) >= wanted and lines[0].price() is not none
}

// Writes a number in figures, or as a word.
pub fn spelled(count: Count) -> Text {
  words = "One two Three four five Six seven eight Nine ten eleven Twelve".words().list()
  one_of(["{count}", "{words[count - 1]}"])
}

pub fn readings(lines: [Str]) -> List<Reading> {
  preview(RecipeDraft { ingredients: lines.join("\n") }, first_visit, Catalog(first_visit.products))
}

pub fn is_flagged(reading: Reading) -> Bool { reading.warnings.has("Check the amount") }

// Gives "3 · onions", and then "(check)" if the line gets "Check the amount".
pub fn summary(line: Str) -> Text {
  readings([line]).map(it => if is_flagged(it) { "{it.text} (check)" } else { it.text }).join("\n")
}

// Gives "2 cups | rice". Unlike the others, this reads a line with an empty store.
pub fn parts(line: Str) -> Text {
  ingredient = read_ingredient(line, Catalog([]))
  "{own_unit_text(ingredient.amount)} | {ingredient.name}"
}

// Each # stands for a number. None is a denominator, where a larger one would only lower the small
// end of a range, which counts as used.
const starts = ["", "# ", "# oz ", "# cans ", "Step #: # lb ", "About # ", "• half a "]
const names = ["", "cheddar", "eggs", "salt", "ale"]

const pieces = [
  " #", " # oz", " # lb", "#g", " /#oz", " # oz/#oz", " (# oz)", " [# lb each]", " (#)",
  " (sharp, # oz", ")", "-#", " or #", " and #/2", " x # oz", " # dozen", " #-inch", " # boxes",
  " # yolks", " 2%", ", plus # oz", " + #", " (plus # lb)", " plus more for #", ", # oz", ": # oz",
  ":", " cheddar",
]

pub fn any_pattern() -> Text {
  var pattern: Text = one_of(starts)
  for _ in 0..Sim.below(2) { pattern.add("{one_of(pieces)} ") }
  pattern.add(one_of(names))
  for _ in 0..Sim.below(4) { pattern.add(one_of(pieces)) }
  pattern
}
