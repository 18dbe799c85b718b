import sim { one_of }
import ./reading_helpers { any_pattern, first_visit, is_flagged, readings }

test "a number in a known form, or a percentage, gets no warning" {
  lines = [
    "1 can diced tomatoes (28 oz)",
    "2 cans diced tomatoes (28 oz total)",
    "2 cans diced tomatoes (28 oz each)",
    "2 cups cheddar, plus 1 cup for topping",
    "2 cups cheddar, plus more for topping",
    "For the sauce: 2 cups milk",
    "Optional: 1 avocado",
    "rice: 2 cups, rinsed",
    "Two 15-ounce cans black beans",
    "half an onion",
    "About 2 lb ground beef",
    "Juice of 2 lemons",
    "1 dozen eggs",
    "1 and 1/2 cups rice",
    "200g/7oz mushrooms",
    "2 boxes (16 oz) spaghetti",
    "2 or 3 tomatoes",
    "2-3 carrots",
    "1 oz cheddar + 1 or 1/701oz",
    "1 cup 2% milk",
    "1 cup milk (3.5 %)",
    "1 lb ground beef, 85-90 percent lean",
    "1 cup (240 ml) milk",
    "1 cup (8 oz) milk",
    "1 cup flour (120 g)",
    "1 lb 2 oz/500 g potatoes",
    "1 cup plus 2 tbsp (270 ml) milk",
    "2 x 400g/14oz tins chickpeas",
    "1 stick (113 g) butter",
    "2 cans black beans (15 oz each, 30 oz total)",
    "2 (15 oz; 425 g) cans black beans",
    "1 large onion (about 8 oz)",
    "4 salmon fillets (6 oz each)",
    "Juice of 1 lemon (2 tbsp)",
    "2 cans black beans (about 3 cups)",
    "2 cans black beans (1 1/2 cups)",
    "2 cartons chicken broth (4 cups)",
    "2 (15 oz) cans black beans (about 3 cups)",
    "2 15-oz cans black beans (about 3 cups)",
    "2 cans black beans (3 cups, 720 ml)",
    "1 can black beans (1 1/2 cups), plus 2 cans (3 cups)",
  ]
  expect lines.filter(line => readings([line]).map(is_flagged) != [false]) == []
}

test "any other number gets a warning" {
  lines = [
    "2 large eggs, plus 1 yolk",
    "2 cups cheddar, plus 4 oz for topping",
    "8 (6-inch) tortillas",
    "1 tsp salt, or 2 if coarse",
    "Step 2: 1 cup milk",
    "1 can diced tomatoes, 28 oz",
    "1 cup milk, ⅙ of it warm",
    "1 cup 2% milk, in 2 parts",
    "Sauce (makes 2 cups):",
    "½ cup milk:",
    "1 cup milk (500 ml)",
    "1 lb ground beef (20 oz)",
    "2 cups cheddar (1 lb)",
    "200g/2lb mushrooms",
    "2 chicken breasts (12 oz each)",
    "2 lb salmon (2 lb each)",
    "2 avocados (1 lb)",
    "2 (15 oz) cans black beans (5 cups)",
    "4 (5 oz) cans black beans (6 cups)",
  ]
  expect lines.filter(line => readings([line]).map(is_flagged) != [true]) == []
}

expect readings(["2 leeks, in 3 pieces"])[0].warnings
  == ["Check the amount", "Not in your store yet"]

// This knows nothing of how lines are read. A number is unused if the amount doesn't depend on it.
test "any number in figures but the line's own changes the amount, or gets a warning" (seed: u8) {
  for _ in 0..10 {
    pattern = any_pattern()
    small = "{seed % 3 + 1}"
    amounts = readings([pattern.replace("#", small)]).map(it => "{it.text.cut_text(" · ").0}")
    lines = pattern.bytes.find_all_bytes("#")
      .filter(at => not (pattern[..at].is_blank() and pattern[at..].starts_with("#)")))
      .map(at => "{pattern[..at]}701{pattern[at + 1..]}".replace("#", small))
    expect lines.filter(line => not is_noticed(line, amounts)) == []
  }
}

// Whether a line is flagged, refused, or read as another amount than it was before.
fn is_noticed(line: Str, amounts_before: [Text]) -> Bool {
  readings([line]).any(reading => {
    (amount, some(_)) = reading.text.cut_text(" · ") else return not reading.warnings.is_empty()
    is_flagged(reading) or not amounts_before.has(amount)
  })
}

test "a second ingredient isn't dropped without a word" {
  expect readings(["cheddar, salsa, and sour cream, for serving"])[0].warnings
    == ["Put salsa on its own line", "Put sour cream on its own line"]
}

test "any other product after a comma is named in a warning, unless it's a staple" (
  picks: (u8, u8),
) {
  products = first_visit.products
  (first, second) = (products[picks.0 % products.size], products[picks.1 % products.size])
  name = one_of([second.name] + second.other_names)
  start = "{one_of(["", "2 cups ", "Topping: two "])}{first.name}{one_of(["", ", chopped"])}"
  rest = one_of(["{name}", "and {name} to taste", "two {name}", "salt and {name}", "plus a {name}"])
  is_left_out = first != second and not first_visit.staples.has(second.name)
  expect readings(["{start}, {rest}"])[0].warnings.filter(it => it.starts_with("Put "))
    == List.filled(Int(is_left_out), "Put {second.name} on its own line")
}

expect readings(["1 cup cooked, diced bacon"])[0].warnings == ["Not in your store yet"]
expect readings(["1 cup cheddar, or mozzarella"])[0].warnings == []
