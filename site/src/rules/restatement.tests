// An amount that's given twice, as in "200g/7oz" or "1 cup (240 ml)".
import sim { one_of }
import test_tabs
import ../page_helpers { groceries, open, plan_recipe, sample_store, total }
import ./helpers { bought, lines_of }
import ./reading_helpers { Count, is_flagged, planned, readings }

test "an amount in two units, boxes of a size and a choice of two counts are bought" {
  expect bought(planned(["200g/7oz mushrooms", "2 boxes (16 oz) spaghetti", "2 or 3 tomatoes"]))
    == [
      "mushrooms: 1 × 8 oz box, $2.29",
      "spaghetti: 2 × 1 lb box, $2.98",
      "tomatoes: 3 loose, $1.77",
    ]
}

test "ounces or pounds count in place of grams just when they're less by at most 1%" (
  size: Count,
  count: Count,
) {
  unit = one_of([Unit.oz, Unit.lb])
  grams = size * unit.grains * (990 + Sim.below(30)) / 1000 / Unit.gram.grains
  (metric, imperial) = (grams * Unit.gram.grains, size * unit.grains)
  wanted = if 99 * metric <= 100 * imperial < 100 * metric { imperial } else { metric }

  first = one_of(["{grams} g", "{grams}grams", "{grams}/1000 kg"])
  second = "{size} {unit.plural}"
  (line, times) = one_of([
    ("{first} ({second}) cheddar", 1),
    ("{first}{one_of(["/", " or "])}{second} cheddar", 1),
    ("{first} cheddar (about {second})", 1),
    ("cheddar, {first} ({second})", 1),
    ("cheddar ({first}, {second})", 1),
    ("{first} ({second}) cheddar, plus {first}/{second}", 2),
    ("{grams - 9} g plus 9 g ({second}) cheddar", 1),
    ("{count} x {first} ({second}) blocks cheddar", count),
    ("{count} ({first}/{second}) blocks cheddar", count),
    ("{count} blocks cheddar ({first}, {second} each)", count),
    ("{count} x {first} blocks cheddar ({count * size} {unit.plural} total)", count),
  ])
  expect (line, lines_of(planned([line]))[0].needed) == (line, times * wanted)
  expect lines_of(planned(["{second} ({first}) cheddar"]))[0].needed == imperial
}

// Only weights are taken that way.
expect bought(planned(["950 ml (1 quart) milk"])) == ["milk: 1 × ½ gallon jug, $2.49"]

test "a stated weight that the list would fall short of gets a warning" {
  expect is_flagged(readings([each("4 salmon fillets (8 oz each)", "2 cups cheddar (12 oz)")])[0])
}

// The sample store sells each of these by weight, and takes one to weigh that many ounces.
test "a weight beside cups or a count is nearly covered, or else flagged" (count: u8, more: u8) {
  (words, ounces) = one_of([
    ("salmon fillets", 6),
    ("chicken thighs", 4),
    ("cups cheddar", 4),
    ("slices bacon", 1),
    ("sticks butter", 4),
  ])
  (how_many, percent) = (Int(count) % 12 + 1, Int(more) + 100)
  weight = one_of(["{how_many * ounces * percent}/100 oz", "{how_many * ounces * percent}/1600 lb"])
  line = "{how_many} {words} ({weight})"
  expect (line, is_flagged(readings([line])[0])) == (line, percent > 112)
}

test "grams that are restated as a pound buy one pack" with test_tabs {
  tab = open("list", sample_store())
  expect plan_recipe(tab, ["454 g (1 lb) ground beef", "227g/8oz cheddar"]) == []
  expect groceries(tab)
    == ["ground beef | 1 × 1 lb pack | $5.99", "cheddar | 1 × 8 oz block | $2.79"]
  expect total(tab) == "$8.78"
}

test "grams that aren't restated, or only roughly, still count" with test_tabs {
  tab = open("list", sample_store())
  _ = plan_recipe(tab, [each("454 g ground beef", "500 g (1 lb) ground beef")])
  expect groceries(tab) == ["ground beef | 2 × 1 lb pack | $11.98"]
}
