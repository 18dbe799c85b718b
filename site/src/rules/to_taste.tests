// An ingredient with no amount, as in "salt, to taste", needs more than a trace to be left.
import ./cart { tick }
import ./helpers { bought, grains, lines_of, plan, small_kitchen, stock }
import ./lines { Line }
import ./new_week { finish_week }
import ./reading_helpers { left_over, planned }
import ./units { People }

test "something that's used to taste is bought only if there's none at home" {
  var kitchen = small_kitchen()
  _ = plan(edit kitchen, ["cheddar, to taste"], eaters: 1)
  expect lines_of(kitchen)[0].cents() == 300
  kitchen.pantry = [stock("1 tbsp cheddar")]
  expect lines_of(kitchen)[0].to_buy() == 0
}

// These are on and around a trace, and a whole block.
table Quantity | words: Str {
  trace_oz     | "1/16 oz"
  over_oz      | "1/15 oz"
  under_block  | "7 15/16 oz"
  block        | "8 oz"
  pinch        | "1 pinch"
  spoons       | "2 tsp"
  cups         | "2 cups"
  half_slice   | "1/2 slice"
  slice        | "1 slice"
}

type Quantities = List<Quantity> where it.size <= 3

// This gives a trace in its own figures, which are README.md's.
fn has_more_than_a_trace(line: Line) -> Bool {
  trace = match line.unit.measure {
    :weight => "1/16 oz"
    :volume => "1/16 tsp"
    else => "1/1000"
  }

  line.at_home + line.to_buy() - line.needed > grains(trace)
}

test "to taste adds to the list just when no more than a trace would be left, in any unit" (
  measured: Quantities,
  at_home: Quantities,
  eaters: People,
) {
  name = each("cheddar", "paprika")
  var kitchen = small_kitchen()
  kitchen.pantry = [stock("1 lb leeks")] + at_home.map(it => stock("{it.words} {name}"))
  for it in measured { _ = plan(edit kitchen, ["{it.words} {name}"]) }
  bought_without = bought(kitchen)
  without = lines_of(kitchen).filter(line => line.name == name)
  for _ in 0..2 { _ = plan(edit kitchen, ["{name}, to taste"], eaters: eaters) }
  lines = lines_of(kitchen).filter(line => line.name == name)

  if without.any(has_more_than_a_trace) {
    expect bought(kitchen) == bought_without
    expect lines.filter(has_more_than_a_trace).sum(line => line.left_over())
      == without.filter(has_more_than_a_trace).sum(line => line.left_over())
  } else if name == "paprika" {
    expect bought(kitchen) == bought_without + ["paprika: a little, no price"]
  } else {
    expect lines.any(has_more_than_a_trace)
    expect lines.sum(line => line.to_buy()) == without.sum(line => line.to_buy()) + grains("8 oz")
  }
}

test "paprika at home meets paprika to taste, unless the week uses it up" {
  var kitchen = planned(["paprika, to taste"])
  kitchen.pantry = [stock("2 oz paprika")]
  expect bought(kitchen) == [] and left_over(kitchen) == ["none", "2 oz"]

  kitchen = planned(["2 tsp paprika", "paprika, to taste"])
  kitchen.pantry = [stock("2 tsp paprika")]
  expect bought(kitchen) == ["paprika: a little, no price"]
}

test "a bag that the recipe empties leaves nothing to dust with" {
  expect bought(planned(["4 lb sugar"])) == ["sugar: 1 × 4 lb bag, $3.79"]
  var kitchen = planned(["4 lb sugar", "sugar, for dusting"])
  expect bought(kitchen) == ["sugar: 2 × 4 lb bag, $7.58"]
  kitchen.pantry = [stock("1 cup sugar")]
  expect bought(kitchen) == ["sugar: 1 × 4 lb bag, $3.79"]
}

test "a little that was bought and never used meets next week's to taste" {
  var kitchen = small_kitchen()
  dinner = plan(edit kitchen, ["paprika, to taste"])
  tick(edit kitchen, lines_of(kitchen)[0], true)
  kitchen.remove_dinner(dinner)
  finish_week(edit kitchen, false)
  _ = plan(edit kitchen, ["paprika, to taste"])
  expect lines_of(kitchen).map(line => line.to_buy()) == [0]
}
