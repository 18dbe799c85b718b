import ./cart { tick }
import ./helpers { lines_of, plan, small_kitchen, stock }
import ./kitchen { Extra }

test "a new week starts with what's left of the things that were bought" {
  var kitchen = small_kitchen()
  _ = plan(edit kitchen, ["5 oz cheddar", "1/2 onion", "1 leek"])
  kitchen.pantry = [stock("3 leeks"), stock("1 oz cheddar")]
  kitchen.add_extra(Extra { text: "soap", aisle: :household, is_ticked: true })
  kitchen.add_extra(Extra { text: "flowers", aisle: :other })
  tick(edit kitchen, lines_of(kitchen)[0], true)

  bought_unticked = each(false, true)
  finish_week(edit kitchen, bought_unticked)
  expect kitchen.dinners.is_empty() and kitchen.cart.is_empty()
  if bought_unticked {
    expect kitchen.pantry == ["4 oz cheddar", "1/2 onions", "2 leek"].map(it => stock(it, age: 2))
    expect kitchen.extras.size == 0
  } else {
    expect kitchen.pantry == ["4 oz cheddar", "2 leek"].map(it => stock(it, age: 2))
    expect kitchen.extras.values().map(extra => extra.text) == ["flowers"]
  }
}

test "a postponed dinner's food isn't bought again, however little it is" {
  var kitchen = small_kitchen()
  wanted = each("paprika, to taste", "cheddar, to taste", "1 pinch saffron", "1/3 onion", "1 leek")
  if wanted == "1 pinch saffron" { kitchen.pantry = [stock("2 pinches saffron")] }
  _ = plan(edit kitchen, [wanted])
  postponed = plan(edit kitchen, [wanted])
  finish_week(edit kitchen, true, postponed: Set.of([postponed]))
  expect kitchen.dinners.map(dinner => dinner.id) == [postponed]
  expect lines_of(kitchen).map(line => (line.at_home > 0, line.to_buy())) == [(true, 0)]
}

test "a trace is dropped if a cooked dinner left it, and it won't do for the postponed one" {
  var kitchen = small_kitchen()
  kitchen.pantry = [stock("4 1/16 oz cheddar"), stock("1 pinch saffron")]
  _ = plan(edit kitchen, ["4 oz cheddar"])
  postponed = plan(edit kitchen, ["4 oz cheddar", "1 tsp saffron"])
  finish_week(edit kitchen, false, postponed: Set.of([postponed]))
  expect kitchen.pantry.map(it => it.name) == ["saffron"]
}

test "a cooked dinner uses up a little, if the postponed one doesn't have it" {
  var kitchen = small_kitchen()
  _ = plan(edit kitchen, ["paprika, to taste"])
  postponed = plan(edit kitchen, ["1 leek"])
  finish_week(edit kitchen, true, postponed: Set.of([postponed]))
  expect kitchen.pantry == [stock("1 leek", age: 2)]
}
