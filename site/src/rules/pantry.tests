import ./amount_reading { read_amount }
import ./helpers { grains, lines_of, package, plan, small_kitchen, stock }
import ./kitchen { Extra }
import ./product { Product }

test "a tick lapses only when the cart no longer has enough" {
  var kitchen = small_kitchen()
  dinner = plan(edit kitchen, ["4 oz cheddar"])
  tick(edit kitchen, lines_of(kitchen)[0], true)
  kitchen.set_eaters(dinner, 8)
  expect lines_of(kitchen)[0].is_ticked()
  kitchen.set_eaters(dinner, 9)
  expect not lines_of(kitchen)[0].is_ticked()
}

test "a new week starts with what's left of the things that were bought" {
  var kitchen = small_kitchen()
  _ = plan(edit kitchen, ["5 oz cheddar", "1/2 onion", "1 leek"])
  kitchen.pantry = [stock("3 leeks"), stock("1 oz cheddar")]
  kitchen.add_extra(Extra { text: "soap", aisle: :household, is_ticked: true })
  kitchen.add_extra(Extra { text: "flowers", aisle: :other })
  tick(edit kitchen, lines_of(kitchen)[0], true)

  bought_unticked = each(false, true)
  finish_week(edit kitchen, bought_unticked)
  expect kitchen.dinners.is_empty() and kitchen.cart.is_empty()
  if bought_unticked {
    expect kitchen.pantry == ["4 oz cheddar", "1/2 onions", "2 leek"].map(it => stock(it, age: 2))
    expect kitchen.extras.size == 0
  } else {
    expect kitchen.pantry == ["4 oz cheddar", "2 leek"].map(it => stock(it, age: 2))
    expect kitchen.extras.values().map(extra => extra.text) == ["flowers"]
  }
}

test "a tick stays with its product, though a backup gave its name to another" {
  var kitchen = small_kitchen()
  kitchen.products[0].other_names = ["yellow onion"]
  kitchen.products.push(Product { name: "shallots", other_names: ["onion"] })
  _ = plan(edit kitchen, ["2 yellow onions"])
  tick(edit kitchen, lines_of(kitchen)[0], true)
  expect lines_of(kitchen).map(line => (line.name, line.is_ticked())) == [("onions", true)]
}

test "a line with no package can be ticked and unticked, whatever its amount" {
  var kitchen = small_kitchen()
  wanted = each("salt, to taste", "3 slices cheddar", "2 chopped leeks", "900 kg leeks")
  _ = plan(edit kitchen, [wanted], eaters: 12)
  for is_ticked in [true, true, false] {
    tick(edit kitchen, lines_of(kitchen)[0], is_ticked)
    [line] = lines_of(kitchen) else panic("expected one line")
    expect line.is_ticked() == is_ticked and line.in_cart == Int(is_ticked) * line.loose
  }
}

test "ticking a line that's too large to convert puts no food on another" {
  var kitchen = small_kitchen()
  kitchen.products[1].equivalents.reverse()
  _ = plan(edit kitchen, ["1000 kg cheddar"], eaters: 1)
  tick(edit kitchen, lines_of(kitchen)[0], true)
  expect lines_of(kitchen).map(line => line.left_over()) == [0]
  finish_week(edit kitchen, each(false, true))
  expect kitchen.pantry.is_empty()
}

test "a tick on a line that was drawn before the store changed adds no other food" {
  var kitchen = small_kitchen()
  _ = plan(edit kitchen, ["2 leeks"])
  drawn = lines_of(kitchen)[0]
  kitchen.products[0].other_names = ["leeks"]
  tick(edit kitchen, drawn, true)
  expect kitchen.cart.is_empty()
}

type Few = Int where 1 <= it <= 40

test "the cart holds the packages that were ticked, whatever they're later said to convert to" (
  wanted: Few,
  before: Few,
  after: Few,
) {
  var kitchen = Kitchen()
  kitchen.products.push(Product {
    name: "garlic",
    equivalents: [read_amount("{before} cloves"), read_amount("1 head")],
    packages: [package("1 head", "", 70), package("3 heads", "net", 200)],
  })

  _ = plan(edit kitchen, ["{wanted} cloves garlic"])
  tick(edit kitchen, lines_of(kitchen)[0], true)
  kitchen.products[0].equivalents[0] = read_amount("{after} cloves")

  cloves = wanted.ceil_div(before) * after
  [line] = lines_of(kitchen) else panic("expected one line")
  expect line.in_cart == grains("{cloves} cloves") and line.is_ticked() == (cloves >= wanted)
}

test "a little that was bought and never used meets next week's to taste" {
  var kitchen = small_kitchen()
  dinner = plan(edit kitchen, ["paprika, to taste"])
  tick(edit kitchen, lines_of(kitchen)[0], true)
  kitchen.remove_dinner(dinner)
  finish_week(edit kitchen, false)
  _ = plan(edit kitchen, ["paprika, to taste"])
  expect lines_of(kitchen).map(line => line.to_buy()) == [0]
}

test "a postponed dinner's food isn't bought again, however little it is" {
  var kitchen = small_kitchen()
  wanted = each("paprika, to taste", "cheddar, to taste", "1 pinch saffron", "1/3 onion", "1 leek")
  if wanted == "1 pinch saffron" { kitchen.pantry = [stock("2 pinches saffron")] }
  _ = plan(edit kitchen, [wanted])
  postponed = plan(edit kitchen, [wanted])
  finish_week(edit kitchen, true, postponed: Set.of([postponed]))
  expect kitchen.dinners.map(dinner => dinner.id) == [postponed]
  expect lines_of(kitchen).map(line => (line.at_home > 0, line.to_buy())) == [(true, 0)]
}

test "a trace is dropped if a cooked dinner left it, and it won't do for the postponed one" {
  var kitchen = small_kitchen()
  kitchen.pantry = [stock("4 1/16 oz cheddar"), stock("1 pinch saffron")]
  _ = plan(edit kitchen, ["4 oz cheddar"])
  postponed = plan(edit kitchen, ["4 oz cheddar", "1 tsp saffron"])
  finish_week(edit kitchen, false, postponed: Set.of([postponed]))
  expect kitchen.pantry.map(it => it.name) == ["saffron"]
}

test "a cooked dinner uses up a little, if the postponed one doesn't have it" {
  var kitchen = small_kitchen()
  _ = plan(edit kitchen, ["paprika, to taste"])
  postponed = plan(edit kitchen, ["1 leek"])
  finish_week(edit kitchen, true, postponed: Set.of([postponed]))
  expect kitchen.pantry == [stock("1 leek", age: 2)]
}

test "a corrected amount of one age follows a later change to its conversion" {
  var kitchen = small_kitchen()
  kitchen.pantry = [stock("1 lb cheddar", age: 3)]
  kitchen.pantry = read_correction(lines_of(kitchen)[0], Catalog(kitchen.products), "2 cups")
  expect kitchen.pantry == [stock("2 cups cheddar", age: 3)]
}
