import ./amount_reading { read_amount }
import ./helpers { grains, lines_of, package, plan, small_kitchen }
import ./new_week { finish_week }
import ./product { Product }

test "a tick lapses only when the cart no longer has enough" {
  var kitchen = small_kitchen()
  dinner = plan(edit kitchen, ["4 oz cheddar"])
  tick(edit kitchen, lines_of(kitchen)[0], true)
  kitchen.set_eaters(dinner, 8)
  expect lines_of(kitchen)[0].is_ticked()
  kitchen.set_eaters(dinner, 9)
  expect not lines_of(kitchen)[0].is_ticked()
}

test "a tick stays with its product, though a backup gave its name to another" {
  var kitchen = small_kitchen()
  kitchen.products[0].other_names = ["yellow onion"]
  kitchen.products.push(Product { name: "shallots", other_names: ["onion"] })
  _ = plan(edit kitchen, ["2 yellow onions"])
  tick(edit kitchen, lines_of(kitchen)[0], true)
  expect lines_of(kitchen).map(line => (line.name, line.is_ticked())) == [("onions", true)]
}

test "a line with no package can be ticked and unticked, whatever its amount" {
  var kitchen = small_kitchen()
  wanted = each("salt, to taste", "3 slices cheddar", "2 chopped leeks", "900 kg leeks")
  _ = plan(edit kitchen, [wanted], eaters: 12)
  for is_ticked in [true, true, false] {
    tick(edit kitchen, lines_of(kitchen)[0], is_ticked)
    [line] = lines_of(kitchen) else panic("expected one line")
    expect line.is_ticked() == is_ticked and line.in_cart == Int(is_ticked) * line.loose
  }
}

test "ticking a line that's too large to convert puts no food on another" {
  var kitchen = small_kitchen()
  kitchen.products[1].equivalents.reverse()
  _ = plan(edit kitchen, ["1000 kg cheddar"], eaters: 1)
  tick(edit kitchen, lines_of(kitchen)[0], true)
  expect lines_of(kitchen).map(line => line.left_over()) == [0]
  finish_week(edit kitchen, each(false, true))
  expect kitchen.pantry.is_empty()
}

test "a tick on a line that was drawn before the store changed adds no other food" {
  var kitchen = small_kitchen()
  _ = plan(edit kitchen, ["2 leeks"])
  drawn = lines_of(kitchen)[0]
  kitchen.products[0].other_names = ["leeks"]
  tick(edit kitchen, drawn, true)
  expect kitchen.cart.is_empty()
}

type Few = Int where 1 <= it <= 40

test "the cart holds the packages that were ticked, whatever they're later said to convert to" (
  wanted: Few,
  before: Few,
  after: Few,
) {
  var kitchen = Kitchen()
  kitchen.products.push(Product {
    name: "garlic",
    equivalents: [read_amount("{before} cloves"), read_amount("1 head")],
    packages: [package("1 head", "", 70), package("3 heads", "net", 200)],
  })

  _ = plan(edit kitchen, ["{wanted} cloves garlic"])
  tick(edit kitchen, lines_of(kitchen)[0], true)
  kitchen.products[0].equivalents[0] = read_amount("{after} cloves")

  cloves = wanted.ceil_div(before) * after
  [line] = lines_of(kitchen) else panic("expected one line")
  expect line.in_cart == grains("{cloves} cloves") and line.is_ticked() == (cloves >= wanted)
}
