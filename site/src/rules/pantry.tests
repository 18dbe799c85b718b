import ./helpers { lines_of, plan, small_kitchen, stock }
import ./kitchen { Extra }
import ./product { Product }

test "a tick lapses only when the cart no longer has enough" {
  var kitchen = small_kitchen()
  dinner = plan(edit kitchen, ["4 oz cheddar"])
  tick(edit kitchen, lines_of(kitchen)[0], true)
  kitchen.set_eaters(dinner, 8)
  expect lines_of(kitchen)[0].is_ticked()
  kitchen.set_eaters(dinner, 9)
  expect not lines_of(kitchen)[0].is_ticked()
}

test "a new week starts with what's left of the things that were bought" {
  var kitchen = small_kitchen()
  _ = plan(edit kitchen, ["5 oz cheddar", "1/2 onion", "1 leek"])
  kitchen.pantry = [stock("3 leeks"), stock("1 oz cheddar")]
  kitchen.add_extra(Extra { text: "soap", aisle: :household, is_ticked: true })
  kitchen.add_extra(Extra { text: "flowers", aisle: :other })
  tick(edit kitchen, lines_of(kitchen)[0], true)

  bought_unticked = each(false, true)
  finish_week(edit kitchen, bought_unticked)
  expect kitchen.dinners.is_empty() and kitchen.cart.is_empty()
  if bought_unticked {
    expect kitchen.pantry == [stock("4 oz cheddar"), stock("1/2 onions"), stock("2 leek")]
    expect kitchen.extras.size == 0
  } else {
    expect kitchen.pantry == [stock("4 oz cheddar"), stock("2 leek")]
    expect kitchen.extras.values().map(extra => extra.text) == ["flowers"]
  }
}

test "a tick stays with its product, though a backup gave its name to another" {
  var kitchen = small_kitchen()
  kitchen.products[0].other_names = ["yellow onion"]
  kitchen.products.push(Product { name: "shallots", other_names: ["onion"] })
  _ = plan(edit kitchen, ["2 yellow onions"])
  tick(edit kitchen, lines_of(kitchen)[0], true)
  expect lines_of(kitchen).map(line => (line.name, line.is_ticked())) == [("onions", true)]
}
