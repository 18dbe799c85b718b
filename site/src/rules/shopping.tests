import ./cart { tick }
import ./helpers { lines_of, plan, small_kitchen }

test "aisles come in the chosen order, and one that the order leaves out still shows" {
  var kitchen = small_kitchen()
  _ = plan(edit kitchen, ["1 onion", "2 leeks", "1 oz cheddar"])
  kitchen.aisle_order = [:dairy, :produce]
  expect by_aisle(kitchen, lines_of(kitchen)).map(it => it.aisle) == [:dairy, :produce, :other]
}

test "a route that repeats an aisle lists nothing twice, and two like items both stay" {
  var kitchen = small_kitchen()
  _ = plan(edit kitchen, ["1 onion", "1 oz cheddar"])
  for _ in 0..2 { kitchen.add_extra(Extra { text: "soap", aisle: :household }) }
  kitchen.aisle_order = [:dairy, :household, :dairy, :household]
  expect by_aisle(kitchen, lines_of(kitchen)).map(it => (it.aisle, it.lines.size, it.extras.size))
    == [(:dairy, 1, 0), (:household, 0, 2), (:produce, 1, 0)]
}

test "the totals count recipes' lines and hand-added items, with and without prices" {
  var kitchen = small_kitchen()
  _ = plan(edit kitchen, ["1 onion", "2 leeks", "1 oz cheddar"])
  kitchen.add_extra(Extra { text: "soap", aisle: :household, cents: 250, is_ticked: true })
  kitchen.add_extra(Extra { text: "flowers", aisle: :other })
  tick(edit kitchen, lines_of(kitchen)[0], true)
  expect totals_of(by_aisle(kitchen, lines_of(kitchen)))
    == Totals { items: 5, ticked: 2, unpriced: 2, cents: 650, ticked_cents: 350 }
}
