import ./cart { tick }
import ./helpers { lines_of, plan, small_kitchen }
import ./shopping { by_aisle }
import ./units { People }

test "the copy has a line just when the cart is short, and then says what it holds" (
  ticked_for: People?,
  eaters: People,
) {
  var kitchen = small_kitchen()
  dinner = plan(edit kitchen, ["1 leek"], serves: 1, eaters: ticked_for else 1)
  tick(edit kitchen, lines_of(kitchen)[0], ticked_for is not none)
  kitchen.set_eaters(dinner, eaters)

  expected: Text = match ticked_for {
    none => "Everything else\n- leek: {eaters}"
    some(got) if got < eaters => "Everything else\n- leek: {eaters} (already got {got})"
    else => ""
  }

  expect list_as_text(by_aisle(kitchen, lines_of(kitchen))) == expected
}
