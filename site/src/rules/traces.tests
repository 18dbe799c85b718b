// A trace of a leftover is dropped if a dinner used some, and more than that never is.
import ./amount_reading { read_amount }
import ./helpers { grains, lines_of, package, plan, small_kitchen, stock }
import ./kitchen { Kitchen }
import ./new_week { finish_week }
import ./product { Product }

test "a sixteenth of a bunch is left over, since it's a tablespoon of cilantro" {
  (used, left) = each(("15 tbsp", grains("1/16 bunch")), ("14 tbsp", grains("1/8 bunch")))
  var kitchen = Kitchen()
  kitchen.products.push(Product {
    name: "cilantro",
    equivalents: [read_amount("1 bunch"), read_amount("1 cup")],
    packages: [package("1 bunch", "", 99)],
  })

  _ = plan(edit kitchen, ["{used} cilantro"])
  expect lines_of(kitchen)[0].left_over() == left
}

test "a trace that no dinner touches is still left" {
  var kitchen = small_kitchen()
  kitchen.pantry = [stock("1 pinch saffron")]
  expect lines_of(kitchen)[0].left_over() == grains("1 pinch")
}

test "the last tortilla of a pack reaches next week's pantry" {
  var kitchen = Kitchen()
  kitchen.products.push(Product {
    name: "tortillas",
    equivalents: [read_amount("1 pack"), read_amount("20")],
    packages: [package("1 pack", "", 449)],
  })

  _ = plan(edit kitchen, ["19 tortillas"])
  finish_week(edit kitchen, true)
  _ = plan(edit kitchen, ["1 tortilla"])
  expect lines_of(kitchen)[0].to_buy() == 0
}
