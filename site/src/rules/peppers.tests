// Pepper is a spice, and peppers are a vegetable. Neither may ever stand for the other.
import sim { one_of }
import test_tabs
import ../page_helpers { add_to_pantry, groceries, open, plan_recipe, sample_store }
import ./helpers { bought, package, plan, stock }
import ./kitchen { Kitchen }
import ./product_draft { save_product }
import ./reading_helpers { readings, summary }

fn spice_line() -> Str {
  one_of([
    "1 tsp pepper", "2 oz Pepper", "pepper", "pepper, to taste", "a pinch of fresh pepper",
    "pepper (1 tbsp)", "1 (2 oz) jar pepper", "pepper, 1 bottle",
  ])
}

fn vegetable_line() -> Str {
  one_of([
    "3 large peppers", "1 pepper", "half a Pepper, diced", "2 small fresh pepper", "pepper, 2",
    "1 (8 oz) pepper", "4 slices pepper", "2 oz peppers", "1 tsp minced peppers", "fresh peppers",
    "PEPPERS, to taste",
  ])
}

// The store may sell either or both, under their own names or others.
fn any_store() -> Kitchen {
  jar = Product { name: "pepper", packages: [package("2 oz", "jar", 300)] }
  loose = Product { name: one_of(["peppers", "pepper"]), packages: [package("1", "", 100)] }
  var kitchen = Kitchen()
  for (product, long_name) in [(jar, "black pepper"), (loose, "bell peppers")] {
    named = one_of([
      product,
      Product { ..product, name: long_name, other_names: [product.name] },
      Product { ..product, name: long_name },
    ])
    save_product(edit kitchen, none, named)
  }

  kitchen
}

test "having, needing or never running out of the one buys no less of the other" (is_spice: Bool) {
  for _ in 0..20 {
    (wanted, other, staple) = if is_spice {
      (spice_line(), vegetable_line(), one_of(["peppers", "Large peppers"]))
    } else {
      (vegetable_line(), spice_line(), one_of(["pepper", "fresh Pepper"]))
    }

    var kitchen = any_store()
    _ = plan(edit kitchen, [wanted])
    [alone] = bought(kitchen) else panic("expected one line")

    kitchen.pantry = List.filled(9, stock(other))
    if one_of([true, false]) { kitchen.staples = [staple] }
    _ = plan(edit kitchen, [other])
    expect (wanted, other, bought(kitchen).has(alone)) == (wanted, other, true)
  }
}

test "each is met by its own kind, as a staple or in the pantry" (is_spice: Bool) {
  for _ in 0..20 {
    (wanted, staple) = if is_spice {
      (spice_line(), "pepper")
    } else {
      (vegetable_line(), "peppers")
    }

    var kitchen = any_store()
    _ = plan(edit kitchen, [wanted])
    if one_of([true, false]) and not wanted.contains("minced") {
      kitchen.staples = [staple]
    } else {
      // The pantry takes only measured amounts.
      is_measured = stock(wanted).amount.unit != :to_taste
      kitchen.pantry = [stock(if is_measured { wanted } else { "2 oz {wanted}" })]
    }

    expect (wanted, bought(kitchen)) == (wanted, [])
  }
}

test "a product that's renamed from the one to the other doesn't answer to both" {
  (before, after) = each(("pepper", "peppers"), ("peppers", "pepper"))
  var kitchen = Kitchen()
  save_product(edit kitchen, none, Product { name: before })
  save_product(edit kitchen, before, Product { name: after })
  expect kitchen.products == [Product { name: after }]
}

test "one pepper can be added to others, and followed by another ingredient" {
  expect summary(each("2 peppers, plus 1 pepper", "1 pepper, plus 2 peppers")) == "3 · peppers"
  expect readings(["1 pepper, onion"])[0].warnings.has("Put onions on its own line")
}

test "with pepper as a staple, peppers are still bought" with test_tabs {
  tab = open("pantry", sample_store())
  tab.type("Staples", "pepper")
  tab.press("enter")
  _ = plan_recipe(tab, [
    "3 large peppers, sliced",
    "1 pepper, diced",
    "1/2 tsp pepper",
    "2 bell peppers",
  ])
  expect groceries(tab) == ["bell peppers | 2 loose | $2.58", "peppers | 4 | no price"]
}

test "pepper in the pantry is the vegetable just when it's counted" with test_tabs {
  tab = open("pantry", sample_store())
  (amount, still_needed) = each(("2", "pepper | a little"), ("2 oz", "peppers | 2"))
  add_to_pantry(tab, "pepper", amount)
  _ = plan_recipe(tab, ["2 peppers", "pepper, to taste"])
  expect groceries(tab) == ["{still_needed} | no price"]
}
