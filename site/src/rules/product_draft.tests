import sim { one_of }
import test_tabs
import ../page_helpers {
  add_to_pantry, edit_product, groceries, open, pantry, plan_recipe, sample_store,
}
import ./amount_reading { read_amount }
import ./helpers { lines_of, plan, small_kitchen, stock }
import ./product { Cents }
import ./units { Grains, Unit }

test "a renamed product still matches the recipes that use its old name" {
  var kitchen = small_kitchen()
  _ = plan(edit kitchen, ["1 onion"])
  renamed = Product { ..kitchen.products[0], name: "brown onions" }
  save_product(edit kitchen, "onions", renamed)
  expect lines_of(kitchen)[0].name == "brown onions" and lines_of(kitchen)[0].cents() == 100
}

test "one name can't mean two products" {
  var kitchen = small_kitchen()
  expect save_product(edit kitchen, none, Product {
    name: "shallots",
    other_names: ["Onion"],
  }) fails Mistake { message: "“Onion” already means onions." }
}

test "a conversion can't contradict the units, or have only one side" {
  draft = ProductDraft {
    name: "rice",
    equivalents: each("1 cup = 3 tbsp", "1 cup", "1 cup = lots"),
  }

  expect draft.to_product() fails Mistake { .. }
}

fn time_of(keeps_for: Str) -> Int? {
  ProductDraft { name: "rice", keeps_for }.to_product().keeps_for
}

test "a product keeps for 1 to 52 whole weeks, or always" {
  for weeks in 1..=52 {
    expect time_of("{weeks}") == weeks and time_of(" {weeks} ") == weeks
  }

  expect time_of("") is none and time_of("  ") is none
}

test "any other time is refused" {
  typed = each("0", "53", "1.5", "1/2", "-1", "+2", "1e1", "1 2", "2 days", "two", "9".repeat(30))
  expect time_of(typed) fails Mistake { .. }
}

// Has amounts of any size, and names that a rename or a backup can leave behind.
fn odd_product(grains: (Grains, Grains, Grains, Grains), unit: Unit) -> Product {
  Product {
    name: one_of(["bacon", " bacon ", "bacon, back"]),
    other_names: one_of([
      ["rashers", "bacon, smoked"],
      ["pork,belly", "pork"],
      [" lardons", "a, b, c"],
    ]),
    equivalents: [
      Amount { grains: grains.0, unit: :slice },
      Amount { grains: grains.1, unit: :lb },
    ],
    packages: [
      Package { size: Amount { grains: grains.2, unit }, label: " pack", cents: 549 },
      Package { size: Amount { grains: grains.3, unit: :gram }, label: "", cents: 0 },
    ],
    keeps_for: 2,
  }
}

type Edit = price | size | label | first_removed | conversion | other_name | name | time

test "whatever isn't edited in a product's form stays exactly as it was" (
  grains: (Grains, Grains, Grains, Grains),
  unit: Unit,
  edited: Edit,
) {
  var product = odd_product(grains, unit)
  var draft = draft_of(product)
  match edited {
    :price => (draft.packages[0].price, product.packages[0].cents) = ("5.99", 599)
    :size => (draft.packages[1].size, product.packages[1].size) = ("1 kg", read_amount("1 kg"))
    :label => (draft.packages[0].label, product.packages[0].label) = ("box", "box")
    :first_removed => _ = (draft.packages.remove(0), product.packages.remove(0))
    :conversion => {
      draft.equivalents = "2 tbsp = {draft.equivalents}"
      product.equivalents.insert(0, read_amount("2 tbsp"))
    }
    :other_name => {
      draft.other_names.add(", streaky")
      product.other_names.push("streaky")
    }
    :name => (draft.name, product.name) = ("ham", "ham")
    :time => (draft.keeps_for, product.keeps_for) = ("", none)
  }

  expect draft.to_product() == product
}

test "saving a new price changes nothing else in the kitchen" (
  grains: (Grains, Grains, Grains, Grains),
  unit: Unit,
  cents: Cents,
) {
  var kitchen = small_kitchen()
  product = odd_product(grains, unit)
  kitchen.products.insert(1, product)
  kitchen.pantry = [stock("3 slices bacon")]
  kitchen.cart = [stock("1 lb bacon")]
  var expected = copy kitchen
  expected.products[1].packages[0].cents = cents

  var draft = draft_of(product)
  draft.packages[0].price = dollars(cents)
  save_product(edit kitchen, product.name, draft.to_product())
  expect kitchen == expected
}

test "a new price leaves the tick on the one pack" with test_tabs {
  tab = open("store", sample_store())
  edit_product(tab, "bacon", [("Size 1", "1 lb"), ("Conversion", "1 slice = 1/16 lb")])
  _ = plan_recipe(tab, ["16 slices bacon"])
  tab.click("bacon, 1 × 1 lb pack")
  edit_product(tab, "bacon", [("Price 1", "5.99")])
  expect groceries(tab) == ["bacon | 1 × 1 lb pack | $5.99"]
    and tab.is_checked("bacon, 1 × 1 lb pack")

  tab.click("Store")
  tab.click("Edit bacon")
  expect tab.value("Conversion") == "1 slice = 1/16 lb"
}

test "after a new price, twelve slices at home are still a pound" with test_tabs {
  tab = open("store", sample_store([stock("12 slices bacon")]))
  edit_product(tab, "bacon", [("Size 1", "1 lb"), ("Conversion", "1 slice = 1/12 lb")])
  _ = plan_recipe(tab, ["1 lb bacon"])
  expect groceries(tab) == []
  edit_product(tab, "bacon", [("Price 1", "5.99")])
  expect groceries(tab) == []
}

test "a new price keeps an old name that has a comma" with test_tabs {
  tab = open("store", sample_store())
  edit_product(tab, "bacon", [("Name", "bacon, smoked")])
  add_to_pantry(tab, "bacon, smoked", "12 oz")
  edit_product(tab, "bacon, smoked", [("Name", "bacon")])
  _ = plan_recipe(tab, ["12 oz bacon"])
  edit_product(tab, "bacon", [("Price 1", "5.99")])
  expect groceries(tab) == [] and pantry(tab)[0] == "bacon: 12 slices"
}
