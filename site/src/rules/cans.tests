// A can of a stated size is never met with fresh or frozen food.
import sim { one_of }
import test_tabs { css }
import ../page_helpers {
  add_dinner, groceries, open, plan_recipe, sample_store, total, type_recipe,
}
import ./helpers { bought, lines_of, stock }
import ./lines { Line }
import ./reading_helpers { Count, planned, store, summary }

test "a can of tomatoes isn't seven fresh ones" {
  expect bought(planned(["1 (28 oz) can peeled tomatoes"])) == ["canned tomatoes: 1¾ lb, no price"]
}

test "nothing fresh or frozen is bought for a can, but a bag of it is" (pick: u8, count: Count) {
  product = store[pick % store.size]
  (container, is_can) = one_of([("cans", true), ("tins", true), ("bags", false)])
  line = one_of([
    "{count} (15 oz) {container} {product.name}",
    "{count} x 400g {container} of {product.name}, drained",
    "{count} oz {container} {product.name}",
    "{count} {container} {product.name} (15 oz)",
    "{product.name}, {count} 15-oz {container}",
  ])
  is_other_food = is_can and product.aisle is :produce | :meat | :frozen
  expect (line, lines_of(planned([line]))[0].name)
    == (line, "{if is_other_food { "canned " } else { "" }}{product.name}")
}

test "finely diced tomatoes are the store's can of them, if the line says can" {
  line = each("1 (14.5 oz) can finely diced tomatoes", "1 can peeled diced tomatoes")
  expect bought(planned([line])) == ["diced tomatoes: 1 × 14½ oz can, $1.19"]
}

fn is_fresh_or_frozen(line: Line) -> Bool { line.aisle is :produce | :meat | :frozen }

test "nothing fresh or frozen meets a can of a stated size, wherever the line says can" (pick: u8) {
  product = store[pick % store.size]
  for _ in 0..5 {
    food = "{one_of(["", "", "finely diced "])}{one_of([product.name] + product.other_names)}"
    size = one_of(["15 oz", "14.5-ounce", "400g", "400 g/14 oz", "2 cups", "about 12 fl. oz."])
    can = one_of(["can", "cans", "Can", "tin", "large cans", "can, drained", "can with juices"])
    count = one_of(["1", "2", "one", "a"])
    remark = one_of([
      "{can}", "{count} {can}", "from {count} {can}", "in {count} {can}", "{count} {size} {can}",
      "drained from the {can}", "canned", "Tinned", "canned and drained", "rinsed, canned",
    ])
    line = one_of([
      "{count} ({size} {can}) {food}",
      "{count} [{size} BPA-free {can}] {food}",
      "{count} ({size}-{can}) {food}",
      "{count} ({size} {can}) {food}, or 7 fresh",
      "{count} ({can} of {size}) {food}",
      "{count} {food} ({size} {can})",
      "{count} {food} ({size} per {can})",
      "{count} can {food}, {size}",
      "{count} can {food} ({size})",
      "{size} ({remark}) {food}",
      "{size} {food} ({remark})",
      "{size} {food}, {remark}",
      "{size}/1 can {food}",
      "{food} ({size} {can})",
      "{food} ({remark}), {size}",
      "{food}, {size}, {remark}",
      "{food}: {size} canned",
      "From a can: {size} {food}",
    ])
    written = "{one_of(["", "", "3. ", "Sauce: "])}{line}"
    expect (written, lines_of(planned([written])).any(is_fresh_or_frozen)) == (written, false)
  }
}

test "a can after a plus is never added to fresh food, but is to another can" (pick: u8) {
  product = store[pick % store.size]
  can = one_of(["1 (8 oz) can", "1 (8 oz can)", "an 8 oz can", "8 oz canned", "1 tin (8 oz)"])
  more = one_of([", plus {can}", " + {can}"])
  for line in lines_of(planned(["4 oz {product.name}{more}"])).filter(is_fresh_or_frozen) {
    expect (more, line.needed) == (more, lines_of(planned(["4 oz {product.name}"]))[0].needed)
  }

  // Without the word "can", it's taken for another ingredient, and gets a warning.
  if can == "8 oz canned" { return }
  expect bought(planned(["1 (4 oz can) {product.name}{more}"]))
    == bought(planned(["12 oz can {product.name}"]))
}

test "a remark that only mentions a can leaves the food as it is" (pick: u8) {
  name = store[pick % store.size].name
  remark = one_of([
    "fresh or canned",
    "canned or fresh",
    "fresh, canned, or frozen",
    "not canned",
    "not from a can",
    "or a 14 oz can",
    "canned will do",
    "a 14 oz can is fine",
    "can be frozen",
    "ripe if you can",
    "you can use less",
    "for the tin",
    "to fill a 9-inch tin",
    "cane",
    "in a 9-inch tin",
  ])
  line = one_of(["8 oz {name}, {remark}", "8 oz {name} ({remark})"])
  expect (line, bought(planned([line]))) == (line, bought(planned(["8 oz {name}"])))
}

expect summary("1 can tomatoes, 28 oz") == "1 can · canned tomatoes (check)"

// README.md gives this as a limit.
expect bought(planned(["1 can peas"])) == ["frozen peas: 1 can, no price"]

expect bought(planned(["4 tomatoes, or 1 (14 oz can)"])) == ["tomatoes: 4 loose, $2.36"]

test "a can in brackets, or the remark canned, isn't met with fresh food" with test_tabs {
  tab = open("list", sample_store([stock("7 tomatoes")]))
  lines: List<Str> = ["1 (28 oz can) tomatoes", "2 (6 oz cans) salmon", "1 (15 oz can) peas"]
  (more, tomatoes) = each(("", "1¾ lb"), ("14 oz tomatoes, canned", "2⅝ lb"))
  _ = plan_recipe(tab, lines + [more])
  expect groceries(tab) == [
    "canned peas | 15 oz | no price",
    "canned salmon | 12 oz | no price",
    "canned tomatoes | {tomatoes} | no price",
  ]
  tab.click("Pantry")
  expect tab.texts(css(".stock small")) == ["No dinner needs it"]
}

test "a can in brackets still buys what the store sells in cans" with test_tabs {
  tab = open("list", sample_store())
  expect plan_recipe(tab, ["1 (28 oz can) crushed tomatoes"]) == []
  expect groceries(tab) == ["crushed tomatoes | 1 × 28 oz can | $2.19"] and total(tab) == "$2.19"
}

test "cans with no size are listed as cans, and fresh food at home doesn't meet them"
    with test_tabs {
  tab = open("recipes", sample_store([stock("7 tomatoes")]))
  type_recipe(tab, ["2 cans tomatoes", "200g/7oz cheddar"])
  expect tab.texts(css(".reading > *"))
    == ["2 cans · tomatoes", "No package in this unit", "7 oz · cheddar"]
  tab.click("Save")
  add_dinner(tab, "Pie", "Monday")
  expect groceries(tab) == ["tomatoes | 2 cans | no price", "cheddar | 1 × 8 oz block | $2.79"]
  expect tab.texts(css(".aisle h2")) == ["Produce", "Dairy & eggs"] and total(tab) == "$2.79"
  expect tab.texts(css(".aisle:has(.badge) :is(.name, .badge)"))
    == ["tomatoes", "Can't convert this unit"]
  tab.click("Pantry")
  expect tab.texts(css(".stock small")) == ["Can't convert this to the 2 cans needed"]
}
