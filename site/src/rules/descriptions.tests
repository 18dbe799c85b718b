// A length or a blend after the name, as in "6-inch" and "80/20".
import sim { one_of }
import test_tabs
import ../page_helpers { groceries, open, plan_recipe, sample_store, total }
import ./reading_helpers { summary }

test "a blend or a size in inches leaves a line with the amount that it had, or none" {
  expect summary("ground beef (80/20)") == "a little · ground beef (check)"
  expect summary("tortillas, 6-inch") == "a little · tortillas (check)"
  expect summary("1 lb ground beef (80/20)") == "1 lb · ground beef (check)"
  expect summary("8 tortillas, 6-inch") == "8 · tortillas (check)"
}

test "no blend or length after the name is the amount, or any part of it" (percent: u8, size: u8) {
  for _ in 0..10 {
    lean = percent % 99 + 1
    inches = one_of(["{size % 20 + 1}", "1/2", "1½", "6-8", "6- to 8", "9x13", "9 by 13"])
    word = one_of(["-inch", " inches", "inch", " in", "-in.", "\"", "”", " Inch", " cm"])
    what = one_of([
      "{lean}{one_of(["/", " / ", "\u{2044}"])}{100 - lean}{one_of(["", " blend", " lean", " pack"])}",
      "{max(lean, 100 - lean)}{one_of(["-", ":"])}{min(lean, 100 - lean)}",
      "{one_of(["", "about "])}{inches}{word}{one_of(["", " dice", " thick"])}",
    ])
    name = one_of(["ground beef", "tortillas", "naan"])
    (with_it, without) = one_of([
      ("{name} ({what})", "{name}"),
      ("{name}, {what}", "{name}"),
      ("Base: {name} [{what}]", "Base: {name}"),
      ("tortillas: {what}", "tortillas"),
      ("{name} ({what}), 2 lb", "{name}, 2 lb"),
      ("{name} ({what}): 3", "{name}: 3"),
      ("2 packs {name} ({what})", "2 packs {name}"),
      ("2 packs {name} ({what}, 1 lb each)", "2 packs {name} (1 lb each)"),
      ("4 {name} ({what})", "4 {name}"),
      ("2 {name}, plus {what}", "2 {name}"),
    ])
    expect (with_it, summary(with_it)) == (with_it, "{summary(without)} (check)")
  }
}

test "a number that only looks like a blend or a length is still the amount" {
  expect summary("rice, 80/20 cups") == "4 cups · rice"
  expect summary("onions (3/2)") == "1½ · onions"
  expect summary("tomatoes, 40-60") == "60 · tomatoes"
  expect summary("eggs, 2 in total") == "2 · eggs"
  expect summary(each("tortillas, 8 6-inch", "tortillas, 8 x 6-inch")) == "8 · tortillas (check)"
}

test "a blend or a size in inches isn't an amount" with test_tabs {
  tab = open("list", sample_store())
  expect plan_recipe(tab, ["ground beef (80/20)", "tortillas, 6-inch"])
    == ["Check the amount", "Check the amount"]
  expect groceries(tab)
    == ["tortillas | 1 × pack of 10 | $2.79", "ground beef | 1 × 1 lb pack | $5.99"]
  expect total(tab) == "$8.78"
}
