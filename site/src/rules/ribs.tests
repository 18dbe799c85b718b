// "Rib" is a unit only of celery.
import sim { one_of }
import test_tabs
import ../page_helpers { add_to_pantry, correct_pantry, open, two_dinners }
import ./helpers { bought }
import ./reading_helpers { Count, Household, expect_covered, left_over, parts, planned, spelled }

expect parts(each("celery: 2 ribs", "2ribs celery", "2-rib celery")) == "2 stalks | celery"

expect parts("rib of celery") == "1 stalk | celery"

expect parts("rib of beef") == "a little | rib of beef"

expect parts(each("lamb, eight ribs", "lamb ribs (8 ribs)")) == "8 | lamb ribs"

test "a rib eye isn't a stalk, but a rib of celery is" {
  kitchen = planned(["2 rib eye steaks", "1 rib roast", "2 ribs celery"])
  expect bought(kitchen)
    == ["rib eye steaks: 2, no price", "rib roast: 1, no price", "celery: 1 bunch, $1.99"]
  expect left_over(kitchen) == ["none", "none", "6 stalks"]
}

test "a rib is a stalk of celery in any form, and part of any other name" (
  count: Count,
  home: Household,
) {
  (number, ribs) = (spelled(count), one_of(["rib", "ribs", "Ribs"]))
  celery = one_of([
    "{number} {ribs} celery",
    "{number} large {ribs} of chopped celery, leaves and all",
    "{number} {ribs} (washed) celery",
    "For the stock: {number} {ribs} celery",
    "celery{one_of([",", ":"])} {number} {ribs}",
    "celery ({number} {ribs}), sliced",
    "{number} celery {ribs}",
    "1/2 {ribs} celery, plus {2 * count - 1}/2 {ribs} for the top",
  ])
  expect_covered(celery, F64(count), :stalk, "celery", home)

  name = one_of([
    "{ribs}",
    "{ribs} eye steaks",
    "{ribs}-eye steaks",
    "{ribs} of beef",
    "short {ribs}",
    "{ribs} chops with celery",
  ])
  (line, listed): (Text, Text) = one_of([
    ("{number} {name}", name),
    ("{number} large {name}, with celery", name),
    ("Main: {number} {name} (not celery)", name),
    ("{name}, {count}", name),
    ("lamb, {count} {ribs}", "lamb {ribs}"),
  ])
  expect (line, bought(planned([line]))) == (line, ["{listed}: {count}, no price"])
}

test "wherever a supply is typed, only celery comes in ribs" with test_tabs {
  name = each("celery", "pork")
  is_celery = name == "celery"
  tab = open("pantry", two_dinners())
  add_to_pantry(tab, name, "4 ribs")
  expect tab.is_visible("Give an amount, such as 3, 2 cups or 8 oz.") != is_celery
  add_to_pantry(tab, name, "1 stalk")
  correct_pantry(tab, name, "3 ribs")
  expect tab.value("Amount of {name}") == if is_celery { "3 stalks" } else { "1 stalk" }

  tab.click("Store")
  tab.click("New product")
  tab.type("Name", name)
  tab.type("Size 1", "8 ribs")
  tab.type("Price 1", "2")
  tab.click("Save")
  expect tab.is_visible("8 stalks for $2.00") == is_celery
}
