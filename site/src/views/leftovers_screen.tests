import test_tabs { css }
import ../page_helpers {
  one_dinner, open, other_shelves, sample_store, total, two_dinners, wont_keep,
}
import ../rules/ages { frozen }
import ../rules/helpers { stock }

with test_tabs

test "each leftover shows its amount, and its jar is filled to match" {
  tab = open("leftovers", two_dinners())
  expect tab.texts(css(".leftover .grow > *"))
    == ["cheddar", "6 oz left", "of 1 lb", "onions", "½ left", "of 4"]
  expect tab.attribute(css(".leftover:first-child .level"), "style")?.contains("37%") == true
  expect tab.attribute(css(".leftover:last-child .level"), "style")?.contains("12%") == true
  expect tab.is_visible("From this week's shopping") and not tab.is_visible("Still in the pantry")
}

test "next week's pantry has only what was ticked" {
  tab = open("list", two_dinners())
  tab.click("cheddar, 1 × 1 lb block")
  tab.click("Leftovers")
  tab.click("Start next week")
  tab.click("Clear the week")
  expect tab.texts(css(".leftover .grow > *")) == ["cheddar", "6 oz left", "of 6 oz"]
  expect tab.is_visible("Still in the pantry") and not tab.is_disabled("Start next week")
}

test "someone who shopped from paper can count the unticked items, and can undo it all" {
  tab = open("week", two_dinners())
  tab.click("Start next week")
  tab.click("I also bought the 2 unticked items")
  tab.click("Clear the week")
  expect total(tab) == "$0.00" and tab.texts(css(".suggestion .name")) == ["Melt"]
  tab.click("Undo last change")
  expect total(tab) == "$8.00"
}

test "what was picked up for a dinner that's then dropped is left over" {
  tab = open("list", two_dinners())
  tab.click("cheddar, 1 × 1 lb block")
  tab.click("Week")
  tab.click("Remove Soup on Tuesday")
  tab.click("Leftovers")
  expect tab.texts(css(".leftover .amount")) == ["12 oz left", "½ left"]
}

test "the first shelf has what's left of food in its last week, and the others the remainder" {
  milk = [stock("1 cup milk", age: frozen), stock("2 cups milk"), stock("4 cups milk", age: 2)]
  tab = open("leftovers", one_dinner(["1/2 cup milk", "1 cup rice"], milk))
  expect tab.texts(css(".shelf h2"))[0] == "Won't keep"
  expect wont_keep(tab) == ["milk", "3½ cups left"]
  expect other_shelves(tab) == [
    "From this week's shopping", "rice", "4 cups left",
    "Still in the pantry", "milk", "3 cups left", "1 cup frozen",
  ]
}

test "frozen food is left in the pantry, and what's bought beside it won't keep" {
  tab = open(
    "leftovers",
    one_dinner(["12 oz ground beef"], [stock("3 oz ground beef", age: frozen)]),
  )
  expect wont_keep(tab) == ["ground beef", "4 oz left"]
  expect other_shelves(tab) == ["Still in the pantry", "ground beef", "3 oz left", "3 oz frozen"]
}

test "a trace that won't keep is on no shelf, though no dinner touches it" {
  tab = open("leftovers", sample_store([stock("1/16 oz ground beef")]))
  expect tab.count(css(".leftover")) == 0 and tab.is_visible("Nothing will be left over.")
  tab_with_more = open("leftovers", sample_store([stock("1/8 oz ground beef")]))
  expect wont_keep(tab_with_more) == ["ground beef", "⅛ oz left"]
}
