import test_tabs { css }
import ../page_helpers { open, total, two_dinners }

with test_tabs

test "each leftover shows its amount, and its jar is filled to match" {
  tab = open("leftovers", two_dinners())
  expect tab.texts(css(".leftover .grow > *"))
    == ["cheddar", "6 oz left", "of 1 lb", "onions", "½ left", "of 4"]
  expect tab.attribute(css(".leftover:first-child .level"), "style")?.contains("37%") == true
  expect tab.attribute(css(".leftover:last-child .level"), "style")?.contains("12%") == true
  expect tab.is_visible("From this week's shopping") and not tab.is_visible("Still in the pantry")
}

test "next week's pantry has only what was ticked" {
  tab = open("list", two_dinners())
  tab.click("cheddar, 1 × 1 lb block")
  tab.click("Leftovers")
  tab.click("Start next week")
  tab.click("Clear the week")
  expect tab.texts(css(".leftover .grow > *")) == ["cheddar", "6 oz left", "of 6 oz"]
  expect tab.is_visible("Still in the pantry") and tab.is_disabled("Start next week")
}

test "someone who shopped from paper can count the unticked items, and can undo it all" {
  tab = open("week", two_dinners())
  tab.click("Start next week")
  tab.click("I also bought the 2 unticked items")
  tab.click("Clear the week")
  expect total(tab) == "$0.00" and tab.texts(css(".suggestion .name")) == ["Melt"]
  tab.click("Undo last change")
  expect total(tab) == "$8.00"
}

test "what was picked up for a dinner that's then dropped is left over" {
  tab = open("list", two_dinners())
  tab.click("cheddar, 1 × 1 lb block")
  tab.click("Week")
  tab.click("Remove Soup on Tuesday")
  tab.click("Leftovers")
  expect tab.texts(css(".leftover .amount")) == ["12 oz left", "½ left"]
}
