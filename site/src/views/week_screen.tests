import test_tabs { css }
import ../page_helpers { open, total, two_dinners }

with test_tabs

test "the receipt follows how many will eat" {
  tab = open("week", two_dinners())
  expect tab.texts(css(".receipt-row span")) == ["onions", "$3.00", "cheddar", "$5.00"]
  expect total(tab) == "$8.00"

  // Half the soup makes it 2½ onions and 7 oz.
  tab.click("One fewer for Soup on Tuesday")
  tab.click("One fewer for Soup on Tuesday")
  expect tab.texts(css(".receipt-row span")) == ["onions", "$2.00", "cheddar", "$3.00"]
  expect tab.is_visible("Scaled from 4 to 2")

  // Three times the soup makes it 7½ onions and 22 oz.
  tab.type("People for Soup on Tuesday", "12")
  tab.press("enter")
  expect tab.texts(css(".receipt-row span")) == ["onions", "$3.50", "cheddar", "$8.00"]
}

test "a number of people that makes no sense is turned down" {
  tab = open("week", two_dinners())
  tab.type("People for Soup on Tuesday", each("0", "", "many"))
  tab.press("tab")
  expect tab.value("People for Soup on Tuesday") == "4" and total(tab) == "$8.00"
}

test "a removed dinner can be brought back" {
  tab = open("week", two_dinners())
  tab.click("Remove Soup on Tuesday")
  expect total(tab) == "$4.00"
  tab.click(css(".toast button", text: "Undo"))
  expect total(tab) == "$8.00" and tab.texts(css("#tuesday .name")) == ["Soup"]
}

test "a dinner can be dragged to another day" {
  tab = open("week", two_dinners())
  tab.drag(css("#monday li > button"), css("#thursday ul"))
  expect tab.texts(css("#thursday .name")) == ["Tart"] and tab.count(css("#monday .name")) == 0
  expect total(tab) == "$8.00"
}

test "a dinner opens as a recipe that's scaled to its eaters" {
  tab = open("week", two_dinners())
  tab.type("People for Tart on Monday", "6")
  tab.click("Tart")
  expect tab.texts(css(".scaled li")) == ["2¼ cups chopped onion", "1½ cups cheddar", "1½ tsp salt"]
}
