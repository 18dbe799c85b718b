import json
import test_tabs { BrowserTab, css }
import ../page_helpers {
  add_to_pantry, correct_pantry, open, sample_store, storage_key, total, two_dinners,
}
import ../rules/helpers { stock }
import ../rules/kitchen { Kitchen }

with test_tabs

test "amounts in different units add up, and come off the list" {
  tab = open("pantry", two_dinners())
  add_to_pantry(tab, "Cheddar", "2 cups")
  add_to_pantry(tab, "cheddar", "2 oz")
  expect tab.value("Amount of cheddar") == "10 oz"
  expect tab.texts(css(".stock small")) == ["This week needs 10 oz", "This week needs 3½"]
  tab.click("List")
  expect tab.texts(css(".item .name")) == ["onions"] and total(tab) == "$3.00"
}

test "an amount that can't be converted covers nothing, and says so" {
  tab = open("pantry", two_dinners())
  add_to_pantry(tab, "cheddar", "40 slices")
  expect tab.is_visible("Can't convert this to the 10 oz needed")
  tab.click("List")
  expect total(tab) == "$8.00"
}

test "food that's in none of the week's recipes says that no dinner needs it" {
  tab = open("pantry", two_dinners())
  add_to_pantry(tab, "rice", "2 cups")
  expect tab.texts(css(".stock small")) == ["This week needs 3½", "No dinner needs it"]
}

test "an amount is needed, and the name is kept meanwhile" {
  tab = open("pantry", two_dinners())
  add_to_pantry(tab, "cheddar", "lots")
  expect tab.is_visible("Give an amount, such as 3, 2 cups or 8 oz.")
  expect tab.value("Ingredient") == "cheddar" and tab.count(css(".stock")) == 1
}

test "an amount can be corrected in place, where a bare number keeps the unit" {
  tab = open("pantry", two_dinners())
  add_to_pantry(tab, "cheddar", "1 cup")
  for (typed, shown) in [("3", "3 oz"), ("1/2 cup", "2 oz"), ("some", "2 oz")] {
    correct_pantry(tab, "cheddar", typed)
    expect tab.value("Amount of cheddar") == shown
  }

  correct_pantry(tab, "cheddar", "0 oz")
  tab.click("Remove onions")
  expect tab.count(css(".stock")) == 0
  tab.click("List")
  expect total(tab) == "$8.50"
}

test "a staple stays off the list" {
  tab = open("pantry", two_dinners())
  tab.type("Staples", "cheddar")
  tab.press("enter")
  tab.click("Remove: salt")
  tab.click("List")
  expect tab.texts(css(".item .name")) == ["onions", "salt"]
}

// Returns the staples that aren't the sample's.
fn added_staples(tab: BrowserTab) -> List<Text> {
  saved = json.decode<Kitchen>(tab.stored(:local, storage_key) else panic("nothing is saved"))
  saved.staples[sample_store().staples.size..]
}

test "Enter adds the staple that was typed, and not a suggestion" {
  tab = open("pantry", sample_store())
  typed = each("pepper", "egg")
  tab.type("Staples", typed)
  tab.press("enter")
  expect added_staples(tab) == [typed]
}

test "Enter never adds a staple that wasn't typed, even if the field is blank or repeats one" {
  kitchen = sample_store()
  name = kitchen.products[8 * each(0..10)].name
  tab = open("pantry", kitchen)
  var staples = copy kitchen.staples
  for typed in ["{name[..2]}", "{name[1..]}", " {name} ", name.upper_ascii(), "salt", " "] {
    if not typed.is_blank() and not staples.has(typed.trim()) { staples.push(typed.trim()) }
    for _ in 0..2 {
      tab.type("Staples", typed)
      tab.press("enter")
      expect kitchen.staples + added_staples(tab) == staples
    }
  }
}

test "a suggested staple can be chosen by the mouse or the arrow keys" {
  tab = open("pantry", sample_store())
  tab.type("Staples", "egg")
  if each(true, false) {
    tab.click(css("[role=option]", text: "egg noodles"))
  } else {
    tab.press("down")
    tab.press("enter")
  }

  expect added_staples(tab) == ["egg noodles"]
}

test "a staple that's corrected becomes just what was typed" {
  tab = open("pantry", sample_store())
  for typed in ["eg", "egg"] {
    if typed == "egg" { tab.click("eg") }
    tab.type("Staples", typed)
    tab.press("enter")
    expect added_staples(tab) == [typed]
  }
}

test "two to four onions at home don't count as four" {
  tab = open("pantry", two_dinners())
  correct_pantry(tab, "onions", "2 to 4")
  tab.click("List")
  expect tab.texts(css(".purchase")) == ["2 loose", "1 × 1 lb block"]
}

test "wherever a supply is typed as a range, only what's sure to be there counts" {
  range = each("4-8 oz", "4 to 8 oz", "8 or 4 oz", "1/4 – 1/2 lb", "one or two cups")
  tab = open("pantry", two_dinners())
  add_to_pantry(tab, "cheddar", range)
  expect tab.value("Amount of cheddar") == "4 oz"
  correct_pantry(tab, "cheddar", range)
  expect tab.value("Amount of cheddar") == "4 oz"

  // That leaves 6 oz to buy, which one small block isn't sure to hold.
  tab.click("Store")
  tab.click("Edit cheddar")
  tab.type("Size 1", range)
  tab.click("Save")
  tab.click("List")
  expect tab.texts(css(".purchase")) == ["3 loose", "1 × 1 lb block"]
}

fn notes(tab: BrowserTab) -> List<Text> { tab.texts(css(".stock .badge")) }

test "one row has frozen and unfrozen food, and only what was marked is frozen" {
  tab = open("pantry", sample_store())
  add_to_pantry(tab, "chicken breast", "1 lb", is_frozen: true)
  expect notes(tab) == ["1 lb frozen"]
  add_to_pantry(tab, "chicken breast", "8 oz")
  add_to_pantry(tab, "leeks", "2")
  expect tab.value("Amount of chicken breast") == "1½ lb" and tab.count(css(".stock")) == 2
  expect notes(tab) == ["8 oz to be used this week", "1 lb frozen"]
}

test "a changed time applies at once and removes nothing, and a staple keeps always" {
  milk = [stock("1 cup milk"), stock("2 cups milk", age: 2), stock("4 cups milk", age: 3)]
  tab = open("pantry", sample_store(milk + [stock("8 cups milk", age: frozen)]))
  for (weeks, cups) in [("4", 0), ("3", 4), ("", 0), ("1", 7), ("2", 6)] {
    tab.click("Store")
    tab.type("Search products", "milk")
    tab.click("Edit milk")
    tab.type("Keeps for", weeks)
    tab.click("Save")
    tab.click("Pantry")
    to_use: List<Text> = if cups == 0 { [] } else { ["{cups} cups to be used this week"] }
    expect notes(tab) == to_use + ["8 cups frozen"] and tab.value("Amount of milk") == "15 cups"
  }

  tab.type("Staples", "whole milk")
  tab.press("enter")
  expect notes(tab) == ["8 cups frozen"]
}

test "a trace in its last week is mentioned only if it's all that there is" {
  tab = open("pantry", sample_store([stock("1 pinch milk", age: 2)]))
  expect notes(tab) == ["a little to be used this week"]
  add_to_pantry(tab, "milk", "1 cup")
  expect notes(tab).is_empty()
}

test "a correction takes off the oldest food first and frozen food last, and adds new food" {
  milk = [stock("2 cups milk", age: frozen), stock("4 cups milk"), stock("3 cups milk", age: 2)]
  tab = open("pantry", sample_store(milk))
  correct_pantry(tab, "milk", "7")
  expect notes(tab) == ["1 cup to be used this week", "2 cups frozen"]
  correct_pantry(tab, "milk", "2 quarts")
  expect notes(tab) == ["1 cup to be used this week", "2 cups frozen"]
  correct_pantry(tab, "milk", "3")
  expect notes(tab) == ["2 cups frozen"]
  correct_pantry(tab, "milk", "1")
  expect notes(tab) == ["1 cup frozen"]
  correct_pantry(tab, "milk", "500 ml")
  expect notes(tab) == ["237 ml frozen"] and tab.value("Amount of milk") == "500 ml"
}

test "a correction in a unit that can't be converted makes no food younger" {
  milk = [stock("1 cup milk", age: frozen), stock("3 cups milk", age: 2)]
  beef = stock("1 lb ground beef", age: frozen)
  tab = open("pantry", sample_store(milk + [beef]))
  correct_pantry(tab, "milk", "2 lb")
  correct_pantry(tab, "ground beef", "1 pack")
  expect notes(tab) == ["1 pack frozen", "2 lb to be used this week"]
}
