// Follows food that won't keep through several weeks, on the page itself.
import test_tabs { BrowserTab, css, open_tab }
import ./page_helpers {
  add_dinner, add_to_pantry, asked_about, correct_pantry, open, other_shelves, pantry, restore_from,
  sample_store, tick_all, total, wont_keep,
}
import ./rules/helpers { save }

with test_tabs

// Each recipe's title is its ingredients.
fn open_with(recipes: [Str]) -> BrowserTab {
  var kitchen = sample_store()
  for recipe in recipes {
    _ = save(edit kitchen, recipe.split_text(" and "), title: recipe)
  }

  open("week", kitchen)
}

// Plans a dinner and ticks the whole list. Returns what was bought, and then the total.
fn shop_for(tab: BrowserTab, recipe: Str) -> List<Text> {
  add_dinner(tab, recipe, "Monday")
  cost = total(tab)
  tick_all(tab)
  tab.texts(css(".purchase")) + [cost]
}

// Returns what the dialog asked about.
fn next_week(tab: BrowserTab, choice: Str? = none) -> List<Text> {
  tab.click("Leftovers")
  tab.click("Start next week")
  asked = asked_about(tab)
  if choice is some(title) { tab.click(css(".spoiling button", text: title)) }
  tab.click("Clear the week")
  asked
}

const beef_and_rice = "12 oz ground beef and 1 cup rice"

test "leftover beef is thrown out, so next week's list doesn't count on it" {
  tab = open_with([beef_and_rice, "4 oz ground beef"])
  expect shop_for(tab, beef_and_rice) == ["1 × 1 lb pack", "1 × 2 lb bag", "$8.48"]
  tab.click("Leftovers")
  expect wont_keep(tab) == ["ground beef", "4 oz left"]
  expect other_shelves(tab) == ["From this week's shopping", "rice", "4 cups left"]
  expect next_week(tab) == ["ground beef", "4 oz"]
  expect pantry(tab) == ["rice: 4 cups"]

  if each("undo", "go on") == "undo" {
    tab.click("Undo last change")
    tab.click("Week")
    expect tab.texts(css(".dinner .name")) == [beef_and_rice]
    tab.click("List")
    expect tab.texts(css(".ticked .name")) == ["ground beef", "rice"]
  } else {
    expect shop_for(tab, "4 oz ground beef") == ["1 × 1 lb pack", "$5.99"]
  }
}

test "frozen beef keeps, and is used after the week's shopping" {
  dinner = each("20 oz ground beef", "1 lb ground beef")
  tab = open_with([beef_and_rice, dinner])
  _ = shop_for(tab, beef_and_rice)
  _ = next_week(tab, "Freeze")
  for _ in 0..3 {
    expect pantry(tab) == ["ground beef: 4 oz", "rice: 4 cups", "4 oz frozen"]
    expect next_week(tab).is_empty()
  }

  expect shop_for(tab, dinner) == ["1 × 1 lb pack", "$5.99"]
  tab.click("Leftovers")
  beef: List<Text> = if dinner.starts_with("20") {
    []
  } else {
    ["ground beef", "4 oz left", "4 oz frozen"]
  }

  expect wont_keep(tab).is_empty()
  expect other_shelves(tab) == ["Still in the pantry", "rice", "4 cups left"] + beef
}

fn with_week_old_milk() -> BrowserTab {
  tab = open_with(["1 cup milk", "4 cups milk"])
  expect shop_for(tab, "1 cup milk") == ["1 × 1 quart carton", "$1.79"]
  expect next_week(tab).is_empty()
  expect pantry(tab) == ["milk: 3 cups", "3 cups to be used this week"]
  tab
}

test "old milk is used before new, and what's still good is asked about again" {
  tab = with_week_old_milk()
  expect shop_for(tab, "4 cups milk") == ["1 × 1 quart carton", "$1.79"]
  expect next_week(tab).is_empty()
  expect next_week(tab, "Still good") == ["milk", "3 cups"]
  expect pantry(tab) == ["milk: 3 cups", "3 cups to be used this week"]
  expect next_week(tab) == ["milk", "3 cups"]
  expect pantry(tab).is_empty()
}

test "ages and freezing survive corrections, a reload, a backup and a new name" {
  tab = with_week_old_milk()
  add_to_pantry(tab, "milk", "4 cups")
  expect pantry(tab) == ["milk: 7 cups", "3 cups to be used this week"]
  for cups in ["5 cups", "6 cups"] {
    correct_pantry(tab, "milk", cups)
    expect pantry(tab) == ["milk: {cups}", "1 cup to be used this week"]
  }

  expect next_week(tab, "Freeze") == ["milk", "1 cup"]
  notes: List<Text> = ["5 cups to be used this week", "1 cup frozen"]
  expect pantry(tab) == ["milk: 6 cups"] + notes
  tab.reload()
  expect pantry(tab) == ["milk: 6 cups"] + notes

  tab.click("Download a backup")
  phone = open_tab("/?screen=store", browser: "phone")
  restore_from(phone, tab.downloads()[0].body)
  expect pantry(phone) == ["milk: 6 cups"] + notes

  phone.click("Store")
  phone.type("Search products", "milk")
  phone.click("Edit milk")
  phone.type("Name", "oat drink")
  phone.click("Save")
  expect pantry(phone) == ["oat drink: 6 cups"] + notes
}

test "a dinner uses unfrozen chicken first, and what the store doesn't list keeps" {
  tab = open_with(["12 oz chicken breast"])
  add_to_pantry(tab, "chicken breast", "1 lb", is_frozen: true)
  add_to_pantry(tab, "chicken breast", "8 oz")
  add_to_pantry(tab, "leeks", "2")
  expect shop_for(tab, "12 oz chicken breast") == ["$0.00"]
  expect next_week(tab).is_empty()
  expect pantry(tab) == ["chicken breast: 12 oz", "leeks: 2", "12 oz frozen"]
}
