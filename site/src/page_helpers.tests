// Opens the page on a kitchen that's small enough to work out by hand.
import json
import test_tabs { BrowserTab, css, open_tab }
import ./rules/catalog { Catalog }
import ./rules/helpers { plan, small_kitchen, stock }
import ./rules/ingredient { read_ingredient }
import ./rules/kitchen { Kitchen, Recipe, Stock }
import ./sample/sample { sample_kitchen }

pub const storage_key = "groceries-kitchen"

fn recipe(title: Str, lines: [Str]) -> Recipe {
  Recipe {
    title,
    emoji: "",
    serves: 4,
    ingredients: lines.map(line => read_ingredient(line, Catalog([]))),
  }
}

// Onions are $1 each or $3.50 for 8. Cheddar is $3 for 8 oz or $5 for 16.
//
// Tart is on Monday and Soup on Tuesday. They need 1½ + 2 = 3½ onions and 4 + 6 = 10 oz of cheddar.
// There's 1 onion at home. So the list has 3 onions and a pound of cheddar, which cost $8, and
// leave half an onion and 6 oz.
pub fn two_dinners() -> Kitchen {
  var kitchen = small_kitchen()
  kitchen.add_recipe(recipe("Tart", ["1 1/2 cups chopped onion", "1 cup cheddar", "1 tsp salt"]))
  kitchen.add_recipe(recipe("Soup", ["12 oz onions", "6 oz cheddar"]))
  kitchen.add_recipe(recipe("Melt", ["1/2 onion", "5 oz cheddar", "4 slices bread"]))
  kitchen.add_recipe(recipe("Fondue", ["20 oz cheddar", "2 slices onion"]))
  kitchen.add_dinner(1, :monday)
  kitchen.add_dinner(2, :tuesday)
  kitchen.pantry = [stock("1 onion")]
  kitchen.staples = ["salt"]
  kitchen
}

// The sample's store, recipes and staples, with no dinners.
pub fn sample_store(pantry: [Stock] = []) -> Kitchen {
  var kitchen = sample_kitchen()
  kitchen.clear_dinners()
  kitchen.pantry = pantry
  kitchen.is_sample = false
  kitchen
}

// The same, with one dinner for four.
pub fn one_dinner(lines: [Str], pantry: [Stock] = []) -> Kitchen {
  var kitchen = sample_store(pantry)
  _ = plan(edit kitchen, lines)
  kitchen
}

pub fn open(screen: Str, kitchen: Kitchen) -> BrowserTab {
  tab = open_tab("/?screen={screen}")
  tab.store(:local, storage_key, json.encode(kitchen))
  tab
}

pub fn total(tab: BrowserTab) -> Text { tab.texts(css(".total")).join(" ") }

pub fn tick_all(tab: BrowserTab) {
  tab.click("List")
  for name in tab.texts(css(".item .name")) { tab.click(css(".item .name", text: name)) }
}

pub fn pantry(tab: BrowserTab) -> List<Text> {
  tab.click("Pantry")
  rows = tab.texts(css(".stock .name")).map(name => "{name}: {tab.value("Amount of {name}")}")
  rows + tab.texts(css(".stock .badge"))
}

pub fn wont_keep(tab: BrowserTab) -> List<Text> { tab.texts(css(".urgent .name, .urgent .amount")) }

pub fn other_shelves(tab: BrowserTab) -> List<Text> {
  tab.texts(css(".shelf:not(.urgent) :is(h2, .name, .amount, .badge)"))
}

pub fn restore_from(tab: BrowserTab, backup: [u8]) {
  tab.add_file("groceries.json", "application/json", backup)
  tab.type(css("input[type=file]"), "groceries.json")
  tab.click("Replace")
}
