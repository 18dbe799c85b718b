// Opens the page on a kitchen that's small enough to work out by hand.
import json
import test_tabs { BrowserTab, css, open_tab }
import ./rules/catalog { Catalog }
import ./rules/helpers { plan, small_kitchen, stock }
import ./rules/ingredient { read_ingredient }
import ./rules/kitchen { Kitchen, Recipe, Stock }
import ./sample/sample { sample_kitchen }

pub const storage_key = "groceries-kitchen"

fn recipe(title: Str, lines: [Str]) -> Recipe {
  Recipe {
    title,
    emoji: "",
    serves: 4,
    ingredients: lines.map(line => read_ingredient(line, Catalog([]))),
  }
}

// Onions are $1 each or $3.50 for 8. Cheddar is $3 for 8 oz or $5 for 16.
//
// Tart is on Monday and Soup on Tuesday. They need 1½ + 2 = 3½ onions and 4 + 6 = 10 oz of cheddar.
// There's 1 onion at home. So the list has 3 onions and a pound of cheddar, which cost $8, and
// leave half an onion and 6 oz.
pub fn two_dinners() -> Kitchen {
  var kitchen = small_kitchen()
  kitchen.add_recipe(recipe("Tart", ["1 1/2 cups chopped onion", "1 cup cheddar", "1 tsp salt"]))
  kitchen.add_recipe(recipe("Soup", ["12 oz onions", "6 oz cheddar"]))
  kitchen.add_recipe(recipe("Melt", ["1/2 onion", "5 oz cheddar", "4 slices bread"]))
  kitchen.add_recipe(recipe("Fondue", ["20 oz cheddar", "2 slices onion"]))
  kitchen.add_dinner(1, :monday)
  kitchen.add_dinner(2, :tuesday)
  kitchen.pantry = [stock("1 onion")]
  kitchen.staples = ["salt"]
  kitchen
}

// The sample's store, recipes and staples, with no dinners.
pub fn sample_store(pantry: [Stock] = []) -> Kitchen {
  var kitchen = sample_kitchen()
  kitchen.clear_dinners()
  kitchen.pantry = pantry
  kitchen.is_sample = false
  kitchen
}

// The same, with one dinner for four.
pub fn one_dinner(lines: [Str], pantry: [Stock] = []) -> Kitchen {
  var kitchen = sample_store(pantry)
  _ = plan(edit kitchen, lines)
  kitchen
}

pub fn open(screen: Str, kitchen: Kitchen) -> BrowserTab {
  tab = open_tab("/?screen={screen}")
  tab.store(:local, storage_key, json.encode(kitchen))
  tab
}

pub fn total(tab: BrowserTab) -> Text { tab.texts(css(".total")).join(" ") }

// Returns the list's rows, such as "cheddar | 1 × 8 oz block | $2.79".
pub fn groceries(tab: BrowserTab) -> List<Text> {
  tab.click("List")
  tab.texts(css(".item :is(.name, .purchase, .price)")).chunks(3).map(row => row.join(" | "))
}

pub fn tick_all(tab: BrowserTab) {
  tab.click("List")
  for name in tab.texts(css(".item .name")) { tab.click(css(".item .name", text: name)) }
}

pub fn pantry(tab: BrowserTab) -> List<Text> {
  tab.click("Pantry")
  rows = tab.texts(css(".stock .name")).map(name => "{name}: {tab.value("Amount of {name}")}")
  rows + tab.texts(css(".stock .badge"))
}

pub fn wont_keep(tab: BrowserTab) -> List<Text> { tab.texts(css(".urgent .name, .urgent .amount")) }

pub fn other_shelves(tab: BrowserTab) -> List<Text> {
  tab.texts(css(".shelf:not(.urgent) :is(h2, .name, .amount, .badge)"))
}

pub fn choose_backup(tab: BrowserTab, backup: [u8]) {
  tab.add_file("groceries.json", "application/json", backup)
  tab.type(css("input[type=file]"), "groceries.json")
}

pub fn restore_from(tab: BrowserTab, backup: [u8]) {
  choose_backup(tab, backup)
  tab.click("Replace")
}

// Returns what the open "Start next week" dialog says won't keep.
pub fn asked_about(tab: BrowserTab) -> List<Text> {
  tab.texts(css(".spoiling .name, .spoiling .amount"))
}

pub fn add_to_pantry(tab: BrowserTab, name: Str, amount: Str, is_frozen: Bool = false) {
  tab.click("Pantry")
  if is_frozen { tab.click("Frozen") }
  tab.type("Ingredient", name)
  tab.type("Amount", amount)
  tab.press("enter")
}

pub fn correct_pantry(tab: BrowserTab, name: Str, amount: Str) {
  tab.type("Amount of {name}", amount)
  tab.press("enter")
}

pub fn add_dinner(tab: BrowserTab, title: Str, day: Str) {
  tab.click("Week")
  tab.click("Add dinner on {day}")
  tab.type("Search recipes", title)
  tab.click(css(".idea"))
}

// Fills in a new recipe for four, and leaves its form open.
pub fn type_recipe(tab: BrowserTab, lines: [Str], title: Str = "Pie") {
  tab.click("Recipes")
  tab.click("New recipe")
  tab.type("Name", title)
  tab.type("Ingredients, one to a line", lines.join("\n"))
}

// Saves a recipe for four and plans it. Returns the preview's warnings, and ends on the list.
pub fn plan_recipe(tab: BrowserTab, lines: [Str], title: Str = "Pie") -> List<Text> {
  type_recipe(tab, lines, title)
  warnings = tab.texts(css(".reading small"))
  tab.click("Save")
  tab.click("Plan {title}")
  tab.click("Friday (free)")
  tab.click("List")
  warnings
}

pub fn save_with(tab: BrowserTab, fields: [(Str, Str)]) {
  for (label, text) in fields { tab.type(label, text) }
  tab.click("Save")
}

pub fn edit_product(tab: BrowserTab, name: Str, fields: [(Str, Str)]) {
  tab.click("Store")
  tab.click("Edit {name}")
  save_with(tab, fields)
}
