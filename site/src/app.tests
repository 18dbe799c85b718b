import test_tabs { css, open_tab }
import ./page_helpers {
  add_to_pantry, groceries, open, other_shelves, sample_store, storage_key, total, two_dinners,
  type_recipe, wont_keep,
}
import ./rules/ages { frozen }
import ./rules/helpers { stock }
import ./rules/kitchen { Extra, Kitchen }
import ./sample/sample { sample_kitchen }

with test_tabs

test "a first visit has a sample week, which can be emptied for good" {
  tab = open_tab("/")
  expect tab.count(css(".dinner")) == 5
  tab.click("Empty them")
  tab.reload()
  expect tab.count(css(".dinner")) == 0 and total(tab) == "$0.00"
  expect tab.is_visible("Nothing to buy yet.") and not tab.is_visible("Empty them")
  tab.click("Leftovers")
  expect tab.is_visible("Nothing will be left over.")
}

test "README.md's first list comes out as it's shown there" {
  tab = open_tab("/")
  tab.click("Empty them")
  add_to_pantry(tab, "rice", "1 cup")
  add_to_pantry(tab, "cheddar", "2 oz")
  lines: List<Str> = [
    "12 oz ground beef",
    "2 cups rice",
    "1 cup shredded cheddar",
    "salt, to taste",
  ]
  type_recipe(tab, lines, title: "Beef and rice")
  tab.click("Save")
  tab.click("Plan Beef and rice")
  tab.click("Monday (free)")
  tab.click("Week")
  tab.type("People for Beef and rice on Monday", "6")

  expect groceries(tab) == [
    "ground beef | 2 × 1 lb pack | $11.98",
    "rice | 1 × 2 lb bag | $2.49",
    "cheddar | 1 × 8 oz block | $2.79",
  ]
  expect tab.texts(css(".aisle h2")) == ["Meat & fish", "Pasta & grains", "Dairy & eggs"]
  expect total(tab) == "$17.26"
  for row in ["ground beef, 2 × 1 lb pack", "rice, 1 × 2 lb bag", "cheddar, 1 × 8 oz block"] {
    tab.click("Why {row}?")
  }

  expect tab.texts(css(".why strong")) == [
    "Need 18 oz, have none, 14 oz left over",
    "Need 3 cups, have 1 cup, 3 cups left over",
    "Need 6 oz, have 2 oz, 4 oz left over",
  ]
  tab.click("Leftovers")
  expect wont_keep(tab) == ["ground beef", "14 oz left"]
  expect other_shelves(tab)
    == ["From this week's shopping", "rice", "3 cups left", "cheddar", "4 oz left"]
}

test "the sample can be kept, which takes away its note for good" {
  note = "This is a sample week and pantry to play with."
  tab = open_tab("/")
  expect tab.is_visible(note)
  tab.click("Keep them")
  expect not tab.is_visible(note)
  tab.reload()
  expect not tab.is_visible(note) and tab.count(css(".dinner")) == 5 and total(tab) == "$72.33"
}

test "Undo takes back just the last 50 changes" {
  set_time_limit(120s)
  tab = open("week", sample_store())
  for _ in 0..51 { tab.click("One more for new dinners") }
  expect tab.value("People for new dinners") == "55"
  for _ in 0..50 { tab.click("Undo last change") }
  expect tab.value("People for new dinners") == "5" and tab.is_disabled("Undo last change")
}

test "saved text that can't be read is reported" {
  tab = open_tab("/")
  tab.store(:local, storage_key, `{"dinners":[{"id":0,"day":"monday","recipe_id":9,"eaters":4}]}`)
  expect tab.has_text(css("main"), "couldn't be read")
}

test "two tabs keep each other's changes, and Undo can't erase the other's" {
  first = open("week", two_dinners())
  second = open_tab("/")
  first.click("Remove Tart on Monday")
  expect first.is_visible("Removed Tart on Monday.") and not first.is_disabled("Undo last change")
  second.click("One more for Soup on Tuesday")
  expect first.value("People for Soup on Tuesday") == "5"
  expect second.texts(css(".dinner .name")) == ["Soup"]
  expect first.is_disabled("Undo last change") and not first.is_visible("Removed Tart on Monday.")
}

test "every screen fits a phone and a tablet, and opens at its top" {
  set_time_limit(120s)
  tab = open_tab("/")
  tab.resize(each(360, 700, 780), 740)
  for name in ["List", "Leftovers", "Pantry", "Recipes", "Store", "Week"] {
    tab.scroll_by(css("html"), 0, 500)
    tab.click(name)
    expect not tab.overflows_horizontally(css("html"))
    expect tab.bounding_box(css("h1")).y > 0.0
  }
}

test "nothing panics under random use" {
  set_time_limit(120s)
  tab = open(each("week", "list", "pantry", "recipes"), two_dinners())
  tab.run_random_steps(50)
}

test "emptying the sample asks before it takes my lentils too" {
  tab = open_tab("/?screen=pantry")
  add_to_pantry(tab, "lentils", "2 lb")
  pantry = open_tab("/?screen=pantry")
  tab.click("Week")

  tab.click("Empty them")
  expect tab.has_text(css("dialog"), "Your own changes to them will go as well.")
  tab.click("Cancel")
  expect tab.count(css(".dinner")) == 5 and pantry.count(css(".stock")) == 10

  tab.click("Empty them")
  tab.click("Empty both")
  expect tab.count(css(".dinner")) == 0 and pantry.count(css(".stock")) == 0
  tab.click("Undo last change")
  expect tab.count(css(".dinner")) == 5 and pantry.count(css(".stock")) == 10
}

table Tweak     | changes_them: Bool {
  add_dinner    | true
  remove_dinner | true
  swap_dinner   | true
  move_dinner   | true
  set_eaters    | true
  delete_recipe | true
  add_stock     | true
  remove_stock  | true
  correct_stock | true
  freeze_stock  | true
  replan_dinner | false
  retype_stock  | false
  add_extra     | false
  set_household | false
  edit_store    | false
}

fn tweaked_sample(tweak: Tweak) -> Kitchen {
  var kitchen = sample_kitchen()
  tuesday = copy kitchen.dinners[1]
  match tweak {
    :add_dinner => kitchen.add_dinner(tuesday.recipe_id, :tuesday)
    :remove_dinner => kitchen.remove_dinner(tuesday.id)
    :swap_dinner | :replan_dinner => {
      kitchen.remove_dinner(tuesday.id)
      kitchen.add_dinner(tuesday.recipe_id + Int(tweak == :swap_dinner), :tuesday)
    }
    :move_dinner => kitchen.move_dinner(tuesday.id, :wednesday, kitchen.dinners[2].id)
    :set_eaters => kitchen.set_eaters(tuesday.id, 5)
    :delete_recipe => kitchen.delete_recipe(tuesday.recipe_id)
    :add_stock => kitchen.pantry.push(stock("1 onion"))
    :remove_stock => _ = kitchen.pantry.pop()
    :correct_stock => kitchen.pantry[0] = stock("6 cups rice")
    :freeze_stock => kitchen.pantry[0].age = frozen
    :retype_stock => kitchen.pantry = kitchen.pantry[1..] + [stock("5 cups Rice")]
    :add_extra => kitchen.add_extra(Extra { text: "soap", aisle: :household })
    :set_household => kitchen.household = 2
    :edit_store => kitchen.products.clear()
  }

  kitchen
}

test "emptying the sample asks just when the dinners or the pantry differ from it" {
  tweak = Tweak.all[each(0..Tweak.all.size)]
  kitchen = tweaked_sample(tweak)
  tab = open("week", kitchen)
  tab.click("Empty them")
  remaining = if tweak.changes_them { kitchen.dinners.size } else { 0 }
  expect (tweak, tab.count(css(".dinner"))) == (tweak, remaining)
  expect tab.is_visible("Empty both") == tweak.changes_them
}

test "Undo brings back what another tab changed while the question was open" {
  first = open("week", tweaked_sample(:add_stock))
  second = open_tab("/")
  first.click("Empty them")
  second.click("One more for Beef tacos on Monday")
  second.click("Keep them")
  first.click("Empty both")
  expect second.count(css(".dinner")) == 0
  first.click("Undo last change")
  expect second.value("People for Beef tacos on Monday") == "7"
}
