// Postpones dinners that weren't cooked to next week, on the page itself.
import json
import test_tabs { BrowserTab, css, open_tab, wait }
import ./page_helpers {
  add_dinner, groceries, open, pantry, sample_store, storage_key, tick_all, total,
}
import ./rules/helpers { grains, save, stock }
import ./rules/kitchen { Kitchen }

with test_tabs

fn open_week(dinners: [(Str, Str)]) -> BrowserTab {
  var kitchen = sample_store()
  for id in kitchen.recipes.keys() { kitchen.delete_recipe(id) }
  _ = save(edit kitchen, ["12 oz spaghetti", "1 (28 oz) can crushed tomatoes"], title: "Pasta")
  _ = save(edit kitchen, ["2 cups rice", "1 onion"], title: "Pilaf")
  _ = save(edit kitchen, ["12 oz ground beef", "1 cup rice"], title: "Hash")
  tab = open("week", kitchen)
  for (title, day) in dinners { add_dinner(tab, title, day) }
  tab
}

fn pasta_and_pilaf() -> BrowserTab { open_week([("Pasta", "Monday"), ("Pilaf", "Tuesday")]) }

fn open_dialog(tab: BrowserTab) {
  tab.click("Week")
  tab.click("Start next week")
}

fn dinners_to_mark(tab: BrowserTab) -> List<Text> { tab.texts(css(".mark .name, .mark small")) }
fn marks(tab: BrowserTab) -> Int { tab.count(css(".mark input:checked")) }

fn week(tab: BrowserTab) -> List<Text> {
  tab.click("Week")
  var dinners = List<Text>()
  for day in ["Sunday", "Monday", "Tuesday", "Wednesday", "Thursday", "Friday", "Saturday"] {
    for title in tab.texts(css(".day:has([aria-label={day}]) .name")) {
      dinners.push("{title} on {day}, for {tab.value("People for {title} on {day}")}")
    }
  }

  dinners
}

fn ticks(tab: BrowserTab) -> Int {
  tab.click("List")
  tab.count(css(".ticked"))
}

const pasta = "Didn't cook Pasta on Monday, for 4"
const both: List<Text> = ["Pasta on Monday, for 4", "Pilaf on Tuesday, for 4"]

fn expect_just_pasta(tab: BrowserTab) {
  expect week(tab) == ["Pasta on Monday, for 4"]
  expect pantry(tab) == ["crushed tomatoes: 1¾ lb", "rice: 3 cups", "spaghetti: 1 lb"]
  expect tab.texts(css(".stock small"))
    == ["This week needs 1¾ lb", "No dinner needs it", "This week needs 12 oz"]
  expect groceries(tab).is_empty() and total(tab) == "$0.00"
}

fn with_pasta_postponed() -> BrowserTab {
  tab = pasta_and_pilaf()
  expect total(tab) == "$7.06"
  tick_all(tab)
  open_dialog(tab)
  tab.click(pasta)
  tab.click("Keep 1 dinner")
  tab
}

test "a dinner that wasn't cooked stays with its food, and one Undo takes the new week back" {
  tab = with_pasta_postponed()
  expect_just_pasta(tab)
  tab.click("Undo last change")
  expect week(tab) == both and ticks(tab) == 4 and pantry(tab).is_empty()
}

test "the unticked items are still the whole list, and a reload changes nothing" {
  tab = pasta_and_pilaf()
  open_dialog(tab)
  tab.click(pasta)
  tab.click("I also bought the 4 unticked items")
  tab.click("Keep 1 dinner")
  expect_just_pasta(tab)
  tab.reload()
  expect_just_pasta(tab)
}

test "what was never bought for a postponed dinner is on the new list, unticked" {
  tab = pasta_and_pilaf()
  tab.click("List")
  tab.click(css(".item .name", text: "spaghetti"))
  open_dialog(tab)
  tab.click(pasta)
  tab.click("Keep 1 dinner")
  expect pantry(tab) == ["spaghetti: 1 lb"]
  expect groceries(tab) == ["crushed tomatoes | 1 × 28 oz can | $2.19"] and ticks(tab) == 0
}

test "a postponed dinner is unmarked the next time, and is then cooked like any other" {
  tab = with_pasta_postponed()
  open_dialog(tab)
  expect dinners_to_mark(tab) == ["Pasta", "Monday, for 4"] and marks(tab) == 0
  tab.click("Clear the week")
  expect week(tab).is_empty() and pantry(tab) == ["rice: 3 cups", "spaghetti: 4 oz"]
}

test "two dinners of one recipe are listed in the week's order, and marked separately" {
  tab = open_week([("Pasta", "Thursday"), ("Pasta", "Monday")])
  tab.type("People for Pasta on Thursday", "6")
  tab.press("enter")
  expect groceries(tab) == [
    "spaghetti | 2 × 1 lb box | $2.98",
    "crushed tomatoes | 2 × 28 oz can + 1 × 15 oz can | $5.77",
  ]
  expect total(tab) == "$8.75"
  tick_all(tab)
  open_dialog(tab)
  expect dinners_to_mark(tab) == ["Pasta", "Monday, for 4", "Pasta", "Thursday, for 6"]
  tab.click("Didn't cook Pasta on Thursday, for 6")
  expect marks(tab) == 1
  tab.click("Keep 1 dinner")

  saved = json.decode<Kitchen>(tab.stored(:local, storage_key) else "")
  expect saved.pantry.map(it => Int(it.amount.grains)) == [grains("20 oz"), grains("43 oz")]

  // The 43 oz of tomatoes are shown to the nearest kitchen fraction of a pound.
  expect pantry(tab) == ["crushed tomatoes: 2⅔ lb", "spaghetti: 1¼ lb"]
    and groceries(tab).is_empty()
  expect week(tab) == ["Pasta on Thursday, for 6"]
  tab.type("People for Pasta on Thursday", "8")
  tab.press("enter")
  expect groceries(tab)
    == ["spaghetti | 1 × 1 lb box | $1.49", "crushed tomatoes | 1 × 15 oz can | $1.39"]
  expect total(tab) == "$2.88"
}

test "every dinner can be postponed, and removing one then leaves the pantry and the list alone" {
  tab = pasta_and_pilaf()
  tick_all(tab)
  tab.type("Item", "paper towels")
  tab.press("enter")
  open_dialog(tab)
  tab.click(pasta)
  tab.click("Didn't cook Pilaf on Tuesday, for 4")
  tab.click("Keep 2 dinners")
  expect week(tab) == both

  food: List<Text> = ["crushed tomatoes: 1¾ lb", "onions: 1", "rice: 5 cups", "spaghetti: 1 lb"]
  expect pantry(tab) == food and groceries(tab) == ["paper towels | added by hand | $4.49"]
  tab.click("Week")
  tab.click("Remove Pilaf on Tuesday")
  expect pantry(tab) == food and groceries(tab) == ["paper towels | added by hand | $4.49"]
}

test "Not yet forgets the marks, and so does a second click" {
  tab = pasta_and_pilaf()
  tick_all(tab)
  open_dialog(tab)
  tab.click(pasta)
  expect marks(tab) == 1
  tab.click("Not yet")
  expect week(tab) == both and ticks(tab) == 4 and pantry(tab).is_empty()
  open_dialog(tab)
  expect marks(tab) == 0

  tab.click(pasta)
  tab.click(pasta)
  tab.click("Clear the week")
  expect week(tab).is_empty()
}

test "a postponed dinner's beef is asked about, and is bought again only if it's thrown out" {
  tab = open_week([("Hash", "Monday"), ("Pilaf", "Tuesday")])
  tick_all(tab)
  open_dialog(tab)
  tab.click("Didn't cook Pilaf on Tuesday, for 4")
  expect tab.texts(css(".spoiling .amount")) == ["4 oz"] and tab.count(css(".mark p")) == 0
  tab.click("Didn't cook Hash on Monday, for 4")
  expect tab.texts(css(".spoiling .amount")) == ["1 lb"]
  expect tab.texts(css(".mark p")) == ["Won't keep: ground beef. Choose below."]

  choice = each("Throw out", "Freeze", "Still good")
  if choice != "Throw out" { tab.click("{choice}: ground beef, 1 lb") }
  expect tab.is_visible("1 thing will be thrown out.") == (choice == "Throw out")
  tab.click("Keep 2 dinners")

  others: List<Text> = ["onions: 1", "rice: 5 cups"]
  if choice == "Throw out" {
    expect pantry(tab) == others and groceries(tab) == ["ground beef | 1 × 1 lb pack | $5.99"]
  } else {
    note = if choice == "Freeze" { "1 lb frozen" } else { "1 lb to be used this week" }
    expect pantry(tab) == ["ground beef: 1 lb"] + others + [note] and groceries(tab).is_empty()
  }
}

test "a mark follows its dinner while another tab changes the week" {
  first = pasta_and_pilaf()
  second = open_tab("/")
  open_dialog(first)
  first.click(pasta)
  first.click("Didn't cook Pilaf on Tuesday, for 4")
  second.click("Remove Pasta on Monday")
  second.click("One more for Pilaf on Tuesday")
  expect dinners_to_mark(first) == ["Pilaf", "Tuesday, for 5"] and marks(first) == 1
  first.click("Keep 1 dinner")
  expect week(second) == ["Pilaf on Tuesday, for 5"]
}

test "a marked dinner leaves the dialog if another tab deletes its recipe" {
  first = pasta_and_pilaf()
  second = open_tab("/?screen=recipes")
  open_dialog(first)
  first.click(pasta)
  second.click("Edit Pasta")
  second.click("Delete")
  expect dinners_to_mark(first) == ["Pilaf", "Tuesday, for 4"] and marks(first) == 0
  first.click("Clear the week")
  expect week(second).is_empty()
}

test "with no dinners, the dialog leaves that part out" {
  tab = if each(true, false) {
    pasta_and_pilaf()
  } else {
    open("week", sample_store([stock("1 leek")]))
  }

  has_dinners = not week(tab).is_empty()
  open_dialog(tab)
  expect tab.is_visible("This week's dinners") == has_dinners
  expect tab.has_text(css("dialog"), "dinner") == has_dinners
}

test "on a phone, the sample's dinners are easy to hit, and the buttons stay in view" {
  set_time_limit(120s)
  tab = open_tab("/")
  tab.resize(each(320, 390), 568)
  tab.click("Start next week")
  wait(1s)
  days = tab.texts(css(".mark small")).map(it => "{it.cut(',').0}")
  expect days == ["Monday", "Tuesday", "Wednesday", "Thursday", "Friday"] and marks(tab) == 0
  expect not tab.overflows_horizontally(css("dialog"))
    and not tab.overflows_horizontally(css("html"))
  for count in 1..=5 {
    row = css(".mark:nth-child({count}) label")
    expect tab.bounding_box(row).height >= 44.0
    tab.click(row)
    expect marks(tab) == 1 and not tab.overflows_horizontally(css("dialog"))
    tab.click(row)
    for label in ["Not yet", "Clear the week"] {
      button = tab.bounding_box(label)
      expect button.y > 0.0 and button.y + button.height < 568.0
    }
  }

  tab.click("Clear the week")
  expect week(tab).is_empty()
}

test "on a phone, the foot of the dialog counts what will be thrown out, and stays in view" {
  tab = open_tab("/")
  tab.resize(320, 568)
  tab.click("Start next week")
  wait(1s)
  tab.click("I also bought the 25 unticked items")
  for count in 1..=5 { tab.click(css(".mark:nth-child({count}) label")) }
  expect tab.texts(css("dialog footer p")) == ["3 things will be thrown out."]
  (cancel, confirm) = (tab.bounding_box("Not yet"), tab.bounding_box("Keep 5 dinners"))
  expect cancel.y == confirm.y and confirm.y + confirm.height < 568.0
  expect not tab.overflows_horizontally(css("dialog"))
}
