import test_tabs { css, open_tab }
import ../page_helpers { open, restore_from, storage_key, total, two_dinners, wont_keep }

with test_tabs

test "a backup carries the kitchen to another browser" {
  laptop = open("week", two_dinners())
  laptop.click("Download a backup")
  phone = open_tab("/", browser: "phone")
  restore_from(phone, laptop.downloads()[0].body)
  expect total(phone) == "$8.00"
}

test "some other file is refused" {
  tab = open("week", two_dinners())
  tab.add_file("other.json", "application/json", `{"name": "x"}`.bytes)
  tab.type(css("input[type=file]"), "other.json")
  expect tab.is_visible("That isn't a backup from this page.") and total(tab) == "$8.00"
}

// This is as the page wrote it before there were times, with 1 lb of beef and 2 cups of milk.
const older_kitchen = `{"recipes":[],"dinners":[],"household":4,"pantry":[`
  + `{"name":"ground beef","amount":{"grains":544310400,"unit":"lb"}},`
  + `{"name":"milk","amount":{"grains":567820800,"unit":"cup"}}],`
  + `"staples":[],"cart":[],"extras":[],"products":[`
  + `{"name":"ground beef","emoji":"","aisle":"meat","other_names":[],"equivalents":[],"packages":[]},`
  + `{"name":"Milk","emoji":"","aisle":"dairy","other_names":[],"equivalents":[],"packages":[]},`
  + `{"name":"tripe","emoji":"","aisle":"meat","other_names":[],"equivalents":[],"packages":[]}],`
  + `"aisle_order":[],"is_sample":false,"next_id":1}`

test "an older backup or save gets the sample's times, once" {
  tab = open_tab("/?screen=leftovers")
  if each("backup", "save") == "backup" {
    restore_from(tab, concat([`{"groceries_from_recipes":`, older_kitchen, "}"]))
  } else {
    tab.store(:local, storage_key, older_kitchen)
    tab.reload()
  }

  expect wont_keep(tab) == ["ground beef", "1 lb left"]
  tab.click("Store")
  for (name, weeks) in [("tripe", ""), ("Milk", "2"), ("ground beef", "1")] {
    tab.click("Edit {name}")
    expect tab.value("Keeps for") == weeks
    tab.click("Cancel")
  }

  tab.click("Edit ground beef")
  tab.type("Keeps for", "")
  tab.click("Save")
  tab.reload()
  tab.click("Download a backup")
  phone = open_tab("/?screen=store", browser: "phone")
  restore_from(phone, tab.downloads()[0].body)
  for it in [tab, phone] {
    it.click("Edit ground beef")
    expect it.value("Keeps for") == ""
    it.click("Cancel")
    it.click("Leftovers")
    expect wont_keep(it).is_empty() and it.count(css(".leftover")) == 2
  }
}
