import test_tabs { css, open_tab }
import ../page_helpers {
  choose_backup, open, plan_recipe, restore_from, sample_store, total, two_dinners,
}

with test_tabs

test "a backup carries the kitchen to another browser" {
  laptop = open("week", two_dinners())
  laptop.click("Download a backup")
  phone = open_tab("/", browser: "phone")
  restore_from(phone, laptop.downloads()[0].body)
  expect total(phone) == "$8.00"
}

test "some other file is refused" {
  tab = open("week", two_dinners())
  tab.add_file("other.json", "application/json", `{"name": "x"}`.bytes)
  tab.type(css("input[type=file]"), "other.json")
  expect tab.is_visible("That isn't a backup from this page.") and total(tab) == "$8.00"
}

test "a backup replaces the kitchen only after a yes, and one Undo takes that back" {
  tab = open("week", sample_store())
  tab.click("Download a backup")
  backup = tab.downloads()[0].body
  _ = plan_recipe(tab, ["1 lb ground beef"])
  choose_backup(tab, backup)
  tab.click("Cancel")
  expect total(tab) == "$5.99"
  restore_from(tab, backup)
  expect tab.is_visible("Restored the backup.") and total(tab) == "$0.00"
  tab.click("Undo last change")
  tab.click("Week")
  expect tab.texts(css(".dinner .name")) == ["Pie"] and total(tab) == "$5.99"
}
