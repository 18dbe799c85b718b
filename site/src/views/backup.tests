import test_tabs { css, open_tab }
import ../page_helpers { open, restore_from, total, two_dinners }

with test_tabs

test "a backup carries the kitchen to another browser" {
  laptop = open("week", two_dinners())
  laptop.click("Download a backup")
  phone = open_tab("/", browser: "phone")
  restore_from(phone, laptop.downloads()[0].body)
  expect total(phone) == "$8.00"
}

test "some other file is refused" {
  tab = open("week", two_dinners())
  tab.add_file("other.json", "application/json", `{"name": "x"}`.bytes)
  tab.type(css("input[type=file]"), "other.json")
  expect tab.is_visible("That isn't a backup from this page.") and total(tab) == "$8.00"
}
