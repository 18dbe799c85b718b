import test_tabs { BrowserTab, open_tab }
import ../page_helpers { open, two_dinners }

with test_tabs

table Form | screen: Str | button: Str    | field: Str {
  recipe   | "Recipes"   | "Edit Soup"    | "Method"
  product  | "Store"     | "Edit cheddar" | "Also called"
}

fn open_form(tab: BrowserTab, form: Form) {
  tab.click(form.screen)
  tab.click(form.button)
}

test "Back and a reload ask first, just when a form has unsaved changes" {
  form = each(Form.recipe, Form.product)
  (is_changed, is_saved) = each((true, false), (false, false), (true, true))
  tab = open("week", two_dinners())
  open_form(tab, form)
  if is_changed { tab.type(form.field, "stir") }
  if is_saved { tab.click("Save") }
  if each(true, false) { tab.back() } else { tab.reload() }
  expect tab.browser_messages().size == Int(is_changed and not is_saved)
}

test "a form replaces what another tab has saved meanwhile only after a yes" {
  form = each(Form.recipe, Form.product)
  (first, second) = (open("week", two_dinners()), open_tab("/"))
  for (tab, words) in [(first, "mine"), (second, "theirs")] {
    open_form(tab, form)
    tab.type(form.field, words)
  }

  second.click("Save")
  first.click("Save")
  expect first.is_visible("Replace the newer version?")
  (answer, saved) = each(("Replace", "mine"), ("Keep editing", "theirs"))
  first.click(answer)
  expect first.is_visible("Save") == (saved == "theirs")
  second.click(form.button)
  expect second.value(form.field) == saved
}

test "a form doesn't ask about another tab's change to something else" {
  form = each(Form.recipe, Form.product)
  (first, second) = (open("week", two_dinners()), open_tab("/"))
  open_form(first, form)
  first.type(form.field, "mine")
  second.click("One more for Soup on Tuesday")
  first.click("Save")
  expect second.value("People for Soup on Tuesday") == "5"
  open_form(second, form)
  expect second.value(form.field) == "mine"
}
