import test_tabs { BrowserTab }
import ../page_helpers { open, two_dinners }

with test_tabs

table Form | screen: Str | button: Str    | field: Str {
  recipe   | "Recipes"   | "Edit Soup"    | "Method"
  product  | "Store"     | "Edit cheddar" | "Also called"
}

fn open_form(tab: BrowserTab, form: Form) {
  tab.click(form.screen)
  tab.click(form.button)
}

test "Back and a reload ask first, just when a form has unsaved changes" {
  form = each(Form.recipe, Form.product)
  (is_changed, is_saved) = each((true, false), (false, false), (true, true))
  tab = open("week", two_dinners())
  open_form(tab, form)
  if is_changed { tab.type(form.field, "stir") }
  if is_saved { tab.click("Save") }
  if each(true, false) { tab.back() } else { tab.reload() }
  expect tab.browser_messages().size == Int(is_changed and not is_saved)
}
