import test_tabs { css, wait }
import ../page_helpers { asked_about, one_dinner, open, other_shelves, sample_store, wont_keep }
import ../rules/ages { frozen }
import ../rules/helpers { stock }

with test_tabs

test "a new week needs a dinner, a list or a pantry" {
  expect open("leftovers", sample_store()).is_disabled("Start next week")
  expect not open("leftovers", sample_store([stock("1 leek")])).is_disabled("Start next week")
}

test "unticked items are asked about only if they were bought" {
  tab = open("list", one_dinner(["12 oz ground beef", "2 cups spinach"]))
  tab.click("spinach, 1 × 5 oz bag")
  tab.click("Week")
  tab.click("Start next week")
  expect asked_about(tab) == ["spinach", "3 oz"]
  tab.click("I also bought the 1 unticked item")
  expect asked_about(tab) == ["ground beef", "4 oz", "spinach", "3 oz"]

  tab.click("Freeze: ground beef, 4 oz")
  tab.click("I also bought the 1 unticked item")
  tab.click("Clear the week")
  tab.click("Pantry")
  expect tab.count(css(".stock")) == 0
}

test "each choice applies to just its own amount, and one Undo takes them all back" {
  pantry = ["3 cups milk", "8 oz sour cream", "2 oz sour cream", "1 lb salmon", "2 slices salmon"]
  tab = open(
    "leftovers",
    sample_store(pantry.map(it => stock(it, age: 2)) + [stock("4 cups milk")]),
  )
  before = wont_keep(tab) + other_shelves(tab)
  tab.click("Start next week")
  expect tab.texts(css("[aria-pressed=true]")) == List.filled(4, "Throw out")
  tab.click("Freeze: salmon, 1 lb")
  tab.click("Freeze: sour cream, 1¼ cups")
  tab.click("Still good: sour cream, 1¼ cups")
  expect tab.texts(css("[aria-pressed=true]")) == ["Throw out", "Freeze", "Throw out", "Still good"]
  tab.click("Clear the week")
  expect wont_keep(tab) == ["milk", "4 cups left", "sour cream", "1¼ cups left"]
  expect other_shelves(tab) == ["Still in the pantry", "salmon", "1 lb left", "1 lb frozen"]

  tab.click("Undo last change")
  expect wont_keep(tab) + other_shelves(tab) == before
}

test "a week of just frozen food is a step of Undo too" {
  tab = open("leftovers", sample_store([stock("1 lb salmon", age: frozen)]))
  for _ in 0..2 {
    tab.click("Start next week")
    tab.click("Clear the week")
  }

  expect tab.is_visible("The leftovers are in the pantry.")
  tab.click("Undo last change")
  expect not tab.is_disabled("Undo last change")
}

test "on a phone, ten things each have choices that a thumb can hit, and the buttons stay in view" {
  names = [
    "bacon", "basil", "chicken breast", "chicken thighs", "cilantro", "ground beef",
    "Italian sausage", "mushrooms", "parsley", "salmon",
  ]
  tab = open("leftovers", sample_store(names.map(name => stock("2 packs {name}"))))
  tab.resize(each(320, 390), 640)
  tab.click("Start next week")
  wait(1s)
  expect tab.is_visible("10 things won't keep") and not tab.overflows_horizontally(css("dialog"))
  for name in names {
    choice = tab.bounding_box("Freeze: {name}, 2 packs")
    expect choice.width >= 44.0 and choice.height >= 44.0
    confirm = tab.bounding_box("Clear the week")
    expect confirm.y > 0.0 and confirm.y + confirm.height < 640.0
    tab.click("Freeze: {name}, 2 packs")
  }

  tab.click("Clear the week")
  expect tab.texts(css(".leftover .badge")) == List.filled(10, "2 packs frozen")
}
