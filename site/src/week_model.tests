// The proofs stop at what the rules return. This shops through the page itself, and compares what's
// drawn with a plain model that shares none of its sums.
import random
import test_tabs { BrowserTab, css }
import ./page_helpers { add_to_pantry, open, total, two_dinners }
import ./rules/amount_text { kitchen_text }
import ./rules/money { dollars }
import ./rules/product { Weeks }
import ./rules/units { Unit }

// Amounts are in eighths of an onion or of an ounce. Tart and soup are for one person, and a
// package is a size and a price.
table Food | unit: Unit | tart: Int | soup: Int | small: (Int, Int) | large: (Int, Int) {
  onions   | :whole     | 3         | 4         | (8, 100)          | (64, 350)
  cheddar  | :oz        | 8         | 12        | (64, 300)         | (128, 500)
}

type Few = Int where 1 <= it <= 12

type Step =
  | tart_for(Few)
  | soup_for(Few)
  | drop_soup
  | stock(Food, Few, Bool)
  | tick(Food)
  | add_onion

// A week takes seconds to click through, so a few seeds stand in for hundreds of generated lists.
fn steps_from(seed: Int) -> List<Step> {
  var rng = random.new(seed), steps = List<Step>()
  for _ in 0..12 {
    (food, count) = (Food.all[rng.below(2)], rng.below(12) + 1)
    steps.push(match rng.below(12) {
      0 | 1 => :tart_for(count)
      2 | 3 => :soup_for(count)
      4 => :drop_soup
      5 => :stock(food, count, count % 3 == 0)
      6 => :add_onion
      else => :tick(food)
    })
  }

  steps
}

data Eighth { week: Int = 1, is_frozen: Bool = false }

data Model {
  times: List<Int?>,
  tart_eaters: Int = 4,
  soup_eaters: Int = 4,
  pantry: List<List<Eighth>> = [List.filled(8, Eighth { week: 2 }), []],
  cart: List<Int> = [0, 0],
  hand_added_onions: Int = 0,
  postpones_tart: Bool = false,
  postpones_soup: Bool = false,
}

fn Model.short(self, food: Food) -> Int {
  food.tart * @tart_eaters + food.soup * @soup_eaters - @pantry[Int(food)].size
}

// Returns the lowest price that covers what's short, and the least that it buys.
fn Model.purchase(self, food: Food) -> (Int, Int) {
  var best = (Int.max_value(), 0)
  for small in 0..=12 {
    for large in 0..=12 {
      size = small * food.small.0 + large * food.large.0
      mix = (small * food.small.1 + large * food.large.1, size)
      if size >= @short(food) and mix < best { best = mix }
    }
  }

  best
}

fn Model.to_buy(self, food: Food) -> Int { @purchase(food).1 }
fn Model.is_listed(self, food: Food) -> Bool { @to_buy(food) + @cart[Int(food)] > 0 }

fn Model.is_ticked(self, food: Food) -> Bool {
  @is_listed(food) and @cart[Int(food)] >= @to_buy(food)
}

// Lines the food up in the order that dinners use it, and returns what they don't reach.
fn Model.left(self, food: Food, bought_unticked: Bool) -> List<Eighth> {
  bought = max(@cart[Int(food)], if bought_unticked { @to_buy(food) } else { 0 })
  all = @pantry[Int(food)] + List.filled(bought, Eighth {})
  queue = all.sorted_by(it => (it.is_frozen, -it.week))
  tart = if @postpones_tart { 0 } else { food.tart * @tart_eaters }
  soup = if @postpones_soup { 0 } else { food.soup * @soup_eaters }
  queue[min(tart + soup, queue.size)..]
}

fn Model.is_due(self, food: Food, eighth: Eighth) -> Bool {
  not eighth.is_frozen and @times[Int(food)] is some(weeks) and eighth.week >= weeks
}

// Puts so many eighths into words, unless there are none.
fn said(food: Food, eighths: Int, after: Str = "") -> List<Text> {
  if eighths == 0 { return [] }
  ["{kitchen_text(eighths * food.unit.grains / 8, food.unit)}{after}"]
}

fn take_step(tab: BrowserTab, edit model: Model, step: Step) {
  match step {
    :tart_for(eaters) => {
      set_eaters(tab, "Tart on Monday", eaters)
      model.tart_eaters = eaters
    }
    :soup_for(eaters) => if model.soup_eaters > 0 {
      set_eaters(tab, "Soup on Tuesday", eaters)
      model.soup_eaters = eaters
    }
    :drop_soup => if model.soup_eaters > 0 {
      tab.click("Week")
      tab.click("Remove Soup on Tuesday")
      model.soup_eaters = 0
    }
    :stock(food, count, is_frozen) => {
      add_to_pantry(tab, food.name, "{count} {food.unit.plural}", is_frozen)
      model.pantry[Int(food)] += List.filled(8 * count, Eighth { is_frozen })
    }
    :tick(food) => if model.is_listed(food) {
      tab.click(css(".item .name", text: food.name))
      model.cart[Int(food)] = if model.is_ticked(food) { 0 } else { model.to_buy(food) }
    }
    :add_onion => {
      tab.type("Item", "1 onion")
      tab.press("enter")
      model.hand_added_onions += 1
    }
  }
}

fn set_eaters(tab: BrowserTab, dinner: Str, eaters: Int) {
  tab.click("Week")
  tab.type("People for {dinner}", "{eaters}")
  tab.press("enter")
}

fn expect_list(tab: BrowserTab, model: Model) {
  tab.click("List")
  listed = Food.all.filter(food => model.is_listed(food))
  ticked = listed.filter(food => model.is_ticked(food))
  prices = listed.map(food => model.purchase(food).0) + List.filled(model.hand_added_onions, 100)
  expect tab.texts(css(".price")).sorted() == prices.map(dollars).sorted()
  expect total(tab) == dollars(prices.sum())
  expect tab.texts(css(".ticked .name")).join(" ") == ticked.map(food => food.name).join(" ")
  expect tab.texts(css(".spent")) == [dollars(ticked.sum(food => model.purchase(food).0))]
  expect tab.is_visible("That's everything!") == (prices.size > 0 and ticked.size == prices.size)
}

fn expect_shelves(tab: BrowserTab, model: Model) {
  var urgent = List<Text>(), others = List<Text>(), notes = List<Text>()
  for food in Food.all {
    left = model.left(food, true)
    due = left.count(it => model.is_due(food, it))
    urgent += said(food, due, " left")
    others += said(food, left.size - due, " left")
    notes += said(food, left.count(it => it.is_frozen), " frozen")
  }

  tab.click("Leftovers")
  expect tab.texts(css(".urgent .amount")).sorted() == urgent.sorted()
  expect tab.texts(css(".shelf:not(.urgent) .amount")).sorted() == others.sorted()
  expect tab.texts(css(".leftover .badge")).sorted() == notes.sorted()
}

fn expect_pantry(tab: BrowserTab, model: Model) {
  tab.click("Pantry")
  var notes = List<Text>()
  for food in Food.all {
    (field, held) = ("Amount of {food.name}", model.pantry[Int(food)])
    match said(food, held.size).first() {
      some(amount) => expect tab.value(field) == amount
      none => expect tab.count(field) == 0
    }

    notes += said(food, held.count(it => model.is_due(food, it)), " to be used this week")
    notes += said(food, held.count(it => it.is_frozen), " frozen")
  }

  expect tab.texts(css(".stock .badge")).sorted() == notes.sorted()
}

test "the list, the leftovers and next week's pantry agree with a plain model" with test_tabs {
  set_time_limit(120s)
  shop_and_start_next_week(each(0..20))
}

test "so do next week's dinners, pantry and list, if dinners are postponed" with test_tabs {
  set_time_limit(120s)
  seed = each(0..12)
  (postpones_tart, postpones_soup) = [(true, false), (false, true), (true, true)][seed / 4]
  shop_and_start_next_week(seed, postpones_tart, postpones_soup)
}

fn shop_and_start_next_week(seed: Int, postpones_tart: Bool = false, postpones_soup: Bool = false) {
  bought_unticked = seed % 2 == 0
  choice = ["Throw out", "Freeze", "Still good"][seed % 3]
  times: List<Int?> = [none, 1, 2, 3, 1]
  var model = Model { times: [times[seed % 5], times[seed / 4]] }, kitchen = two_dinners()
  kitchen.pantry[0].age = 2
  for at, weeks in model.times {
    kitchen.products[at].keeps_for = Weeks.of(weeks else continue)
  }

  tab = open("list", kitchen)
  for step in steps_from(seed) {
    take_step(tab, edit model, step)
    expect_list(tab, model)
  }

  expect_shelves(tab, model)
  tab.click("Start next week")
  also_bought = css("dialog form > label input")
  if bought_unticked and tab.count(also_bought) > 0 { tab.click(also_bought) }

  model.postpones_tart = postpones_tart
  model.postpones_soup = postpones_soup and model.soup_eaters > 0
  if model.postpones_tart {
    tab.click("Didn't cook Tart on Monday, for {model.tart_eaters}")
  }

  if model.postpones_soup {
    tab.click("Didn't cook Soup on Tuesday, for {model.soup_eaters}")
  }

  var asked = List<Text>()
  for food in Food.all {
    left = model.left(food, bought_unticked)
    for amount in said(food, left.count(it => model.is_due(food, it))) {
      asked.push(amount)
      tab.click("{choice}: {food.name}, {amount}")
    }

    model.pantry[Int(food)] = left
      .filter(it => not model.is_due(food, it) or choice != "Throw out")
      .map(it => Eighth {
        week: it.week + 1,
        is_frozen: it.is_frozen or (model.is_due(food, it) and choice == "Freeze"),
      })
  }

  expect tab.texts(css(".spoiling .amount")).sorted() == asked.sorted()
  tab.click(css("dialog .primary"))
  expect_pantry(tab, model)

  if not model.postpones_tart { model.tart_eaters = 0 }
  if not model.postpones_soup { model.soup_eaters = 0 }
  if bought_unticked { model.hand_added_onions = 0 }
  model.cart = [0, 0]
  tab.click("Week")
  expect tab.count(css(".dinner")) == Int(model.postpones_tart) + Int(model.postpones_soup)
  if model.postpones_tart or model.postpones_soup { expect_list(tab, model) }
}
