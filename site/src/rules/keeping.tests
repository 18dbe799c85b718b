// Compares many weeks with a plain model, which keeps each ounce of cheddar by itself.
import ./cart { tick }
import ./catalog { Catalog }
import ./helpers { grains, lines_of, plan, small_kitchen, stock }
import ./kitchen { Kitchen }
import ./lines { lines_postponing }
import ./new_week { finish_week }
import ./pantry { read_correction }
import ./product { Weeks }

data Ounce { week: Int = 1, is_frozen: Bool = false }

data Model {
  time: Int? = 2,
  is_staple: Bool = false,
  pantry: List<Ounce> = [],
  // The ounces that each dinner needs.
  dinners: List<Int> = [],
  cart: Int = 0,
}

fn Model.is_due(self, ounce: Ounce) -> Bool {
  not (ounce.is_frozen or @is_staple) and @time is some(weeks) and ounce.week >= weeks
}

// The cheapest blocks always come to the next multiple of 8 oz.
fn Model.to_buy(self) -> Int {
  if @is_staple { 0 } else { max(@dinners.sum() - @pantry.size, 0).ceil_div(8) * 8 }
}

fn after_using(ounces: [Ounce], count: Int) -> List<Ounce> {
  ounces.sorted_by(it => (it.is_frozen, -it.week))[min(count, ounces.size)..]
}

// Each bit says whether a dinner wasn't cooked.
data Marks { bits: u8 = 0 }

fn Marks.pick(self, dinners: [Int]) -> List<Int> {
  var marked = List<Int>()
  for at, dinner in dinners {
    if (Int(@bits) >> (at % 8)) % 2 == 1 { marked.push(dinner) }
  }

  marked
}

fn Marks.ids(self, kitchen: Kitchen) -> Set<Int> { Set.of(@pick(kitchen.dinners.map(it => it.id))) }

fn Model.left(self, bought_unticked: Bool, marks: Marks) -> List<Ounce> {
  bought = if bought_unticked { max(@cart, @to_buy()) } else { @cart }
  after_using(@pantry + List.filled(bought, Ounce {}), @dinners.sum() - marks.pick(@dinners).sum())
}

fn Model.next_week(edit self, bought_unticked: Bool, fate: Fate, marks: Marks) {
  var pantry = List<Ounce>()
  for ounce in @left(bought_unticked, marks) {
    if not @is_due(ounce) or fate == :still_good {
      pantry.push(Ounce { ..ounce, week: ounce.week + 1 })
    } else if fate == :freeze {
      pantry.push(Ounce { is_frozen: true })
    }
  }

  self = Model { time: @time, is_staple: @is_staple, pantry, dinners: marks.pick(@dinners) }
}

type Few = Int where 1 <= it <= 20
type Short = Int where 1 <= it <= 4

type Step =
  | add(Few, is_frozen: Bool)
  | correct(Few)
  | cook(Few)
  | shop
  | keep_for(Short?)
  | set_staple(Bool)
  | next_week(bought_unticked: Bool, Fate)
  | next_week_postponing(Marks, bought_unticked: Bool, Fate)

fn take_step(edit kitchen: Kitchen, edit model: Model, step: Step) {
  lines = lines_of(kitchen)
  match step {
    :add(count, is_frozen) => {
      kitchen.pantry.push(stock("{count} oz cheddar", if is_frozen { frozen } else { first_week }))
      model.pantry += List.filled(count, Ounce { is_frozen })
    }
    :correct(count) => if not model.pantry.is_empty() {
      kitchen.pantry = read_correction(lines[0], Catalog(kitchen.products), "{count}/4 cups")
      change = count - model.pantry.size
      model.pantry =
        after_using(model.pantry, max(-change, 0)) + List.filled(max(change, 0), Ounce {})
    }
    :cook(count) => {
      _ = plan(edit kitchen, ["{count} oz cheddar"])
      model.dinners.push(count)
    }
    :shop => for line in lines {
      tick(edit kitchen, line, true)
      model.cart = model.to_buy()
    }
    :keep_for(weeks) => {
      kitchen.products[1].keeps_for = weeks
      model.time = weeks
    }
    :set_staple(is_staple) => {
      kitchen.staples = if is_staple { ["cheddar"] } else { [] }
      model.is_staple = is_staple
    }
    :next_week(bought_unticked, fate) => {
      finish_week(edit kitchen, bought_unticked, Map.of(lines, line => (line.key, fate)))
      model.next_week(bought_unticked, fate, Marks {})
    }
    :next_week_postponing(marks, bought_unticked, fate) => {
      postponed = marks.ids(kitchen)
      expect_leftovers(
        lines_postponing(kitchen, Catalog(kitchen.products), postponed),
        model,
        marks,
      )
      finish_week(edit kitchen, bought_unticked, Map.of(lines, line => (line.key, fate)), postponed)
      model.next_week(bought_unticked, fate, marks)
    }
  }
}

fn expect_agreement(kitchen: Kitchen, model: Model) {
  (lines, ounce) = (lines_of(kitchen), grains("1 oz"))
  expect lines.sum(line => line.at_home) == model.pantry.size * ounce
  expect lines.sum(line => line.to_buy()) == model.to_buy() * ounce
  expect lines.sum(to_use_this_week) == model.pantry.count(it => model.is_due(it)) * ounce
  expect lines.sum(frozen_at_home) == model.pantry.count(it => it.is_frozen) * ounce
  expect lines.sum(line => line.needed) == model.dinners.sum() * ounce
  expect_leftovers(lines, model, Marks {})
}

fn expect_leftovers(lines: [Line], model: Model, marks: Marks) {
  ounce = grains("1 oz")
  for bought_unticked in [false, true] {
    left = model.left(bought_unticked, marks)
    due = left.count(it => model.is_due(it))
    parts = lines.map(line => leftover_of(line, line.bought(bought_unticked)))
    expect what_wont_keep(lines, bought_unticked).sum(it => it.grains) == due * ounce
    expect parts.sum(it => it.will_keep) == (left.size - due) * ounce
    expect parts.sum(it => it.frozen) == left.count(it => it.is_frozen) * ounce
  }
}

test "any run of weeks agrees with the model, ounce for ounce" (steps: List<Step>) {
  var kitchen = small_kitchen(), model = Model {}
  kitchen.products[1].keeps_for = 2
  for step in steps {
    take_step(edit kitchen, edit model, step)
    expect_agreement(kitchen, model)
  }
}

test "food that's added each week for over a year is due just when its time says" (weeks: Weeks) {
  var kitchen = small_kitchen(), model = Model { time: none }
  for _ in 0..55 {
    take_step(edit kitchen, edit model, :add(1, false))
    take_step(edit kitchen, edit model, :next_week(false, :throw_out))
  }

  kitchen.products[1].keeps_for = weeks
  model.time = weeks
  for fate in [Fate.still_good, :throw_out, :freeze] {
    expect_agreement(kitchen, model)
    take_step(edit kitchen, edit model, :next_week(false, fate))
  }
}

test "a trace that won't keep is never asked about, and no choice brings it along" {
  var kitchen = small_kitchen()
  kitchen.products[1].keeps_for = 2
  kitchen.pantry = [stock("4 1/16 oz cheddar", age: 2), stock("1 oz cheddar")]
  _ = plan(edit kitchen, ["4 oz cheddar"])
  lines = lines_of(kitchen)
  expect what_wont_keep(lines, true).is_empty()
  fate = Fate.all[each(0..3)]
  finish_week(edit kitchen, true, Map.of(lines, line => (line.key, fate)))
  expect kitchen.pantry == [stock("1 oz cheddar", age: 2)]
}
