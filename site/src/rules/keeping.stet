// Which of a line's food is in its last week, and what becomes of it.
import ./ages {
  Batch, a_week_before, a_week_on, add_up_younger, first_week, forever, frozen, use_down_to,
  younger,
}
import ./catalog { LineKey }
import ./lines { Line, brought_home, remainder }
import ./traces { is_trace, largest_trace }

// What's at home and in its last week.
pub fn to_use_this_week(line: Line) -> Int {
  claim result == line.batches.sum(it => if it.age >= line.keeps_for { it.grains } else { 0 })

  line.at_home - add_up_younger(line.batches, line.keeps_for)
}

pub fn frozen_at_home(line: Line) -> Int { add_up_younger(line.batches, first_week) }

// What the dinners leave of the food that's frozen, or younger than an age. They touch it only once
// all that's older has gone.
pub spec fn left_younger(line: Line, bought: Int, age: Int) -> Int {
  shopping = if age > first_week { bought } else { 0 }
  min(remainder(line, bought), younger(line.batches, age) + shopping)
}

spec fn left_in_last_week(line: Line, bought: Int) -> Int {
  remainder(line, bought) - left_younger(line, bought, line.keeps_for)
}

// That's dropped if it's only a trace, and is otherwise listed.
pub spec fn spoiled_trace(line: Line, bought: Int) -> Int {
  left = left_in_last_week(line, bought)
  if line.unit == :to_taste or left <= largest_trace(line.unit) { left } else { 0 }
}

pub spec fn spoils(line: Line, bought: Int) -> Int {
  left_in_last_week(line, bought) - spoiled_trace(line, bought)
}

// This week's shopping is as young as any unfrozen food, so it's used just before the frozen.
fn batches_left(line: Line, bought: Int) -> List<Batch> {
  require bought >= 0

  claim every age in 0..=forever { younger(result, age) == left_younger(line, bought, age) }
  claim younger(result, forever) == remainder(line, bought)

  shopping = Batch { age: first_week, grains: bought }
  use_down_to(line.batches + [shopping], line.left_after_buying(bought))
}

// What the dinners leave on a line. What's frozen is part of what will keep.
pub data Leftover { wont_keep: Int, will_keep: Int, frozen: Int }

pub fn leftover_of(line: Line, bought: Int) -> Leftover {
  require bought >= 0

  claim result.wont_keep == spoils(line, bought)
  claim result.will_keep == left_younger(line, bought, line.keeps_for)
  claim result.frozen == left_younger(line, bought, first_week)

  batches = batches_left(line, bought)
  will_keep = add_up_younger(batches, line.keeps_for)
  rest = line.left_after_buying(bought) - will_keep

  Leftover {
    wont_keep: if is_trace(rest, line.unit) { 0 } else { rest },
    will_keep,
    frozen: add_up_younger(batches, first_week),
  }
}

// Something that a new week asks about.
pub data Spoiling { key key: LineKey, line: Line, grains: Int }

pub fn what_wont_keep(lines: [Line], bought_unticked: Bool) -> List<Spoiling> {
  // Nothing is thrown out unlisted, and nothing is listed that would keep.
  claim every line in lines {
    grains = spoils(line, brought_home(line, bought_unticked))
    grains == 0 or any item in result { item.key == line.key and item.grains == grains }
  }

  claim every item in result {
    lines.has(item.line)
      and item.key == item.line.key
      and 0 < item.grains == spoils(item.line, brought_home(item.line, bought_unticked))
  }

  lines.filter_map(line => {
    grains = leftover_of(line, line.bought(bought_unticked)).wont_keep
    if grains > 0 { Spoiling { key: line.key, line, grains } } else { none }
  })
}

pub table Fate | title: Str {
  throw_out    | "Throw out"
  freeze       | "Freeze"
  still_good   | "Still good"
}

pub fn fate_of(fates: Map<LineKey, Fate>, key: LineKey) -> Fate { fates.get(key) else :throw_out }

// How much of next week's pantry is frozen, or younger than an age.
pub spec fn carried_younger(line: Line, bought: Int, fate: Fate, age: Int) -> Int {
  limit = if fate == :still_good and spoils(line, bought) > 0 { forever } else { line.keeps_for }
  newly_frozen = if fate == :freeze { spoils(line, bought) } else { 0 }
  left_younger(line, bought, min(a_week_before(age), limit)) + newly_frozen
}

// What a line brings to next week's pantry. The fate is only that of what won't keep.
pub fn carried_over(line: Line, bought: Int, fate: Fate) -> List<Batch> {
  require bought >= 0

  claim every age in first_week..=forever {
    younger(result, age) == carried_younger(line, bought, fate, age)
  }

  wont_keep = leftover_of(line, bought).wont_keep
  limit = if fate == :still_good and wont_keep > 0 { forever } else { line.keeps_for }
  var batches = a_week_on(batches_left(line, bought), limit)
  if fate == :freeze { batches.push(Batch { age: frozen, grains: wont_keep }) }
  batches
}
