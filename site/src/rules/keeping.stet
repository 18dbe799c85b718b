// Which of a line's food is in its last week, and what becomes of it.
import ./ages { Batch, a_week_older, add_up_younger, first_week, frozen, use_down_to }
import ./amount_text { is_trace }
import ./catalog { LineKey }
import ./lines { Line }

// What's at home and in its last week.
pub fn to_use_this_week(line: Line) -> Int {
  line.at_home - add_up_younger(line.batches, line.keeps_for)
}

pub fn frozen_at_home(line: Line) -> Int { add_up_younger(line.batches, first_week) }

// This week's shopping is as young as any unfrozen food, so it's used just before the frozen.
fn batches_left(line: Line, bought: Int) -> List<Batch> {
  shopping = Batch { age: first_week, grains: bought }
  use_down_to(line.batches + [shopping], line.left_after_buying(bought))
}

// What the dinners leave on a line. What's frozen is part of what keeps.
pub data Leftover { wont_keep: Int, keeps: Int, frozen: Int }

pub fn leftover_of(line: Line, bought: Int) -> Leftover {
  batches = batches_left(line, bought)
  keeps = add_up_younger(batches, line.keeps_for)
  rest = line.left_after_buying(bought) - keeps

  Leftover {
    wont_keep: if is_trace(rest, line.unit) { 0 } else { rest },
    keeps,
    frozen: add_up_younger(batches, first_week),
  }
}

// Something that a new week asks about.
pub data Spoiling { key key: LineKey, line: Line, grains: Int }

pub fn what_wont_keep(lines: [Line], bought_unticked: Bool) -> List<Spoiling> {
  lines.filter_map(line => {
    grains = leftover_of(line, line.bought(bought_unticked)).wont_keep
    if grains > 0 { Spoiling { key: line.key, line, grains } } else { none }
  })
}

pub table Fate | title: Str {
  throw_out    | "Throw out"
  freeze       | "Freeze"
  still_good   | "Still good"
}

pub fn fate_of(fates: Map<LineKey, Fate>, key: LineKey) -> Fate { fates.get(key) else :throw_out }

// What a line brings to next week's pantry. The fate is only that of what won't keep.
pub fn carried_over(line: Line, bought: Int, fate: Fate) -> List<Batch> {
  wont_keep = leftover_of(line, bought).wont_keep
  is_still_good = fate == :still_good and wont_keep > 0
  var batches = List<Batch>()
  for batch in batches_left(line, bought) {
    if batch.age < line.keeps_for or is_still_good {
      batches.push(Batch { ..batch, age: a_week_older(batch.age) })
    }
  }

  if fate == :freeze { batches.push(Batch { age: frozen, grains: wont_keep }) }
  batches
}
