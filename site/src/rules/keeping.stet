// Which of a line's food is in its last week, and which is frozen.
import ./ages { Batch, add_up_younger, first_week, use_down_to }
import ./amount_text { is_trace }
import ./lines { Line }

// What's at home and in its last week.
pub fn to_use_this_week(line: Line) -> Int {
  line.at_home - add_up_younger(line.batches, line.keeps_for)
}

pub fn frozen_at_home(line: Line) -> Int { add_up_younger(line.batches, first_week) }

// This week's shopping is as young as any unfrozen food, so it's used just before the frozen.
fn batches_left(line: Line, bought: Int) -> List<Batch> {
  shopping = Batch { age: first_week, grains: bought }
  use_down_to(line.batches + [shopping], line.left_after_buying(bought))
}

// What the dinners leave on a line. What's frozen is part of what keeps.
pub data Leftover { wont_keep: Int, keeps: Int, frozen: Int }

pub fn leftover_of(line: Line, bought: Int) -> Leftover {
  batches = batches_left(line, bought)
  keeps = add_up_younger(batches, line.keeps_for)
  rest = line.left_after_buying(bought) - keeps

  Leftover {
    wont_keep: if is_trace(rest, line.unit) { 0 } else { rest },
    keeps,
    frozen: add_up_younger(batches, first_week),
  }
}
