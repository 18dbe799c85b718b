// Which of a line's food is in its last week, and which is frozen.
import ./ages { add_up_younger, first_week }
import ./lines { Line }

// What's at home and in its last week.
pub fn to_use_this_week(line: Line) -> Int {
  line.at_home - add_up_younger(line.batches, line.keeps_for)
}

pub fn frozen_at_home(line: Line) -> Int { add_up_younger(line.batches, first_week) }
