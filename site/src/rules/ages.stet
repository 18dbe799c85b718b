// How old food is, and which of it is used first.
import ./product { max_weeks }

// Which week food is in. Frozen food has no age, so it's used last and never reaches its time.
pub type Age = Int where 0 <= it <= max_weeks

pub const frozen: Age = 0
pub const first_week: Age = 1

// All food is younger than this, so it's the time of whatever keeps always.
pub const forever = max_weeks + 1

// The part of an ingredient that has one age.
pub data Batch { age: Age, grains: Int } where grains >= 0

// Frozen food is younger than any other.
pub spec fn younger(batches: [Batch], age: Int) -> Int {
  batches.sum(batch => if batch.age < age { batch.grains } else { 0 })
}

pub fn add_up_younger(batches: [Batch], age: Int) -> Int {
  claim result == younger(batches, age)

  batches.sum(batch => if batch.age < age { batch.grains } else { 0 })
}

// Uses the oldest food first and frozen food last, until no more than `left` remains. Returns that,
// with one batch for each age.
pub fn use_down_to(batches: [Batch], left: Int) -> List<Batch> {
  require left >= 0

  // Food of any age is touched only once all that's older has gone.
  claim every age in 0..=forever { younger(result, age) == min(left, younger(batches, age)) }
  claim every batch in result { 0 < batch.grains <= left }

  var remaining = List<Batch>()
  for age in 0..forever {
    invariant every limit in 0..=forever {
      younger(remaining, limit) == min(left, younger(batches, min(limit, age)))
    }

    grains = min(left, add_up_younger(batches, age + 1)) - min(left, add_up_younger(batches, age))
    if grains > 0 { remaining.push(Batch { age, grains }) }
  }

  remaining
}

// Food that's younger than `age` next week is younger than this now.
pub spec fn a_week_before(age: Int) -> Int {
  if first_week < age < forever { age - 1 } else { age }
}

// Returns the food that's younger than `limit`, a week older.
pub fn a_week_on(batches: [Batch], limit: Int) -> List<Batch> {
  claim every age in first_week..=forever {
    younger(result, age) == younger(batches, min(a_week_before(age), limit))
  }

  var aged = List<Batch>()
  for batch in batches {
    // No product keeps for longer than `max_weeks`, so older food needn't be told apart.
    older = if batch.age == frozen { frozen } else { min(batch.age + 1, max_weeks) }
    if batch.age < limit { aged.push(Batch { ..batch, age: older }) }
  }

  aged
}
