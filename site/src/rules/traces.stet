// How little is only a trace. That decides what's left over, and what's bought for "to taste".
import ./units { Unit, handy_unit, one }

// A sixteenth of a teaspoon, an ounce, a gram or a milliliter. Of something that's counted it's
// only a thousandth, since that may be a whole pack.
pub spec fn largest_trace(like: Unit) -> Int {
  if not like.is_size() { return one / 1000 }
  if like.is_metric() { return one / 16 }
  if like.measure == :volume { Unit.tsp.grains / 16 } else { Unit.oz.grains / 16 }
}

fn trace_limit(like: Unit) -> Int {
  handy_unit(1, like).grains / if like.is_size() { 16 } else { 1000 }
}

// Whether an amount is too small to measure in a kitchen.
pub fn is_trace(grains: Int, like: Unit) -> Bool {
  claim result == (like == :to_taste or grains <= largest_trace(like))

  like == :to_taste or grains <= trace_limit(like)
}

// Whether an amount will do for "to taste". It has to be more than a trace, or else "a little".
pub spec fn is_enough_to_taste(grains: Int, unit: Unit) -> Bool {
  grains > if unit == :to_taste { 0 } else { largest_trace(unit) }
}

pub fn least_to_taste(unit: Unit) -> Int {
  claim is_enough_to_taste(result, unit) and not is_enough_to_taste(result - 1, unit)

  if unit == :to_taste { 1 } else { trace_limit(unit) + 1 }
}
