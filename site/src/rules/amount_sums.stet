// Arithmetic on the amounts in a line. A result that's more than a kitchen could hold is refused.
import ./amount_reading { ReadError }
import ./units { Amount, Grains, one }

pub fn sum_of(first: Amount, second: Amount) -> Amount {
  grains = Grains.of(first.grains + second.grains) else fail ReadError.too_large
  Amount { grains, unit: first.unit }
}

pub fn times(count: Amount, size: Amount) -> Amount {
  grains = Grains.of(max(i128(count.grains) * size.grains / one, 1)) else fail ReadError.too_large
  Amount { grains, unit: size.unit }
}

// Returns what's to `amount` as `to` is to `from`.
pub fn scaled(amount: Amount, from: Amount, to: Amount) -> Amount {
  exact = i128(amount.grains) * to.grains / from.grains
  Amount { grains: Grains.of(max(exact, 1)) else fail ReadError.too_large, unit: to.unit }
}

pub fn share_of(total: Amount, count: Amount) -> Amount {
  grains = Grains.of(max(i128(total.grains) * one / count.grains, 1)) else fail ReadError.too_large
  Amount { grains, unit: total.unit }
}
