// Writes amounts for people to read. Only the text is rounded, and never the sums behind it.
import ./units { Amount, Unit, one }

// In 24ths, which is the smallest part that both thirds and eighths are made of.
const fractions = [
  (0, ""), (3, "⅛"), (6, "¼"), (8, "⅓"), (9, "⅜"), (12, "½"),
  (15, "⅝"), (16, "⅔"), (18, "¾"), (21, "⅞"), (24, ""),
]

// Writes an amount in its own unit, as a kitchen fraction or else to three decimal places.
pub fn exact_text(amount: Amount) -> Text {
  (grains, unit) = (amount.grains, amount.unit)
  number = if is_kitchen_fraction(amount) {
    as_fraction(grains, unit)
  } else {
    as_decimal(grains, unit, 3)
  }

  with_unit(number, grains, unit)
}

fn is_kitchen_fraction(amount: Amount) -> Bool {
  (grains, unit) = (amount.grains, amount.unit)
  fractions.any(((parts, _)) => grains % unit.grains * 24 == parts * unit.grains)
}

// The same for a form, where "1/16 lb" shouldn't come back as "0.063 lb".
pub fn field_text(amount: Amount) -> Text {
  (grains, unit) = (amount.grains, amount.unit)
  if is_kitchen_fraction(amount) or top_of(amount, 1000) is not none { return exact_text(amount) }
  for bottom in 2..1000 {
    top = top_of(amount, bottom) else continue
    (whole, rest) = (top / bottom, top % bottom)
    number = if whole == 0 { "{rest}/{bottom}" } else { "{whole} {rest}/{bottom}" }
    return with_unit(number, grains, unit)
  }

  exact_text(amount)
}

// The top of a fraction that's read as just this amount, if there's one with that bottom.
fn top_of(amount: Amount, bottom: Int) -> Int? {
  top = (amount.grains * bottom).ceil_div(amount.unit.grains)
  if top * amount.unit.grains / bottom == amount.grains { top } else { none }
}

// Writes an amount as a cook would say it, in the unit that suits its size. That's metric if
// `like` is.
pub fn kitchen_text(grains: Int, like: Unit) -> Text {
  unit = handy_unit(grains, like)
  number = match unit {
    :gram | :ml => as_decimal(grains, unit, if grains < 10 * unit.grains { 1 } else { 0 })
    :kg | :liter => as_decimal(grains, unit, 2)
    else => as_fraction(grains, unit)
  }

  with_unit(number, grains, unit)
}

// A sixteenth of a teaspoon, an ounce, a gram or a milliliter. Of something that's counted it's
// only a thousandth, since that may be a whole pack.
pub spec fn largest_trace(like: Unit) -> Int {
  if not like.is_size() { return one / 1000 }
  if like.is_metric() { return one / 16 }
  if like.measure == :volume { Unit.tsp.grains / 16 } else { Unit.oz.grains / 16 }
}

fn trace_limit(like: Unit) -> Int {
  handy_unit(1, like).grains / if like.is_size() { 16 } else { 1000 }
}

// Whether an amount is too small to measure in a kitchen.
pub fn is_trace(grains: Int, like: Unit) -> Bool {
  claim result == (like == :to_taste or grains <= largest_trace(like))

  like == :to_taste or grains <= trace_limit(like)
}

// Whether an amount will do for "to taste". It has to be more than a trace, or else "a little".
pub spec fn is_enough_to_taste(grains: Int, unit: Unit) -> Bool {
  grains > if unit == :to_taste { 0 } else { largest_trace(unit) }
}

pub fn least_to_taste(unit: Unit) -> Int {
  claim is_enough_to_taste(result, unit) and not is_enough_to_taste(result - 1, unit)

  if unit == :to_taste { 1 } else { trace_limit(unit) + 1 }
}

pub fn handy_unit(grains: Int, like: Unit) -> Unit {
  match like.measure {
    :volume if like.is_metric() => if grains < Unit.liter.grains { :ml } else { :liter }
    :volume if grains < Unit.tbsp.grains => :tsp
    :volume => if grains < Unit.cup.grains / 4 { :tbsp } else { :cup }
    :weight if like.is_metric() => if grains < Unit.kg.grains { :gram } else { :kg }
    :weight => if suits_pounds(grains) { :lb } else { :oz }
    else => like
  }
}

// "1¼ lb" is easier to shop for than "20 oz", but "1 lb" would misstate 17 oz.
fn suits_pounds(grains: Int) -> Bool {
  pound = Unit.lb.grains
  grains >= 2 * pound or (grains >= pound and grains % (pound / 4) == 0)
}

fn with_unit(number: Str, grains: Int, unit: Unit) -> Text {
  if number == "0" or unit == :to_taste { return "a little" }
  word = if number == "1" or grains < unit.grains { unit.singular } else { unit.plural }
  "{number} {word}".trim()
}

fn as_fraction(grains: Int, unit: Unit) -> Text {
  rest = grains % unit.grains
  (parts, sign) = fractions.min_by(
    ((each_parts, _)) => (rest * 24 - each_parts * unit.grains).abs()
  ) else panic("there are fractions")
  whole = grains / unit.grains + parts / 24
  if whole == 0 and not sign.is_empty() { sign } else { "{whole}{sign}" }
}

fn as_decimal(grains: Int, unit: Unit, places: Int) -> Text {
  var number = (F64(grains) / F64(unit.grains)).to_fixed(places)
  while number.has('.') and (number.ends_with("0") or number.ends_with(".")) {
    number.truncate(number.size - 1)
  }

  number
}
