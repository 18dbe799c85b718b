// Writes amounts for people to read. Only the text is rounded, and never the sums behind it.
import ./units { Amount, Unit, handy_unit }

// In 24ths, which is the smallest part that both thirds and eighths are made of.
const fractions = [
  (0, ""), (3, "⅛"), (6, "¼"), (8, "⅓"), (9, "⅜"), (12, "½"),
  (15, "⅝"), (16, "⅔"), (18, "¾"), (21, "⅞"), (24, ""),
]

// Writes an amount in its own unit, as a kitchen fraction or else rounded to three decimal places.
pub fn own_unit_text(amount: Amount) -> Text {
  (grains, unit) = (amount.grains, amount.unit)
  number = if is_kitchen_fraction(amount) {
    as_fraction(grains, unit)
  } else {
    as_decimal(grains, unit, 3)
  }

  with_unit(number, grains, unit)
}

fn is_kitchen_fraction(amount: Amount) -> Bool {
  (grains, unit) = (amount.grains, amount.unit)
  fractions.any(((parts, _)) => grains % unit.grains * 24 == parts * unit.grains)
}

// The same for a form, where "1/16 lb" shouldn't come back as "0.063 lb".
pub fn field_text(amount: Amount) -> Text {
  (grains, unit) = (amount.grains, amount.unit)
  if is_kitchen_fraction(amount) or top_of(amount, 1000) is not none {
    return own_unit_text(amount)
  }

  for bottom in 2..1000 {
    top = top_of(amount, bottom) else continue
    (whole, rest) = (top / bottom, top % bottom)
    number = if whole == 0 { "{rest}/{bottom}" } else { "{whole} {rest}/{bottom}" }
    return with_unit(number, grains, unit)
  }

  own_unit_text(amount)
}

// The top of a fraction that's read as just this amount, if there's one with that bottom.
fn top_of(amount: Amount, bottom: Int) -> Int? {
  top = (amount.grains * bottom).ceil_div(amount.unit.grains)
  if top * amount.unit.grains / bottom == amount.grains { top } else { none }
}

// Writes an amount as a cook would say it, in the unit that suits its size. That's metric if
// `like` is.
pub fn kitchen_text(grains: Int, like: Unit) -> Text {
  unit = handy_unit(grains, like)
  number = match unit {
    :gram | :ml => as_decimal(grains, unit, if grains < 10 * unit.grains { 1 } else { 0 })
    :kg | :liter => as_decimal(grains, unit, 2)
    else => as_fraction(grains, unit)
  }

  with_unit(number, grains, unit)
}

fn with_unit(number: Str, grains: Int, unit: Unit) -> Text {
  if number == "0" or unit == :to_taste { return "a little" }
  word = if number == "1" or grains < unit.grains { unit.singular } else { unit.plural }
  "{number} {word}".trim()
}

fn as_fraction(grains: Int, unit: Unit) -> Text {
  rest = grains % unit.grains
  (parts, sign) = fractions.min_by(
    ((each_parts, _)) => (rest * 24 - each_parts * unit.grains).abs()
  ) else panic("there are fractions")
  whole = grains / unit.grains + parts / 24
  if whole == 0 and not sign.is_empty() { sign } else { "{whole}{sign}" }
}

fn as_decimal(grains: Int, unit: Unit, places: Int) -> Text {
  var number = (F64(grains) / F64(unit.grains)).to_fixed(places)
  while number.has('.') and (number.ends_with("0") or number.ends_with(".")) {
    number.truncate(number.size - 1)
  }

  number
}
