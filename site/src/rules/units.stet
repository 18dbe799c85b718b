// Units and amounts.
//
// Every amount is a whole number of grains, so that sums are exact. A grain is 1/1,200,000 of a
// gram, of a milliliter or of something that's counted. Each unit is a multiple of 600 grains,
// which keeps its thirds, eighths and hundredths whole.
import json { Json }

pub const one = 1_200_000
const teaspoon = 5_914_800
const a_pinch = 369_600  // This is about a sixteenth of a teaspoon.
const ounce = 34_019_400

// Units of one measure always convert. Those of two measures convert only if a product says how.
pub type Measure =
  | volume
  | weight
  | count
  | cloves
  | heads
  | bunches
  | stalks
  | sprigs
  | slices
  | sticks
  | cans
  | jars
  | packs
  | unmeasured

pub table Unit | measure: Measure | grains: Int    | singular: Str | plural: Str {
  pinch        | :volume          | a_pinch        | "pinch"       | "pinches"
  tsp          | :volume          | teaspoon       | "tsp"         | "tsp"
  tbsp         | :volume          | 3 * teaspoon   | "tbsp"        | "tbsp"
  fl_oz        | :volume          | 6 * teaspoon   | "fl oz"       | "fl oz"
  cup          | :volume          | 48 * teaspoon  | "cup"         | "cups"
  pint         | :volume          | 96 * teaspoon  | "pint"        | "pints"
  quart        | :volume          | 192 * teaspoon | "quart"       | "quarts"
  gallon       | :volume          | 768 * teaspoon | "gallon"      | "gallons"
  ml           | :volume          | one            | "ml"          | "ml"
  liter        | :volume          | 1000 * one     | "liter"       | "liters"
  oz           | :weight          | ounce          | "oz"          | "oz"
  lb           | :weight          | 16 * ounce     | "lb"          | "lb"
  gram         | :weight          | one            | "g"           | "g"
  kg           | :weight          | 1000 * one     | "kg"          | "kg"
  whole        | :count           | one            | ""            | ""
  clove        | :cloves          | one            | "clove"       | "cloves"
  head         | :heads           | one            | "head"        | "heads"
  bunch        | :bunches         | one            | "bunch"       | "bunches"
  stalk        | :stalks          | one            | "stalk"       | "stalks"
  sprig        | :sprigs          | one            | "sprig"       | "sprigs"
  slice        | :slices          | one            | "slice"       | "slices"
  stick        | :sticks          | one            | "stick"       | "sticks"
  can          | :cans            | one            | "can"         | "cans"
  jar          | :jars            | one            | "jar"         | "jars"
  pack         | :packs           | one            | "pack"        | "packs"
  to_taste     | :unmeasured      | 1              | ""            | ""
}

pub Unit is Json

pub fn Unit.is_metric(self) -> Bool { self is :ml | :liter | :gram | :kg }

// Whether it says how much there is, rather than how many.
pub fn Unit.is_size(self) -> Bool { @measure is :weight | :volume }

// The unit in which a cook would give an amount, and shop for it. That's metric if `like` is.
pub fn handy_unit(grains: Int, like: Unit) -> Unit {
  match like.measure {
    :volume if like.is_metric() => if grains < Unit.liter.grains { :ml } else { :liter }
    :volume if grains < Unit.tbsp.grains => :tsp
    :volume => if grains < Unit.cup.grains / 4 { :tbsp } else { :cup }
    :weight if like.is_metric() => if grains < Unit.kg.grains { :gram } else { :kg }
    :weight => if suits_pounds(grains) { :lb } else { :oz }
    else => like
  }
}

// "1¼ lb" is easier to shop for than "20 oz", but "1 lb" would misstate 17 oz.
fn suits_pounds(grains: Int) -> Bool {
  pound = Unit.lb.grains
  grains >= 2 * pound or (grains >= pound and grains % (pound / 4) == 0)
}

// The limit is a metric ton, or a thousand liters. It keeps a week's sums far from overflowing.
pub const max_grains = 1_000_000 * one

pub type Grains = Int where 1 <= it <= max_grains

// The unit says what the grains measure, and how the amount was written.
pub data Amount { grains: Grains, unit: Unit }
pub Amount is Json

// What a recipe asks for when it gives no amount, as in "salt, to taste".
pub const a_little = Amount { grains: 1, unit: :to_taste }

pub type People = Int where 1 <= it <= 99, "Enter a number of people from 1 to 99."

// Scales an amount from the people that a recipe serves to those who will eat it. A part of a grain
// is dropped, since rounding up would buy a second onion for seven sevenths of one. At least
// a grain is kept, or "to taste" would vanish from a halved recipe.
pub fn scale(grains: Grains, serves: People, eaters: People) -> Int {
  claim result >= 1
  claim grains * eaters < (result + 1) * serves
  claim result == 1 or result * serves <= grains * eaters

  max(grains * eaters / serves, 1)
}
