// Merges what the dinners need, takes off the pantry, and covers the rest with packages.
import ./ages { Batch, first_week, forever, younger }
import ./catalog { Catalog, LineKey }
import ./kitchen { Kitchen }
import ./needs {
  Entry, Reason, any_to_taste, postponed_entries, postponed_has_to_taste, needed,
  needed_by_postponed, stock_entries, stocked, stocked_younger, total, total_younger,
  wanted_to_taste, week_entries,
}
import ./packing { Offer, Pick, bill, choose_packages, contents, cost_of, grains_in }
import ./product { Aisle, Product }
import ./traces { is_enough_to_taste, is_trace, largest_trace, least_to_taste }
import ./units { Amount, Measure, Unit, handy_unit, one }

// One ingredient in one measure. Its amounts are in grains.
pub type Line {
  pub readonly key: LineKey,
  pub readonly name: Text,
  pub readonly picture: Text,
  pub readonly aisle: Aisle,
  pub readonly unit: Unit,
  pub readonly reasons: List<Reason>,
  pub readonly is_staple: Bool,
  // Whether a dinner has it with no amount, and it would be bought on this line.
  pub readonly is_to_taste: Bool,
  pub readonly needed: Int,
  // The part of what's needed that's for postponed dinners, and whether one of those has it with no
  // amount. No dinner is postponed except by `lines_postponing`.
  pub readonly postponed: Int = 0,
  pub readonly is_postponed_to_taste: Bool = false,
  // What has to be left for "to taste", if the measured amounts would leave too little.
  pub readonly reserved: Int,
  pub readonly at_home: Int,
  // What's at home, by age.
  pub readonly batches: List<Batch>,
  // The age at which it's in its last week, or `forever`.
  pub readonly keeps_for: Int,
  pub readonly in_cart: Int,
  pub readonly picks: List<Pick>,
  // What to buy if no package is known in this measure. It has no price.
  pub readonly loose: Int,
}
  claim @unit.measure == @key.measure and @needed >= 0 and @at_home >= 0 and @in_cart >= 0
  claim 0 <= @postponed <= @needed
  claim younger(@batches, forever) == @at_home and first_week <= @keeps_for <= forever
  claim @is_staple or @at_home + contents(@picks) + @loose >= @needed + @reserved
  // Only "to taste" asks for more than was measured, and then for the least that will do.
  claim @reserved == 0 or (@is_to_taste and @reserved == least_to_taste(@unit))
  // Nothing is bought that's already at home.
  claim if @is_staple or @at_home >= @needed + @reserved { @picks.is_empty() and @loose == 0 }
  // An amount with no package stands alone, and is only just enough.
  claim @loose == 0
    or (@picks.is_empty()
      and 0 < @loose < @needed + @reserved - @at_home + largest_step(@unit.measure))

pub fn Line.is_used(self) -> Bool { @needed > 0 or @is_to_taste }

pub fn Line.to_buy(self) -> Int {
  claim result == contents(@picks) + @loose

  grains_in(@picks) + @loose
}

pub fn Line.cents(self) -> Int { cost_of(@picks) }

pub fn Line.price(self) -> Int? {
  claim (result is none) == (@loose > 0) and (result else 0) == bill(@picks)

  if @loose > 0 { none } else { @cents() }
}

pub fn Line.is_ticked(self) -> Bool {
  claim result == is_all_in_cart(self)

  // Nobody goes home short of something that showed a tick.
  claim if result and not @is_staple { @at_home + @in_cart >= @needed + @reserved }

  @in_cart > 0 and @in_cart >= @to_buy()
}

pub spec fn is_all_in_cart(line: Line) -> Bool {
  line.in_cart >= max(contents(line.picks) + line.loose, 1)
}

// The cart may have more than the list now asks for, if a dinner was dropped after the tick.
pub spec fn all_bought(line: Line) -> Int { max(contents(line.picks) + line.loose, line.in_cart) }

pub fn Line.coming_home(self) -> Int {
  claim result == all_bought(self)

  max(@to_buy(), @in_cart)
}

pub spec fn brought_home(line: Line, bought_unticked: Bool) -> Int {
  if bought_unticked { all_bought(line) } else { line.in_cart }
}

pub fn Line.bought(self, bought_unticked: Bool) -> Int {
  claim result == brought_home(self, bought_unticked)

  if bought_unticked { @coming_home() } else { @in_cart }
}

pub fn Line.left_over(self) -> Int {
  claim result == remainder(self, all_bought(self))

  @left_after_buying(@coming_home())
}

// What was at home, plus what's bought, less what's cooked, unless cooking leaves only a trace.
// Even that stays if it's all that the postponed dinners need, as a pinch may be.
pub spec fn remainder(line: Line, bought: Int) -> Int {
  cooked = line.needed - line.postponed
  left = max(line.at_home + bought - cooked, 0)
  is_cooked = cooked > 0 or (line.is_to_taste and not line.is_postponed_to_taste)
  is_used_up = is_cooked and (line.unit == :to_taste or left <= largest_trace(line.unit))
  if is_used_up and not (0 < line.postponed <= left) { 0 } else { left }
}

// Scaling can leave a few grains of something that's used up, so a trace doesn't count.
pub fn Line.left_after_buying(self, bought: Int) -> Int {
  claim result == remainder(self, bought)

  // It never promises food that the dinners will eat, or that was never there.
  claim result == 0 or 0 < result <= @at_home + bought - (@needed - @postponed)

  // A pack or a head may hold hundreds of servings, so even a small part of one is food.
  claim if not @unit.is_size() and @unit != :to_taste and @at_home + bought - @needed >= one / 500 {
    result > 0
  }

  left = @at_home + bought - (@needed - @postponed)
  if 0 < @postponed <= left { return left }
  is_cooked = @needed > @postponed or (@is_to_taste and not @is_postponed_to_taste)
  if left <= 0 or (is_cooked and is_trace(left, @unit)) { 0 } else { left }
}

// Whether the pantry and the list leave some on this line, after the week's measured amounts.
pub spec fn leaves_some(line: Line) -> Bool {
  is_enough_to_taste(line.at_home + contents(line.picks) + line.loose - line.needed, line.unit)
}

fn Line.has_some_to_spare(self) -> Bool {
  claim result == leaves_some(self)

  @at_home + @to_buy() - @needed >= least_to_taste(@unit)
}

data Sources { week: List<Entry>, pantry: List<Entry>, cart: List<Entry>, staples: List<Text> }

// Returns a line for everything that's needed, at home or in the cart.
pub fn all_lines(kitchen: Kitchen, catalog: Catalog) -> List<Line> {
  // The pantry and the list together cover every dinner.
  claim every key: LineKey {
    stocked(kitchen.pantry, catalog, key) >= needed(kitchen, catalog, key)
      or staple_items(kitchen, catalog).has(key.item)
      or any line in result {
        line.key == key
          and stocked(kitchen.pantry, catalog, key) + contents(line.picks) + line.loose
            >= needed(kitchen, catalog, key)
      }
  }

  // They leave some for whatever is "to taste", in one unit or another.
  claim every key: LineKey {
    not wanted_to_taste(kitchen, catalog, key)
      or staple_items(kitchen, catalog).has(key.item)
      or any line in result { line.key.item == key.item and leaves_some(line) }
  }

  // Nothing is bought for "to taste" if some is left in another unit.
  claim every line in result {
    every other in result {
      if other.key.item == line.key.item and other.reserved == 0 and leaves_some(other) {
        line.reserved == 0
      }
    }
  }

  // Nothing in the pantry or the cart goes without a line, so a new week can't overlook it.
  claim every key: LineKey {
    is_absent = needed(kitchen, catalog, key) == 0
      and stocked(kitchen.pantry, catalog, key) == 0
      and stocked(kitchen.cart, catalog, key) == 0
    is_absent or any line in result { line.key == key }
  }

  // Each line counts all the amounts that have its key, and no others.
  claim every line in result {
    line.needed == needed(kitchen, catalog, line.key)
      and line.is_to_taste == wanted_to_taste(kitchen, catalog, line.key)
      and line.at_home == stocked(kitchen.pantry, catalog, line.key)
      and line.in_cart == stocked(kitchen.cart, catalog, line.key)
  }

  // Every dinner counts as one that will be cooked.
  claim every line in result { line.postponed == 0 and not line.is_postponed_to_taste }

  // Each line knows how old its food is, and how long it keeps.
  claim every line in result {
    every age: Int {
      younger(line.batches, age) == stocked_younger(kitchen.pantry, catalog, line.key, age)
    }
  }

  claim every line in result { has_its_time(line, catalog.product(line.name)) }

  // Only what was named as a staple is let off.
  claim every line in result {
    line.is_staple == any name in kitchen.staples { catalog.item(name) == line.key.item }
  }

  // Each line is named for its own product, and buys that product's packages.
  claim every line in result {
    if catalog.item(line.name) returns item { item == line.key.item }
  }

  claim every line in result { buys_well(line, catalog.product(line.name)) }

  claim every later in 0..result.size {
    every earlier in 0..later { result[earlier].key != result[later].key }
  }

  sources = Sources {
    week: week_entries(kitchen, catalog),
    pantry: stock_entries(kitchen.pantry, catalog),
    cart: stock_entries(kitchen.cart, catalog),
    staples: staple_items(kitchen, catalog),
  }

  measured = merge(sources.week + sources.pantry + sources.cart, sources, catalog)
  lines = measured.map(line => with_some_to_taste(line, measured, catalog))

  // Buying for "to taste" loses no line.
  prove every at, line in measured { lines[at].key == line.key }
  prove every entry in sources.week + sources.pantry + sources.cart {
    any line in lines { line.key == entry.key }
  }

  lines
}

// Returns the week's lines, with the postponed dinners' food set aside. They buy just the same.
pub fn lines_postponing(kitchen: Kitchen, catalog: Catalog, postponed: Set<Int>) -> List<Line> {
  spec list = all_lines(kitchen, catalog)
  claim result.size == list.size
  claim every at, line in result {
    line == Line {
      ..list[at],
      postponed: line.postponed,
      is_postponed_to_taste: line.is_postponed_to_taste,
    }
      and line.postponed == needed_by_postponed(kitchen, catalog, postponed, line.key)
      and line.is_postponed_to_taste
        == postponed_has_to_taste(kitchen, catalog, postponed, line.key)
  }

  entries = postponed_entries(kitchen, catalog, postponed)
  all_lines(kitchen, catalog).map(line => Line {
    ..line,
    postponed: add_up(entries, line.key),
    is_postponed_to_taste: any_to_taste(entries, line.key),
  })
}

// Buys more for "to taste", unless one of the ingredient's lines has some to spare.
fn with_some_to_taste(line: Line, measured: [Line], catalog: Catalog) -> Line {
  proved require line.reserved == 0 and buys_well(line, catalog.product(line.name))

  spec is_met = any other in measured { other.key.item == line.key.item and leaves_some(other) }
  claim if line.is_staple or not line.is_to_taste or is_met {
    result == line
  } else {
    result.reserved > 0 and leaves_some(result)
  }

  claim result
    == Line { ..line, reserved: result.reserved, picks: result.picks, loose: result.loose }
  claim buys_well(result, catalog.product(line.name))

  if line.is_staple or not line.is_to_taste { return line }
  if measured.any(it => it.key.item == line.key.item and it.has_some_to_spare()) { return line }

  reserved = least_to_taste(line.unit)
  offers = offers_for(catalog.product(line.name), line.key)
  (picks, loose) = cover(line.needed + reserved - line.at_home, offers, line.unit)
  Line { ..line, reserved, picks, loose }
}

pub fn staple_items(kitchen: Kitchen, catalog: Catalog) -> List<Text> {
  kitchen.staples.map(name => catalog.item(name))
}

spec fn is_drawn_from(line: Line, sources: Sources) -> Bool {
  line.needed == total(sources.week, line.key)
    and line.is_to_taste == any_to_taste(sources.week, line.key)
    and line.postponed == 0
    and not line.is_postponed_to_taste
    and line.at_home == total(sources.pantry, line.key)
    and line.in_cart == total(sources.cart, line.key)
    and line.is_staple == sources.staples.has(line.key.item)
    and every age: Int {
      younger(line.batches, age) == total_younger(sources.pantry, line.key, age)
    }
}

pub spec fn has_its_time(line: Line, product: Product) -> Bool {
  line.keeps_for == if line.is_staple { forever } else { product.keeps_for else forever }
}

// The line has only the product's real packages, at their real sizes and prices. If any package
// fits it, then it has a price, and that's no more than buying just that size would cost.
pub spec fn buys_well(line: Line, product: Product) -> Bool {
  short = max(line.needed + line.reserved - line.at_home, 0)
  are_real = every pick in line.picks { is_sold(pick.offer, product, line.key) }
  is_cheap = every package in product.packages {
    size = product.convert(package.size, rounding: :up)
    if fits(size, line.key) {
      line.loose == 0 and bill(line.picks) <= short.ceil_div(size.grains) * package.cents
    }
  }

  line.aisle == product.aisle and are_real and is_cheap
}

fn merge(entries: [Entry], sources: Sources, catalog: Catalog) -> List<Line> {
  proved require every entry in entries {
    if catalog.item(entry.name) returns item { item == entry.key.item }
  }

  claim every entry in entries {
    any line in result { line.key == entry.key }
  }

  claim every line in result { is_drawn_from(line, sources) and line.reserved == 0 }
  claim every line in result {
    if catalog.item(line.name) returns item { item == line.key.item }
  }

  claim every line in result { buys_well(line, catalog.product(line.name)) }
  claim every line in result { has_its_time(line, catalog.product(line.name)) }

  claim every later in 0..result.size {
    every earlier in 0..later { result[earlier].key != result[later].key }
  }

  var lines = List<Line>()
  for entry in entries {
    if not lines.any(line => line.key == entry.key) {
      lines.push(line_for(entry, catalog.product(entry.name), sources))
    }
  }

  lines
}

fn line_for(first: Entry, product: Product, sources: Sources) -> Line {
  claim result.key == first.key and result.name == first.name and result.unit == first.unit
  claim is_drawn_from(result, sources) and result.reserved == 0
  claim buys_well(result, product) and has_its_time(result, product)

  key = first.key
  (wanted, at_home) = (add_up(sources.week, key), add_up(sources.pantry, key))
  is_staple = sources.staples.has(key.item)
  short = if is_staple { 0 } else { wanted - at_home }
  (picks, loose) = cover(short, offers_for(product, key), first.unit)

  Line {
    key,
    name: first.name,
    picture: product.picture(),
    aisle: product.aisle,
    unit: first.unit,
    reasons: sources.week.filter(entry => entry.key == key).filter_map(entry => entry.reason),
    is_staple,
    is_to_taste: any_to_taste(sources.week, key),
    needed: wanted,
    reserved: 0,
    at_home,
    batches: batches_on(sources.pantry, key),
    keeps_for: if is_staple { forever } else { product.keeps_for else forever },
    in_cart: add_up(sources.cart, key),
    picks,
    loose,
  }
}

fn batches_on(pantry: [Entry], key: LineKey) -> List<Batch> {
  claim every age: Int { younger(result, age) == total_younger(pantry, key, age) }
  claim younger(result, forever) == total(pantry, key)

  pantry.filter_map(entry => {
    if entry.key == key { Batch { age: entry.age, grains: entry.grains } } else { none }
  })
}

// Returns the packages to buy, or else an amount with no package.
fn cover(short: Int, offers: [Offer], like: Unit) -> (List<Pick>, Int) {
  loose = if offers.is_empty() and short > 0 { round_up(short, like) } else { 0 }
  (choose_packages(offers, short), loose)
}

// The lines that the week uses, with nothing to buy. "To taste" goes with any measured amount.
pub fn already_at_home(lines: [Line]) -> List<Line> {
  lines.filter(line => {
    is_measured =
      line.is_to_taste and lines.any(it => it.key.item == line.key.item and it.needed > 0)
    line.to_buy() == 0 and (line.needed > 0 or (line.is_to_taste and not is_measured))
  })
}

pub fn add_up(entries: [Entry], key: LineKey) -> Int {
  claim result == total(entries, key)

  entries.sum(entry => if entry.key == key { entry.grains } else { 0 })
}

// A package can only cover a line whose measure it converts to.
pub spec fn is_sold(offer: Offer, product: Product, key: LineKey) -> Bool {
  size = product.convert(offer.package.size, rounding: :up)
  product.packages.has(offer.package)
    and size.unit.measure == key.measure
    and size.grains == offer.grains
}

// A package that's only a trace of the product's unit is never offered.
pub spec fn fits(size: Amount, key: LineKey) -> Bool {
  size.unit.measure == key.measure and not is_trace(size.grains, size.unit)
}

pub fn offers_for(product: Product, key: LineKey) -> List<Offer> {
  claim every offer in result { is_sold(offer, product, key) }
  claim every package in product.packages {
    size = product.convert(package.size, rounding: :up)
    if fits(size, key) {
      any offer in result { offer.package == package }
    }
  }

  var offers = List<Offer>()
  for package in product.packages {
    size = product.convert(package.size, rounding: :up)
    if size.unit.measure == key.measure and not is_trace(size.grains, size.unit) {
      offers.push(Offer { package, grains: size.grains })
    }
  }

  offers
}

spec fn largest_step(measure: Measure) -> Int {
  match measure {
    :weight => Unit.lb.grains / 4
    :volume => Unit.cup.grains / 4
    else => one
  }
}

// Rounds up to something that can be asked for, such as a whole leek or a quarter of a pound.
fn round_up(short: Int, like: Unit) -> Int {
  claim short <= result < short + largest_step(like.measure)

  unit = handy_unit(short, like)
  step = match unit {
    // 42 oz is just 2⅝ lb, which is three 14 oz cans. Rounding it up would ask for a fourth.
    :lb if short % (unit.grains / 8) == 0 => unit.grains / 8
    :tsp | :tbsp | :cup | :lb => unit.grains / 4
    :kg | :liter => unit.grains / 100
    else => unit.grains
  }

  short.ceil_div(step) * step
}
