// The list as it's walked through the store.
import ./kitchen { Extra, Kitchen }
import ./catalog { Catalog }
import ./ingredient { read_ingredient }
import ./packing { bill, choose_packages, contents, cost_of }
import ./lines { Line, is_all_in_cart, offers_for }
import ./names { name_key }
import ./product { Aisle, Cents }

pub data Section { key aisle: Aisle, lines: List<Line>, extras: List<(Int, Extra)> }

pub spec fn lines_under(sections: [Section]) -> [Line] { sections.flat_map(it => it.lines) }

pub spec fn extras_under(sections: [Section]) -> [(Int, Extra)] {
  sections.flat_map(it => it.extras)
}

// A line that's no longer needed stays while it's in the cart, so that it can be put back.
pub fn is_listed(line: Line) -> Bool {
  claim result == (contents(line.picks) + line.loose > 0 or line.in_cart > 0)

  not line.picks.is_empty() or line.loose > 0 or line.in_cart > 0
}

pub fn by_aisle(kitchen: Kitchen, lines: [Line]) -> List<Section> {
  // Each listed line and each hand-added item is there exactly once, and nothing else is.
  claim is_permutation(lines_under(result), lines.filter(is_listed))
  claim is_permutation(extras_under(result), hand_added(kitchen))

  // Everything is under its own aisle's heading, and no heading stands over nothing.
  claim every section in result {
    section.lines.all(line => line.aisle == section.aisle)
      and section.extras.all(((_, extra)) => extra.aisle == section.aisle)
      and section.lines.size + section.extras.size > 0
  }

  aisles = kitchen.aisles()
  all_extras = hand_added(kitchen)
  var sections = List<Section>()
  for at, aisle in aisles {
    invariant every line: Line {
      lines_under(sections).count_of(line)
        == if is_listed(line) and aisles[..at].has(line.aisle) { lines.count_of(line) } else { 0 }
    }

    invariant every item: (Int, Extra) {
      extras_under(sections).count_of(item)
        == if aisles[..at].has(item.1.aisle) { all_extras.count_of(item) } else { 0 }
    }

    here = lines_in(aisle, lines)
    extras = all_extras.filter(((_, extra)) => extra.aisle == aisle)
    if not here.is_empty() or not extras.is_empty() {
      sections.push(Section { aisle, lines: here, extras })
    }
  }

  sections
}

fn hand_added(kitchen: Kitchen) -> List<(Int, Extra)> {
  claim result.map(item => item.0) == kitchen.extras.keys()
  claim result.map(item => item.1) == kitchen.extras.values()

  kitchen.extras.map((id, extra) => (id, extra))
}

fn lines_in(aisle: Aisle, lines: [Line]) -> List<Line> {
  claim is_permutation(result, lines.filter(line => line.aisle == aisle and is_listed(line)))

  lines
    .filter(line => line.aisle == aisle and is_listed(line))
    .sorted_by(line => name_key(line.name))
}

pub data Totals {
  items: Int = 0,
  ticked: Int = 0,
  unpriced: Int = 0,
  cents: Int = 0,
  ticked_cents: Int = 0,
}

spec fn is_tally_of(totals: Totals, lines: [Line], extras: [(Int, Extra)]) -> Bool {
  totals.items == lines.size + extras.size
    and totals.ticked == lines.count(is_all_in_cart) + extras.count(((_, extra)) => extra.is_ticked)
    and totals.unpriced
      == lines.count(line => line.loose > 0) + extras.count(((_, extra)) => extra.cents is none)
    and totals.cents
      == lines.sum(line => bill(line.picks)) + extras.sum(((_, extra)) => extra.cents else 0)
    and totals.ticked_cents
      == lines.sum(line => if is_all_in_cart(line) { bill(line.picks) } else { 0 })
        + extras.sum(((_, extra)) => if extra.is_ticked { extra.cents else 0 } else { 0 })
}

// These follow the page from its lines, through the aisles, to the figures that it shows.
pub proof fn totals_count_everything_once(kitchen: Kitchen, lines: [Line]) {
  spec totals = totals_of(by_aisle(kitchen, lines))
  claim is_tally_of(totals, lines.filter(is_listed), hand_added(kitchen))

  // When the page says "That's everything!", the pantry and the cart cover every dinner.
  claim if totals.ticked == totals.items {
    every line in lines {
      line.is_staple or line.at_home + line.in_cart >= line.needed + line.reserved
    }
  }

  spec listed = lines.filter(is_listed)
  prove is_tally_of(totals, listed, hand_added(kitchen))
  if totals.ticked == totals.items {
    prove listed.count(is_all_in_cart) == listed.size
    prove every line in listed { is_all_in_cart(line) }
    prove every line in lines { not is_listed(line) or is_all_in_cart(line) }
  }
}

pub fn totals_of(sections: [Section]) -> Totals {
  claim is_tally_of(result, lines_under(sections), extras_under(sections))

  var totals = Totals {}
  for at, section in sections {
    invariant is_tally_of(totals, lines_under(sections[..at]), extras_under(sections[..at]))

    spec lines_before = lines_under(sections[..at])
    spec extras_before = extras_under(sections[..at])
    for row, line in section.lines {
      invariant is_tally_of(totals, lines_before + section.lines[..row], extras_before)

      totals.add(line.price(), line.is_ticked())
    }

    for row, (_, extra) in section.extras {
      invariant is_tally_of(
        totals,
        lines_before + section.lines,
        extras_before + section.extras[..row],
      )

      totals.add(extra.cents, extra.is_ticked)
    }
  }

  totals
}

fn Totals.add(edit self, price: Int?, is_ticked: Bool) {
  @items += 1
  if is_ticked { @ticked += 1 }
  cents = price else {
    @unpriced += 1
    return
  }

  @cents += cents
  if is_ticked { @ticked_cents += cents }
}

// Makes a hand-added item. If the store lists it, it gets that aisle and the price of the cheapest
// packages that cover it.
pub fn guess_extra(text: Str, catalog: Catalog) -> Extra {
  wanted = read_ingredient(text, catalog) catch _ { return Extra { text, aisle: :other } }
  product = catalog.product(wanted.name)
  measured = catalog.measure(wanted.name, wanted.amount)
  picks = choose_packages(offers_for(product, measured.key), measured.amount.grains)
  Extra {
    text,
    aisle: product.aisle,
    cents: if picks.is_empty() { none } else { Cents.of(cost_of(picks)) },
  }
}
