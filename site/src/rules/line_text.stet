// Puts the list's lines into words.
import ./amount_text { own_unit_text, kitchen_text }
import ./lines { Line }
import ./money { dollars }
import ./needs { Reason }
import ./shopping { Section }
import ./packing { Pick }
import ./product { Package }
import ./units { Amount, Grains }

// Gives "8 oz block", "pack of 10" or "1 head".
pub fn package_text(package: Package) -> Text {
  size = own_unit_text(package.size)
  if package.label.is_empty() { return size }
  if package.size.unit.measure is :volume | :weight {
    "{size} {package.label}"
  } else {
    "{package.label} of {size}"
  }
}

fn pick_text(pick: Pick) -> Text {
  package = pick.offer.package
  if package.label.is_empty() and Grains.of(pick.count * package.size.grains) is some(grains) {
    together = own_unit_text(Amount { grains, unit: package.size.unit })
    return if package.size.unit == :whole { "{together} loose" } else { together }
  }

  "{pick.count} × {package_text(package)}"
}

// Says what to take off the shelf, with the largest packages first.
pub fn purchase_text(line: Line) -> Text {
  if line.loose > 0 { return kitchen_text(line.loose, line.unit) }
  if line.picks.is_empty() { return "no longer needed" }
  line.picks.sorted_by(pick => -pick.offer.grains).map(pick_text).join(" + ")
}

pub fn price_text(cents: Int?) -> Text { cents.map(dollars) else "no price" }

pub fn reason_text(reason: Reason) -> Text {
  "{kitchen_text(reason.grains, reason.unit)} for {reason.title} ({reason.day.short})"
}

pub fn balance_text(line: Line) -> Text {
  "Need {need_text(line)}, have {amount_on(line, line.at_home)}, {amount_on(line, line.left_over())} left over"
}

pub fn need_text(line: Line) -> Text {
  if line.needed == 0 and line.is_to_taste { "a little" } else { amount_on(line, line.needed) }
}

pub fn amount_on(line: Line, grains: Int) -> Text {
  if grains == 0 { "none" } else { kitchen_text(grains, line.unit) }
}

fn row_text(line: Line) -> Text {
  row = "- {line.name}: {purchase_text(line)}"
  if line.in_cart > 0 { "{row} (already got {amount_on(line, line.in_cart)})" } else { row }
}

// Writes what's still to be picked up, for sending to whoever is at the store.
pub fn list_as_text(sections: [Section]) -> Text {
  var paragraphs = List<Text>()
  for section in sections {
    var rows = List<Text>()
    for line in section.lines {
      if not line.is_ticked() { rows.push(row_text(line)) }
    }

    for (_, extra) in section.extras {
      if not extra.is_ticked { rows.push("- {extra.text}") }
    }

    if not rows.is_empty() { paragraphs.push("{section.aisle.title}\n{rows.join("\n")}") }
  }

  paragraphs.join("\n\n")
}
