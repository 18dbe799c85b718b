// Puts the list's lines into words.
import ./amount_text { exact_text, kitchen_text }
import ./lines { Line }
import ./money { dollars }
import ./packing { Pick }
import ./product { Package }
import ./units { Amount, Grains }

// Gives "8 oz block", "pack of 10" or "1 head".
pub fn package_text(package: Package) -> Text {
  size = exact_text(package.size)
  if package.label.is_empty() { return size }
  if package.size.unit.measure is :volume | :weight {
    "{size} {package.label}"
  } else {
    "{package.label} of {size}"
  }
}

fn pick_text(pick: Pick) -> Text {
  package = pick.offer.package
  if package.label.is_empty() and Grains.of(pick.count * package.size.grains) is some(grains) {
    together = exact_text(Amount { grains, unit: package.size.unit })
    return if package.size.unit == :whole { "{together} loose" } else { together }
  }

  "{pick.count} × {package_text(package)}"
}

// Says what to take off the shelf, with the largest packages first.
pub fn purchase_text(line: Line) -> Text {
  if line.loose > 0 { return kitchen_text(line.loose, line.unit) }
  if line.picks.is_empty() { return "no longer needed" }
  line.picks.sorted_by(pick => -pick.offer.grains).map(pick_text).join(" + ")
}

pub fn price_text(cents: Int?) -> Text { cents.map(dollars) else "no price" }
