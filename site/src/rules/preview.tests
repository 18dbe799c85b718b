import sim { one_of }
import ../sample/sample { sample_kitchen }

const first_visit = sample_kitchen()

fn readings(lines: [Str]) -> List<Reading> {
  preview(RecipeDraft { ingredients: lines.join("\n") }, first_visit, Catalog(first_visit.products))
}

fn is_flagged(reading: Reading) -> Bool { reading.warnings.has("Check the amount") }

// Each # stands for a number.
const starts = ["", "# ", "# oz ", "# cans ", "Step #: # lb ", "About # ", "• half a "]
const names = ["", "cheddar", "eggs", "salt", "ale"]

const pieces = [
  " #", " # oz", " # lb", "#g", "/#oz", " (# oz)", " [# lb each]", " (#)", " (sharp, # oz", ")",
  "-#", " or #", " and #/2", " x # oz", " # dozen", " #-inch", " # boxes", " # yolks", " 2%",
  ", plus # oz", " + #", " (plus # lb)", " plus more for #", ", # oz", ": # oz", ":", " cheddar",
]

// This knows nothing of how lines are read. A number is unused if the amount doesn't depend on it.
test "any number in figures either changes the amount, or gets a warning" (seed: u8) {
  for _ in 0..10 {
    var pattern: Text = one_of(starts)
    for _ in 0..Sim.below(2) { pattern.add("{one_of(pieces)} ") }
    pattern.add(one_of(names))
    for _ in 0..Sim.below(4) { pattern.add(one_of(pieces)) }

    small = "{seed % 3 + 1}"
    amounts = readings([pattern.replace("#", small)]).map(it => "{it.text.cut_text(" · ").0}")
    lines = pattern.bytes.find_all_bytes("#")
      .map(at => "{pattern[..at]}701{pattern[at + 1..]}".replace("#", small))
    expect lines.filter(line => not is_noticed(line, amounts)) == []
  }
}

// Whether a line is flagged, refused, or read as another amount than it was before.
fn is_noticed(line: Str, amounts_before: [Text]) -> Bool {
  readings([line]).any(reading => {
    (amount, some(_)) = reading.text.cut_text(" · ") else return not reading.warnings.is_empty()
    is_flagged(reading) or not amounts_before.has(amount)
  })
}
