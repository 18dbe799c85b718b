// Says how each line of a recipe is read, and what its cook should look at.
import ./amount_reading { explain }
import ./amount_text { own_unit_text }
import ./catalog { Catalog }
import ./ingredient { Ingredient, LineReading, read_ingredient, read_line }
import ./kitchen { Kitchen }
import ./lines { offers_for, staple_items }
import ./recipe_draft { RecipeDraft, is_heading }
import ./wording { has_figures, split_brackets }

const check_the_amount = "Check the amount"

pub data Reading { text: Text, warnings: List<Text> }

pub fn preview(draft: RecipeDraft, kitchen: Kitchen, catalog: Catalog) -> List<Reading> {
  staples = staple_items(kitchen, catalog)
  draft.lines().filter_map(line => reading_of(line, staples, catalog))
}

fn reading_of(line: Str, staples: [Text], catalog: Catalog) -> Reading? {
  // A heading isn't saved, so any number in it goes unused.
  if is_heading(line) {
    return if has_figures(line) {
      Reading { text: line, warnings: [check_the_amount] }
    } else {
      none
    }
  }

  LineReading { ingredient, has_unused_number } = read_line(line, catalog) catch error {
    return Reading { text: line, warnings: [explain(error)] }
  }

  measured = catalog.measure(ingredient.name, ingredient.amount)
  var warnings = List<Text>()
  if has_unused_number { warnings.push(check_the_amount) }
  for name in products_in_remarks(ingredient, catalog) {
    item = catalog.item(name)
    if item != measured.key.item and not staples.has(item) {
      warnings.push("Put {name} on its own line")
    }
  }

  if not staples.has(measured.key.item) {
    match catalog.find(ingredient.name) {
      none => warnings.push("Not in your store yet")
      some(product) if offers_for(product, measured.key).is_empty() =>
        warnings.push("No package in this unit")
      else => {}
    }
  }

  Reading { text: "{own_unit_text(ingredient.amount)} · {measured.name}", warnings }
}

// Returns the store's products that a line lists after a comma, as in "cheddar, salsa and a lime".
fn products_in_remarks(ingredient: Ingredient, catalog: Catalog) -> List<Text> {
  (plain, _) = split_brackets(ingredient.written.lower_ascii())

  // A name may have a comma of its own, as "cooked, diced bacon" does.
  last = ingredient.name.lower_ascii().words().list().last() else return []

  // A line's singular may have been saved as a plural, such as the store's name for a can.
  end_of_name = if plain.contains(last) { last } else { last.trim_suffix("s").trim_suffix("e") }
  remarks = plain.cut_text(end_of_name).1?.cut(',').1 else return []
  remarks.replace(" and ", ",").replace(" plus ", ",").split(',').list().filter_map(remark => {
    named = read_ingredient(remark, catalog) catch _ { return none }
    catalog.find(named.name)?.name
  })
}
