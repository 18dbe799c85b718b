// The saved kitchen, what follows from it, and the one way to change it.
import json
import storage
import extra/undo
import widgets/toasts
import ./old_saves { brought_up_to_date }
import ./rules/catalog { Catalog }
import ./rules/kitchen { Kitchen }
import ./rules/lines { all_lines }
import ./rules/shopping { by_aisle, totals_of }
import ./sample/sample { sample_kitchen }

// Undo can't go back past another tab's change, since it would erase it.
live saved = storage.slot(
  "groceries-kitchen",
  sample_kitchen(),
  from_text: read_kitchen,
  on.outside_change: forget_history(),
)

fn read_kitchen(text: Str) -> Kitchen? { brought_up_to_date(try json.try_decode<Kitchen>(text)) }

var history = undo.History<Kitchen>.new(max_steps: 50)

pub live kitchen = @saved.value
pub live catalog = Catalog(@kitchen.products)
pub live lines = all_lines(@kitchen, @catalog)
pub live sections = by_aisle(@kitchen, @lines)
pub live totals = totals_of(@sections)
pub live can_undo = @history.can_undo()
pub live is_unreadable = @saved.is_unreadable

// Saves a change as one step of Undo. If it changes anything, its notice is shown. With
// `always_counts`, it's a step and has its notice even if it changes nothing.
pub fn change<E>(
  make_change: pure fn(edit Kitchen) fails E,
  notice: Str = "",
  always_counts: Bool = false,
) fails E {
  before = @saved.change(it => {
    unchanged = copy it
    make_change(edit it)
    unchanged
  })

  if before == @kitchen and not always_counts { return }
  offer_undo.stop()
  @history.record(before)
  if not notice.is_empty() { offer_undo(notice) }
}

// A notice goes at the next change, so that its button can't undo something else.
action offer_undo(message: Text) {
  restart if running

  if await toasts.show_with_button(message, "Undo") { step_back() }
}

pub fn undo_last_change() {
  offer_undo.stop()
  step_back()
}

fn step_back() {
  var restored = copy @kitchen
  if @history.undo(edit restored) { @saved.set(restored) }
}

fn forget_history() {
  offer_undo.stop()
  @history.clear()
}
