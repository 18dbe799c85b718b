import widgets/dialog
import ../rules/pantry { finish_week }
import ../state

pub view NextWeekButton() {
  var is_finishing = false

  <button
    disabled={state.kitchen.dinners.is_empty() and state.totals.items == 0}
    on.click={@is_finishing = true}
  >
    "Start next week"
  </button>
  if @is_finishing { <NextWeekDialog on.close={@is_finishing = false}/> }
}

view NextWeekDialog(on.close) {
  var bought_unticked = false
  live unticked = state.totals.items - state.totals.ticked

  fn finish(bought_all: Bool) {
    state.change(it => finish_week(edit it, bought_all), notice: "The leftovers are in the pantry.")
    on.close()
  }

  <dialog.Dialog aria-label="Start next week?" on.close={on.close()}>
    <form on.submit={finish(@bought_unticked)}>
      <h2>"Start next week?"</h2>
      <p>
        "This takes the dinners as cooked, and clears them. What's left of the pantry and of everything that you ticked becomes next week's pantry."
      </p>
      if @unticked > 0 {
        <label>
          <input type="checkbox" checked={edit @bought_unticked}/>
          "I also bought the {@unticked.with_noun("unticked item", "unticked items")}"
        </label>
      }
      <footer>
        <button type="button" on.click={on.close()}>"Not yet"</button>
        <button class="primary">"Clear the week"</button>
      </footer>
    </form>
  </dialog.Dialog>
}
