import widgets/dialog
import ../rules/catalog { LineKey }
import ../rules/keeping { Fate, Spoiling, fate_of, what_wont_keep }
import ../rules/kitchen { Dinner }
import ../rules/line_text { amount_on }
import ../rules/lines { lines_postponing }
import ../rules/names { name_key }
import ../rules/needs { dinner_entries }
import ../rules/new_week { finish_week }
import ../state

pub view NextWeekButton() {
  var is_finishing = false
  live is_bare = state.kitchen.dinners.is_empty() and state.kitchen.pantry.is_empty()

  <button disabled={@is_bare and state.totals.items == 0} on.click={@is_finishing = true}>
    "Start next week"
  </button>
  if @is_finishing { <NextWeekDialog on.close={@is_finishing = false}/> }
}

view NextWeekDialog(on.close) {
  var bought_unticked = false
  var fates = Map<LineKey, Fate>()
  var postponed = Set<Int>()
  live dinners = state.kitchen.dinners_in_order()
  live postponed_count = @dinners.count(dinner => @postponed.has(dinner.id))
  live lines = if @postponed_count == 0 {
    state.lines
  } else {
    lines_postponing(state.kitchen, state.catalog, @postponed)
  }

  live unticked = state.totals.items - state.totals.ticked
  live spoiling = what_wont_keep(@lines, @bought_unticked).sorted_by(it => name_key(it.line.name))
  live thrown_out = @spoiling.count(item => fate_of(@fates, item.key) == :throw_out)

  // A week of just frozen food changes nothing, but Undo still mustn't reach past it.
  fn finish(bought_all: Bool, chosen: Map<LineKey, Fate>, marked: Set<Int>) {
    state.change(
      it => finish_week(edit it, bought_all, chosen, marked),
      notice: "The leftovers are in the pantry.",
      always_counts: true,
    )
    on.close()
  }

  <dialog.Dialog aria-label="Start next week?" on.close={on.close()}>
    <form on.submit={finish(@bought_unticked, @fates, @postponed)}>
      <h2>"Start next week?"</h2>
      <p>
        if not @dinners.is_empty() {
          "This clears the dinners that you cooked, and keeps any that you didn't. "
        }
        "What's left of the pantry and of everything that you ticked becomes next week's pantry, a week older."
      </p>
      if @unticked > 0 {
        <label>
          <input type="checkbox" checked={edit @bought_unticked}/>
          "I also bought the {@unticked.with_noun("unticked item", "unticked items")}"
        </label>
      }
      if not @dinners.is_empty() {
        <div>
          <h3>"This week's dinners"</h3>
          <ul class="bare-list">
            for dinner in @dinners {
              <DinnerMark
                dinner={dinner}
                is_postponed={@postponed.has(dinner.id)}
                spoiling={@spoiling}
                on.mark={
                  if value { @postponed.add(dinner.id) } else { @postponed.swap_remove(dinner.id) }
                }
              />
            }
          </ul>
        </div>
      }
      if not @spoiling.is_empty() {
        <div>
          <h3>"{@spoiling.size.with_noun("thing", "things")} won't keep"</h3>
          <ul class="bare-list">
            for item in @spoiling {
              <Question
                item={item}
                chosen={fate_of(@fates, item.key)}
                on.choose={@fates[item.key] = value}
              />
            }
          </ul>
        </div>
      }
      <footer>
        // The dinners can push the questions off a phone's screen.
        if @thrown_out > 0 and not @dinners.is_empty() {
          <p class="warning">"{@thrown_out.with_noun("thing", "things")} will be thrown out."</p>
        }
        <button type="button" on.click={on.close()}>"Not yet"</button>
        <button class="primary">
          if @postponed_count == 0 {
            "Clear the week"
          } else {
            "Keep {@postponed_count.with_noun("dinner", "dinners")}"
          }
        </button>
      </footer>
    </form>
  </dialog.Dialog>
}

view DinnerMark(dinner: Dinner, is_postponed: Bool, spoiling: [Spoiling], on.mark: Bool) {
  live title = state.kitchen.recipe_for(dinner).title
  live when = "{dinner.day.title}, for {dinner.eaters}"

  <li class="mark">
    <label>
      <span class="grow"><span class="name">{@title}</span><small>{@when}</small></span>
      <input
        type="checkbox"
        aria-label="Didn't cook {@title} on {@when}"
        checked={is_postponed}
        on.change={on.mark(checked)}
      />
      "Didn't cook"
    </label>
    if is_postponed {
      entries = dinner_entries(state.kitchen, state.catalog, dinner)
      names = spoiling.filter(item => entries.any(it => it.key == item.key)).map(it => it.line.name)
      if not names.is_empty() {
        <p class="warning" role="status">"Won't keep: {names.join(", ")}. Choose below."</p>
      }
    }
  </li>
}

view Question(item: Spoiling, chosen: Fate, on.choose: Fate) {
  live amount = amount_on(item.line, item.grains)

  <li class="spoiling">
    <div class="food">
      <span aria-hidden="true">{item.line.picture}</span>
      <span class="name grow">{item.line.name}</span>
      <span class="amount">{@amount}</span>
    </div>
    <div class="segmented" role="group" aria-label="{item.line.name}, {@amount}">
      for fate in Fate.all {
        <button
          type="button"
          aria-label="{fate.title}: {item.line.name}, {@amount}"
          aria-pressed={fate == chosen}
          on.click={on.choose(fate)}
        >
          {fate.title}
        </button>
      }
    </div>
  </li>
}
