import icons { Icon }
import widgets/toasts
import ../rules/line_text { list_as_text }
import ../rules/lines { already_at_home }
import ../rules/money { dollars, price_hint, read_price }
import ../rules/product { Aisle }
import ../rules/shopping { guess_extra }
import ../state
import ./list_rows { ExtraRow, LineRow }

action copy_list() {
  skip if running

  is_copied = await Clipboard.write(list_as_text(state.sections))
  toasts.show(
    if is_copied { "Copied what's left to get." } else { "This browser wouldn't copy it." }
  )
}

pub view ListScreen() {
  <header>
    <hgroup>
      <h1>"Grocery list"</h1>
      <p>
        "For {state.kitchen.dinners.size.with_noun("dinner", "dinners")}, less what's in the pantry."
      </p>
    </hgroup>
    <div class="row screen-only">
      <button class="narrow-only" on.click={Window.focus("extra")}>
        <Icon name={icons.plus}/>"Add item"
      </button>
      <button
        class="ghost"
        disabled={state.totals.ticked == state.totals.items}
        on.click={copy_list()}
      >
        <Icon name={icons.clipboard_copy}/>"Copy"
      </button>
      <button class="ghost" on.click={Window.print()}><Icon name={icons.printer}/>"Print"</button>
    </div>
  </header>
  <div class="with-aside">
    <div class="stack aisles" tabindex="-1">
      <Progress/>
      if state.sections.is_empty() {
        <p class="empty">"Nothing to buy. Plan a dinner, or add something by hand."</p>
      }
      for section in state.sections {
        <div class="aisle">
          <h2>{section.aisle.title}</h2>
          <ul class="paper bare-list">
            for line in section.lines key line.key { <LineRow line={line}/> }
            for (id, extra) in section.extras key id { <ExtraRow id={id} extra={extra}/> }
          </ul>
        </div>
      }
    </div>
    <div class="stack aside screen-only"><ExtraForm/><AlreadyAtHome/></div>
  </div>
}

view Progress() {
  live totals = state.totals

  <div class="paper progress">
    <div class="figures">
      <strong class="count">
        if @totals.items > 0 and @totals.ticked == @totals.items {
          "That's everything!"
        } else {
          "{@totals.ticked} of {@totals.items} in the cart"
        }
      </strong>
      <span>
        <span class="spent">{dollars(@totals.ticked_cents)}</span>
        " of "
        <strong class="total">{dollars(@totals.cents)}</strong>
      </span>
    </div>
    <progress
      aria-label="Items in the cart"
      max={max(@totals.items, 1)}
      value={@totals.ticked}
    ></progress>
    if @totals.unpriced > 0 {
      <small>"The total leaves out {@totals.unpriced} with no price."</small>
    }
  </div>
}

view ExtraForm() {
  var text = ""
  var price = ""
  var aisle: Aisle? = none
  var is_price_wrong = false

  fn add() {
    cents = read_price(@price)
    @is_price_wrong = cents is none and not @price.is_blank()
    if @is_price_wrong { return }

    var extra = guess_extra(@text.trim(), state.catalog)
    if cents is not none { extra.cents = cents }
    if @aisle is some(chosen) { extra.aisle = chosen }
    state.change(it => it.add_extra(extra), notice: "Added {extra.text} to {extra.aisle.title}.")
    @text = ""
    @price = ""
    @aisle = none
    Window.focus("extra")
  }

  <form class="paper panel" on.submit={add()}>
    <h2>"Anything else?"</h2>
    <label>
      "Item"<input id="extra" placeholder="paper towels" autocomplete="off" value={edit @text}/>
    </label>
    <div class="pair">
      <label>"Price"<input inputmode="decimal" placeholder="Optional" value={edit @price}/></label>
      <label>
        "Aisle"
        <select value={edit @aisle}>
          <option value="">"Best guess"</option>
          for it in state.kitchen.aisles() { <option value={it.name}>{it.title}</option> }
        </select>
      </label>
    </div>
    if @is_price_wrong { <p class="danger" role="alert">{price_hint}</p> }
    <button class="primary" disabled={@text.is_blank()}>"Add to the list"</button>
  </form>
}

view AlreadyAtHome() {
  live covered = already_at_home(state.lines)

  if not @covered.is_empty() {
    <div class="paper panel stack">
      <h2>"Already at home"</h2>
      <p class="muted">"The week counts on these, so they're not on the list."</p>
      <ul class="bare-list at-home">
        for line in @covered key line.key { <li class="badge">{line.name}</li> }
      </ul>
    </div>
  }
}
