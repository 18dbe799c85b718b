import icons { Icon }
import text_search
import widgets/combobox
import widgets/toasts
import ../rules/ages { first_week, frozen }
import ../rules/amount_reading { explain, read_supply }
import ../rules/keeping { frozen_at_home, to_use_this_week }
import ../rules/line_text { amount_on, need_text }
import ../rules/kitchen { Stock }
import ../rules/lines { Line }
import ../rules/names { name_key }
import ../rules/pantry { read_correction }
import ../rules/peppers { name_pepper_by_amount }
import ../rules/catalog { Catalog }
import ../rules/stocks { replace_stock }
import ../rules/traces { is_trace }
import ../state

pub view PantryScreen() {
  live stocked = state.lines.filter(line => line.at_home > 0).sorted_by(line => name_key(line.name))

  <header>
    <hgroup>
      <h1>"Pantry"</h1><p>"What's at home before this week's shopping. It comes off the list."</p>
    </hgroup>
  </header>
  <div class="with-aside">
    <div class="stack" tabindex="-1">
      <StockForm/>
      if @stocked.is_empty() {
        <p class="empty">
          "The pantry is empty. Add what you already have, and you won't buy it twice."
        </p>
      } else {
        <ul class="paper bare-list">
          for line in @stocked key line.key { <StockRow line={line}/> }
        </ul>
      }
    </div>
    <Staples/>
  </div>
}

fn names_like(typed: Str) -> List<Text> {
  known = Set.of(state.lines.map(line => line.name) + state.kitchen.products.map(it => it.name))
  var found = List<Text>()
  for name in known {
    if found.size < 8 and text_search.contains(name, typed.trim()) { found.push(name) }
  }

  found
}

view StockForm() {
  var name = ""
  var amount = ""
  var is_frozen = false
  var problem = ""

  fn add() {
    how_much = read_supply(@amount, state.catalog.product(@name)) catch error {
      @problem = explain(error)
      return
    }

    age = if @is_frozen { frozen } else { first_week }
    stock = Stock { name: name_pepper_by_amount(@name.trim(), how_much), amount: how_much, age }
    state.change(it => it.pantry.push(stock), notice: "Added {@amount.trim()} {stock.name}.")
    @name = ""
    @amount = ""
    @is_frozen = false
    @problem = ""
    Window.focus("stock-name")
  }

  <form class="paper stock-form" on.submit={add()}>
    <combobox.Combobox
      id="stock-name"
      aria-label="Ingredient"
      placeholder="Ingredient, such as rice"
      text={@name}
      options={names_like(@name)}
      no_options=""
      on.input={@name = value}
      on.pick={
        @name = value
        Window.focus("stock-amount")
      }
    >
      view row(option) { {option} }
    </combobox.Combobox>
    <input
      id="stock-amount"
      aria-label="Amount"
      placeholder="Amount, such as 2 cups"
      autocomplete="off"
      value={edit @amount}
    />
    <label><input type="checkbox" checked={edit @is_frozen}/>"Frozen"</label>
    <button class="primary" disabled={@name.is_blank()}>"Add"</button>
    if not @problem.is_empty() { <p class="danger" role="alert">{@problem}</p> }
  </form>
}

fn set_stock(line: Line, stocks: [Stock], notice: Str = "") {
  state.change(
    it => replace_stock(edit it.pantry, Catalog(it.products), line.key, stocks),
    notice: notice,
  )
}

view StockRow(line: Line) {
  fn correct(typed: Str) {
    stocks = read_correction(line, state.catalog, typed) catch error {
      toasts.show(explain(error), kind: :error)
      return
    }

    set_stock(line, stocks)
  }

  fn remove() { set_stock(line, [], notice: "Removed {line.name}.") }

  <li class="stock">
    <span class="picture" aria-hidden="true">{line.picture}</span>
    <div class="grow"><span class="name">{line.name}</span><small>{usage_text(line)}</small></div>
    <input
      aria-label="Amount of {line.name}"
      value={amount_on(line, line.at_home)}
      on.change={correct(value)}
    />
    <button class="ghost icon" aria-label="Remove {line.name}" on.click={remove()}>
      <Icon name={icons.x}/>
    </button>
    <div class="notes"><AgeNotes line={line}/></div>
  </li>
}

view AgeNotes(line: Line) {
  (to_use, in_freezer) = (to_use_this_week(line), frozen_at_home(line))

  // Rounding can leave a trace of an older part, which isn't worth a mention.
  if to_use == line.at_home or not is_trace(to_use, line.unit) {
    <span class="badge warning">"{amount_on(line, to_use)} to be used this week"</span>
  }
  if in_freezer > 0 {
    <span class="badge frozen">"{amount_on(line, in_freezer)} frozen"</span>
  }
}

fn usage_text(line: Line) -> Text {
  if line.is_used() { return "This week needs {need_text(line)}" }
  others = state.lines.filter(it => it.key.item == line.key.item and it.is_used())
  if others.first_where(it => it.needed > 0) is some(other) {
    return "Can't convert this to the {need_text(other)} needed"
  }

  if others.is_empty() { "No dinner needs it" } else { "This week needs a little" }
}

fn as_option(name: Str) -> combobox.Option { combobox.Option { value: name, label: name } }

// Enter picks a MultiSelect's first option, so that has to be what was typed. The space in its
// value keeps it from being left out when it's a staple already.
fn staple_options(search: Str) -> List<combobox.Option> {
  typed = search.trim()
  others = names_like(typed).filter(name => name != typed)
  if typed.is_empty() or others.is_empty() { return [] }
  [combobox.Option { value: " {typed}", label: typed }] + others.map(name => as_option(name))
}

fn set_staples(chosen: [combobox.Option]) {
  var names = List<Text>()
  for option in chosen {
    if not names.has(option.label) { names.push(option.label) }
  }

  state.change(it => it.staples = names)
}

view Staples() {
  var search = ""

  <div class="paper stack staples">
    <h2>"Always on hand"</h2>
    <p class="muted">"These count as never running out, so no recipe puts them on the list."</p>
    <combobox.MultiSelect
      aria-label="Staples"
      allows_custom={true}
      no_options=""
      chosen={state.kitchen.staples.map(name => as_option(name))}
      options={staple_options(@search)}
      on.search={@search = value}
      on.change={set_staples(value)}
    />
  </div>
}
