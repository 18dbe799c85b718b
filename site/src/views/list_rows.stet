import icons { Icon }
import ../rules/cart { tick }
import ../rules/kitchen { Extra }
import ../rules/line_text { amount_on, balance_text, price_text, purchase_text, reason_text }
import ../rules/lines { Line }
import ../state
import ./product_editor { edit_product }

pub view LineRow(line: Line) {
  var is_open = false

  <li class="item" class.ticked={line.is_ticked()}>
    <label>
      <input
        type="checkbox"
        aria-label="{line.name}, {purchase_text(line)}"
        checked={line.is_ticked()}
        on.change={state.change(it => tick(edit it, line, checked))}
      />
      <span class="picture" aria-hidden="true">{line.picture}</span>
      <span class="grow">
        <span class="name">{line.name}</span>
        <span class="purchase">{purchase_text(line)}</span>
        if line.in_cart > 0 and line.in_cart != line.to_buy() {
          <span class="badge warning">"{amount_on(line, line.in_cart)} in the cart"</span>
        }
        if is_unconvertible(line) { <span class="badge warning">"Can't convert this unit"</span> }
      </span>
      <span class="price">{price_text(line.price())}</span>
    </label>
    <button
      class="ghost icon screen-only"
      aria-label="Why {line.name}, {purchase_text(line)}?"
      aria-expanded={@is_open}
      on.click={@is_open = not @is_open}
    >
      <Icon name={icons.chevron_down}/>
    </button>
    if @is_open {
      <div class="why">
        for at, reason in line.reasons key at { <p>{reason_text(reason)}</p> }
        <p><strong>{balance_text(line)}</strong></p>
        <button class="link screen-only" on.click={edit_product(line.name)}>
          "Edit packages and units"
        </button>
      </div>
    }
  </li>
}

// Whether the same ingredient is sold, stocked or needed in a measure that this line can't join.
// Any unit will do for "a little".
fn is_unconvertible(line: Line) -> Bool {
  if line.loose == 0 or line.unit == :to_taste { return false }
  is_sold = not state.catalog.product(line.name).packages.is_empty()
  is_sold or state.lines.count(it => it.key.item == line.key.item and it.unit != :to_taste) > 1
}

pub view ExtraRow(id: Int, extra: Extra) {
  <li class="item" class.ticked={extra.is_ticked}>
    <label>
      <input
        type="checkbox"
        aria-label={extra.text}
        checked={extra.is_ticked}
        on.change={state.change(it => it.tick_extra(id, checked))}
      />
      <span class="picture" aria-hidden="true">"✏️"</span>
      <span class="grow">
        <span class="name">{extra.text}</span><span class="purchase">"added by hand"</span>
      </span>
      <span class="price">{price_text(extra.cents)}</span>
    </label>
    <button
      class="ghost icon screen-only"
      aria-label="Remove {extra.text}"
      on.click={remove_extra(id, extra.text)}
    >
      <Icon name={icons.x}/>
    </button>
  </li>
}

fn remove_extra(id: Int, text: Str) {
  state.change(it => it.remove_extra(id), notice: "Removed {text}.")
}
