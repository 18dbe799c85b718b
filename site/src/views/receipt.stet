import ../rules/line_text { price_text }
import ../rules/money { dollars }
import ../state

// The whole list at a glance, which follows the week as it's planned.
pub view Receipt() {
  <div class="receipt">
    <h2>"This week's groceries"</h2>
    <div class="rows" tabindex="0" role="group" aria-label="Items and prices">
      if state.sections.is_empty() { <p class="nothing">"Nothing to buy yet."</p> }
      for section in state.sections {
        <h3>{section.aisle.title}</h3>
        for line in section.lines key line.key {
          <ReceiptRow name={line.name} cents={line.price()}/>
        }
        for (id, extra) in section.extras key id {
          <ReceiptRow name={extra.text} cents={extra.cents}/>
        }
      }
    </div>
    <p class="sum">
      <span>{state.totals.items.with_noun("item", "items")}</span>
      <strong class="total">{dollars(state.totals.cents)}</strong>
    </p>
    if state.totals.unpriced > 0 {
      <small>"The total leaves out {state.totals.unpriced} with no price."</small>
    }
    <a class="button primary" href="?screen=list">"Open the list"</a>
  </div>
}

view ReceiptRow(name: Str, cents: Int?) {
  <p class="receipt-row"><span>{name}</span><span>{price_text(cents)}</span></p>
}
