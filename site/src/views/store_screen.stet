import fields
import icons { Icon }
import extra/data_table
import extra/sortable { Sortable }
import ../rules/line_text { package_text }
import ../rules/money { dollars }
import ../rules/product { Aisle, Product }
import ../state
import ./product_editor { edit_product }

pub view StoreScreen() {
  <header>
    <hgroup>
      <h1>"Your store"</h1>
      <p>"These sizes and prices start as examples. Pick a product to make it match your store."</p>
    </hgroup>
    <button class="primary" on.click={edit_product("")}>
      <Icon name={icons.plus}/>"New product"
    </button>
  </header>
  <div class="with-aside"><Products/><AisleOrder/></div>
}

data ProductRow { name: Text, picture: Text, aisle: Text, packages: Text }
ProductRow is fields.Fields

fn row_of(product: Product) -> ProductRow {
  offers = product.packages.map(package => "{package_text(package)} for {dollars(package.cents)}")
  ProductRow {
    name: product.name,
    picture: product.picture(),
    aisle: product.aisle.title,
    packages: offers.join(", "),
  }
}

view Products() {
  live rows = state.kitchen.products.map(row_of)
  live columns = [
    data_table.column("name", "Product"),
    data_table.column("aisle", "Aisle"),
    data_table.column("packages", "Packages", sortable: false),
  ]
  live table = data_table.table(@rows, row => row.name, @columns, default_sort: "name")

  <div class="paper stack panel">
    <data_table.Search table={@table} label="Search products"/>
    <data_table.Table table={@table} label="Products">
      view cell(row, field) {
        match field {
          "name" => <button
            class="plain product"
            aria-label="Edit {row.name}"
            on.click={edit_product(row.name)}
          >
            "{row.picture} {row.name}"
          </button>
          "packages" => <span class="offers">{row.packages}</span>
          else => "{@table.cell_text(row, field)}"
        }
      }
    </data_table.Table>
    <data_table.Footer table={@table}/>
  </div>
}

fn move_aisle(move: sortable.Move<Aisle>) {
  state.change(it => {
    it.aisle_order = it.aisles()
    move.apply(edit it.aisle_order, aisle => aisle)
  })
}

view AisleOrder() {
  <div class="paper stack panel">
    <h2>"Your route"</h2>
    <p class="muted">
      "Drag the aisles into the order that you walk them, and the list will follow."
    </p>
    <Sortable
      items={state.kitchen.aisles()}
      id={aisle => aisle}
      name={aisle => aisle.title}
      label="Aisles"
      on.move={move_aisle(value)}
    >
      view row(aisle) { "{aisle.emoji} {aisle.title}" }
    </Sortable>
  </div>
}
