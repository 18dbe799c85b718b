import icons { Icon }
import ../rules/product { Product, max_package_sizes }
import ../rules/product_draft { PackageDraft, ProductDraft, draft_of, save_product }
import ../state
import ./editor { Editor }

// `replacing` is the name of the product that's being changed, and is none for a new one.
data Editing { replacing: Text?, original: ProductDraft }

// This isn't kept by the row that opens the editor, since saving may merge that row into another.
var editing: Editing? = none

// Opens the product that a name means, or else a new one of that name.
pub fn edit_product(name: Str) {
  @editing = match state.catalog.find(name) {
    some(product) => Editing { replacing: product.name, original: draft_of(product) }
    none => Editing { replacing: none, original: draft_of(Product { name }) }
  }
}

pub view ProductEditor() {
  if @editing is some(editing) {
    <ProductForm replacing={editing.replacing} original={editing.original}/>
  }
}

fn delete_product(name: Str) {
  state.change(it => it.products.retain(product => product.name != name), notice: "Deleted {name}.")
  @editing = none
}

view ProductForm(replacing: Text?, original: ProductDraft) {
  var draft = original
  var problem = ""
  live newest =
    state.kitchen.products.last_where(it => it.name == replacing).map(it => draft_of(it))

  fn save(old_name: Text?) {
    product = @draft.to_product()
    state.change(it => save_product(edit it, old_name, product), notice: "Saved {product.name}.")
    @editing = none
  }

  <Editor
    title={if replacing is none { "New product" } else { "Edit product" }}
    is_changed={@draft != original}
    is_outdated={@newest is not none and @newest != original}
    can_delete={replacing is not none}
    problem={@problem}
    on.save={save(replacing) catch mistake { @problem = mistake.message }}
    on.delete={delete_product(original.name)}
    on.close={@editing = none}
  >
    <div class="pair">
      <label>"Name"<input autocomplete="off" value={edit @draft.name}/></label>
      <label>
        "Found in"
        <select value={edit @draft.aisle}>
          for aisle in state.kitchen.aisles() { <option value={aisle.name}>{aisle.title}</option> }
        </select>
      </label>
    </div>
    <Packages packages={edit @draft.packages}/>
    <label>
      "Keeps for"
      <span class="input weeks">
        <input
          aria-label="Keeps for"
          inputmode="numeric"
          autocomplete="off"
          value={edit @draft.keeps_for}
        />
        <span>"weeks"</span>
      </span>
      <small>"Leave it blank for always. Staples, and food that you freeze, keep always."</small>
    </label>
    <label>
      "Conversion"
      <input aria-label="Conversion" autocomplete="off" value={edit @draft.equivalents}/>
      <small>
        "Amounts that are the same, such as “1 = 1 cup = 6 oz” for an onion. Other kinds of unit stay on their own lines."
      </small>
    </label>
    <label>
      "Also called"
      <input
        placeholder="Names that recipes use, with commas between"
        value={edit @draft.other_names}
      />
    </label>
  </Editor>
}

view Packages(edit packages: List<PackageDraft>) {
  <div class="packages" tabindex="-1">
    <span>"Package size"</span><span>"Comes in a"</span><span>"Price"</span><span></span>
    for at in 0..@packages.size {
      <input aria-label="Size {at + 1}" placeholder="8 oz" value={edit @packages[at].size}/>
      <input
        aria-label="Container {at + 1}"
        placeholder="(loose)"
        value={edit @packages[at].label}
      />
      <input aria-label="Price {at + 1}" inputmode="decimal" value={edit @packages[at].price}/>
      <button
        type="button"
        class="ghost icon"
        aria-label="Remove size {at + 1}"
        on.click={_ = @packages.remove(at)}
      >
        <Icon name={icons.x}/>
      </button>
    }
    if @packages.size < max_package_sizes {
      <button type="button" class="small another" on.click={@packages.push(PackageDraft {})}>
        <Icon name={icons.plus}/>"Add a size"
      </button>
    }
  </div>
}
