import ../rules/amount_reading { explain }
import ../rules/amount_text { exact_text }
import ../rules/ingredient { read_ingredient }
import ../rules/lines { offers_for, staple_items }
import ../rules/recipe_draft { RecipeDraft }
import ../state
import ./editor { Editor }

const pictures = [
  "🍲", "🌮", "🍝", "🥦", "🍛", "🧀", "🍚", "🍳", "🫓", "🥣", "🐟", "🍗", "🍜", "🍔", "🥙", "🌶️",
  "🍕", "🥗", "🌯", "🥪", "🥩", "🍤", "🥧", "🥞",
]

pub view RecipeEditor(id: Int?, original: RecipeDraft, on.close) {
  var draft = original
  var problem = ""

  fn save(recipe_id: Int?) {
    recipe = @draft.to_recipe(state.catalog) catch mistake {
      @problem = mistake.message
      return
    }

    state.change(it => it.save_recipe(recipe_id, recipe), notice: "Saved {recipe.title}.")
    on.close()
  }

  fn delete() {
    recipe_id = id else return
    state.change(it => it.delete_recipe(recipe_id), notice: "Deleted {original.title}.")
    on.close()
  }

  <Editor
    title={if id is none { "New recipe" } else { "Edit recipe" }}
    is_roomy={true}
    is_changed={@draft != original}
    can_delete={id is not none}
    problem={@problem}
    on.save={save(id)}
    on.delete={delete()}
    on.close={on.close()}
  >
    <div class="basics">
      <label>
        "Picture"
        <select value={edit @draft.emoji}>
          for picture in pictures { <option value={picture}>{picture}</option> }
        </select>
      </label>
      <label>"Name"<input autofocus autocomplete="off" value={edit @draft.title}/></label>
      <label>"Serves"<input inputmode="numeric" value={edit @draft.serves}/></label>
    </div>
    <div class="halves">
      <label>
        "Ingredients, one to a line"
        <textarea
          class="ingredients"
          placeholder="1 1/2 cups rice\n2 (15 oz) cans black beans\n1 onion, chopped"
          value={edit @draft.ingredients}
        ></textarea>
      </label>
      <div class="preview">
        <h3>"How they're read"</h3>
        if @draft.ingredients.is_blank() {
          <p class="muted">"Type them, or paste them from anywhere."</p>
        }
        for at, line in @draft.ingredient_lines() key at {
          reading = reading_of(line)
          <p class="reading">
            <span>{reading.text}</span>
            if not reading.warning.is_empty() { <small class="warning">{reading.warning}</small> }
          </p>
        }
      </div>
    </div>
    <label>"Method"<textarea placeholder="Optional" value={edit @draft.method}></textarea></label>
  </Editor>
}

data Reading { text: Text, warning: Text = "" }

fn reading_of(line: Str) -> Reading {
  ingredient = read_ingredient(line, state.catalog) catch error {
    return Reading { text: line, warning: explain(error) }
  }

  measured = state.catalog.measure(ingredient.name, ingredient.amount)
  text = "{exact_text(ingredient.amount)} · {measured.name}"
  if staple_items(state.kitchen, state.catalog).has(measured.key.item) { return Reading { text } }

  product = state.catalog.find(ingredient.name)
    else return Reading { text, warning: "Not in your store yet" }
  Reading {
    text,
    warning: if offers_for(product, measured.key).is_empty() {
      "No package in this unit"
    } else {
      ""
    },
  }
}
