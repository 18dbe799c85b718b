import ../rules/preview { preview }
import ../rules/recipe_draft { RecipeDraft, draft_of }
import ../state
import ./editor { Editor }

const pictures = [
  "🍲", "🌮", "🍝", "🥦", "🍛", "🧀", "🍚", "🍳", "🫓", "🥣", "🐟", "🍗", "🍜", "🍔", "🥙", "🌶️",
  "🍕", "🥗", "🌯", "🥪", "🥩", "🍤", "🥧", "🥞",
]

pub view RecipeEditor(id: Int?, original: RecipeDraft, on.close) {
  var draft = original
  var problem = ""
  live newest = if id is some(known) {
    state.kitchen.recipes.get(known).map(it => draft_of(it))
  } else {
    none
  }

  fn save(recipe_id: Int?) {
    recipe = @draft.to_recipe(state.catalog) catch mistake {
      @problem = mistake.message
      return
    }

    state.change(it => it.save_recipe(recipe_id, recipe), notice: "Saved {recipe.title}.")
    on.close()
  }

  fn delete() {
    recipe_id = id else return
    state.change(it => it.delete_recipe(recipe_id), notice: "Deleted {original.title}.")
    on.close()
  }

  <Editor
    title={if id is none { "New recipe" } else { "Edit recipe" }}
    is_roomy={true}
    is_changed={@draft != original}
    is_outdated={@newest is not none and @newest != original}
    can_delete={id is not none}
    problem={@problem}
    on.save={save(id)}
    on.delete={delete()}
    on.close={on.close()}
  >
    <div class="basics">
      <label>
        "Picture"
        <select value={edit @draft.emoji}>
          for picture in pictures { <option value={picture}>{picture}</option> }
        </select>
      </label>
      <label>"Name"<input autofocus autocomplete="off" value={edit @draft.title}/></label>
      <label>"Serves"<input inputmode="numeric" value={edit @draft.serves}/></label>
    </div>
    <div class="halves">
      <label>
        "Ingredients, one to a line"
        <textarea
          class="ingredients"
          placeholder="1 1/2 cups rice\n2 (15 oz) cans black beans\n1 onion, chopped"
          value={edit @draft.ingredients}
        ></textarea>
      </label>
      <div class="preview">
        <h3>"How they're read"</h3>
        if @draft.ingredients.is_blank() {
          <p class="muted">"Type them, or paste them from anywhere."</p>
        }
        for at, reading in preview(@draft, state.kitchen, state.catalog) key at {
          <p class="reading">
            <span>{reading.text}</span>
            for warning in reading.warnings { <small class="warning">{warning}</small> }
          </p>
        }
      </div>
    </div>
    <label>"Method"<textarea placeholder="Optional" value={edit @draft.method}></textarea></label>
  </Editor>
}
