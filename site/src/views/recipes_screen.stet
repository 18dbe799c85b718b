import icons { Icon }
import text_search
import ../rules/kitchen { Recipe }
import ../rules/recipe_draft { RecipeDraft, draft_of }
import ../state
import ./ideas { PlanMenu }
import ./recipe_editor { RecipeEditor }

// The id is none for a new recipe.
data Editing { id: Int?, original: RecipeDraft }

fn mentions(recipe: Recipe, search: Str) -> Bool {
  text_search.contains(recipe.title, search)
    or recipe.ingredients.any(it => text_search.contains(it.name, search))
}

pub view RecipesScreen() {
  var search = ""
  var editing: Editing? = none
  live found = state.kitchen.recipes
    .map((id, recipe) => (id, recipe))
    .filter(((_, recipe)) => mentions(recipe, @search.trim()))
    .sorted_by(((_, recipe)) => text_search.fold(recipe.title))

  <header>
    <hgroup><h1>"Recipes"</h1><p>"{state.kitchen.recipes.size} saved"</p></hgroup>
    <button class="primary" on.click={@editing = Editing { id: none, original: RecipeDraft {} }}>
      <Icon name={icons.plus}/>"New recipe"
    </button>
  </header>
  <div class="stack" tabindex="-1">
    <input
      type="search"
      aria-label="Search recipes"
      placeholder="Search by name or ingredient"
      value={edit @search}
    />
    if @found.is_empty() {
      <p class="empty">"No recipes found. Add one with “New recipe”."</p>
    }
    <div class="tiles">
      for (id, recipe) in @found key id {
        <RecipeTile
          id={id}
          recipe={recipe}
          on.open={@editing = Editing { id, original: draft_of(recipe) }}
        />
      }
    </div>
  </div>
  if @editing is some(editing) {
    <RecipeEditor id={editing.id} original={editing.original} on.close={@editing = none}/>
  }
}

view RecipeTile(id: Int, recipe: Recipe, on.open) {
  <div class="paper recipe">
    <div class="line">
      <span class="plate" aria-hidden="true">{recipe.emoji}</span>
      <div class="grow">
        <span class="name">{recipe.title}</span><small>"Serves {recipe.serves}"</small>
      </div>
    </div>
    <p class="muted">{recipe.ingredients.map(it => it.name).join(", ")}</p>
    <div class="line">
      <div class="grow">
        for day in state.kitchen.days_with(id) { <span class="badge success">{day.short}</span> }
      </div>
      <button class="ghost" aria-label="Edit {recipe.title}" on.click={on.open()}>"Edit"</button>
      <PlanMenu recipe_id={id} title={recipe.title}/>
    </div>
  </div>
}
