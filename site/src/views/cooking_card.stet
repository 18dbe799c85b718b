import icons { Icon }
import widgets/dialog
import ../rules/amount_text { kitchen_text }
import ../rules/kitchen { Dinner }
import ../rules/units { scale }
import ../state

// A dinner's recipe, with its amounts scaled to those who will eat it.
pub view CookingCard(dinner: Dinner, on.close) {
  recipe = state.kitchen.recipes.get(dinner.recipe_id) else return

  <dialog.Dialog class="medium" aria-label={recipe.title} on.close={on.close()}>
    <div class="stack">
      <div class="row">
        <span class="plate" aria-hidden="true">{recipe.emoji}</span>
        <div class="grow">
          <h2>{recipe.title}</h2><small>"For {dinner.eaters} on {dinner.day.title}"</small>
        </div>
        <button class="ghost icon" aria-label="Close" on.click={on.close()}>
          <Icon name={icons.x}/>
        </button>
      </div>
      <ul class="scaled">
        for at, ingredient in recipe.ingredients key at {
          grains = scale(ingredient.amount.grains, recipe.serves, dinner.eaters)
          <li>
            <strong>{kitchen_text(grains, ingredient.amount.unit)}</strong>" {ingredient.name}"
          </li>
        }
      </ul>
      for at, paragraph in recipe.method.lines() key at { <p>{paragraph}</p> }
    </div>
  </dialog.Dialog>
}
