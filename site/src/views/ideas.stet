// The ways to put a recipe on the week.
import icons { Icon }
import text_search
import widgets/dialog
import widgets/menus
import ../rules/kitchen { Day }
import ../rules/money { dollars }
import ../rules/suggestions { Idea, all_ideas, suggestions }
import ../state

pub view RecipePicker(day: Day, on.close) {
  var search = ""
  live ideas = all_ideas(state.kitchen, state.catalog, state.lines)
  live found = @ideas.filter(idea => text_search.contains(idea.title, @search.trim()))

  fn pick(recipe_id: Int, chosen_day: Day) {
    state.change(it => it.add_dinner(recipe_id, chosen_day))
    on.close()
  }

  <dialog.Dialog class="roomy" aria-label="Dinner on {day.title}" on.close={on.close()}>
    <div class="stack">
      <div class="row">
        <h2 class="grow">"Dinner on {day.title}"</h2>
        <button class="ghost icon" aria-label="Close" on.click={on.close()}>
          <Icon name={icons.x}/>
        </button>
      </div>
      <p class="muted">
        "Each price is what the recipe would add to this week's list, for {state.kitchen.household}."
      </p>
      <input
        type="search"
        aria-label="Search recipes"
        placeholder="Search recipes"
        value={edit @search}
      />
      if @found.is_empty() {
        <p class="empty">"No recipe matches. You can add your own under Recipes."</p>
      }
      <div class="tiles">
        for idea in @found {
          <button
            class="plain paper idea"
            class.thrifty={idea.is_suggested()}
            on.click={pick(idea.recipe_id, day)}
          >
            <span class="plate" aria-hidden="true">{idea.emoji}</span>
            <span class="grow">
              <span class="name">{idea.title}</span>
              <small>
                if idea.is_planned { "Already this week" } else { {on_hand_text(idea)} }
              </small>
            </span>
            <span class="cost">{added_cost_text(idea)}</span>
          </button>
        }
      </div>
    </div>
  </dialog.Dialog>
}

pub view Suggestions() {
  live ideas = suggestions(state.kitchen, state.catalog, state.lines)

  <div class="stack" tabindex="-1">
    <h2>"Mostly from leftovers"</h2>
    if @ideas.is_empty() {
      <p class="muted">
        "A saved recipe shows here when what's left after the week covers more than half of its ingredients."
      </p>
    }
    <div class="tiles">
      for idea in @ideas { <Suggestion idea={idea}/> }
    </div>
  </div>
}

view Suggestion(idea: Idea) {
  <div class="paper suggestion">
    <div class="heading">
      <span class="plate" aria-hidden="true">{idea.emoji}</span>
      <div class="grow">
        <span class="name">{idea.title}</span><small>{on_hand_text(idea)}</small>
      </div>
      <span class="cost">{added_cost_text(idea)}</span>
    </div>
    <div>
      if not idea.rescues.is_empty() {
        <p class="rescues warning">"Uses what won't keep: {idea.rescues.join(", ")}."</p>
      }
      <p class="muted">"Uses {idea.fit.on_hand.join(", ")}."</p>
    </div>
    <div class="heading">
      <p class="grow">
        if idea.fit.missing.is_empty() {
          "Nothing more to buy."
        } else {
          "Short of {idea.fit.missing.join(", ")}."
        }
      </p>
      <PlanMenu recipe_id={idea.recipe_id} title={idea.title}/>
    </div>
  </div>
}

pub view PlanMenu(recipe_id: Int, title: Str) {
  <menus.Menu aria-label="Plan {title}">
    view label() { <Icon name={icons.calendar_plus}/>"Plan" }
    for day in Day.all {
      <menus.MenuItem on.click={plan(recipe_id, title, day)}>
        if state.kitchen.dinners_on(day).is_empty() { "{day.title} (free)" } else { {day.title} }
      </menus.MenuItem>
    }
  </menus.Menu>
}

fn plan(recipe_id: Int, title: Str, day: Day) {
  state.change(it => it.add_dinner(recipe_id, day), notice: "Planned {title} for {day.title}.")
}

fn on_hand_text(idea: Idea) -> Text { "{idea.fit.on_hand.size} of {idea.fit.size()} on hand" }

fn added_cost_text(idea: Idea) -> Text {
  if idea.added_cents > 0 { return "+{dollars(idea.added_cents)}" }

  // What's missing may have no price, and so add nothing to the total.
  if idea.fit.missing.is_empty() { "Free" } else { "+$0.00" }
}
