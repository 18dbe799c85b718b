import icons { Icon }
import extra/sortable
import widgets/dialog
import ../rules/kitchen { Day, Dinner }
import ../sample/sample { has_sample_week }
import ../state
import ./cooking_card { CookingCard }
import ./ideas { RecipePicker, Suggestions }
import ./next_week { NextWeekButton }
import ./receipt { Receipt }
import ./stepper { Stepper }

pub view WeekScreen() {
  <header>
    <hgroup>
      <h1>"What's for dinner?"</h1>
      <p>"Pick the week's recipes, and say how many will eat each one."</p>
    </hgroup>
    <div class="row">
      <span class="muted">"New dinners are for"</span>
      <Stepper
        people={state.kitchen.household}
        subject="for new dinners"
        on.change={state.change(it => it.household = value)}
      />
      <NextWeekButton/>
    </div>
  </header>
  <div class="with-aside">
    <div class="stack">
      if state.kitchen.is_sample { <SampleNote/> }
      <Days/>
    </div>
    <Receipt/>
  </div>
  <Suggestions/>
}

view SampleNote() {
  action start_fresh() {
    skip if running

    if not has_sample_week(state.kitchen, state.catalog) {
      is_sure = await dialog.confirm(
        "Empty the week and the pantry?",
        detail: "Your own changes to them will go as well.",
        accept: "Empty both",
        is_destructive: true,
      )
      if not is_sure { return }
    }

    state.change(
      it => {
        it.clear_dinners()
        it.pantry = []
        it.cart = []
        it.is_sample = false
      },
      notice: "The week and the pantry are empty.",
    )
  }

  <div class="sample row">
    <span class="grow">"This is a sample week and pantry to play with."</span>
    <button class="small" on.click={start_fresh()}>"Empty them"</button>
    <button class="small ghost" on.click={state.change(it => it.is_sample = false)}>
      "Keep them"
    </button>
  </div>
}

// A dinner with all that its row shows.
data Planned { dinner: Dinner, title: Text, emoji: Text, serves: Int }

fn planned_on(day: Day) -> List<Planned> {
  state.kitchen.dinners_on(day).map(dinner => {
    recipe = state.kitchen.recipe_for(dinner)
    Planned { dinner, title: recipe.title, emoji: recipe.emoji, serves: recipe.serves }
  })
}

fn move_dinner(move: sortable.Move<Int>) {
  state.change(it => it.move_dinner(move.id, Day.all[move.to.list], move.before))
}

view Days() {
  var picking_for: Day? = none
  live by_day = Day.all.map(day => planned_on(day))
  live board =
    sortable.board(@by_day, it => it.dinner.id, it => it.title, on.move: move_dinner(value))

  <div class="paper" tabindex="-1">
    for at, day in Day.all key day {
      <div class="day" id={day.name} class.free={@by_day[at].is_empty()}>
        <h2 aria-label={day.title}>{day.short}</h2>
        <sortable.Column
          board={@board}
          index={at}
          label="Dinners on {day.title}"
          by_handle_only={true}
          class="dinners"
        >
          view row(planned) { <DinnerRow planned={planned}/> }
        </sortable.Column>
        <button
          class="ghost add"
          class.icon={not @by_day[at].is_empty()}
          aria-label="Add dinner on {day.title}"
          title="Add a dish to {day.title}"
          on.click={@picking_for = day}
        >
          <Icon name={icons.list_plus}/>
          if @by_day[at].is_empty() { "Add dinner" }
        </button>
      </div>
    }
  </div>
  if @picking_for is some(day) { <RecipePicker day={day} on.close={@picking_for = none}/> }
}

view DinnerRow(planned: Planned) {
  var is_open = false
  live subject = "{planned.title} on {planned.dinner.day.title}"

  fn remove(id: Int) {
    state.change(it => it.remove_dinner(id), notice: "Removed {@subject}.")
  }

  <div class="dinner">
    <span class="plate" aria-hidden="true">{planned.emoji}</span>
    <div class="grow">
      <button class="plain name" on.click={@is_open = true}>{planned.title}</button>
      if planned.dinner.eaters != planned.serves {
        <small>"Scaled from {planned.serves} to {planned.dinner.eaters}"</small>
      }
    </div>
    <Stepper
      people={planned.dinner.eaters}
      subject="for {@subject}"
      on.change={state.change(it => it.set_eaters(planned.dinner.id, value))}
    />
    <button class="ghost icon" aria-label="Remove {@subject}" on.click={remove(planned.dinner.id)}>
      <Icon name={icons.x}/>
    </button>
  </div>
  if @is_open {
    <CookingCard dinner={planned.dinner} on.close={@is_open = false}/>
  }
}
