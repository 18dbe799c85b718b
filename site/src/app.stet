import icons { Icon }
import router
import site
import widgets/dialog
import widgets/toasts
import ./state
import ./views/backup { BackupBar }
import ./views/list_screen { ListScreen }
import ./views/leftovers_screen { LeftoversScreen }
import ./views/pantry_screen { PantryScreen }
import ./views/product_editor { ProductEditor }
import ./views/recipes_screen { RecipesScreen }
import ./views/store_screen { StoreScreen }
import ./views/week_screen { WeekScreen }

const config = site.Config { base: "./" }

table Screen | title: Str {
  week       | "Week"
  list       | "List"
  leftovers  | "Leftovers"
  pantry     | "Pantry"
  recipes    | "Recipes"
  store      | "Store"
}

// The screen is in the query and not the path, so that a reload works on any static host.
live screen = Screen.from_name(router.query("screen") else "") else Screen.week

view Page() {
  <title>"{@screen.title} · Groceries From Recipes"</title>
  <div class="shell">
    <header>
      <a class="brand" aria-label="Groceries From Recipes" href="?screen=week">
        <Icon name={icons.shopping_basket}/><span class="brand-name">"Groceries From Recipes"</span>
      </a>
      <nav>
        for it in Screen.all {
          <a href="?screen={it.name}" aria-current={if it == @screen { "page" }}>
            <ScreenIcon shown={it}/>{it.title}
          </a>
        }
      </nav>
      <div class="row screen-only">
        <button
          class="ghost"
          aria-label="Undo last change"
          disabled={not state.can_undo}
          on.click={state.undo_last_change()}
        >
          <Icon name={icons.undo_2}/><span class="wide-only">"Undo"</span>
        </button>
      </div>
    </header>
    <main class="flow">
      if state.is_unreadable {
        <p class="alert warning" role="alert">
          "What was saved in this browser couldn't be read, so this is the sample kitchen."
        </p>
      }
      match @screen {
        :week => <WeekScreen/>
        :list => <ListScreen/>
        :leftovers => <LeftoversScreen/>
        :pantry => <PantryScreen/>
        :recipes => <RecipesScreen/>
        :store => <StoreScreen/>
      }
      <BackupBar/>
    </main>
  </div>
  <ProductEditor/>
  <dialog.ConfirmDialog/>
  <toasts.ToastList/>
}

view ScreenIcon(shown: Screen) {
  match shown {
    :week => <Icon name={icons.calendar_days}/>
    :list => <Icon name={icons.list_checks}/>
    :leftovers => <Icon name={icons.carrot}/>
    :pantry => <Icon name={icons.refrigerator}/>
    :recipes => <Icon name={icons.book_open}/>
    :store => <Icon name={icons.store}/>
  }
}
