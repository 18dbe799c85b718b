// A recipe as it's typed or pasted into its form.
import ./amount_reading { explain }
import ./catalog { Catalog }
import ./forms { Mistake, parts_of }
import ./ingredient { read_ingredient }
import ./kitchen { Recipe }
import ./units { People }
import ./wording { after_line_number }

pub data RecipeDraft {
  title: Text = "",
  emoji: Text = "🍲",
  serves: People? = 4,
  ingredients: Text = "",
  method: Text = "",
}

pub fn draft_of(recipe: Recipe) -> RecipeDraft {
  RecipeDraft {
    title: recipe.title,
    emoji: recipe.emoji,
    serves: recipe.serves,
    ingredients: recipe.ingredients.map(ingredient => ingredient.written).join("\n"),
    method: recipe.method,
  }
}

// Leaves out blank lines.
pub fn RecipeDraft.lines(self) -> List<Text> { parts_of(@ingredients, '\n') }

// A line such as "For the sauce:" isn't an ingredient, numbered or not. Nor is a number by itself.
pub fn is_heading(line: Str) -> Bool {
  var text = line
  while after_line_number(text) is some(rest) { text = rest }
  text.is_empty() or (text.ends_with(":") and not text[0].is_digit())
}

pub fn RecipeDraft.to_recipe(self, catalog: Catalog) -> Recipe {
  if @title.is_blank() { fail Mistake { message: "Give the recipe a name." } }
  serves = @serves else fail Mistake { message: "Say how many it serves." }
  ingredients = @lines().filter(line => not is_heading(line)).map(line => {
    read_ingredient(line, catalog) catch error {
      fail Mistake { message: "“{line}”: {explain(error)}" }
    }
  })

  if ingredients.is_empty() { fail Mistake { message: "List at least one ingredient." } }

  Recipe { title: @title.trim(), emoji: @emoji, serves, ingredients, method: @method.trim() }
}
