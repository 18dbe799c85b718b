# Groceries From Recipes

This page turns a week's dinners into one priced grocery list. You pick the dinners and say how many
will eat each one. It merges their ingredients across cups, ounces and counts, takes off what's in
your pantry, chooses packages to cover the rest, and shows what will be left over. It has no server,
and saves everything in your browser.

## Start it

The page is written in Stet, whose pages are experimental, and has only been tried in Chromium. You
need Stet, and Node 22.15 or later. Run this, and open the address that it prints.

    stet run --watch

`stet test` runs the tests, `stet prove` checks the proofs, and `stet release` writes the site to
site/dist.

## Make your first list

1. A first visit has a sample week and pantry. Press **Empty them**.
2. Under **Pantry**, add "rice" with the amount "1 cup", and "cheddar" with "2 oz".
3. Under **Recipes**, press **New recipe**. Name it "Beef and rice", leave it serving 4, type these
   ingredients, and press **Save**.

       12 oz ground beef
       2 cups rice
       1 cup shredded cheddar
       salt, to taste

4. Press the recipe's **Plan** button, and choose Monday. Under **Week**, set that dinner to 6
   people.

**List** now has these three things, for **$17.26**. Salt isn't there, since it's a *staple*, which
is something that you never run out of. **Leftovers** shows the last column.

| Aisle | Food | Needed | At home | Buy | Price | Left over |
|-|-|-|-|-|-|-|
| Meat & fish | ground beef | 18 oz | none | 2 × 1 lb pack | $11.98 | 14 oz, which won't keep |
| Pasta & grains | rice | 3 cups | 1 cup | 1 × 2 lb bag | $2.49 | 3 cups |
| Dairy & eggs | cheddar | 6 oz | 2 oz | 1 × 8 oz block | $2.79 | 4 oz |

In the store, tick things off, and add anything else by hand. Open a line to see which dinners it's
for. To shop with another device, copy the list, print it, or carry a backup across.

The page also suggests saved recipes that the leftovers would mostly make. When the week is over,
**Start next week** turns the leftovers into your new pantry. It asks what to do with food that
won't keep, and which dinners you didn't cook. Those are *postponed* to the new week.

The packages and prices that come with the page are rough examples, in US dollars. Under **Store**
you can change them, and set conversions, how long things keep and the order of the aisles.

## What is proved, and what is only tested

A proof covers every input, and a test only those that it tries. **The proofs start from a recipe as
it was read, and end at the numbers that the rules return.** A line that's misread, or matched to
the wrong food, can leave a dinner short with every proof still true. So look at how each line is
read as you type it, and see [Limits](#limits).

These are proved. The names in brackets say where, in site/src/rules.

- **The pantry and the list together cover every dinner,** scaled to its eaters, with staples taken
  to be at home (`all_lines`). They leave some for "to taste", and buy none for it if enough is left
  anyway (`with_some_to_taste`). A line buys only its own product's packages, and nothing if the
  pantry has enough. One with no package is rounded up only a little (`Line`). Converting and
  scaling are right but for their rounding (`Product.convert`, `scale`). Choosing between an amount
  and its restatement takes off at most 1% (`amount_meant`).
- **Removing a dinner takes away exactly its share,** and deleting a recipe removes just its
  dinners. Adding or moving a dinner, setting its eaters and saving a recipe each take effect. All
  of these leave the hand-added items, the cart and the pantry alone. Adding, ticking or removing a
  hand-added item changes no other (kitchen.stet).
- **Amounts that can't be converted stay on separate lines.** The others of one product share a
  line, unless they're too large, and it has only the names that were matched to that product
  (catalog.stet). "To taste" isn't an amount here. Each line counts just its own amounts, and
  appears once (`all_lines`).
- **The list has everything once, and its total adds up.** It has just the hand-added items and the
  lines with something to buy or in the cart, each under its own aisle (`by_aisle`). The totals and
  the counts of items, ticks and missing prices are exact (`totals_count_everything_once`). A line
  has a price if a package holds more than a trace of its unit, and never costs more than buying
  just one size would (`all_lines`).
- **A tick means that the cart has enough** (`Line.is_ticked`), so once everything is ticked, the
  pantry and the cart cover the week. Ticking sets the cart to just what the line says to buy,
  unticking takes it all out, and neither changes anything else (`tick`). A tick puts nothing in if
  the line is too large to convert, or its product has changed, which is checked on every call.
- **Leftovers are real food.** They're what was at home or bought, less what the dinners need and
  any trace (`Line.left_over`). If a suggestion is short of nothing, they and the staples cover it
  for the household, and leave some for what it has "to taste" (`fit_of`).
- **The oldest food is used first, and frozen food last** (`leftover_of`), going by each food's
  saved age and its product's time (`all_lines`). A correction that converts works out its ages the
  same way (`corrected`).
- **A new price changes nothing else.** If only prices were typed in a product's form, and it's
  accepted, it gives the same product but for those (`only_prices_change`). Saving a product changes
  nothing outside the store, and loses no other product (`save_product`).
- **"Start next week" is right about food and dinners.** These follow the claims of `finish_week`,
  in order.
  1. It makes up no food. The new pantry has only what was at home or bought, and wasn't cooked.
  2. It loses none, but for traces, what's thrown out, and lines that are too large to convert.
  3. Food in its last week never reaches the new pantry, unless it's frozen or still good.
  4. What stays is a week older, or else frozen. "Freeze" and "Still good" save just the amount
     listed.
  5. If the week had enough of something, the new pantry has enough for the postponed dinners'
     measured amounts, but for the losses in 2.
  6. With no dinner postponed, it goes by the list just as it's shown.
  7. A hand-added item goes only if it was bought.
  8. The new week has just the postponed dinners, unchanged, and no ticks. The recipes, the staples
     and the store don't change.

  Postponing a dinner doesn't change what was bought (`lines_postponing`). What's listed for the
  dialog is just what won't keep (`what_wont_keep`), and each dinner once, from Sunday to Saturday
  (`dinners_in_order`). Leftovers are saved under a name that means their own product, in the store
  as it is then (`Catalog.measure`).

Everything else is only tested, which includes:

- how lines are read and when they get a warning, the size of each unit and of a trace, and which
  names mean the same food, cans and peppers included.
- that the packages are the cheapest mix, the order of the list, and the price and aisle that are
  guessed for a hand-added item.
- which recipes are suggested, in what order and at what price, and that they leave some for the
  week's own "to taste".
- that "a little" can be ticked and reaches next week, and that a postponed dinner's "to taste" is
  met.
- that the cart has the same packages after their conversion changes.
- that each food gets the choice that you made for it, which shelf a leftover is on, storing a
  correction, and one that doesn't convert.
- that a product's form is accepted and stored, and that editing another field leaves the rest
  exact.
- saving, opening old saves, Undo, passing the rules their values, and all that's worded or drawn.

The proofs say nothing of a call that panics. That no sum overflows, and that a save is valid, are
checked as the page runs. The printed layout isn't tested.

## Rules

### Reading a line

A line is one ingredient, with an amount and a name. What's in brackets or after a comma is a
remark, unless it's in one of these forms. Capitals make no difference, except that T is a
tablespoon and t a teaspoon. "oz" is a weight and "fl oz" a volume, and cups and spoons are US ones.

| Form | Examples | Read as |
|-|-|-|
| Numbers | 1.5, 1 1/2, 1-1/2, 1½, 1 and 1/2, one and a half | 1½ |
| Numbers in words | one to twelve, a, an, half, half of an | 1 to 12, or ½ |
| Dozens | a dozen, 2 dozen, half a dozen | 12, 24, 6 |
| Lead-ins | About 2, Juice of 2, Zest of 2, Zest and juice of 2 | 2 |
| Ranges | 2-3, 2 to 3, 2 or 3 | 3 |
| The amount last | "rice, 2 cups", "rice: 2 cups", "rice (2 cups)" | 2 cups |
| An amount in two parts | 1 lb 8 oz, a pound and a half | 1½ lb |
| An amount restated | 200g/7oz, 200 g or 7 oz, 200 g (7 oz) | 7 oz, by the 1% rule below |
| A count and a size | 2 15-oz cans, 2 x 15 oz cans, 2-15 oz cans, 2 (15 oz) steaks | 30 oz |
| A container's size, in brackets anywhere | 2 boxes (16 oz) spaghetti, 2 bags rice (16 oz each) | 32 oz |
| The size of all the containers | 2 cans tomatoes (28 oz total) | 28 oz |
| More after "plus" or "+" | "2 cups cheddar, plus 1 cup for topping" | 3 cups |
| A label | "For the sauce: 2 cups milk" | 2 cups of milk |
| A numbered line | "4. 8 oz cheddar", "4) 8 oz cheddar", "4)8 oz cheddar" | 8 oz |
| Adjectives before the name | "1 cup cooked, diced ham" | 1 cup of cooked ham |
| No amount | "salt, to taste" | a little |

- **Warnings.** A number in figures that isn't used gets "Check the amount" in the preview, unless
  it's a percentage. The recipe can still be saved. If a line lists another of the store's products
  after a comma, other than a staple, the preview asks you to put that on its own line.
- **Hyphens and ranges.** Before a fraction, a hyphen makes a mixed number. Before another weight or
  volume, a whole number up to 12 and a hyphen are a count in any of these cases:
  - The size is no larger than the count, so "8-6 oz salmon fillets" is 48 oz.
  - A container follows, and it's plural or the size is at least double the count, as in "2-15 oz
    can".
  - The count is up to 6, before the ounces of fillets, steaks or the like, as in "2-15 oz steaks".

  Otherwise a larger second number makes a range, as in "14-15 oz can" or "8-10 oz fillets". One
  that's no larger, as in "3-2 onions", leaves the first and gets the warning. A range whose top is
  over four times its bottom, such as "1 to 6 tbsp", is refused, unless it has "or".
- **Restated amounts.** The first amount counts, so "500 g (1 lb)" is 500 g. But ounces or pounds
  count in place of grams or kilograms if they're less by at most 1%, so "454 g (1 lb)" is 1 lb. The
  second gets the warning unless it's near the first, which means:
  - equal in the same unit, or within a quarter in the same kind of unit.
  - within a third for something counted, by the store's conversion. So "2 chicken breasts (12 oz
    each)" is 2, with the warning, since the sample store's weigh 8 oz.
  - from a hundredth of it to under double, between a weight and a volume.
  - at most 12% more, if only the second is in the packages' kind of unit.

  With no conversion, a weight and a volume are taken to be near, and a count isn't.
- **Containers** are cans, jars, boxes, bags and the like, as listed in site/src/rules/wording.stet.
  Cups or spoons in brackets after the name, with no "each" or "total", restate their count if
  they're near it, so "2 cans black beans (about 3 cups)" is 2 cans. Otherwise they're each
  container's size, so "2 cartons chicken broth (4 cups)" is 8 cups. A conversion can name cans,
  jars and packs, and no other container.
- **An amount after a plus** is added only if it's in the same kind of unit, and names no other
  ingredient. "Plus more" adds nothing.
- **A label** is the words before a colon, if both an amount and a name follow, unless the store
  lists those words or they have a measured amount of their own. A heading, such as "For the
  sauce:", isn't saved, and nor is a numbered line that's blank. The preview shows them only to warn
  of a number.
- **A numbered line** begins with a whole number, after any bullet, and then either ")", or "." and
  a space. The rest is read as it would be alone. The number gets the warning only if the rest has
  no amount, as in "2. eggs".
- **A length or a blend** after the name is never the amount, and gets the warning. Lengths are such
  as "6-inch" and "2 cm", and a blend's two numbers add up to 100, as in "80/20".
- **"Rib"** is a unit only of celery, where it's a stalk, in the pantry and the store too. Anywhere
  else it's part of the name, as in "2 rib eye steaks".

A line is read when its recipe is saved, with the store as it is then, and stays so until it's saved
again. Hand-added items are priced by the same reading. The pantry and the store take the same
numbers, dozens and ranges, but count the smaller end of a range, and refuse a count and a size.

### Which food a name means

- Words such as "chopped" and "sliced" are dropped, and the store's longest name that then fits
  wins. So "sliced fresh mozzarella" is "fresh mozzarella", if the store lists that. If a backup
  gives two products the same name, it means the one whose own name it is, or else the last.
- **"Minced"** stays before a name that the store doesn't list, as in "minced beef" or "lean, minced
  beef", and is dropped after one, as in "shallots, minced". So if the store lists "beef", minced
  beef counts as that until it's added too.
- **"Pepper"** by itself is the spice, unless it's plural or counted, whole or in slices. Then it's
  saved as "peppers", in a recipe, in the pantry, and in the store if it's sold loose. The two never
  stand for each other.
- **Cans** are kept apart from fresh food, which is what the store has in Produce, Meat & fish or
  Frozen, and not in a can.
  - A can of a stated size gets a name of its own. "1 (28 oz) can tomatoes", "1 (28 oz can)
    tomatoes", "28 oz tomatoes, from a can" and "28 oz tomatoes, canned" are all listed as "canned
    tomatoes". A choice, such as "fresh or canned", changes nothing.
  - A can with no size has the food's own name, and a line of its own unless the product's
    conversion names cans. So "2 cans tomatoes" gets "No package in this unit" in the preview. It's
    listed as 2 cans of tomatoes under Produce, with "Can't convert this unit" and no price, and
    fresh ones at home don't count toward it. If the line has an unused number, which may be the
    size, it's "canned tomatoes".
  - A can after a plus isn't added to fresh food, so its size gets "Check the amount".
  - Dropping words doesn't lead to the store's name for a can or a jar, unless the line says "can"
    or the store has the plain food canned too. So "diced tomatoes" are the store's can, and "finely
    diced tomatoes" are fresh.

### The list

- **A conversion** belongs to a product, as in "1 = 1 cup = 6 oz" for onions, and is never guessed.
  Converting and scaling each round by under a millionth of a gram, milliliter or item. Needs are
  rounded down and supplies up, so that an exact fit never buys a spare package. Amounts are shown
  to the nearest kitchen fraction, but an amount to buy is always rounded up.
- **The cheapest packages win,** even if they leave more over. A product can have four sizes, and
  the search tries any number of one with up to 12 of each other.
- **A line with no package** in its unit is listed by its amount, rounded up by less than a quarter
  pound, a quarter cup or one item. It has no price, and the total says how many it leaves out.
- **A line is too large to convert** if it would come to over a metric ton, a thousand liters or a
  million items. It stands alone, can't be ticked, and adds nothing to next week's pantry.
- **"To taste"** is met when the pantry and the list leave more than a trace in any unit, after all
  of the week's measured amounts. Otherwise the list buys packages that leave that much, or asks for
  "a little" if the store has none. It takes nothing off the leftovers, but uses up "a little",
  unless a postponed dinner has it "to taste" too. "A little" that's unused meets it next week, if
  it keeps.
- **Hand-added items** are never merged with a recipe's, and never go into the pantry.
- **A tick** remembers which packages were picked up, and lapses if the list comes to ask for more.
  What counts as bought is the list's amount, or the cart's if that's more, but the prices shown are
  always the list's. A line can't be ticked if its product's name or unit has changed since it was
  shown.

### Leftovers

- **A trace** is up to a sixteenth of a teaspoon, an ounce, a gram or a milliliter, or a thousandth
  of whatever the product is counted in. A package that's only a trace is never chosen. A trace of a
  leftover is dropped if a cooked dinner used some of that food, unless it's enough for the
  postponed dinners. In its last week, a trace or "a little" is always dropped, unasked. What's
  dropped isn't shown, doesn't count toward a suggestion, and doesn't reach next week's pantry.
- **A recipe is suggested** if enough is left of more than half of its ingredients, not counting
  staples. What's untouched in the pantry counts as left. "To taste" is met as it is on the list,
  and a recipe is short of something if it would use up what the week has "to taste". Each
  suggestion, and each recipe under "Add dinner", shows what it would add to the bill.
- Suggestions with measured amounts of the most ingredients that won't keep come first, and name
  them. An amount counts only if it converts to the leftover's unit. "Add dinner" doesn't use this
  order.

### How long food keeps

- A product keeps for 1 to 52 whole weeks, or always if that's blank. Staples, frozen food and
  whatever the store doesn't list keep always.
- Food is in its first week when it's bought or typed in, and only "Start next week" ages it,
  counting up to 52. It's in its last week once its age reaches or passes its product's time. Food
  that keeps always ages too, so a time that's set or changed applies at once, though it removes
  nothing.
- Dinners use the oldest food first, then this week's shopping, and frozen food last. All of it
  comes off the list, whatever its age. What they leave of food in its last week is under "Won't
  keep".
- Correcting a pantry amount downward takes food off in that order, and upward adds new, unfrozen
  food. After a correction in a unit that can't be converted, all of it has the age of the row's
  oldest food, and is frozen only if the whole row was.
- Food is frozen as it's added, or when a week starts, and only a dinner thaws it. The "Frozen"
  aisle doesn't mark anything as frozen.

### Starting next week

- What won't keep is thrown out, unless you choose "Freeze" or "Still good". What's still good is a
  week older, so it's asked about again. While there are dinners to list, the foot of the dialog
  counts what will be thrown out.
- The dinners are listed in the week's order, unmarked. Each that you mark "Didn't cook" is
  postponed, with its day and its people, and the others are taken as cooked.
- What was bought goes by the whole list as it stood. The new week has no ticks, so what you never
  bought for a postponed dinner is on its list again.
- A postponed dinner's food stays in the pantry, and ages like the rest. If it's in its last week,
  the dialog asks about it, and the dinner's row names it.

### Saving

- Undo takes back the last 50 changes, until you reload or another tab makes one.
- "Empty them" asks first once the dinners or the pantry differ from the sample's, since your own
  changes go as well.
- A recipe's or a product's form asks before you leave it unsaved, and before it replaces a version
  that another tab has saved. Whatever you don't edit in a product's form stays exactly as it was.
- Among the staples, Enter adds the one that you typed, unless you've moved to a suggestion.
- An older save or backup is brought up to date once. If it has no times, all its food is in its
  first week, and each product whose own name is a sample product's, capitals and plurals apart,
  gets that time. Its counted pepper becomes "peppers".

## Limits

- **All food is taken as good through its last week.** The page counts weeks and not days, so meat
  that's bought on Sunday counts toward Saturday's dinner. It can't tell how old food was when you
  typed it in, or that a week has passed unless you start the next. Check the food itself.
- A browser that's killed can lose its last changes. A save that can't be read is set aside at the
  next change, and there's no button to recover it.
- The list must cover the recipe, so "454 g" by itself buys two 1 lb packs, and a 15 oz can buys two
  of 14½ oz.
- A range that's too wide is refused with "Use a number above zero", which doesn't say what's wrong.
- A suggestion counts an ingredient once for each line that it would have on the list. So "1 tsp
  paprika" and "paprika, for garnish" are two, and a recipe can be suggested with only half on hand.
- By keyboard, a dinner changes day with Left and Right, though the days run down the page.

### Amounts that are misread, with no warning

There's no warning for an unread number in words, or for a number that was used wrongly.

- These are too little. "Eggs, fifteen" buys six, "1 000 g flour" is 1 g, "2-8 oz cheddar" is 8 oz,
  and "1 salmon fillet (per person)" is one in all.
- These are too much. "4 1/4-lb fillets" is 4¼ lb, and "1 lb 450 g beef" is the sum of the two. "2
  cans black beans (30 oz)" is 30 oz in each can, and cups that were meant as the total can go the
  same way. "4 cups (4 oz) Parmesan" goes by the cups, which weigh 12 oz.
- Before the name, a length or a blend is read as the amount, so "6-inch tortillas" is 6, and "80/20
  ground beef" is 4.
- After a comma, an ingredient that the store doesn't list is dropped, as the paprika is in "salt,
  pepper, and paprika".
- A hand-added item is priced by what was read of it, so "milk, eggs, bread" costs only the milk.
- Clicking a dinner's name shows its scaled recipe, which drops remarks and rounds. "2 eggs, plus 1
  yolk" is shown as "2 eggs", and 7 tbsp as ⅜ cup. The list goes by the exact amounts.

### Names that can mean the wrong food

- **Only "pepper" by itself is told apart by its plural or its count.** So with "red pepper" as a
  staple, "2 red peppers" buys nothing. Give the two different names, such as "red pepper flakes".
  "1 cup diced pepper" is the spice, so write "peppers".
- A can with no size takes the store's name for the food, so "1 can peas" is listed as "frozen
  peas".
- Cans are kept apart only from food that the store listed as fresh or frozen when the recipe was
  saved. Otherwise "2 (5 oz) cans tuna" and "1 lb fresh tuna" share a line.
- Nothing else is kept apart that way. In the sample store, "fresh peas" buys frozen ones, and a jar
  of mushrooms buys fresh ones. A staple such as "minced onion" stands for all onions.
- A word that looks like a container is dropped after a weight or a volume, so "½ cup cane syrup" is
  syrup, and "1 lb bottle gourd" is gourd.
- The sample store counts lemon and lime juice as the fruit, so a bottle at home counts toward "Zest
  of 2 lemons". To change that, take the juice out of the fruit's other names in the store.

### The pantry and the cart

- **Postponing a dinner doesn't make its food keep.** Its meat is thrown out and bought again,
  unless you choose "Freeze" or "Still good". Its row can miss a garnish that's at home in another
  unit, such as sprigs of parsley, though the dialog asks about it.
- Cans in the pantry under a fresh product's name, such as 3 cans of "salmon", get that product's
  time, and are thrown out by default. Food loses its time if you delete its product, or the name
  that it's saved under.
- A new week saves food under the name on the list, so "shredded coconut" becomes "coconut". If you
  then add "shredded coconut" to the store, it's bought again. So is anything that was bought as "a
  little", once you give it a package.
- Next week's pantry, and a tick of over 200 packages of one size, are saved in the first unit of
  the product's conversion. Correcting that conversion later doesn't correct them.
- Ticking a line again replaces what was in the cart for it. If both came home, correct next week's
  pantry. The total leaves out what's in the cart but no longer needed, so a suggestion that uses it
  can have both a price and "Nothing more to buy".
- "Start next week" stays open when another tab starts the week, and would then start a second one.
  Delete doesn't ask if another tab has changed the recipe. Undo, in the same tab, takes either
  back.

## Finding your way in the code

The rules are in site/src/rules, which has no vars or views, and the screens are in site/src/views.
Only the `Kitchen` is saved, and the list is worked out from it again after each change.

| To see how the page | Start at |
|-|-|
| reads a recipe's line | rules/ingredient.stet |
| matches a name to a product | rules/catalog.stet |
| works out the list | rules/lines.stet |
| corrects the pantry, ticks a line or starts a week | rules/pantry.stet, cart.stet and new_week.stet |
| opens an older save | old_saves.stet |

Tests are filed by subject, as in rules/hyphens.tests and rules/cans.tests, and a screen's are
beside it. They share page_helpers.tests, rules/helpers.tests and rules/reading_helpers.tests. Two
compare the program with plain models of their own. rules/keeping.tests follows each ounce through
random runs of weeks, and week_model.tests shops through the page itself in 32 random weeks.

Of Stet's parts, the page uses the starter's look, icons, dialog, toasts, menus, combobox and
MultiSelect, uploads, extra/data_table, extra/sortable and extra/undo. It leaves out these:

- tabs, since the screens are links, so that Back and reload work.
- data_table for the list and the pantry, which are checklists in a fixed order, with no columns to
  sort.
- tooltips and shortcuts, since much of its use is on a phone.
