# Groceries From Recipes

Pick the week's dinners, and get one priced grocery list. The page merges ingredients across cups,
ounces and counts, takes off what's in the pantry, chooses packages to cover the rest, and shows
what will be left over. It has no server, and keeps everything in your browser.

It's written in Stet, whose pages are experimental. It has only been tried in Chromium.

    stet run --watch    # serves the page, and needs Node 22.15 or later
    stet test
    stet prove
    stet release        # writes the site to site/dist

## Using it

A first visit has a sample week and pantry, which one button empties. Once the dinners or the pantry
differ from the sample's, it asks first, since your own changes to them go as well.

- **Week:** add dinners, and set how many will eat. Each recipe shows what it would add to the bill.
  Click a dinner's name for its scaled recipe.
- **List:** tick things off, aisle by aisle, and add anything else by hand. Open a line to see which
  dinners it's for.
- **Leftovers:** see what will remain, what won't keep, and the saved recipes that it would mostly
  make. "Start next week" asks which dinners you didn't cook and what to do with what won't keep,
  and turns the rest into the new pantry.
- **Pantry:** enter what's at home, frozen or not, and see what's to be used this week. Name the
  staples that never run out. Enter adds the one that you typed, unless you've moved to a suggestion.
- **Recipes:** type or paste ingredients, and see how each line is read.
- **Store:** set package sizes, prices, conversions, how long things keep and the order of the
  aisles. Those that come with the page are rough examples, in US dollars. Whatever you don't edit in
  a product's form stays exactly as it was.

Undo takes back the last 50 changes, until you reload or another tab makes one. To shop with another
device, copy the list, print it, or carry a backup across. A recipe's or a product's form asks before
you leave it unsaved, and before it replaces a version that another tab has saved meanwhile.

## What won't keep

- A product keeps for 1 to 52 whole weeks, or always if that's blank. Staples, frozen food and
  whatever the store doesn't list keep always.
- Food is in its first week when it's bought or typed in, and only "Start next week" ages it. It's
  in its last week once its age reaches or passes its product's time. Food that keeps always ages
  too, so a time that's set or changed applies at once. That removes nothing.
- Dinners use the oldest food first, then this week's shopping, and frozen food last. All of it
  comes off the list, whatever its age.
- Correcting an amount downward takes food off in that order, and correcting it upward adds new,
  unfrozen food. A correction in a unit that can't be converted is neither, so all of it gets the
  age of the row's oldest food, and is frozen only if the whole row was.
- Food is frozen as it's added, or when a week starts. There's no thawing, other than by a dinner.
  The "Frozen" aisle doesn't mark anything as frozen.
- "Won't keep" has what the dinners leave of food in its last week. A trace of that is dropped, and
  never listed.
- Suggestions with measured amounts of the most ingredients from "Won't keep" come first, and name
  them. "To taste" doesn't count, and nor does an amount that can't be converted to the leftover's
  unit. The list of all recipes under "Add dinner" isn't reordered.
- "Start next week" throws out what won't keep, unless you choose "Freeze" or "Still good". What's
  still good is a week older, so it's asked about again.
- A save or a backup from before there were times opens with all its food in its first week. Each
  product whose own name is a sample product's, capitals and plurals apart, gets that time, once.

## A dinner that wasn't cooked

- "Start next week" lists the dinners in the week's order, none of them marked. Each one that you
  mark "Didn't cook" stays, on its day and for its number of people. The others are taken as cooked.
- A mark doesn't change what was bought, which goes by the whole list as it stood. The new week has
  no ticks, so what you never bought for a kept dinner is on its list again.
- The cooked dinners use the oldest food first, and a kept dinner's food stays in the pantry, a week
  older like the rest.
- **A mark doesn't make food keep longer.** If a kept dinner's food is in its last week, the dialog
  asks about it, and the dinner's row names any that it has a measured amount of. It's thrown out and
  bought again, unless you choose "Freeze" or "Still good". While there are dinners to list, the foot
  of the dialog counts what will be thrown out.
- "A little" of something stays if a kept dinner has it "to taste", even if a cooked one had it too.
  A trace stays if it's enough for the kept dinners. In its last week, either is dropped unasked.

## How a recipe's lines are read

A line has an amount and a name. What's in brackets or after a comma is a remark, unless it's in one
of these forms. Capitals make no difference, except that T is a tablespoon and t a teaspoon.

| Form | Examples | Read as |
|-|-|-|
| Numbers | 1.5, 1 1/2, 1-1/2, 1½, 1 and 1/2, one and a half | 1½ |
| Numbers in words | one to twelve, a, an, half, half of an | 1 to 12, or ½ |
| Dozens | a dozen, 2 dozen, half a dozen | 12, 24, 6 |
| Lead-ins | About 2, Juice of 2, Zest of 2, Zest and juice of 2 | 2 |
| Ranges | 2-3, 2 to 3, 2 or 3 | 3 |
| The amount last | "rice, 2 cups", "rice: 2 cups", "rice (2 cups)" | 2 cups |
| An amount in two parts | 1 lb 8 oz, a pound and a half | 1½ lb |
| An amount restated | 200g/7oz, 200 g or 7 oz, 200 g (7 oz) | 200 g |
| Grams restated as up to 1% less | 454 g (1 lb), 454g/16oz | 1 lb |
| A count and a size | 2 15-oz cans, 2 x 15 oz cans, 2 (15 oz) steaks | 30 oz |
| The same with a hyphen | 2-15 oz cans, 2-15 oz can, 2-15 oz steaks, 6-5 oz thighs | 30 oz |
| A container's size, in brackets anywhere | 2 boxes (16 oz) spaghetti, 2 bags rice (16 oz each) | 32 oz |
| The size of all the containers | 2 cans tomatoes (28 oz total) | 28 oz |
| Their count restated | 2 cans black beans (about 3 cups) | 2 cans |
| More after "plus" or "+" | "2 cups cheddar, plus 1 cup for topping" | 3 cups |
| A label | "For the sauce: 2 cups milk" | 2 cups of milk |
| A numbered line | "4. 8 oz cheddar", "4) 8 oz cheddar", "4)8 oz cheddar" | 8 oz |
| Adjectives before the name | "1 cup cooked, diced ham" | 1 cup of cooked ham |
| No amount | "salt, to taste" | a little |

- A line is numbered if it begins with a whole number, then either ")", or "." and a space. A bullet
  may come first. The rest is read as it would be alone, and the number gets "Check the amount" only
  if the rest has no amount, as in "2. eggs".
- After the name, a length such as "6-inch" or "2 cm" is never the amount, and nor is a blend whose
  two numbers add up to 100, such as "80/20". Such a line gets "Check the amount", and is read as a
  little if it has no other.
- A range whose top is over four times its bottom, such as "1 to 6 tbsp", is refused, unless it has
  "or".
- Containers are cans, jars, boxes, bags, tubs and the like, as listed in
  site/src/rules/wording.stet.
- Two numbers with a hyphen are a range only if the second is larger. Otherwise they're a count and a
  size, if the count is at most 12 and a weight or a volume follows, so "8-6 oz salmon fillets" is
  48 oz. If not, as in "3-2 onions", the first counts, with "Check the amount".
- Where the second is larger, a hyphen still joins a count of up to 12 to a size if the container is
  plural, or the size is at least double the count. It also joins a count of up to 6 to the ounces of
  fillets, steaks and the like. Otherwise it's a range, as in "14-15 oz can" or "8-10 oz fillets".
- Of an amount and its restatement, the first counts, unless it's in grams or kilograms, and the
  second is in ounces or pounds that come to less by at most 1%. So "500 g (1 lb)" is 500 g.
- Cups or spoons in brackets after the name, with no "each" or "total", restate the count if the
  store's conversion puts them near it, by the rule for a restated amount below. **Otherwise they're
  each container's size, with no warning,** even if they were meant as the total. So "2 cartons
  chicken broth (4 cups)" is 8 cups. A conversion can name cans, jars and packs, and no other
  container.
- A can of a stated size is never met with what the store sells fresh or frozen, which is what it has
  in Produce, Meat & fish or Frozen, and not in a can. "1 (28 oz) can tomatoes", "1 (28 oz can)
  tomatoes", "28 oz tomatoes, from a can" and "28 oz tomatoes, canned" are all listed as "canned
  tomatoes". A remark that offers a choice, such as "fresh or canned", changes nothing. A can after
  a plus isn't added to fresh food, so its size gets "Check the amount".
- Words such as "chopped" and "sliced" are dropped from a name, and the store's longest name that
  then fits wins. So "sliced fresh mozzarella" is "fresh mozzarella", if the store lists that. A name
  for a can or a jar is passed over, unless the line says "can" or the store has the plain food
  canned too. So "diced tomatoes" are the store's can, and "finely diced tomatoes" are fresh.
- "Minced" stays before a name that the store doesn't list, as in "minced beef" or "lean, minced
  beef", and is dropped after one, as in "shallots, minced". So if the store lists "beef", minced
  beef counts as that until it's added too.
- "Pepper" by itself is the spice, unless it's plural or counted, whole or in slices. Then it's saved
  as "peppers", in a recipe, in the pantry, and in the store if it's sold loose. So is counted pepper
  in an older save or backup. The spice and the vegetable never stand for each other.
- "Rib" is a unit only of celery, where it's a stalk. Anywhere else it's part of the name, as in
  "2 rib eye steaks", so the pantry and the store don't take it as an amount of anything else.
- An amount after a plus is added only if it's in the same kind of unit, and names no other
  ingredient. "Plus more" adds nothing.
- The words before a colon are a label if both an amount and a name follow, unless the store lists
  those words or they have a measured amount of their own.
- A line is read when its recipe is saved, with the store as it is then. So an older recipe keeps
  its reading until it's next saved.
- Hand-added items are priced by the same reading. The pantry and the store take the same numbers,
  dozens and ranges, but count the smaller end of a range. They refuse a count and a size.

**No reader gets every line right.** If a line has a number in figures that the page made no use of,
other than a percentage, the preview says "Check the amount" beside it. The recipe can still be
saved. Every number in the forms above counts as used. There's no such warning for an unread number
in words, as in "eggs, fifteen", or for one that was used wrongly. Limits, below, has those known.
- A second amount counts as restated only if it's near the first: equal in the same unit, within a
  quarter in the same kind of unit, within a third by the store's conversion for something counted,
  and from a hundredth of it to under double between a weight and a volume. If the store has no
  conversion, a weight and a volume are taken to agree, and a count isn't. So "2 chicken breasts
  (12 oz each)" is read as 2, and flagged, since the sample store's weigh 8 oz. If only the second is
  in the kind of unit that the packages are, it can be at most 12% more than the first.
- A line is one ingredient. If it lists another of the store's products after a comma, other than a
  staple, the preview asks you to put that on its own line.
- A heading, such as "For the sauce:", isn't saved, and nor is a numbered line that's blank. The
  preview shows them only to flag a number.

## The rules

The rules are in site/src/rules, which has no vars or views. The list is never saved, and is worked
out again from the recipes and the pantry after each change. The names in brackets say where to find
each proof.

**The proofs start from a recipe as it was read.** Reading amounts, the size of each unit and of a
trace, and which names mean the same food are only tested. So a line that's misread, or matched to
the wrong product or to a staple, can leave a dinner short with every proof still true. Limits,
below, has some that do.

**The pantry and the list together cover every chosen recipe, and leave some for "to taste".**
- Proved: what's at home plus what the list says to buy is at least what the dinners need, scaled to
  their eaters. Your staples are taken to be at home. Each line of the list buys only its own
  product's packages (`all_lines`), and buys nothing if the pantry has enough (`Line`).
- Proved: if an ingredient has no amount and isn't a staple, more than a trace of it is left after
  the week's measured amounts, or else "a little" is on the list or at home (`all_lines`). Nothing
  extra is bought if that much would be left anyway (`with_some_to_taste`).
- Proved: converting and scaling give the right quantity, but for the rounding that's described
  below (`Product.convert`, `scale`).
- Proved: choosing between an amount and its restatement never takes off more than 1%
  (`amount_meant`).
- Only tested: that recipe lines in the forms above are covered, for random amounts and eaters.

**A can of a stated size isn't met with fresh or frozen food, nor peppers with pepper.**
- Only tested: random products with "can" in each place on a line, and pepper of both kinds in random
  wordings and stores. So is which of the store's names wins. Limits has the exceptions.

**Changing only a product's price changes nothing else about it, or in the pantry or the cart.**
- Proved: if only prices were typed in a product's form, and the form is accepted, it gives the same
  product but for those prices (`only_prices_change`). Saving a product changes nothing outside the
  store, and loses no other product (`save_product`).
- Only tested: that the form is accepted and its product is stored as it is, and that editing any
  other field leaves the rest exact too.

**Numbering a recipe's lines never changes what the list buys.**
- Only tested: a random line is saved with the same name and amount, numbered or not.

**A number in figures that isn't used nearly always gets a warning.**
- Only tested: changing any one number in a random line has to change its amount, or bring a
  warning, unless it's the line's number or a percentage. Limits has lines that get none.

**Removing a recipe takes away only its own contribution, and leaves hand-added items alone.**
- Proved: removing a dinner lowers each need by exactly that dinner's share, and leaves the
  hand-added items, the cart and the pantry alone (`remove_dinner`). Deleting a saved recipe removes
  just its own dinners, and leaves the same things alone (`delete_recipe`).
- Proved: adding or moving a dinner, setting its eaters and saving a recipe each take effect, and
  leave those things alone too. Adding, ticking or removing a hand-added item changes no other
  (kitchen.stet).

**Amounts in units that can't be converted stay on separate lines.**
- Proved: two kinds of unit, such as cups and ounces, share a line only if the product's conversion
  names both (`unconvertible_amounts_stay_apart`). Amounts of one product that can be converted do
  share a line, unless they're too large (`convertible_amounts_merge`). Neither proof is about "to
  taste", which isn't an amount.
- Proved: a product's line has only the names that were matched to that product
  (`one_line_has_one_product`). Each line counts all of its own amounts and no others, and no line
  appears twice (`all_lines`).

**The list has everything once, and its total adds up.**
- Proved: each hand-added item, and each line with something to buy or in the cart, is listed
  exactly once, under its own aisle. Nothing else is listed (`by_aisle`).
- Proved: the total is the price of those lines' packages plus that of the hand-added items. The
  ticked total is exact too, as are the counts of items, ticks and missing prices
  (`totals_count_everything_once`).
- Proved: a line has a price if one of its packages converts to its unit and holds more than a
  trace. It never costs more than buying just one size would (`all_lines`). A line with no such
  package is rounded up by less than a quarter pound, a quarter cup or one item (`Line`).
- Only tested: the order of the list, the price and aisle that are guessed for a hand-added item,
  and that the packages are the cheapest mix. That's compared with a full search of small cases. The
  page's search tries any number of one size, with up to 12 of each other.

**A tick means that the cart has enough.**
- Proved: a line is ticked just when it's in the cart, in at least the amount that it says to
  buy. The pantry and the cart then cover it (`Line.is_ticked`). Once everything is ticked, they
  cover the whole week, staples apart (`totals_count_everything_once`).
- Proved: ticking sets the cart to just that amount, in place of any that was there. Unticking takes
  it all out, and neither changes anything else (`tick`). A tick puts nothing in if the line is too
  large to convert, or if its product's name or unit has changed since it was shown. That's checked
  on every call.
- Only tested: that the cart still has the same packages after their conversion is changed.

**Leftovers are real food.**
- Proved: what's left is what was at home, plus what's bought, less what the dinners need, except
  that a trace is dropped (`Line.left_over`). What's bought is the list's amount, or the cart's if
  that's more.
- Proved: "Start next week" makes up no food. The new pantry has what was at home or bought, less
  what was cooked. All that's missing from it is what's thrown out, traces, and lines that are too
  large to convert. Hand-added items go only if they were bought, and the recipes, the staples and
  the store stay as they were (`finish_week`).
- Proved: what's thrown out is what's listed for the dialog, in just those amounts
  (`what_wont_keep`).
- Proved: if a suggestion is short of nothing, the leftovers and the staples cover it for the
  household, and leave some for what it has "to taste" (`fit_of`).
- Only tested: that such a suggestion also leaves some for the week's own "to taste", which recipes
  count as mostly leftovers, their order, and what each would add to the bill.

**Food in its last week never reaches next week's pantry, unless it's frozen or still good.**
- Proved: with "Throw out", only frozen food and food that's younger than its product's time reach
  the new pantry. "Freeze" and "Still good" save just the amount listed. What isn't frozen gets a
  week older, counting up to 52 (`finish_week`).
- Proved: each line goes by its food's saved ages and its product's time, and a staple keeps always
  (`all_lines`). Dinners use the oldest food first, then the shopping, and frozen food last
  (`leftover_of`).
- Proved: correcting a pantry amount works out the right ages, if its unit converts. Less comes off
  in that same order, and more is new food (`corrected`).
- Proved: leftovers are saved under a name that means their own product, in the store as it is then
  (`Catalog.measure`). Food loses its time if you delete its product, or the name that it's saved
  under.
- Only tested: that each food gets the choice that you made for it, or else "Throw out". So are
  storing a correction's ages in the pantry, a correction that doesn't convert, reading a time, the
  times that an older save gets, and which shelf a leftover is on. site/src/rules/keeping.tests
  follows each ounce through random runs of weeks, and compares it with a plain model.

**Next week starts with just the dinners that you marked, each once, with its day and its people.**
- Proved: the new week has those dinners unchanged, no others, and no ticks (`finish_week`).
- Proved: a mark doesn't change what was bought. It only stops that dinner's food from counting as
  cooked (`lines_keeping`).
- Proved: if you had enough of something for the whole week, the new pantry has enough for the kept
  dinners' measured amounts. The exceptions are food that won't keep and isn't saved, and lines that
  are too large to convert (`finish_week`).
- Proved: with no marks, every dinner counts as cooked, and the new week is worked out from the list
  just as it's shown (`finish_week`, `all_lines`).
- Proved: the dinners to mark come once each, from Sunday to Saturday (`dinners_in_order`).
- Only tested: the boxes, the dialog's warnings, and that a kept dinner's "to taste" is still met.

**Where the proofs stop.** They're about the numbers that the rules return, and say nothing of a
call that panics. That no sum overflows is checked at run time, as is a saved kitchen when it's
read. These are only tested:
- that a line of just "a little" can be ticked, and reaches next week's pantry if it isn't used.
- passing the rules their values, putting amounts and prices into words, saving, Undo and all that's
  drawn. The printed layout isn't tested.

site/src/week_model.tests shops through the page in 20 random weeks, and in 12 that end by keeping
dinners. It compares the prices, ticks, shelves, questions and new pantry with a plain model.

## Choices that the brief left open

- A conversion belongs to a product, as in "1 = 1 cup = 6 oz" for onions, and is never guessed. "oz"
  is a weight and "fl oz" a volume. Cups and spoons are US ones.
- Converting and scaling each round by under a millionth of a gram, milliliter or item. Needs are
  rounded down and supplies up, so that an exact fit never buys a spare package. Amounts are shown
  to the nearest kitchen fraction, but an amount to buy is always rounded up.
- **A trace of a leftover is dropped,** if a dinner used some of that ingredient. It isn't shown,
  doesn't count toward a suggestion, and doesn't reach next week's pantry. A trace is up to a
  sixteenth of a teaspoon, an ounce, a gram or a milliliter, or a thousandth of whatever the product
  is counted in. The one exception is for a dinner that wasn't cooked, above.
- A line with no package in its unit is listed by its amount, with no price. The total says how many
  such lines it leaves out.
- An amount that would convert to over a metric ton, a thousand liters or a million items stays on
  a line of its own. That line can't be ticked, and adds nothing to next week's pantry, even if
  you choose "Freeze" or "Still good".
- The cheapest packages win, even if they leave more over. A product can have four sizes. One that's
  only a trace is never chosen.
- An ingredient with no amount, such as "salt, to taste", is met when the pantry and the list leave
  more than a trace of it in any unit, after all of the week's measured amounts. Otherwise the list
  buys packages that leave that much, or asks for "a little" if the store has none. It takes nothing
  off the leftovers, but uses up "a little". One that was bought and never used meets it next week,
  if it keeps that long and the store still has no package of it.
- Suggestions go by the same rule. A recipe is also short of something if it would use up what the
  week has "to taste".
- If a backup gives two products the same name, it means the one whose own name it is, or else the
  last.
- Hand-added items are never merged with a recipe's, and never go into the pantry.
- A tick remembers which packages were picked up, and lapses if the list comes to ask for more. The
  prices shown are always those of the list as it is now. Next week's pantry, and a tick of over 200
  packages of one size, are saved in the first unit of the product's conversion, so correcting that
  conversion later doesn't correct them.
- "Mostly from leftovers" means that enough is left of more than half of a recipe's ingredients, not
  counting staples. What's untouched in the pantry counts as left. An ingredient counts once for each
  line that it would have on the list.

## Limits

- **All food is taken as good through its last week.** The page counts weeks and not days, so meat
  that's bought on Sunday counts toward Saturday's dinner. It can't tell how old food was when you
  typed it in, or that a week has passed unless you start the next. Check the food itself.
- A browser that's killed can lose its last changes. A save that can't be read is set aside at the
  next change, and there's no button to recover it.
- The list must cover the recipe, so "454 g" by itself buys two 1 lb packs, and a 15 oz can buys two
  of 14½ oz.
- By keyboard, a dinner changes day with Left and Right, though the days run down the page.

**Amounts that are misread, with no "Check the amount".** The preview shows how each was read.
- Too little: "Eggs, fifteen" buys six, and "1 000 g flour" is 1 g. "2-8 oz cheddar" is a range, so
  8 oz. "1 salmon fillet (per person)" is one in all.
- Too much: "4 1/4-lb fillets" is 4¼ lb, "1 lb 450 g beef" is the sum of the two, and "2 cans black
  beans (30 oz)" is 30 oz in each can. "4 cups (4 oz) Parmesan" goes by the cups, which weigh 12 oz.
- Before the name, a length or a blend is still read as the amount, so "6-inch tortillas" is 6, and
  "80/20 ground beef" is 4.
- After a comma, an ingredient that the store doesn't list is dropped, as the paprika is in "salt,
  pepper, and paprika".
- A hand-added item is priced by what was read of it, so "milk, eggs, bread" costs only the milk.
- A dinner's scaled recipe drops remarks, and rounds: "2 eggs, plus 1 yolk" is shown as "2 eggs", and
  7 tbsp as ⅜ cup. The list goes by the exact amounts.

**Names that can mean the wrong food.**
- **Only "pepper" by itself is told apart by its plural or its count.** Any other name is one food,
  singular or plural, so with "red pepper" as a staple, "2 red peppers" buys nothing. Give the two
  different names, such as "red pepper flakes". "1 cup diced pepper" is the spice, so write "peppers".
- Canned and fresh are kept apart only for food that the store listed as fresh or frozen when the
  recipe was saved. Otherwise "2 (5 oz) cans tuna" and "1 lb fresh tuna" share a line. A recipe that
  was saved with a misread can stays so until it's saved again.
- Nothing else is kept apart that way. In the sample store, "fresh peas" buys frozen ones, and a jar of
  mushrooms buys fresh ones. A staple such as "minced onion" stands for all onions.
- A word that looks like a container is dropped after a weight or a volume, so "½ cup cane syrup" is
  syrup, and "1 lb bottle gourd" is gourd.
- The sample store counts lemon and lime juice as the fruit, so a bottle at home counts toward "Zest
  of 2 lemons". To change that, take the juice out of the fruit's other names in the store.

**The pantry and the cart.**
- Cans in the pantry under a fresh product's name, such as 3 cans of "salmon", get that product's
  time, and are thrown out by default.
- A new week saves food under the name on the list, so "shredded coconut" becomes "coconut". If you
  then add "shredded coconut" to the store, it's bought again. So is anything that was bought as "a
  little", once you give it a package.
- Ticking a line again replaces what was in the cart for it. If both came home, correct next week's
  pantry. The total leaves out what's in the cart but no longer needed.
- A kept dinner's row doesn't name a garnish that won't keep, though the dialog asks about it.
- "Start next week" stays open when another tab starts the week, and would then start a second one.
  Delete doesn't ask if another tab has changed the recipe. Undo, in the same tab, takes either back.

## Stet's parts

The page uses the starter's look, icons, dialog, toasts, menus, combobox and MultiSelect, uploads,
extra/data_table, extra/sortable and extra/undo. It leaves out these:
- tabs, since the screens are links, so that Back and reload work.
- data_table for the list and the pantry, which are checklists in a fixed order, with no columns to
  sort.
- tooltips and shortcuts, since much of its use is on a phone.
