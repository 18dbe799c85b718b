# Reviews

## 2027-01-08, at 8032ebb

I read the rules and the views, put about 115 odd lines through the preview, and ran the cases below
through the page. Each starts with the sample store and an empty week and pantry, and its recipe
serves four and is planned for four.

I found nothing wrong with keeping a dinner three weeks running, correcting frozen food up and down,
restoring a backup twice and undoing it, a backup that's cut short, full storage, 300 random steps,
the dialog on a 360 px phone, or the list in its print style. A change of eaters took 0.2 s with 100
recipes, 0.7 s with 300 and 4 s with 1,000, when most of them were being suggested.

### Bugs, worst first

1. **A count and a size are read as a range that can't be one, and the dinner is short.**
   - Input: "8-6 oz salmon fillets" and "4-4 oz chicken thighs".
   - Right: 48 oz and 16 oz, or else "Check the amount". Nobody writes a range from 8 down to 6, or
     from 4 to 4, and the list must cover the recipe. "6-6 oz salmon fillets" is read as 36 oz.
   - Seen: 8 oz and 4 oz, with no warning. The list buys one 12 oz pack for eight fillets. README.md
     calls these ranges, so its rule is wrong as well.
2. **One more word, such as "sliced", buys a different product.**
   - Input: add "fresh mozzarella" to the store, at 8 oz for $4.99, and put 8 oz of it in the pantry.
     Plan "8 oz sliced fresh mozzarella".
   - Right: nothing to buy. README.md says that such words are dropped "unless they're in the
     store's name for it". "8 oz fresh mozzarella, sliced" is read as the right product.
   - Seen: the list buys a bag of the ordinary mozzarella for $2.79, with no warning, and the pantry
     says of the fresh, "No dinner needs it". Likewise, with "fresh dill" in the store, "1 bunch
     chopped fresh dill" is listed as "dill", with no price.
3. **With pepper as a staple, peppers are left off the list.**
   - Input: with "pepper" among the staples, plan "3 large peppers, sliced" and "1/2 tsp pepper".
   - Right: three peppers are on the list. They aren't the spice, and nothing at home covers them.
   - Seen: the list is empty, the preview has no warning, and "Already at home" has "peppers".
4. **Changing a price cuts a renamed product off from its food, if its old name had a comma.**
   - Input: rename "ground beef" to "beef, ground", add 1 lb of it to the pantry, and rename it back.
     Plan "1 lb ground beef", which rightly buys nothing. Now change only its price, to 6.49.
   - Right: still nothing to buy, and the beef is still to be used this week.
   - Seen: the list buys a pack for $6.49. The pound at home becomes "beef, ground", which no dinner
     needs and which keeps always. So "Start next week" carries raw meat over without asking, which
     breaks the rule for food in its last week. "1 lb beef, cubed" is now read as ground beef, too.
5. **A second amount that's far below the first gets no warning.**
   - Input: "4 cups (4 oz) finely grated Parmesan", or "8 cups (4 oz) cheddar".
   - Right: "Check the amount". By the store's conversions the cups are three and eight times the
     weight, and README.md allows "under double". "4 oz (8 cups) cheddar" is flagged.
   - Seen: no warning, and the list buys two 6 oz wedges for 4 oz of Parmesan.
6. **A space in a thousand leaves one gram.**
   - Input: "1 000 g flour".
   - Right: 1 kg, or else a warning, since a number in figures never goes unused without one.
   - Seen: 1 g, with no warning. The list buys one 2 lb bag, which is short.
7. **A kept dinner's row doesn't say that its garnish won't keep.**
   - Input: put 6 sprigs of parsley in the pantry, and plan "parsley, for garnish", which buys
     nothing. Open "Start next week", and mark the dinner.
   - Right: its row says "Won't keep: parsley". README.md says that the dialog says so, and asks.
   - Seen: it asks, further down, but the row says nothing. By default the parsley is thrown out,
     and the new list buys a bunch.

### For the owner to decide

Each of these follows README.md or is left open by it, and could still hurt. The limits that you've
already settled aren't repeated.

1. **Should canned and fresh stay apart when the store doesn't list the food?** "2 (5 oz) cans tuna"
   and "1 lb fresh tuna" make one line, "tuna, 26 oz". For food that it does list, "1 cup fresh peas"
   is read as frozen peas, and "1 (12 oz) jar sliced mushrooms" buys a box of fresh ones.
2. **Should an ingredient after a comma get a warning when the store doesn't list it?** "salt,
   pepper, and paprika" is read as salt, so the paprika is on no list, and nothing says so.
3. **Should an unsure reading get "Check the amount"?** None of these does. "2-8 oz cheddar" buys one
   8 oz block, though two may be meant. "2 cans black beans (30 oz)" buys four cans. "1 salmon
   fillet (per person)" is one fillet for all four.
4. **Should cans keep always?** "salmon, 3 cans" in the pantry gets fresh salmon's one week, so all
   three are thrown out by default at the next "Start next week".
5. **Should a kept dinner's meat still be thrown out by default?** The ticket says that its food
   stays. The dialog does warn, but if you only mark the dinner, its meat is bought again.
6. **Should a second tick add to the cart?** Tick a 15 oz can of crushed tomatoes, and then plan
   10 oz more. The list asks for a 28 oz can, with "15 oz in the cart". Ticking that forgets the
   first can, so if both came home, next week's pantry has 3 oz and not 18.
7. **Should "Start next week" close when another tab starts the week?** It stays open, and shows the
   new week. Pressing "Clear the week" there starts a second one, and takes the dinner that was just
   kept as cooked. Only that tab's Undo brings it back.

## 2027-01-08, second review, at f3b2970

The program hasn't changed since the review above, whose findings aren't repeated. I drove the
released page in Chromium, and looked at store edits in mid-week, pantry corrections, hand-added
items, suggestions, the scaled recipe and about 110 more odd lines. Cases start as they do above.

No proved rule failed in the built JavaScript. In 150 random weeks, with up to 99 eaters, mixed ages
and kept dinners, the prices, the cart and the next pantry matched a model in exact fractions. I also
found nothing wrong with double clicks, dragging a dinner and undoing it, bad numbers of eaters, Back
or Escape over an unsaved recipe, a pantry correction while another tab ticks, or a save that's cut
short. "Add dinner" opened in 0.3 s with 300 recipes, and in 1 s with 1,000.

### Bugs, worst first

1. **A can is met with fresh food, if "can" is inside the brackets.**
   - Input: "1 (28 oz can) tomatoes", "2 (6 oz cans) salmon" or "1 (15 oz can) peas".
   - Right: canned tomatoes, as for "1 (28 oz) can tomatoes", and so on. README.md says that a can
     of a stated size is never met with what's sold fresh or frozen.
   - Seen: no warning. The list buys 7 loose tomatoes, or nothing if 7 fresh ones are at home. The
     salmon is a fresh pack for $8.99, and the peas are read as frozen peas.
2. **A count and a size that's a fraction are added together.**
   - Input: "4 1/4-lb salmon fillets", or "2 1/2-lb packs ground beef".
   - Right: 1 lb of each, or else "Check the amount". They're a count and a size, like "2 15-oz
     cans", and "two 1/2-lb packs ground beef" is read as 1 lb.
   - Seen: 4¼ lb and 2½ lb, with no warning. The salmon costs $46.96, and the beef $14.99 where
     $5.99 would do.
3. **An amount that's restated with no slash or brackets is doubled.**
   - Input: "1 lb 450 g ground beef", "200g 7oz mushrooms" or "1 cup 250 ml milk".
   - Right: the first amount, as in "200g/7oz", or else "Check the amount". Nobody gives one amount
     in two parts that are equal, with one of them metric.
   - Seen: 1.992 lb, 398.447 g and 2.057 cups, with no warning. The list buys two packs of beef.
4. **Changing only a price changes the product's conversion.**
   - Input: give bacon a 1 lb pack and the conversion "1 slice = 1/16 lb". Plan "16 slices bacon",
     and tick its one pack. Now change only its price, to 5.99.
   - Right: still one pack, and still ticked. README.md says that an exact fit never buys a spare.
   - Seen: the conversion has become "1 slice = 0.063 lb". The tick lapses, with "15⅞ slices in the
     cart", and the list buys two packs for $11.98. With "1 slice = 1/12 lb", 12 slices at home
     likewise stop covering "1 lb bacon".
5. **Giving a price to something that was bought as "a little" buys it again.**
   - Input: plan "paprika, to taste", tick it, and start next week with that dinner marked "Didn't
     cook". There's rightly nothing to buy. Now add paprika to the store, as a 2 oz jar for $2.99.
   - Right: still nothing to buy. README.md says that "a little" which was bought and never used
     meets "to taste" next week.
   - Seen: the list buys a jar, while the pantry has "a little" and says "This week needs a little".
     Adding the product straight after the tick makes the tick lapse.
6. **"Cane" is taken for a can, and dropped from the name.**
   - Input: put 2 cups of "cane syrup" in the pantry, and plan "1/2 cup cane syrup".
   - Right: nothing to buy.
   - Seen: the list has "syrup, ½ cup", and the pantry says "No dinner needs it". That's so even after
     adding "cane syrup" to the store and saving the recipe again. "1 lb bottle gourd" is "gourd".
7. **A wide range stops the recipe from being saved.**
   - Input: "1 to 6 tbsp milk", "2 to 10 dried chilies" or "1/4 to 2 tsp chili powder".
   - Right: the larger end. README.md gives no limit on a range, and "to" can't join a count to a size.
   - Seen: Save is refused with "Use a number above zero", which doesn't say what's wrong.
8. **A suggestion counts one ingredient twice.**
   - Input: put 2 tbsp of paprika in the pantry. Save, but don't plan, "1 tsp paprika", "paprika, for
     garnish" and "1 lb ground beef".
   - Right: it isn't suggested, since one ingredient of two isn't more than half.
   - Seen: it's under "Mostly from leftovers", with "2 of 3 on hand" and "Uses paprika, paprika."

### For the owner to decide

1. **Should a dinner's scaled recipe keep what was written?** It's the one to cook from, but it
   drops remarks and rounds even when nothing is scaled. "2 eggs, plus 1 yolk" is shown as "2 eggs",
   "2 cups rice, cooked" as "2 cups rice", and "7 tbsp butter" as "⅜ cup", which is 6 tbsp.
2. **Should a staple such as "minced onion" stand for fresh onions?** With that jar among the
   staples, "3 onions" puts nothing on the list.
3. **Should the pantry keep a name as it was typed?** "shredded coconut" is saved as "coconut" when a
   week starts. If "shredded coconut" is added to the store after that, it's bought again, and the
   2 cups at home say "No dinner needs it". Added before the week starts, it matches.
4. **Should a hand-added item get a price when only part of it was read?** "milk, eggs, bread" and
   "milk, x2" each count as $1.79, and "eggs, large, 2 dozen" as $2.19. Nothing says that the total
   is too low.
5. **Should the total count what's in the cart but no longer needed?** Tick a dinner's beef and
   rice, and remove the dinner. The list says "$0.00 of $0.00" with $8.48 in the cart, and the recipe
   is suggested with both "Nothing more to buy" and "+$8.48".
6. **Should a size in inches count as an amount?** With no other amount on the line, "potatoes
   (1/2-inch dice)" is half a potato, and "tortillas (8-inch)" is eight. Neither gets a warning.
7. **Should Delete ask, as Save does, if another tab has changed the recipe?** It deletes the newer
   version unseen, and only that tab's Undo brings it back.
