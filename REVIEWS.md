# Reviews

## 2027-01-08, at 8032ebb

I read the rules and the views, put about 115 odd lines through the preview, and ran the cases below
through the page. Each starts with the sample store and an empty week and pantry, and its recipe
serves four and is planned for four.

I found nothing wrong with keeping a dinner three weeks running, correcting frozen food up and down,
restoring a backup twice and undoing it, a backup that's cut short, full storage, 300 random steps,
the dialog on a 360 px phone, or the list in its print style. A change of eaters took 0.2 s with 100
recipes, 0.7 s with 300 and 4 s with 1,000, when most of them were being suggested.

### Bugs, worst first

1. **A count and a size are read as a range that can't be one, and the dinner is short.**
   - Input: "8-6 oz salmon fillets" and "4-4 oz chicken thighs".
   - Right: 48 oz and 16 oz, or else "Check the amount". Nobody writes a range from 8 down to 6, or
     from 4 to 4, and the list must cover the recipe. "6-6 oz salmon fillets" is read as 36 oz.
   - Seen: 8 oz and 4 oz, with no warning. The list buys one 12 oz pack for eight fillets. README.md
     calls these ranges, so its rule is wrong as well.
2. **One more word, such as "sliced", buys a different product.**
   - Input: add "fresh mozzarella" to the store, at 8 oz for $4.99, and put 8 oz of it in the pantry.
     Plan "8 oz sliced fresh mozzarella".
   - Right: nothing to buy. README.md says that such words are dropped "unless they're in the
     store's name for it". "8 oz fresh mozzarella, sliced" is read as the right product.
   - Seen: the list buys a bag of the ordinary mozzarella for $2.79, with no warning, and the pantry
     says of the fresh, "No dinner needs it". Likewise, with "fresh dill" in the store, "1 bunch
     chopped fresh dill" is listed as "dill", with no price.
3. **With pepper as a staple, peppers are left off the list.**
   - Input: with "pepper" among the staples, plan "3 large peppers, sliced" and "1/2 tsp pepper".
   - Right: three peppers are on the list. They aren't the spice, and nothing at home covers them.
   - Seen: the list is empty, the preview has no warning, and "Already at home" has "peppers".
4. **Changing a price cuts a renamed product off from its food, if its old name had a comma.**
   - Input: rename "ground beef" to "beef, ground", add 1 lb of it to the pantry, and rename it back.
     Plan "1 lb ground beef", which rightly buys nothing. Now change only its price, to 6.49.
   - Right: still nothing to buy, and the beef is still to be used this week.
   - Seen: the list buys a pack for $6.49. The pound at home becomes "beef, ground", which no dinner
     needs and which keeps always. So "Start next week" carries raw meat over without asking, which
     breaks the rule for food in its last week. "1 lb beef, cubed" is now read as ground beef, too.
5. **A second amount that's far below the first gets no warning.**
   - Input: "4 cups (4 oz) finely grated Parmesan", or "8 cups (4 oz) cheddar".
   - Right: "Check the amount". By the store's conversions the cups are three and eight times the
     weight, and README.md allows "under double". "4 oz (8 cups) cheddar" is flagged.
   - Seen: no warning, and the list buys two 6 oz wedges for 4 oz of Parmesan.
6. **A space in a thousand leaves one gram.**
   - Input: "1 000 g flour".
   - Right: 1 kg, or else a warning, since a number in figures never goes unused without one.
   - Seen: 1 g, with no warning. The list buys one 2 lb bag, which is short.
7. **A kept dinner's row doesn't say that its garnish won't keep.**
   - Input: put 6 sprigs of parsley in the pantry, and plan "parsley, for garnish", which buys
     nothing. Open "Start next week", and mark the dinner.
   - Right: its row says "Won't keep: parsley". README.md says that the dialog says so, and asks.
   - Seen: it asks, further down, but the row says nothing. By default the parsley is thrown out,
     and the new list buys a bunch.

### For the owner to decide

Each of these follows README.md or is left open by it, and could still hurt. The limits that you've
already settled aren't repeated.

1. **Should canned and fresh stay apart when the store doesn't list the food?** "2 (5 oz) cans tuna"
   and "1 lb fresh tuna" make one line, "tuna, 26 oz". For food that it does list, "1 cup fresh peas"
   is read as frozen peas, and "1 (12 oz) jar sliced mushrooms" buys a box of fresh ones.
2. **Should an ingredient after a comma get a warning when the store doesn't list it?** "salt,
   pepper, and paprika" is read as salt, so the paprika is on no list, and nothing says so.
3. **Should an unsure reading get "Check the amount"?** None of these does. "2-8 oz cheddar" buys one
   8 oz block, though two may be meant. "2 cans black beans (30 oz)" buys four cans. "1 salmon
   fillet (per person)" is one fillet for all four.
4. **Should cans keep always?** "salmon, 3 cans" in the pantry gets fresh salmon's one week, so all
   three are thrown out by default at the next "Start next week".
5. **Should a kept dinner's meat still be thrown out by default?** The ticket says that its food
   stays. The dialog does warn, but if you only mark the dinner, its meat is bought again.
6. **Should a second tick add to the cart?** Tick a 15 oz can of crushed tomatoes, and then plan
   10 oz more. The list asks for a 28 oz can, with "15 oz in the cart". Ticking that forgets the
   first can, so if both came home, next week's pantry has 3 oz and not 18.
7. **Should "Start next week" close when another tab starts the week?** It stays open, and shows the
   new week. Pressing "Clear the week" there starts a second one, and takes the dinner that was just
   kept as cooked. Only that tab's Undo brings it back.
