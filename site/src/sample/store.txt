# produce
🧅 | onions | yellow onion | 1 = 1 cup = 6 oz | 1, , 0.89; 3 lb, bag, 3.49 | 8
🧄 | garlic | garlic clove | 10 cloves = 1 head = 10 tsp = 10 | 1 head, , 0.69 | 12
🥕 | carrots | | 1 = 1/2 cup = 2 oz | 1 lb, bag, 1.29; 2 lb, bag, 2.19 | 4
🥬 | celery | celery stalk, celery rib | 8 stalks = 1 bunch = 4 cups = 8 | 1 bunch, , 1.99 | 3
🫑 | bell peppers | red bell pepper, green bell pepper | 1 = 1 cup = 6 oz | 1, , 1.29; 3, pack, 3.29 | 2
🥦 | broccoli | broccoli florets | 4 cups = 1 head = 12 oz | 1 head, , 2.29 | 2
🥬 | spinach | baby spinach | 1 oz = 1 cup | 5 oz, bag, 2.49; 10 oz, bag, 3.79 | 1
🥬 | cabbage | green cabbage | 8 cups = 1 head = 2 lb = 1 | 1 head, , 2.39 | 6
🥬 | romaine | romaine lettuce, lettuce | 1 head = 6 cups | 1 head, , 1.99 | 2
🍅 | tomatoes | roma tomato | 1 = 1/2 cup = 4 oz | 1, , 0.59 | 2
🥔 | potatoes | russet potato | 8 oz = 1 = 1 1/2 cups | 1, , 0.79; 5 lb, bag, 4.49 | 8
🍠 | sweet potatoes | | 1 = 8 oz = 1 1/2 cups | 1, , 0.99 | 4
🍄 | mushrooms | | 8 oz = 3 cups | 8 oz, box, 2.29; 1 lb, box, 3.99 | 1
🥒 | cucumbers | | 1 = 2 cups | 1, , 0.89 | 2
🥒 | zucchini | | 1 = 1 1/2 cups = 7 oz | 1, , 0.99 | 2
🥑 | avocados | | | 1, , 1.19; 4, bag, 3.99 | 2
🍋 | lemons | lemon juice | 1 = 3 tbsp | 1, , 0.69 | 4
🍋 | limes | lime juice | 1 = 2 tbsp | 1, , 0.39 | 4
🍎 | apples | | 1 = 6 oz | 1, , 0.79; 3 lb, bag, 4.49 | 6
🍌 | bananas | | 6 = 1 bunch = 24 oz | 1 bunch, , 1.69 | 2
🌿 | cilantro | | 1 bunch = 1 cup | 1 bunch, , 0.99 | 1
🌿 | parsley | | 1 bunch = 1 cup | 1 bunch, , 1.19 | 1
🌿 | basil | | 1 bunch = 1 cup | 1 bunch, , 2.49 | 1
🌱 | scallions | green onion | 8 = 1 bunch = 1 cup | 1 bunch, , 1.09 | 2
🌱 | ginger | | 3 tbsp = 1 oz | 3 oz, piece, 0.99 | 4
# bakery
🫓 | tortillas | flour tortilla | | 10, pack, 2.79; 20, pack, 4.49 | 4
🫓 | pitas | pita bread | | 6, pack, 2.99 | 2
🍞 | bread | sandwich bread | | 20 slices, loaf, 3.29 | 2
🍔 | burger buns | hamburger buns | | 8, pack, 2.99 | 2
# meat
🥩 | ground beef | | | 1 lb, pack, 5.99; 3 lb, pack, 14.99 | 1
🍗 | chicken breast | | 8 oz = 1 | 1 lb, pack, 4.49; 2 1/2 lb, pack, 9.49 | 1
🍗 | chicken thighs | | 4 oz = 1 | 1 1/2 lb, pack, 5.49; 3 lb, pack, 9.49 | 1
🐟 | salmon | salmon fillet | 6 oz = 1 | 12 oz, pack, 8.99; 2 lb, pack, 19.99 | 1
🥓 | bacon | | 1 slice = 1 oz | 12 oz, pack, 5.49 | 1
🌭 | Italian sausage | | 4 oz = 1 | 20 oz, pack, 5.29 | 1
# dry_goods
🍚 | rice | white rice, long-grain rice | 2 1/2 cups = 1 lb | 2 lb, bag, 2.49; 5 lb, bag, 4.99 |
🍝 | spaghetti | | | 1 lb, box, 1.49 |
🍝 | macaroni | elbow macaroni | 4 oz = 1 cup | 1 lb, box, 1.49 |
🍜 | egg noodles | | 2 oz = 1 1/2 cups | 12 oz, bag, 2.19 |
🌾 | flour | all-purpose flour | 1 cup = 4 1/2 oz | 2 lb, bag, 1.99; 5 lb, bag, 3.29 |
🍬 | sugar | granulated sugar | 1 cup = 7 oz | 4 lb, bag, 3.79 |
🍞 | breadcrumbs | bread crumbs, panko | 1 cup = 2 oz | 8 oz, box, 2.29 |
# canned
🥫 | crushed tomatoes | | 28 oz = 3 1/4 cups | 15 oz, can, 1.39; 28 oz, can, 2.19 |
🥫 | diced tomatoes | | 14 1/2 oz = 1 can = 1 3/4 cups | 14 1/2 oz, can, 1.19 |
🥫 | tomato paste | | 10 tbsp = 6 oz = 1 can | 6 oz, can, 0.99 |
🥫 | black beans | | 1 can = 15 oz = 1 1/2 cups | 15 oz, can, 1.09 |
🥫 | chickpeas | garbanzo beans | 1 can = 15 oz = 1 1/2 cups | 15 oz, can, 1.09 |
🥥 | coconut milk | | 1 can = 13 1/2 fl oz = 14 oz | 1 can, , 2.29 |
🍲 | chicken broth | chicken stock | 1 cup = 8 oz | 1 quart, carton, 2.49 |
🌶️ | salsa | | 1 cup = 8 oz | 16 oz, jar, 2.99 |
🍶 | soy sauce | | | 10 fl oz, bottle, 2.79 |
🍯 | honey | | 1 cup = 12 oz | 12 oz, bottle, 4.49 |
# spices
🫒 | olive oil | extra-virgin olive oil | | 500 ml, bottle, 7.49 |
🌻 | vegetable oil | | | 48 fl oz, bottle, 4.29 |
🧂 | salt | kosher salt | 1 cup = 10 oz | 26 oz, box, 1.29 |
🧂 | black pepper | ground black pepper | 4 tbsp = 1 oz | 3 oz, jar, 3.49 |
🌶️ | chili powder | | 4 tbsp = 1 oz | 2 oz, jar, 2.29 |
🧂 | cumin | ground cumin | 4 tbsp = 1 oz | 2 oz, jar, 2.49 |
🍛 | curry powder | | 4 tbsp = 1 oz | 2 oz, jar, 3.29 |
🌿 | dried oregano | | 8 tbsp = 1 oz | 3/4 oz, jar, 1.99 |
# dairy
🥚 | eggs | | | 6, carton, 2.19; 12, carton, 3.49 | 5
🥛 | milk | whole milk | | 1 quart, carton, 1.79; 1/2 gallon, jug, 2.49; 1 gallon, jug, 3.89 | 2
🧈 | butter | unsalted butter | 8 tbsp = 1 stick = 4 oz | 8 oz, box, 2.79; 1 lb, box, 4.69 | 12
🧀 | cheddar | cheddar cheese | 4 oz = 1 cup | 8 oz, block, 2.79; 1 lb, block, 4.99 | 6
🧀 | mozzarella | mozzarella cheese | 4 oz = 1 cup | 8 oz, bag, 2.79 | 3
🧀 | Parmesan | parmesan cheese | 3 oz = 1 cup | 6 oz, wedge, 4.99 | 12
🧀 | feta | feta cheese | 5 oz = 1 cup | 6 oz, tub, 3.49 | 3
🥣 | sour cream | | 1 cup = 8 oz | 8 oz, tub, 1.59; 16 oz, tub, 2.49 | 2
🥣 | Greek yogurt | | 1 cup = 8 oz | 6 oz, tub, 1.19; 32 oz, tub, 4.79 | 3
# frozen
🟢 | frozen peas | peas | 1 cup = 5 oz | 15 oz, bag, 1.79 |
🌽 | frozen corn | | 1 cup = 5 oz | 15 oz, bag, 1.79 |
# household
🧻 | paper towels | | | 2, pack, 4.49 |
🧼 | dish soap | | | 18 fl oz, bottle, 3.29 |
