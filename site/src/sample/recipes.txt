🌮 | Beef tacos | 4 | Brown the beef with the onion and spices. Pile it into warm tortillas with the rest.
1 lb ground beef; 1/2 cup chopped onion; 1 tbsp chili powder; 1 tsp cumin; 8 tortillas
1 cup shredded cheddar; 2 cups shredded cabbage; 1/2 cup salsa; 1/4 cup sour cream

🍝 | Spaghetti Bolognese | 4 | Soften the vegetables, brown the beef, and simmer with the tomatoes for 30 minutes. Toss with the boiled spaghetti.
12 oz spaghetti; 12 oz ground beef; 1 onion; 2 carrots; 2 stalks celery; 3 cloves garlic
1 (28 oz) can crushed tomatoes; 1/2 cup grated Parmesan; 2 tbsp olive oil; salt, to taste

🥦 | Chicken stir-fry | 4 | Start the rice. Stir-fry the sliced chicken until it's cooked through, then the vegetables, and finish with the soy sauce.
1 lb chicken breast; 4 cups broccoli florets; 4 oz carrots; 3 scallions; 2 cloves garlic
1 tbsp grated ginger; 1/4 cup soy sauce; 1 1/2 cups rice; 2 tbsp vegetable oil

🍛 | Chickpea curry | 4 | Fry the onion, garlic, ginger and curry powder. Simmer with the chickpeas and coconut milk, and stir in the greens. Serve over rice.
2 (15 oz) cans chickpeas; 1 can coconut milk; 6 oz onion; 2 tsp minced garlic; 1 tbsp grated ginger
2 tbsp curry powder; 2 cups spinach; 1 cup frozen peas; 1 1/2 cups rice; 1 tbsp vegetable oil

🧀 | Baked mac and cheese | 6 | Make a sauce of the butter, flour, milk and cheese. Stir in the boiled macaroni, top with crumbs, and bake at 375°F for 25 minutes.
1 lb macaroni; 12 oz cheddar; 3 cups milk; 1/2 stick butter; 1/4 cup flour; 3/4 cup breadcrumbs

🍚 | Egg fried rice | 4 | Cook the rice and spread it out to cool. Scramble the eggs, add the vegetables, and fry it all over high heat.
1 1/2 cups rice; 4 eggs; 1 cup frozen peas; 2 carrots; 4 scallions; 3 tbsp soy sauce; 2 tbsp vegetable oil

🍳 | Spinach frittata | 4 | Brown the mushrooms and wilt the spinach in butter. Pour on the beaten eggs, milk and cheese, and bake at 400°F until set.
8 eggs; 3 cups spinach; 8 oz mushrooms; 1/2 cup milk; 1/2 cup grated Parmesan; 1 tbsp butter; black pepper, to taste

🫓 | Black bean quesadillas | 4 | Fold the tortillas over the beans and cheese, and toast both sides. Serve with salsa and sour cream.
4 tortillas; 1 can black beans; 1 1/2 cups shredded cheddar; 1 cup salsa; 1/2 cup sour cream; 1 tsp cumin

🥣 | Minestrone | 6 | Soften the vegetables in oil. Simmer with the broth, tomatoes and chickpeas, and add the macaroni for the last 10 minutes.
1 onion; 3 carrots; 3 stalks celery; 3 cups shredded cabbage; 1 can diced tomatoes; 1 can chickpeas
6 cups chicken broth; 1 cup macaroni; 1 oz Parmesan; 2 tbsp olive oil

🐟 | Honey salmon | 4 | Brush the salmon with honey, soy sauce and garlic. Roast it with the broccoli at 400°F for 15 minutes, and serve with rice.
4 salmon fillets; 3 tbsp honey; 2 tbsp soy sauce; 2 cloves garlic; 1 head broccoli; 1 1/2 cups rice

🍗 | Lemon chicken and potatoes | 4 | Toss everything on a sheet pan. Roast at 425°F for about 40 minutes, until the chicken is cooked through.
8 chicken thighs; 2 lb potatoes; 2 lemons; 4 cloves garlic; 2 tsp dried oregano; 4 sprigs parsley; 3 tbsp olive oil

🍜 | Chicken noodle soup | 6 | Simmer the chicken and vegetables in the broth for 25 minutes. Shred the chicken while the noodles cook in the pot.
1 lb chicken breast; 2 quarts chicken broth; 8 oz egg noodles; 1 onion; 1 cup sliced carrots
1 cup sliced celery; 1/4 cup chopped parsley; salt, to taste

🍔 | Cheeseburgers | 4 | Shape four patties and grill them until cooked through, adding the cheese for the last minute.
1 1/4 lb ground beef; 4 burger buns; 4 slices cheddar; 2 tomatoes; 1/2 head romaine; 1/2 onion; 1 tsp salt

🥙 | Greek chicken pitas | 4 | Toss the chicken in lemon and oregano, and grill it. Serve in warm pitas with the salad, feta and yogurt.
1 1/2 lb chicken thighs; 4 pitas; 3/4 cup Greek yogurt; 1 cucumber; 2 tomatoes; 1/2 cup feta
2 tbsp lemon juice; 1 tsp dried oregano

🌶️ | Sweet potato chili | 6 | Soften the onion and pepper with the spices. Add the rest, and simmer for 30 minutes.
2 sweet potatoes; 3 cans black beans; 2 cans diced tomatoes; 1 onion; 1 bell pepper; 1 cup frozen corn
2 tbsp chili powder; 2 tsp cumin; 2 cups water
