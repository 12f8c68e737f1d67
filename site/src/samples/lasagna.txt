# Sunday lasagna
Serves 6

## The sauces

Soften [1 onion, diced], [2 carrots, diced] and [3 cloves garlic] in [2 tbsp olive oil] for 10 minutes.

Brown [1 1/2 lb ground beef] with them. Add [28 oz crushed tomatoes] and [1 tsp salt], and simmer for 1 hour, to {about 6 cups of ragù}.

Cook [1/4 cup butter] with [1/4 cup flour] for 2 minutes to make a {roux}.

Whisk [3 cups milk] into the {roux}, with [1/2 tsp salt] and [a pinch of nutmeg], and let it thicken into the {white sauce}.

Grate [8 oz mozzarella] and [3 oz parmesan] together for the {cheeses}.

## The layers

Heat the oven to 375°F. Rub a 9x13-inch dish with [1 tbsp olive oil, fixed], and spread {1 cup of the ragù} in it.

Layer [12 sheets lasagna] with the remaining {ragù}, two thirds of the {white sauce} and half the {cheeses}.

Finish with the remaining {white sauce} and the rest of the {cheeses}. Bake for 40 minutes, and scatter with [basil].
