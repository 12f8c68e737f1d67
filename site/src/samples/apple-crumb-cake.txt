# Apple crumb cake
Serves 8

Heat the oven to 350°F, and line a 9-inch pan. Melt [3/4 cup butter, divided].

Stir [1/2 cup brown sugar] with [2 tsp cinnamon] to make the {spiced sugar}.

Toss [2 apples, thinly sliced] with [1 tbsp lemon juice] and a third of the {spiced sugar} for the {filling}.

Rub half the [butter] into [1 cup flour] and the remaining {spiced sugar} to make the {crumble}.

Whisk the remaining [butter] with [2/3 cup sugar], [2 eggs] and [1/2 cup sour cream]. Fold in [1 1/2 cups flour], [2 tsp baking powder] and [1/2 tsp salt] to make the {batter}.

Brush the pan with [1 tsp oil, fixed]. Spread the {batter} in it, and cover that with the {filling} and then the {crumble}.

Bake for 45 to 50 minutes, until a skewer comes out clean.

> Best a little warm, on the day it's made.
