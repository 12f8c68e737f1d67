// The recipe as a cook reads it.
import ../desk
import ../diagram/diagram { Diagram }
import ./ingredient_list { IngredientList }
import ./method { Method }
import ./servings { Servings }

pub view Preview() {
  <article class="recipe" aria-label="Preview">
    <header>
      <h1>{desk.recipe.title else "Untitled recipe"}</h1>
      <Servings/>
    </header>
    if desk.recipe.steps.is_empty() {
      <p class="empty">
        "Write a step, such as “Whisk [2 eggs] with [1 cup milk]”, and the recipe appears here."
      </p>
    } else {
      if not desk.plan.bowls.is_empty() { <Diagram/> }
      <div class="body">
        <IngredientList/>
        <Method/>
      </div>
    }
  </article>
}
