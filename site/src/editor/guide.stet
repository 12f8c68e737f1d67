// The key above the editor, and the full guide that it opens.
import icons { Icon }
import widgets/dialog

pub view Legend() {
  var is_open = false

  <div class="legend">
    <code class="is-ingredient">"[2 cups flour]"</code>
    <code class="is-mixture" data-hue="2">"half the \{sauce}"</code>
    <button class="link" on.click={@is_open = true}>"How to write"</button>
    if @is_open { <Guide on.close={@is_open = false}/> }
  </div>
}

view Guide(on.close) {
  <dialog.Sheet
    side={:right}
    class="guide"
    aria-label="How to write a recipe"
    on.close={on.close()}
  >
    <header>
      <h2>"How to write a recipe"</h2>
      <button class="ghost icon" aria-label="Close" on.click={on.close()}>
        <Icon name={icons.x}/>
      </button>
    </header>
    <p>"Write each step on a line of its own, and mark things as you come to them."</p>
    <h3>"Ingredients go in brackets"</h3>
    <dl>
      <Example text="[1 1/2 cups flour]">"Each use is added to the list."</Example>
      <Example text="[2 onions, diced] [salt]">
        "Notes follow a comma, though a word such as “diced” can do without. Amounts are optional."
      </Example>
      <Example text="[2 large, ripe tomatoes]">
        "A comma after nothing but usual describing words is a part of the name. If the list loses the food, leave that comma out."
      </Example>
      <Example text="[1 tbsp oil, fixed]">
        "This stays the same at any yield. Only an amount can be fixed, and not a share such as half."
      </Example>
      <Example text="[1 cup butter, divided]">
        "This is set aside, for later steps to share."
      </Example>
      <Example text="Let the [butter] cool">
        "Cooling, chilling or sifting it takes none. A share or an amount is still taken."
      </Example>
      <Example text="[2 tbsp butter]">
        "While some is left, an amount that converts to its unit takes from it. That’s settled at the written yield, so another yield can run short."
      </Example>
      <Example text="another [1 tbsp butter]">
        "This is added to the list instead. So is “an extra”, “a further” or “an additional”, and so is “[1 tbsp more butter]”."
      </Example>
      <Example text="half the [butter] … the remaining [6 tbsp butter]">
        "These take from it too, and so does “the rest of the [butter]”."
      </Example>
      <Example text="Shape [12] balls">
        "A bare number is scaled if what it counts comes next, but isn’t listed. In “cut into [8].” it stays as it is."
      </Example>
    </dl>
    <p>
      "Begin a mark with one plain amount. The numbers in “[twenty almonds]”, “[1 inch ginger]” and “(3 medium)” don’t scale, and get a warning. So does “[2] large [eggs]”, whose amount isn’t listed."
    </p>
    <h3>"Mixtures go in braces"</h3>
    <p>
      "Steps carry on in one bowl until you name it. To start another sooner, begin a step with “Meanwhile”, “For the” or “In a bowl”."
    </p>
    <dl>
      <Example text="to make the \{dough}">"A new name sets the bowl aside."</Example>
      <Example text="Boil [1 quart stock] down to \{3 cups of sauce}">
        "You can say how much it makes."
      </Example>
      <Example text="\{1 cup of the sauce}">
        "Then a step can take it by measure, in cups or in milliliters."
      </Example>
      <Example text="[1/2 cup] of the \{sauce}">
        "The amount can have its own brackets, as it can in “[2 tbsp] of the [butter]”. With none, as in “a cup of the \{sauce}”, it’s refused. So is “all but a ladle of the \{sauce}”."
      </Example>
      <Example text="a third of the \{sauce}">"This is a third of all that was made."</Example>
      <Example text="all but \{1/4 cup of the sauce}">
        "This leaves just that much, and takes the rest. So do “all but a quarter of the \{sauce}” and “all but [1 tbsp butter]”."
      </Example>
      <Example text="half the remaining \{sauce}">
        "This is half of what’s left, and so is “half of what is left of the \{sauce}”. A share that isn’t clear, as in “1/4-1/2 of the” or “half the sweet and sour \{sauce}”, is refused."
      </Example>
      <Example text="Chill the \{dough}">
        "Chilling it, resting it or stirring things into it leaves it for later steps. If it’s only ever chilled, rested or set aside, it’s underlined, unless it’s the dish."
      </Example>
      <Example text="Lay it on the \{sauce}">
        "Once some has been taken, “on”, “onto”, “on top of” and “over” only point at it."
      </Example>
      <Example text="Top the \{dough} with the \{sauce}">
        "Otherwise a name takes all that’s left."
      </Example>
    </dl>
    <h3>"Grams or cups"</h3>
    <p>
      "The switch by the servings shows the amounts As written, in Metric or in US measures, and leaves your text alone. A teaspoon is 5 ml, an ounce is 28.35 g, and a stick of butter is ½ cup. In Metric, small spoonfuls stay in spoons."
    </p>
    <p>
      "Cups only become grams, or grams cups, for an ingredient whose weight is known. Plain flour, the usual sugars, butter, cocoa powder, rolled oats, chocolate chips and honey are, by their whole names. Click an ingredient to see its weight."
    </p>
    <dl>
      <Example text="[1 cup (96 g) almond flour]">
        "An ingredient’s first pair of a volume and a weight sets its weight for the whole recipe. Both amounts scale, and only the first is counted."
      </Example>
      <Example text="[1 cup milk (240 ml)]">
        "The second amount can follow the name. It gets a warning if it’s more than 10% off the first."
      </Example>
    </dl>
    <p>
      "Give just one amount in a pair’s parentheses. “(about 120 g)”, “(~120 g)” and “(120-130 g)” are refused. A package’s size can be a range, as in “[1 can (14-15 oz) tomatoes]”, and doesn’t scale. Nor does the size in “[2 eggs (~100 g)]”, which gets a warning unless it says “each” or “per”. Give a package its count, since “[14 oz can tomatoes]” would scale the can, and gets a warning."
    </p>
    <h3>"Scale to what you have"</h3>
    <p>
      "Click an ingredient, type an amount such as “3” or “300 g” in “I have”, and press Enter. The yield becomes the one that calls for exactly that much, even if it isn’t a whole number of servings. Any unit that converts will do, and a count takes a plain number. For “[1 (14 oz) can tomatoes]”, “2 cans” means the same as “2”."
    </p>
    <p>
      "A fixed amount counts toward what you have, and stays as it is. Your text doesn’t change, and 1× brings back the written yield."
    </p>
    <h3>"Other lines"</h3>
    <dl>
      <Example text="# Title">"Use ## for a section, and > for a note."</Example>
      <Example text="Serves 4">"Or write “Makes 24 cookies”."</Example>
    </dl>
    <p>
      "Times, temperatures and pan sizes never change, even in brackets, so watch a larger batch as it cooks. That includes “[overnight]” and “[gas 4]”. Directly after an amount, a number with a C is a temperature, as in “[1 cup 40C water]”. A ≈ means that an amount was rounded. Click the ingredient for its exact total."
    </p>
  </dialog.Sheet>
}

view Example(text: Str, children: view()) {
  <dt><code>{text}</code></dt>
  <dd>children()</dd>
}
