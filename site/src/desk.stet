// The recipe that's open, and how the cook is looking at it. All else is worked out from its text.
import ./amounts/fraction { Fraction }
import ./box/box
import ./cooking/kitchen
import ./cooking/plan as planned { Subject }
import ./cooking/yields
import ./markup/recipe as markup

// This is none while the recipe is shown as it's written, whatever its yield is changed to.
var chosen_count: Fraction? = none
var clicked: Subject? = none

pub live recipe = markup.read_recipe(box.open_card.source)
pub live count = @chosen_count else @recipe.yield().count
pub live factor = yields.factor(@recipe.yield(), @count)
pub live plan = kitchen.follow(@recipe, @factor)
pub live chosen = @plan.events.map(event => event.subject).first_where(it => it == @clicked)

task start_afresh {
  restart on box.open_card.id

  (@chosen_count, @clicked) = (none, none)
}

pub fn set_count(wanted: Fraction) {
  @chosen_count = if wanted == @recipe.yield().count { none } else { wanted }
}

pub fn toggle(subject: Subject) {
  @clicked = if @clicked == subject { none } else { subject }
}

pub fn choose_nothing() { @clicked = none }
