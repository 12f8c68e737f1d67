// The recipe that's open, and how the cook is looking at it. All else is worked out from its text.
import storage
import ./amounts/amount { Amount }
import ./amounts/fraction { Fraction }
import ./box/box
import ./cooking/kitchen
import ./cooking/on_hand { Refusal }
import ./cooking/plan as planned { Subject }
import ./cooking/unit_views { Lens, UnitView }
import ./cooking/weights as weighing
import ./cooking/yields
import ./markup/recipe as markup

// This is none while the recipe is shown as it's written, whatever its yield is changed to.
var chosen_count: Fraction? = none
var clicked: Subject? = none
live saved_unit_view = storage.slot("units", UnitView.as_written)

pub live unit_view = @saved_unit_view.value
pub live recipe = markup.read_recipe(box.open_card.source)
pub live weights = weighing.weights_in(@recipe)
pub live count = @chosen_count else @recipe.yield().count
pub live factor = yields.factor(@recipe.yield(), @count)
pub live plan = kitchen.follow(@recipe, @factor)
pub live chosen = @plan.events.map(event => event.subject).first_where(it => it == @clicked)

task start_afresh {
  restart on box.open_card.id

  (@chosen_count, @clicked) = (none, none)
}

pub fn set_count(wanted: Fraction) {
  @chosen_count = if wanted == @recipe.yield().count { none } else { wanted }
}

// Scales to what the cook has of the subject, for which the list shows `listed`.
pub fn scale_to(subject: Subject, typed: Str, listed: [Amount]) fails Refusal {
  claim if fails { set_count never called }

  set_count(on_hand.count_for(@recipe, subject, on_hand.read(typed, subject, listed)))
}

pub fn set_unit_view(choice: UnitView) { @saved_unit_view.set(choice) }

pub fn lens(subject: Subject) -> Lens { @unit_view.lens(subject, @weights) }

pub fn toggle(subject: Subject) {
  @clicked = if @clicked == subject { none } else { subject }
}

pub fn choose_nothing() { @clicked = none }
