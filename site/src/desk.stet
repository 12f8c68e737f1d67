// The recipe that's open, and how the cook is looking at it. All else is worked out from its text.
import ./amounts/fraction { Fraction }
import ./cooking/kitchen
import ./markup/recipe as markup
import ./samples/samples

pub var source: Text = samples.cake

pub live recipe = markup.read_recipe(@source)
pub live factor = Fraction(1)
pub live plan = kitchen.follow(@recipe, @factor)

pub fn write(text: Str) { @source = text }
