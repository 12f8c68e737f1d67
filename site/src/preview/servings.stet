import icons { Icon }
import ../amounts/fraction { Fraction }
import ../amounts/numerals { write_number }
import ../cooking/unit_views { UnitView }
import ../cooking/yields
import ../desk

const multiples = [Fraction(1, 2), Fraction(1), Fraction(2), Fraction(3)]

pub view Servings() {
  // The field shows this while it's being typed in, since "1/" on the way to "1/2" isn't a number.
  var typed: Text? = none

  // An entry that turns out not to be a number goes back to this, and not to its own first digits.
  var count_before = desk.count
  live shown = yields.write_count(desk.count)
  live is_unreadable = @typed is some(text) and yields.read_count(text) is none

  fn type_count(text: Str) {
    if @typed is none { @count_before = desk.count }
    @typed = text
    desk.set_count(yields.read_count(text) else @count_before)
  }

  fn choose(choice: Fraction?) {
    @typed = none
    if choice is some(count) { desk.set_count(count) }
  }

  <div class="servings">
    <div class="stepper">
      <button
        class="ghost icon"
        aria-label="Make less"
        disabled={yields.one_fewer(desk.count) is none}
        on.click={choose(yields.one_fewer(desk.count))}
      >
        <Icon name={icons.minus}/>
      </button>
      <input
        aria-label="Yield"
        inputmode="decimal"
        autocomplete="off"
        aria-invalid={@is_unreadable}
        style.width="{@shown.char_count() + 1}ch"
        value={@typed else @shown}
        on.input={type_count(value)}
        on.blur={@typed = none}
      />
      <span class="noun">{yields.noun_for(desk.recipe.yield(), desk.count)}</span>
      <button
        class="ghost icon"
        aria-label="Make more"
        on.click={choose(yields.one_more(desk.count))}
      >
        <Icon name={icons.plus}/>
      </button>
    </div>
    <div class="segmented" role="group" aria-label="Multiply the recipe">
      for index, multiple in multiples key index {
        <button
          aria-pressed={desk.factor == multiple}
          on.click={choose(desk.recipe.yield().count.times(multiple))}
        >
          "{write_number(multiple)}×"
        </button>
      }
    </div>
    <UnitSwitch/>
    if @is_unreadable {
      <small role="alert">"Type a number, such as 6 or 1/2."</small>
    }
  </div>
}

view UnitSwitch() {
  <div class="segmented" role="group" aria-label="Units">
    for choice in UnitView.all {
      <button aria-pressed={desk.unit_view == choice} on.click={desk.set_unit_view(choice)}>
        {choice.label}
      </button>
    }
  </div>
}
