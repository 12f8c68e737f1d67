// The field that scales the recipe to what the cook has of one ingredient.
import ../amounts/amount { Amount }
import ../box/box
import ../cooking/on_hand { Refusal }
import ../cooking/plan { Subject }
import ../desk
import ./wording

// `totals` are what the list shows for it.
pub view OnHandField(subject: Subject, totals: [Amount]) {
  var typed = ""
  var refusal: Refusal? = none

  // A reason may not be true once the recipe is edited, or in another view.
  task drop_reason {
    restart on box.open_card.source, desk.unit_view

    @refusal = none
  }

  fn enter() {
    @refusal = none
    desk.scale_to(subject, @typed, totals) catch reason { @refusal = reason }
  }

  <form class="on-hand" on.submit={enter()}>
    <label>
      "I have"
      <input
        autocomplete="off"
        autocapitalize="none"
        enterkeyhint="go"
        aria-invalid={@refusal is not none}
        aria-describedby="on-hand-reason"
        value={edit @typed}
        on.input={@refusal = none}
      />
    </label>
    if @refusal is some(reason) {
      <small id="on-hand-reason" role="alert">{wording.explain(reason, desk.lens(subject))}</small>
    }
  </form>
}
