// The steps, reworded for the chosen yield and view.
import ../amounts/numerals { typeset }
import ../cooking/plan { subject_of }
import ../cooking/scaling { shown_piece }
import ../desk
import ../markup/mark { Mark }
import ../markup/pieces { Piece }
import ../markup/recipe { Step }

pub view Method() {
  <section class="method">
    <h2 class="caption">"Method"</h2>
    for index, line in desk.recipe.lines key index {
      match line.content {
        :step(step) => <StepView step={step}/>
        :section(heading) => <h3>{heading}</h3>
        :note(note) => <p class="note">{note}</p>
        else => {}
      }
    }
  </section>
}

view StepView(step: Step) {
  live is_lit = desk.plan.events.any(it => it.step == step.number and it.subject == desk.chosen)

  <div
    class="step"
    class.lit={@is_lit}
    class.dim={desk.chosen is not none and not @is_lit}
    id="step-{step.number}"
  >
    <span class="step-number" data-hue={desk.plan.hue_of_step(step.number)}>"{step.number}"</span>
    <p class="words">
      for index, piece in step.pieces key index {
        <PieceView piece={shown_piece(piece, desk.factor, desk.unit_view, desk.weights)}/>
      }
    </p>
    for index, problem in desk.plan.problems.filter(it => it.step == step.number) key index {
      <p class="problem" class.error={problem.is_error()}>{problem.message()}</p>
    }
  </div>
}

view PieceView(piece: Piece) {
  <span data-underline={desk.plan.underline_at(piece.start)}>
    match piece.meaning {
      :mark(mark) => <MarkView mark={mark} at={piece.start}/>
      :setting(_) | :lone_number => <span class="setting">{piece.without_brackets()}</span>
      else => "{piece.source}"
    }
  </span>
}

view MarkView(mark: Mark, at: Int) {
  live subject = subject_of(mark)

  {mark.lead}
  if mark.amount() is none { "{typeset(mark.figure)}" } else { <b>{typeset(mark.figure)}</b> }
  {mark.before_name()}
  if not mark.name.is_empty() {
    <button
      class="plain mark-{mark.kind.name}"
      data-hue={desk.plan.hue_of(@subject)}
      aria-pressed={desk.chosen == @subject}
      on.click={desk.toggle(@subject)}
    >
      {mark.name}
    </button>
  }
  {mark.after_name()}
  if mark.amount() is none
      and desk.plan.event_at(at) is some(event)
      and event.part_taken() is some(amount) {
    " (" <b>{desk.lens(@subject).label(amount, event.has_fluid_unit)}</b> ")"
  }
  {mark.notes}
  if mark.is_fixed { " " <small class="remark">"fixed"</small> }
}
