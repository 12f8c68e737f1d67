// The steps, reworded for the chosen yield.
import ../amounts/numerals { typeset }
import ../cooking/scaling { scaled_piece }
import ../desk
import ../markup/mark { Mark }
import ../markup/pieces { Piece }
import ../markup/recipe { Step }

pub view Method() {
  <section class="method">
    <h2 class="caption">"Method"</h2>
    for index, line in desk.recipe.lines key index {
      match line.content {
        :step(step) => <StepView step={step}/>
        :section(heading) => <h3>{heading}</h3>
        :note(note) => <p class="note">{note}</p>
        else => {}
      }
    }
  </section>
}

view StepView(step: Step) {
  <div class="step" id="step-{step.number}">
    <span class="step-number">"{step.number}"</span>
    <p class="words">
      for index, piece in step.pieces key index {
        <PieceView piece={scaled_piece(piece, desk.factor)}/>
      }
    </p>
    for index, problem in desk.plan.problems.filter(it => it.step == step.number) key index {
      <p class="problem" class.error={problem.is_error()}>{problem.message()}</p>
    }
  </div>
}

view PieceView(piece: Piece) {
  <span data-underline={desk.plan.underline_at(piece.start)}>
    match piece.meaning {
      :mark(mark) => <MarkView mark={mark}/>
      :setting(_) => <span class="setting">{piece.without_brackets()}</span>
      else => "{piece.source}"
    }
  </span>
}

view MarkView(mark: Mark) {
  {mark.lead}
  if mark.amount() is none { {typeset(mark.figure)} } else { <b>{typeset(mark.figure)}</b> }
  {mark.link}
  <span class="mark-{mark.kind.name}">{mark.name}</span>
  {mark.notes}
  if mark.is_fixed { " " <small class="remark">"fixed"</small> }
}
