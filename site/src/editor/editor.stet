// The recipe's text. It's a textarea with clear letters over a colored copy of them, so typing,
// selecting and undoing are all the browser's own.
import icons { Icon }
import ../box/box
import ../cooking/plan { subject_of }
import ../desk
import ../markup/pieces { Piece }
import ../markup/recipe { Line }
import ./guide { Legend }

const example = "# Pancakes\nServes 2\n\nWhisk [1 cup flour], [1 egg] and [1 cup milk] to make the \{batter}.\n\nFry half the \{batter}…"

pub view Editor() {
  <div class="editor">
    <Legend/>
    <div class="scroller">
      <div class="sheet">
        <div class="colors" aria-hidden="true">
          for index, line in desk.recipe.lines key index { <ColoredLine line={line}/> }
        </div>
        <textarea
          id="source"
          aria-label="Recipe"
          spellcheck="false"
          placeholder={example}
          key={box.open_card.id}
          value={box.open_card.source}
          on.input={box.write(value)}
        ></textarea>
      </div>
    </div>
    <Problems/>
  </div>
}

view ColoredLine(line: Line) {
  <div class="line">
    match line.content {
      :step(step) => {
        numbering_size = line.source.size - step.pieces.sum(piece => piece.source.size)
        "{line.source[..numbering_size]}"
        for index, piece in step.pieces key index { <ColoredPiece piece={piece}/> }
      }
      :title | :section(_) | :yield => <span class="heading">{line.source}</span>
      :note(_) | :blank => <span class="aside">{line.source}</span>
    }
  </div>
}

view ColoredPiece(piece: Piece) {
  <span id="piece-{piece.start}" data-underline={desk.plan.underline_at(piece.start)}>
    match piece.meaning {
      :mark(mark) => <span
        class="is-{mark.kind.name}"
        data-hue={desk.plan.hue_of(subject_of(mark))}
      >
        {piece.source}
      </span>
      :setting(_) | :lone_number => <span class="is-setting">{piece.source}</span>
      else => "{piece.source}"
    }
  </span>
}

view Problems() {
  <div class="problems">
    if desk.plan.problems.is_empty() and not desk.plan.bowls.is_empty() {
      <p><Icon name={icons.circle_check}/>"Everything that’s prepared gets used."</p>
    }
    for index, problem in desk.plan.problems key index {
      <button class="plain" class.error={problem.is_error()} on.click={go_to(problem.at)}>
        <Icon name={if problem.is_error() { icons.circle_x } else { icons.triangle_alert }}/>
        <span><b>"Step {problem.step}: "</b>{problem.message()}</span>
      </button>
    }
  </div>
}

fn go_to(at: Int) {
  Window.focus("source")
  Window.place_caret("source", box.open_card.source.first_bytes(at))
  Window.scroll_into_view("piece-{at}")
}
