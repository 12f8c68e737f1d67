// The ingredients and the mixtures. The chosen one opens to show the steps that use it.
import ../amounts/amount { Amount }
import ../cooking/plan { Subject }
import ../desk
import ./on_hand_field { OnHandField }
import ./wording

pub view IngredientList() {
  live mixtures = desk.plan.supplies.filter(supply => supply.subject.kind == :mixture)

  <section>
    <h2 class="caption">"Ingredients"</h2>
    if desk.plan.ingredients.is_empty() {
      <p class="muted">"Put square brackets round an ingredient to list it."</p>
    }
    <ul class="ingredients">
      for line in desk.plan.ingredients key line.key {
        subject = Subject { kind: :ingredient, key: line.key }
        lens = desk.lens(subject)
        <Entry
          subject={subject}
          totals={lens.listed(line)}
          name={wording.listed_name(line)}
          remarks={wording.remarks(line, lens)}
        />
      }
    </ul>
    if desk.plan.problems.any(problem => problem.trouble is :slip(_)) {
      <p class="alert warning">"A mark couldn’t be read, so this list may be short."</p>
    }
    if not @mixtures.is_empty() {
      <h2 class="caption">"Made along the way"</h2>
      <ul class="mixtures">
        for supply in @mixtures key supply.subject.key {
          lens = desk.lens(supply.subject)
          <Entry
            subject={supply.subject}
            totals={[supply.size].filter_map(size => lens.convert(try size, supply.has_fluid_unit))}
            name={supply.name}
          />
        }
      </ul>
    }
  </section>
}

view Entry(subject: Subject, totals: [Amount], name: Str, remarks: [Text] = []) {
  live is_chosen = desk.chosen == subject

  <li class.chosen={@is_chosen} data-hue={desk.plan.hue_of(subject)}>
    <button class="plain entry" aria-expanded={@is_chosen} on.click={desk.toggle(subject)}>
      <b>"{wording.totals_label(totals, desk.lens(subject))} "</b>
      <span>
        <span class="name" data-underline={desk.plan.underline_of(subject)}>{name}</span>
        for remark in remarks { " " <small class="remark">{remark}</small> }
      </span>
    </button>
    if @is_chosen { <Uses subject={subject} totals={totals}/> }
  </li>
}

view Uses(subject: Subject, totals: [Amount]) {
  live lens = desk.lens(subject)

  <div class="uses">
    for use in desk.plan.events.filter(it => it.subject == subject) key use.at {
      <p>
        <button class="link" on.click={Window.scroll_into_view("step-{use.step}")}>
          "Step {use.step}"
        </button>
        " {wording.describe(use, @lens)}"
      </p>
    }
    if wording.exactly(totals, @lens) is some(sentence) { <p>{sentence}</p> }
    if wording.cup_weight(subject, desk.weights) is some(sentence) {
      <small class="weight">{sentence}</small>
    }
    if subject.kind == :ingredient and not totals.is_empty() {
      <OnHandField subject={subject} totals={totals}/>
    }
  </div>
}
