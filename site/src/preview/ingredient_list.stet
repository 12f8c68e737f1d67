import ../desk
import ./wording

pub view IngredientList() {
  <section>
    <h2 class="caption">"Ingredients"</h2>
    if desk.plan.ingredients.is_empty() {
      <p class="muted">"Put square brackets round an ingredient to list it."</p>
    }
    <ul class="ingredients">
      for line in desk.plan.ingredients key line.key {
        <Entry
          amount={wording.amounts_label(line.totals)}
          name={wording.listed_name(line)}
          remarks={wording.remarks(line)}
        />
      }
    </ul>
  </section>
}

view Entry(amount: Str, name: Str, remarks: [Text]) {
  <li>
    <div class="entry">
      <b>"{amount} "</b>
      <span>
        {name}
        for remark in remarks { " " <small class="remark">{remark}</small> }
      </span>
    </div>
  </li>
}
