// The drawing of how the bowls come together.
import extra/zoomable { Zoomable }
import ../cooking/plan { hue }
import ../desk
import ./layout { Point }
import ./picture { BowlPicture, Ribbon, bowl_reach, bowls_reached, picture_of, row_height }

const margin = 16

live drawn = picture_of(desk.plan)
live reached = desk.chosen.map(subject => bowls_reached(desk.plan, subject))

fn is_dim(bowl: Int) -> Bool { @reached is some(bowls) and not bowls.has(bowl) }

pub view Diagram() {
  live width = @drawn.width + 2 * margin
  live height = @drawn.height + 2 * margin

  <section class="diagram">
    <h2 class="caption">"How it comes together"</h2>
    <Zoomable label="Diagram of the bowls">
      <div class="canvas" class.broad={@width > 700}>
        <svg
          viewBox="{-margin} {-margin} {@width} {@height}"
          width={@width}
          role="img"
          aria-label={picture.describe(@drawn)}
        >
          for index, ribbon in @drawn.ribbons key index {
            <path
              class="ribbon"
              class.dim={is_dim(ribbon.link.from) or is_dim(ribbon.link.to)}
              data-hue={hue(ribbon.link.from)}
              d={ribbon.path}
              stroke-width={ribbon.thickness}
            />
          }
          for index, ribbon in @drawn.ribbons key index {
            if not ribbon.label.is_empty() { <ShareLabel ribbon={ribbon}/> }
          }
          for bowl in @drawn.bowls {
            <BowlView bowl={bowl} center={@drawn.centers[bowl.index]}/>
          }
        </svg>
      </div>
    </Zoomable>
  </section>
}

view ShareLabel(ribbon: Ribbon) {
  live width = 14 + ribbon.label.char_count() * 8

  <g
    class="share"
    class.dim={is_dim(ribbon.link.from) or is_dim(ribbon.link.to)}
    data-hue={hue(ribbon.link.from)}
    transform="translate({ribbon.label_at.x} {ribbon.label_at.y})"
  >
    <rect x={-@width / 2} y="-11" width={@width} height="22" rx="11"/>
    <text y="5">{ribbon.label}</text>
  </g>
}

// Clicks here are a shortcut for the pointer. The list has a button for each of the same things.
view BowlView(bowl: BowlPicture, center: Point) {
  <g
    class="bowl"
    class.unused={not bowl.leftovers.is_empty()}
    class.dim={is_dim(bowl.index)}
    data-hue={hue(bowl.index)}
    transform="translate({center.x} {center.y})"
  >
    for index, row in bowl.rows key index {
      <text class="additions" y={8 - bowl_reach - (bowl.rows.size - index) * row_height}>
        for place, addition in row key place {
          if place > 0 { <tspan class="plus">" + "</tspan> }
          <tspan
            class="addition"
            role="presentation"
            class.chosen={desk.chosen == addition.subject}
            on.click={desk.toggle(addition.subject)}
          >
            {addition.name}
          </tspan>
        }
      </text>
    }
    <g
      class.named={bowl.subject is not none}
      role="presentation"
      on.click={if bowl.subject is some(subject) { desk.toggle(subject) }}
    >
      if bowl.is_dish { <ServingDish/> } else { <MixingBowl/> }
      <text class="title" y="3">{bowl.title}</text>
      <text class="steps" y="17">{bowl.steps}</text>
    </g>
    for index, leftover in bowl.leftovers key index {
      <text class="leftover" y={bowl_reach + (index + 1) * row_height}>{leftover}</text>
    }
  </g>
}

view MixingBowl() {
  <rect class="glaze" x="-22" y="21" width="44" height="7" rx="3"/>
  <path class="clay" d="M -68 -20 C -66 10 -42 24 -20 24 H 20 C 42 24 66 10 68 -20 Z"/>
  <ellipse class="clay" cy="-20" rx="68" ry="8"/>
  <ellipse class="glaze" cy="-18.5" rx="57" ry="5"/>
}

view ServingDish() {
  <rect class="glaze" x="-76" y="-12" width="152" height="7" rx="3.5"/>
  <path class="clay" d="M -66 -20 V 10 Q -66 27 -48 27 H 48 Q 66 27 66 10 V -20 Z"/>
  <ellipse class="clay" cy="-20" rx="66" ry="8"/>
  <ellipse class="glaze" cy="-19" rx="58" ry="5.5"/>
}
