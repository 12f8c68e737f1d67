// Works out all that the diagram shows, so that its view has only to draw it.
import ../amounts/fraction { Fraction }
import ../amounts/numerals { write_number }
import ../cooking/plan { Plan, Pour, Subject, Supply }
import ./layout { Link, Point, Shape, column_gap, column_width }

// The rim and the foot of a bowl are this far from its middle.
pub const bowl_reach = 26
pub const row_height = 16
const letters_in_row = 24
const letters_in_title = 16

pub data Addition { subject: Subject, name: Text }

pub data BowlPicture {
  key index: Int,
  title: Text,
  steps: Text,
  subject: Subject?,
  // The ingredients that go straight in, which are written above the bowl.
  rows: List<List<Addition>>,
  // What's never used, which is written under it.
  leftovers: List<Text>,
  is_dish: Bool,
}

pub data Ribbon { link: Link, path: Text, thickness: Int, label: Text, label_at: Point }

pub data Picture {
  width: Int,
  height: Int,
  bowls: List<BowlPicture>,
  centers: List<Point>,
  ribbons: List<Ribbon>,
}

pub fn picture_of(plan: Plan) -> Picture {
  bowls = List.filled_by(plan.bowls.size, index => bowl_picture(plan, index))
  var links = List<Link>()
  for pour in plan.pours {
    link = Link { from: pour.from, to: pour.to }
    if not links.has(link) { links.push(link) }
  }

  placed = layout.lay_out(bowls.map(shape_of), links)
  ribbons = List.filled_by(links.size, i => ribbon(plan, links[i], placed.routes[i]))
  Picture { width: placed.width, height: placed.height, bowls, centers: placed.centers, ribbons }
}

// The diagram in words, for a screen reader.
pub fn describe(drawn: Picture) -> Text {
  if drawn.ribbons.is_empty() { return "No bowl goes into another." }
  sentences = drawn.ribbons.map(it => {
    (from, to) = (drawn.bowls[it.link.from], drawn.bowls[it.link.to])
    "From {from.title} ({from.steps}) to {to.steps}: {if it.label.is_empty() { "all" } else { it.label }}."
  })

  sentences.join(" ")
}

// The bowls that have some of the subject in them, however many mixtures it passed through.
pub fn bowls_reached(plan: Plan, subject: Subject) -> Set<Int> {
  var reached = Set.of(plan.supplies.filter(it => it.subject == subject).map(it => it.bowl))
  for bowl in 0..plan.bowls.size {
    if plan.goes_into(subject, bowl) { reached.add(bowl) }
  }

  for pour in plan.pours {
    // The whites come from the same bowl as the yolks, but don't carry any yolk.
    source = plan.supply_of(subject)
    is_sibling =
      source.map(index => plan.supplies[index].bowl) == pour.from and pour.supply != source
    if reached.has(pour.from) and not is_sibling { reached.add(pour.to) }
  }

  reached
}

fn bowl_picture(plan: Plan, index: Int) -> BowlPicture {
  bowl = plan.bowls[index]
  supplies = plan.supplies.filter(supply => supply.bowl == index)
  is_dish = plan.dish == index
  names = supplies.map(supply => supply.name).join(" & ")
  title = if not names.is_empty() { names } else if is_dish { "to the table" } else { "bowl" }

  // A bowl of butter doesn't need "butter" written over it as well.
  var seen = supplies.map(supply => supply.subject), additions = List<Addition>()
  for use in bowl.additions {
    subject = Subject { kind: :ingredient, key: use.key }
    if not seen.has(subject) {
      additions.push(Addition { subject, name: shorten(use.name, letters_in_row) })
    }

    seen.push(subject)
  }

  BowlPicture {
    index,
    title: shorten(title, letters_in_title),
    steps: steps_label(bowl.steps),
    subject: supplies.first()?.subject,
    rows: wrap(additions),
    leftovers: leftovers(plan, index, supplies),
    is_dish,
  }
}

fn leftovers(plan: Plan, bowl: Int, supplies: [Supply]) -> List<Text> {
  if plan.problems.any(it => it.trouble == :never_joins and it.at == plan.bowls[bowl].at) {
    return ["never used"]
  }

  supplies.filter(supply => plan.is_left_over(supply)).map(supply => {
    share = if supply.stock.left.is_one() { "" } else { "{write_number(supply.stock.left)} " }
    if supplies.size > 1 { "{share}{supply.name} never used" } else { "{share}never used" }
  })
}

fn steps_label(steps: [Int]) -> Text {
  (first, last) = (steps[0], steps[steps.size - 1])
  if first == last { return "step {first}" }
  if last - first < steps.size { return "steps {first}–{last}" }
  shorten("steps {steps.map(step => "{step}").join(", ")}", letters_in_title)
}

fn shorten(name: Str, most: Int) -> Text {
  if name.char_count() <= most { name } else { "{name.first_bytes(most - 1).trim_end()}…" }
}

fn wrap(additions: [Addition]) -> List<List<Addition>> {
  var rows = List<List<Addition>>(), room = 0
  for addition in additions {
    if addition.name.char_count() > room {
      rows.push([])
      room = letters_in_row
    }

    rows[rows.size - 1].push(addition)
    room -= addition.name.char_count() + " + ".size
  }

  rows
}

fn shape_of(bowl: BowlPicture) -> Shape {
  Shape {
    above: bowl_reach + 6 + bowl.rows.size * row_height,
    below: bowl_reach + 2 + bowl.leftovers.size * row_height,
  }
}

// Several pours between the same two bowls are one ribbon, with a label such as "⅓ + ⅔".
fn ribbon(plan: Plan, link: Link, route: [Point]) -> Ribbon {
  pours = plan.pours.filter(it => it.from == link.from and it.to == link.to)
  shares = pours.map(pour => pour.share)
  label = pours.filter_map(pour => pour_label(plan, pour)).join(" + ")
  sixteenths = fraction.sum(shares).times(Fraction(16)).floor() else panic("no share is over 1")
  Ribbon {
    link,
    path: path_along(route),
    thickness: sixteenths.clamp(2, 16),
    label: shorten(label, letters_in_title),
    label_at: label_point(route[0], route[1]),
  }
}

// Where a bowl holds both yolks and whites, the label says which of them this is.
fn pour_label(plan: Plan, pour: Pour) -> Text? {
  share = if pour.share.is_one() { "" } else { write_number(pour.share) }
  has_siblings = plan.supplies.count(it => it.bowl == pour.from) > 1
  if has_siblings and plan.poured(pour) is some(supply) { return "{share} {supply.name}".trim() }
  if share.is_empty() { none } else { share }
}

// A ribbon is level while it's in a column, and only bends in the gaps, clear of any words.
fn path_along(route: [Point]) -> Text {
  var path = "M {route[0].x} {route[0].y}"
  for i in 1..route.size {
    (from, to) = (route[i - 1], route[i])
    left = from.x + column_width / 2
    middle = left + column_gap / 2
    path.add(" H {left} C {middle} {from.y} {middle} {to.y} {left + column_gap} {to.y} H {to.x}")
  }

  path
}

// This is on the curve, but short of its middle, where two ribbons that cross would meet.
fn label_point(from: Point, to: Point) -> Point {
  Point {
    x: from.x + column_width / 2 + column_gap * 42 / 100,
    y: from.y + (to.y - from.y) * 35 / 100,
  }
}
