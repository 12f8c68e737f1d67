// Places bowls in columns, so that everything pours from left to right. A link that passes a column
// gets a slot of its own there, and so never runs behind a bowl.

pub const column_width = 150
pub const column_gap = 90
const row_gap = 14
const lane_reach = 24
const sweeps = 3

pub data Point { x: Int, y: Int }

// How far a bowl's drawing reaches from its middle.
pub data Shape { above: Int, below: Int }

pub data Link { from: Int, to: Int }

// There's a center for each shape and a route for each link. A route has a point in each column.
pub data Layout { width: Int, height: Int, centers: List<Point>, routes: List<List<Point>> }

data Slot { column: Int, above: Int, below: Int, y: Int = 0, neighbors: List<Int> = [] }

// Every link into a shape has to come before any link out of it.
pub fn lay_out(shapes: [Shape], links: [Link]) -> Layout {
  columns = assign_columns(shapes, links)
  column_count = (columns.max() else 0) + 1
  var slots = List.filled_by(shapes.size, i => Slot {
    column: columns[i],
    above: shapes[i].above,
    below: shapes[i].below,
  })

  var chains = List<List<Int>>()
  for link in links { chains.push(add_chain(edit slots, link)) }

  for _ in 0..sweeps {
    for column in reverse 0..column_count { settle(edit slots, column, column + 1) }
    for column in 1..column_count { settle(edit slots, column, column - 1) }
  }

  top = slots.map(slot => slot.y - slot.above).min() else 0
  bottom = slots.map(slot => slot.y + slot.below).max() else 0
  pitch = column_width + column_gap
  points = slots.map(slot => Point { x: slot.column * pitch + column_width / 2, y: slot.y - top })
  Layout {
    width: column_count * pitch - column_gap,
    height: bottom - top,
    centers: points[..shapes.size],
    routes: chains.map(chain => chain.map(slot => points[slot])),
  }
}

// Each bowl stands as near as it can to the bowls that it pours into.
fn assign_columns(shapes: [Shape], links: [Link]) -> List<Int> {
  var depths = List.filled(shapes.size, 0)
  for link in reverse links {
    depths[link.from] = max(depths[link.from], depths[link.to] + 1)
  }

  deepest = depths.max() else 0
  depths.map(depth => deepest - depth)
}

// Returns the slots that the link goes through, having added those between its ends.
fn add_chain(edit slots: List<Slot>, link: Link) -> List<Int> {
  var chain: List<Int> = [link.from]
  for column in slots[link.from].column + 1..slots[link.to].column {
    chain.push(slots.size)
    slots.push(Slot { column, above: lane_reach, below: lane_reach })
  }

  chain.push(link.to)
  for i in 1..chain.size {
    slots[chain[i - 1]].neighbors.push(chain[i])
    slots[chain[i]].neighbors.push(chain[i - 1])
  }

  chain
}

// Moves a column's slots level with their neighbors in the `guide` column, as far as they have
// room.
fn settle(edit slots: List<Slot>, column: Int, guide: Int) {
  var wishes = List<(Int, Int)>()
  for index, slot in slots {
    if slot.column != column { continue }
    levels =
      slot.neighbors.filter(other => slots[other].column == guide).map(other => slots[other].y)
    wishes.push((if levels.is_empty() { slot.y } else { levels.sum() / levels.size }, index))
  }

  var floor: Int? = none, pushed_down = 0
  for (wish, index) in wishes.sorted() {
    edit slot = slots[index]
    slot.y = if floor is some(limit) { max(wish, limit + slot.above) } else { wish }
    floor = slot.y + slot.below + row_gap
    pushed_down += slot.y - wish
  }

  for (_, index) in wishes { slots[index].y -= pushed_down / wishes.size }
}
