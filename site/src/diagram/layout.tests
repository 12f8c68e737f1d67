type Reach = Int where 10 <= it <= 90

const small = Shape { above: 20, below: 20 }

test "a bowl stands midway between the two that pour into it" {
  layout = lay_out([small, small, small], [Link { from: 0, to: 2 }, Link { from: 1, to: 2 }])
  expect layout.centers == [Point { x: 75, y: 20 }, Point { x: 75, y: 74 }, Point { x: 315, y: 47 }]
  expect (layout.width, layout.height) == (390, 94)
}

test "bowls change places so that their links don't cross" {
  layout = lay_out([small, small, small, small], [Link { from: 0, to: 3 }, Link { from: 1, to: 2 }])
  expect layout.routes.all(route => route[0].y == route[1].y)
}

expect lay_out([], []).centers.is_empty()

test "nothing overlaps or leaves the picture" (reaches: [(Reach, Reach); 8], ends: List<(u8, u8)>) {
  shapes = reaches.map(((above, below)) => Shape { above, below })
  links = ends
    .map(((a, b)) => Link { from: a % 8, to: b % 8 })
    .filter(link => link.from < link.to)
    .sorted_by(link => link.from)
  layout = lay_out(shapes, links)

  for index, center in layout.centers {
    (top, bottom) = (center.y - shapes[index].above, center.y + shapes[index].below)
    expect 0 <= top and bottom <= layout.height and 0 < center.x < layout.width
    for other, point in layout.centers[..index] {
      expect point.x != center.x
        or point.y + shapes[other].below < top
        or bottom < point.y - shapes[other].above
    }

    for point in layout.routes.flat_map(route => route[1..route.size - 1]) {
      expect point.x != center.x or point.y < top or bottom < point.y
    }
  }

  for index, route in layout.routes {
    expect route.first() == layout.centers[links[index].from]
      and route.last() == layout.centers[links[index].to]
    for i in 1..route.size {
      expect route[i].x - route[i - 1].x == column_width + column_gap
    }
  }
}
