// How wide a route is, and where it runs off a grid. The margin is 12.
import outlines { Point, Rect }
import random
import ./support/boards { card, flipped, group, rect }
import ./support/expecting { draw_whole, expect_span, rings_of }
import ./support/geometry { distance_to }
import ./support/measuring { flipped_rings, lines_at }

test "off a grid, a route keeps near the middle of a gap of up to four margins" (seed: u64) {
  set_time_limit(120s)
  var rng = random.new(seed)
  gap = 16.0 + 32.0 * rng.float()

  // Two walls of different lengths leave one way between the members, which may be off to a side.
  side = 9.0 * rng.float()
  walls: List<Rect> = [
    Rect { x: side - 2000.0, y: -F64(rng.below(40)), width: 2000.0, height: 100.0 },
    Rect {
      x: side + gap,
      y: -F64(rng.below(40)),
      width: 2000.0,
      height: 70.0 + F64(rng.below(90)),
    },
  ]

  members: List<Rect> = [
    rect(rng.below(400) - 200, -110, 40, 30),
    rect(rng.below(400) - 200, 200, 40, 30),
  ]

  rings = if rng.below(2) == 0 {
    rings_of(members + walls, [[0, 1]])[0]
  } else {
    flipped_rings(rings_of((members + walls).map(item => flipped(item)), [[0, 1]])[0])
  }

  y = 1.0 + 28.0 * rng.float()
  [left, right] = lines_at(rings, y) else panic("one route crosses the line")

  // Just inside either mouth, a route may still be curving in.
  depth = walls.map(wall => min(y - wall.y, wall.y + wall.height - y)).min() else panic("no walls")
  slack = if depth < gap / 4.0 { gap / 8.0 } else { gap / 20.0 }
  expect ((left + right) / 2.0).is_near(side + gap / 2.0, slack)
}

test "off a grid, a route isn't drawn out into a wide space" {
  items = [rect(0, 0, 40, 40), rect(0, 600, 40, 40), rect(-90, 290, 70, 50), rect(400, 250, 60, 90)]
  [left, right] =
    lines_at(rings_of(items, [[0, 1]])[0], 315.0) else panic("one route crosses the line")
  expect left.is_near(14.0, 0.1) and right.is_near(26.0, 0.1)
}

test "a route between level cards is one margin wide" {
  expect_span(draw_whole([card(0, 0), card(280, 0)], [group([0, 1])])[0].edge, 180.0, 24.0, 36.0)
}

test "a slanting route is one margin wide, but for its ends" {
  angle = F64(each(0..24) * 15 + 4).to_radians()
  pins = [0.0, 200.0].map(along => {
    Rect { x: along * angle.cos(), y: along * angle.sin(), width: 0.0, height: 0.0 }
  })

  edge = draw_whole(pins, [group([0, 1])])[0].edge
  for along in 18..=182 by 4 {
    middle = Point { x: F64(along) * angle.cos(), y: F64(along) * angle.sin() }
    expect distance_to(edge, middle).is_near(6.0, 0.2)
  }
}
