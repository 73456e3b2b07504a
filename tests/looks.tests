// Outlines are snug and soft.
import ./support/boards { rect }
import ./support/geometry { sides }
import ./support/judge { draw_and_judge }

test "there's no slit or keyhole between two members, whatever their gap" {
  gap = each(0..=30) * 3
  items = [rect(0, 0, 60, 60), rect(60 + gap, 0, 60, 60)]
  piece = draw_and_judge(items, [[0, 1]], 12.0, 2.0)[0].pieces[0]

  // Going around, the outline never turns by more than 45 degrees at once. Where it grazes a
  // node, it steps around that by a side that's too short to see, which doesn't count.
  visible = sides(piece.edge).filter(side => (side.b.x - side.a.x).hypot(side.b.y - side.a.y) > 0.1)
  headings = visible.map(side => (side.b.y - side.a.y).atan2(side.b.x - side.a.x))
  for i, heading in headings {
    expect (headings[(i + 1) % headings.size] - heading).cos() > 0.7
  }
}
