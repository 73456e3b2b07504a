import ./measures { Measures }
import ./scene { Board, Scene }

// The route between the first two boxes, which are each a left, top, right and bottom.
fn route_among(boxes: [[F64; 4]]) -> List<Vec> {
  board = Board(boxes.map(box => Bounds { low: vec(box[0], box[1]), high: vec(box[2], box[3]) }))
  scene = Scene(board, [0, 1])
  measures = Measures { margin: 6.0, spacing: 2.0, own_margins: [6.0] }
  routes_of([Terrain(scene, measures, 0)], Family([none], [scene.members]))[0][0].path
}

test "in the open, a route is one straight leg between the centers" {
  route = route_among([[0.0, 0.0, 10.0, 10.0], [900.0, 370.0, 910.0, 380.0]])
  expect route.sorted_by(point => point.x) == [vec(5.0, 5.0), vec(905.0, 375.0)]
}

test "a route takes the short way around an obstacle, and gives it a berth" {
  obstacle = Bounds { low: vec(90.0, -10.0), high: vec(120.0, 80.0) }
  legs = plane.legs(route_among([
    [0.0, 0.0, 10.0, 10.0],
    [200.0, 0.0, 210.0, 10.0],
    [90.0, -10.0, 120.0, 80.0],
  ]))
  expect legs.all(leg => leg.gap(obstacle) > 8.0)
  expect legs.map(leg => leg.length()).sum() < 215.0
}
