# outlines
A Stet package that draws a snug outline around each group of items that are already placed, as on a whiteboard or a map. An outline reaches between distant members and bends around the items that don't belong. Nothing is moved.

Add it to a program with `stet add PATH/TO/outlines local/outlines`.

```stet
import local/outlines { Group, Rect }

fn main() {
  items = [
    Rect { x: 0.0, y: 0.0, width: 60.0, height: 40.0 },
    Rect { x: 120.0, y: 0.0, width: 60.0, height: 40.0 },  // The outline goes around this one.
    Rect { x: 240.0, y: 0.0, width: 60.0, height: 40.0 },
  ]

  for outline in outlines.draw(items, [Group { members: [0, 2] }], margin: 12.0) {
    Console.print("<path d='{outline.svg_path()}'/>")
    for piece in outline.pieces {
      Console.print("The name goes at {piece.label.box.x}, {piece.label.box.y}.")
    }

    for item in outline.enclosed { Console.print("Item {item} couldn't be left out.") }
  }
}
```

demo/main.stet prints a whole whiteboard as SVG. Build and run it with `stet run demo/main.stet > board.svg`.

## What you give
Lengths are in any one unit, and y grows downward.

| | |
|-|-|
| `items` | Rectangles, which may overlap, or be lines or points. |
| `groups` | Each has `members`, which are positions in `items`, and may give its name's `label_width` and `label_height`. Groups may share items. |
| `margin` | The space between a member and its outline, where there's room. |
| `Options { resolution }` | The step of the grid that outlines are traced on. The default is a sixth of the margin. |
| `Options { spacing }` | The offset between outlines that run together. The default is a third of the margin. |

`draw` fails with a `Problem` that names what's wrong, such as a negative size, a member that doesn't exist, or an item over a billion steps from the origin, where floats are too coarse.

## What you get
There's an `Outline` for each group, in order.

| | |
|-|-|
| `pieces` | Usually one. A gap of three steps between outsiders always lets a route through, so a group only splits where it's walled off. |
| `piece.edge`, `piece.holes` | Closed polygons that never cross. A hole leaves out an outsider that the group surrounds. |
| `piece.members` | The members that are in this piece. |
| `piece.label` | `at` is a spot on the edge, and `box` is room for the name just outside it. |
| `enclosed` | The outsiders that are wholly or partly inside. Only one that's less than two steps from a member, both across and down, can be, so try a finer resolution unless they touch. |
| `svg_path()` | All the pieces and holes, for an SVG path or a canvas's `Path2D`. |

A route keeps to the middle of a gap of up to four margins. On a grid of cards whose gaps are eight steps or more, a lone group's outline stays at least a sixth of the gap from the middle of each side of every outsider, and two groups whose routes run along one gap each show their own lines.

## Speed
Time and memory grow with the outlines' length in steps, and not with the board's area. Halving the step takes up to four times as long, and nothing limits the work, so bound the coordinates and the resolution if they come from strangers. These times are from bench/main.stet, on one core, with each group scattered over the whole board.

| Board | Time |
|-|-|
| 100 cards, 6 groups of 8 | 45 ms |
| 1,000 cards, 20 groups of 20 | 1.1 s |
| 10,000 cards, 50 groups of 50 | 20 s |
| 100 cards, 100 groups of 8 | 11 s |
| A grid of 900 cards, 20 groups of 20 | 1.4 s |
| 2 cards, 500,000 steps apart | 1.5 s |

## What's proved, and what's tested
The promises about a finished outline are **tested, not proved**. A judge that shares no code with the package checks them on random boards: members are inside, outsiders are outside or rightly listed, no ring crosses or touches itself or another of its group, each label's spot is on its edge, and a flood fill finds no way between two pieces. The distance that routes keep in a gap, and two groups' offset there, are tested on random grids and corridors. Other offsets, smoothness and the choice of a label's spot are tested on simpler scenes.

These steps along the way are proved, for calls that return:
- An item's block of grid nodes reaches at least to its sides.
- Given the items near a node, the node is put inside if it's a member's, and otherwise outside if it's an obstacle's. Finding those items is only tested.
- Following the edge of any set of nodes never comes to a dead end, and two parts of the edge never merge.
- Smoothing only slides each point along its own grid line. Dropping needless points afterward is only tested.
- Splitting the space for routes loses no node. Given the items near a part, it's only called open if no obstacle meets it, and only called blocked if an obstacle covers it and no member meets it. The search through those parts is only tested.
- Members and routes that were found to run together get different layers, and one that runs with nothing earlier gets the innermost. Finding them is only tested.
