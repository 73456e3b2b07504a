# outlines
A Stet package that draws a snug outline around each group of items that are already placed, as on a whiteboard or a map. An outline reaches between distant members and bends around the items that don't belong. Nothing is moved.

Add it to a program with `stet add PATH/TO/outlines local/outlines`.

```stet
import local/outlines { Group, Rect }

fn main() {
  items = [
    Rect { x: 0.0, y: 0.0, width: 60.0, height: 40.0 },
    Rect { x: 120.0, y: 0.0, width: 60.0, height: 40.0 },  // The outline goes around this one.
    Rect { x: 240.0, y: 0.0, width: 60.0, height: 40.0 },
  ]

  for outline in outlines.draw(items, [Group { members: [0, 2] }], margin: 12.0) {
    Console.print("<path d='{outline.svg_path()}'/>")
    for piece in outline.pieces {
      Console.print("The name goes at {piece.label.box.x}, {piece.label.box.y}.")
    }

    for item in outline.enclosed { Console.print("Item {item} couldn't be left out.") }
  }
}
```

demo/main.stet prints a whole whiteboard as SVG. Build and run it with `stet run demo/main.stet > board.svg`.

## What you give
Lengths are in any one unit, and y grows downward.

| | |
|-|-|
| `items` | Rectangles, which may overlap, or be lines or points. |
| `groups` | Each has `members`, which are positions in `items`, and may give its name's `label_width` and `label_height`. Groups may share items. One that's inside another gives that one's position as its `parent`. One that should be fatter or thinner gives its own `margin`. |
| `margin` | The space between a member and its outline, where there's room. Below, "a margin" is this one, the board's. |
| `Options { resolution }` | The step of the grid that outlines are traced on. The default is a sixth of the margin. |
| `Options { spacing }` | The offset between outlines that run together. The default is a third of the margin. |

Leave lanes and other backdrops out of `items` if cards may straddle them. An outsider that only partly covers a member blocks its routes, so such a card can end up as a piece of its own.

`draw` fails with a `Problem` that names what's wrong, such as a negative size, a member or a parent that doesn't exist, a group that's its own ancestor, a group's margin that's out of range, or an item over a billion steps from the origin, where floats are too coarse.

## What you get
There's an `Outline` for each group, in order.

| | |
|-|-|
| `pieces` | Usually one. A gap of three steps between outsiders, across or down, always lets a route through, so a group only splits where it's walled off. Between two corners, that can take 4.3 steps on the slant. |
| `piece.edge`, `piece.holes` | Closed polygons that never cross. A hole leaves out an outsider that the group surrounds. |
| `piece.members` | The members that are in this piece. |
| `piece.label` | `at` is a spot on the edge, and `box` is room for the name just outside it. |
| `enclosed` | The outsiders that are wholly or partly inside. Only one that's less than two steps from a member, both across and down, can be, so try a finer resolution unless they touch. |
| `svg_path()` | All the pieces and holes, for an SVG path or a canvas's `Path2D`. |

Where members and routes meet, the joint is rounded to a radius of one margin. With just two members on the board, neither one group's outline nor two groups' bends by more than 30 degrees, measured over a sixth of the margin on each side of a spot. That's at the default spacing, and the default resolution or a finer one. On fuller boards, these places can still be sharp:
- The mouth of a bay that's just under two margins wide, where three or more members or routes make its sides. About 1 in 20,000 boards of ten scattered cards has one.
- A joint within about three margins of an outsider, or a wide group's line within three of its own, since keeping that out comes first.
- A joint that's squeezed to make room for another group, as where its route passes between two members.

A route keeps to the middle of a gap of up to four margins. On a grid of cards whose gaps are eight steps or more, a lone group's outline stays at least a sixth of the gap from the middle of each side of every outsider, and two groups whose routes run along one gap each show their own lines. That covers up to four groups, or eight that link the same two items, and lines may still meet where routes cross or part.

On a grid, with or without empty cells, a route is a smooth band, though it may swing out into an empty cell. At the default resolution, that of a lone group of two is nowhere over one and a half margins wide, once it's four margins from both members.

Where there's room, no group's line hides another's around an item that they share, around a child's name there, or between a frame and a member beside it. Lines may cross, and two that cross at a very shallow angle stay close for a while. These are the known limits:
- If two wide groups with different margins both have two members, and only the wider closes the gap between them, another group's line can lie on its line for a few margins.
- A parent's line can lie on its child's, where the child's margin reaches from a shared member into a frame that holds another of its members, and an outer group on that member avoids the frame.
- A route that passes between two members of another group can lie on that group's line.

Where items partly overlap, a line hugs its member, and may hide another. Unrelated groups take their own routes, so give a subgroup a `parent` to keep it inside the larger group's outline.

## Groups inside groups
A group's `parent` is another group's position in the list, earlier or later. Families may be of any depth.

```stet
groups = [
  Group { members: [4] },                // A department, which has items 0 to 3 as well.
  Group { members: [0, 1], parent: 0 },  // Two teams in it.
  Group { members: [2, 3], parent: 0 },
]

drawn = outlines.draw(items, groups, margin: 12.0)
```

**Paint parents first,** or a parent's fill will cover its children. Outlines come back in the order of the groups, so that's easiest if each parent is listed before its children.

- A parent has the members that it lists and those of all its descendants. Its other members are outsiders to a child. Siblings may share items, and may cross.
- A parent surrounds the whole of each child, routes included, and only adds routes to join what's still apart. In the open, its line is one spacing outside the child's, or at its own margin if that's farther.
- A child's name is inside its parent, which swells around it, and a little farther if it would run along another group's line. That takes a spot whose box covers no item or name, and is three margins from the parent's outsiders. With no such spot, as in the middle of a tight grid, the name may lie across the parent's line.
- A parent's own name is outside its edge, and clear of its children's names.

The limits are these:
- Where there's no room, a child's line may coincide with its parent's, to within a tenth of a step. On a grid of cards whose gaps are eight steps or more, with up to four groups and the default spacing, they never touch.
- If another group runs between a child and its parent for part of a route, the parent is wider along all of that route.
- If a step is about as long as the margin, or longer, a name needs a little over two steps from the parent's outsiders, across or down, even if that's more than three margins.
- Children's names are placed before their parents are traced. So they choose before other names, and another family's line can still cross one.
- A parent has to go around a child's name, so a huge name costs as much as a huge item.

## A margin of its own for one group
Give a group a `margin` to make it stand out, or to play it down.

```stet
groups = [
  Group { members: [0, 1], margin: 24.0 },  // Fatter, as when it's selected.
  Group { members: [2, 3], margin: 6.0 },   // Thinner.
  Group { members: [4] },                   // The board's 12.
]

drawn = outlines.draw(items, groups, margin: 12.0)
```

It must be from half to four times the board's margin. Otherwise `draw` fails with `bad_group_margin`, which names the earliest such group, even if it has no members.

- It sets the space between the group's members and its outline, and the width of its routes. All else goes by the board's margin, including the default resolution and spacing, the size of a name and the radius of a joint.
- It isn't inherited, and doesn't change which line is inside. An outer line lies at its own margin, or one spacing outside the inner line if that's farther. So a fat group pushes out its parent, and any larger group, around the items and along the routes that they share.
- A line comes nearer where room is short, which starts at about three times its own distance from an outsider or another group's route. In a narrow gap, a fat group looks like any other.
- In the open, the outline is at least the group's own margin from each member, to within a tenth of a step, whatever other groups share that member. Their lines go outside it, even if that takes up to half of a gap. That's at the default resolution or a finer one. On a coarser grid, a margin of a few steps can lose more around a corner.
- If a parent and its child both have the board's margin, the parent may draw back inside that margin where the child's route passes its other member.

## Speed
Time and memory grow with the outlines' length in steps, and not with the board's area or with the items that are far from a group. Halving the step takes up to four times as long, and nothing limits the work, so bound the coordinates and the resolution if they come from strangers. Time also grows with the square of the number of items in one pile, of groups on one item and, once there are tens of thousands, of pieces or of items in a row that one route passes.

These times are from bench/main.stet, on one core, with each group scattered over the whole board.

| Board | Time |
|-|-|
| 100 cards, 6 groups of 8 | 45 ms |
| 1,000 cards, 20 groups of 20 | 1.1 s |
| 10,000 cards, 50 groups of 50 | 20 s |
| 100 cards, 100 groups of 8 | 9 s |
| A grid of 900 cards, 20 groups of 20 | 1.4 s |
| 2 cards, 500,000 steps apart | 1.3 s |

A board with parents mostly takes one to two times as long as it would with the members spelled out. Each ancestor goes around all its descendants' routes and names, so deep families can take more: about 2.5 times for 63 groups in six generations that are scattered over a grid, and about 3 for a chain of 30 on one card. Groups with no members cost next to nothing, however deep.

If every group has four times the board's margin, most of these boards take one to two times as long. A fine resolution or a pile of cards can make that three to five.

## What's proved, and what's tested
The numbers are those of the rules in NOTES.md.

### Proved of `draw`
These hold for every call that ends. That it ends, without a panic, is only tested. Distances are measured in steps, so scaling back to your unit can round them a little. A group's members include all its descendants'.
- It refuses exactly the input that a `Problem` describes, and otherwise returns an outline for each group. That covers missing parents, loops and a group's margin that's out of range. Which problem it names is only tested.
- **Part of rules 1 and 2.** No corner of an edge or a hole touches a member, or an outsider that's over two steps from every member.
- **Part of rule 3.** `enclosed` lists only outsiders that are within two steps of a member, both across and down. The list is in order, with no repeats.
- **Rule 7.** Each piece's `label.at` is on that piece's edge. The label's box is only tested.
- Each member is listed in exactly one piece. A piece lists at least one member, and nothing else.

**Which side of an outline an item is on isn't proved.** So it's only tested that each member is inside the piece that lists it, that `enclosed` names just the outsiders that are wholly or partly inside, and that the lines between corners touch no other item. How far a line is from its members, with any margin, is only tested too.

### Proved of its parts
An outline is traced on a grid, whose points are called nodes. An item's nodes are the smallest rectangle of them that covers it. The traced line is then smoothed, and its needless points are dropped.
- The search for loops among parents finds the earliest group that's its own ancestor, if there is one.
- An item's nodes reach to its sides, and no more than a step beyond.
- A search for the rectangles that meet an area finds all of them and no others. The other searches, such as along a route or for the nearest item, are only tested.
- A traced line never passes between two neighboring nodes of one member, or of one outsider that's over two steps from every member.
- Following the edge of any set of nodes never comes to a dead end, and two parts of the edge never merge. That tracing finds the whole of that edge is only tested.
- Smoothing only slides each point along its own grid line. So does moving a line clear of a child's, or back from an outsider.
- Dropping points keeps the rest in order, and each dropped point is within a hundredth of a step of the side that replaces it. That such a small move can't carry a line across an item or another line is only tested.
- To find routes, the board is cut into rectangles, and no cut loses a node. One only counts as open if none of the outsiders to avoid meets it, and as blocked if such an outsider covers it and no member meets it. Gathering the items near each rectangle, keeping all the rectangles and finding a way through them are only tested.
- Members and routes that were found to run together are put in different layers, counted from the inside out. One that runs with nothing earlier is in the innermost. Finding which run together, and how far out each layer's line is drawn, are only tested.

### Only tested
| Rules | How |
|-|-|
| 1, 2, 4 and 5 | A judge that shares no code with the package checks them on random boards. Members are inside, outsiders are outside or rightly listed, a flood fill finds no way between two pieces, and no ring crosses or touches itself or another of its group. It also checks that each hole has an outsider, and each label's box has its size and stands just outside the edge at its spot. The box may still cross the edge elsewhere. |
| 6 | Lines are measured along a shared item's sides, with two to four groups, and random neighbors eight steps away or more. Those may be outsiders, members or frames. Also with up to six groups on a card in nested frames. Whole outlines are searched for hidden lines beside a frame, around a child's name and between two items that random groups share. Items that partly overlap aren't covered. |
| 8 | Random grids, at many resolutions and margins, and with different gaps across and down. |
| 9 | Two to four groups on random grids, and up to eight on one route through a gap. Also two shared routes side by side, at any distance. |
| 10 | Random pairs of any size from points to frames, a card at 1,736 places near another, and slits that a joint's curve only just fits. Margins and routes are checked for their widths too. Larger groups are tested on bays and on 400 boards of ten cards. |
| 11 | Every pair of cards on one grid with two empty cells, and random grids with cards and gaps of any size, with up to half their cells empty. |
| 12 | The judge checks every child against its parent, along both their lines, on random families with any options. Lines that mustn't touch are tested on random grids, with margins from a twentieth of a step to 15 steps. |
| 13 | Random families with tiny outsiders all around their cards only enclose those that reach a member's own grid nodes. |
| Families | Rules 1 to 5, 7, 9 and 10 are tested on random families too. A dense search of each child's edge finds no room for a name that's outside its parent. Which routes a parent adds is tested on simple scenes. |
| 14 | Random boards with no outsiders, whose groups share all their members or are one family. Also two members at any distance, with random groups on either or both, and the thinnest margin at 256 places on the grid. |
| 15 | Giving the board's margin is compared with giving none, on random boards. |
| Own margins | Rules 1 to 10, 12 and 13 are tested with random margins too, and so are the places of lines that share a card and a route. |
| The rest | The order of members, repeats, the defaults and a label's choice of spot are tested on random boards. The `spacing` is tested on simple scenes. |
| Speed | test/growth.stet times long outlines against short ones, boards with and without 100,000 distant items, and families against the same groups spelled out. |

No finished outline is checked at run time.
