# outlines
This Stet package draws a snug outline around each group of items that are already placed, such as the cards on a whiteboard or the pins on a map. You give it rectangles and say which belong together. It returns a closed shape for each group, which reaches between distant members and bends around everything else, and a spot for the group's name. Nothing is moved.

## Drawing a board
Add the package to your program with `stet add PATH/TO/outlines local/outlines`. This program puts three items in a row, and groups the first with the last.

```stet
import local/outlines { Group, Rect }

fn main() {
  items = [
    Rect { x: 0.0, y: 0.0, width: 60.0, height: 40.0 },
    Rect { x: 120.0, y: 0.0, width: 60.0, height: 40.0 },  // The outline goes around this one.
    Rect { x: 240.0, y: 0.0, width: 60.0, height: 40.0 },
  ]

  groups = [Group { members: [0, 2] }]
  for outline in outlines.draw(items, groups, margin: 12.0) {
    for piece in outline.pieces {
      box = piece.label.box
      Console.print("One piece holds items {piece.members}.")
      Console.print("Its name goes at {box.x.round()}, {box.y.round()}.")
    }

    Console.print("It encloses {outline.enclosed.size} other items.")
    Console.print("Its SVG path begins {outline.svg_path().first_bytes(20)}")
  }
}
```

It prints this:

```text
One piece holds items [0, 2].
Its name goes at 7, -27.
It encloses 0 other items.
Its SVG path begins M-8.884 -8L-8 -8.884
```

To show an outline, use its whole `svg_path()` as the `d` of an SVG path, or pass it to a canvas's `Path2D`. For a picture of a whole whiteboard, run `stet run demo/main.stet > board.svg` in this package's folder.

### The words that this page uses
- A group's **members** are the items in it. Every other item is an **outsider** to that group, even if it belongs to another.
- A **frame** is an item that wholly covers another, as a lane does the cards in it.
- A **route** is the narrow band by which an outline gets from one member to another.
- The **margin** is the space between a member and its outline, where there's room. As a length, "a margin" always means the one that you give `draw`, which is the board's.
- A **step** is the smallest detail that the package sees. Outlines are traced on an invisible square grid, and a step is the distance between its lines. With a margin of 12, it's 2 unless you choose another.
- The **spacing** is the distance between two groups' lines, where they run together.

### What you give
Lengths are in any one unit, and y grows downward.

| Argument | What it is |
|-|-|
| `items` | These are rectangles. They may overlap, and may be lines or points. |
| `groups` | Each group lists its `members` by their positions in `items`. Their order and any repeats make no difference, and groups may share items. A group may also give the size of its name, as `label_width` and `label_height`, and a `parent` or a `margin` of its own. |
| `margin` | This is the board's margin. |
| `Options { resolution }` | This sets the step, which is otherwise a sixth of the margin. A smaller step gets through narrower gaps, and takes longer. |
| `Options { spacing }` | This sets the spacing, which is otherwise a third of the margin. |

If the input can't be drawn, `draw` fails with a `Problem` that names what's wrong. That may be a negative size, a member or a parent that doesn't exist, a group that's its own ancestor, or a number that's out of range.

### What you get
`draw` returns an `Outline` for each group, in the same order.

| Part | What it is |
|-|-|
| `pieces` | There's usually one. A group only splits where outsiders wall its members off from each other, and one with no members has no pieces. |
| `piece.edge`, `piece.holes` | These are closed polygons that never cross. A hole leaves out an outsider that the group surrounds. |
| `piece.members` | These are the members that are in this piece. |
| `piece.label` | Its `at` is a spot on the edge, and its `box` is room for the name just outside the edge there. |
| `enclosed` | These are the outsiders that couldn't be left out, and are wholly or partly inside. Each is less than two steps from a member, both across and down, so try a smaller step unless they touch. |
| `svg_path()` | This returns all the pieces and holes as one path. |

A route is one margin wide, and keeps to the middle of a gap of up to four margins. Where it meets a member, the joint is rounded. Where groups share an item or a route, their lines lie one spacing apart, so that each can be seen. NOTES.md has the exact rules.

## Groups inside groups
To keep one group inside another, give the outer one's position in the list as its `parent`. That may be earlier or later, and families may be of any depth. Groups that aren't each other's ancestors take their own routes, so their outlines may cross.

```stet
groups = [
  Group { members: [4] },                // A department, which has items 0 to 3 as well.
  Group { members: [0, 1], parent: 0 },  // Two teams in it.
  Group { members: [2, 3], parent: 0 },
]
```

**Paint parents first,** or a parent's fill will cover its children. That's easiest if you list each parent before its children.

- A parent has the members that it lists and those of all its descendants. Its other members are outsiders to a child. Siblings may share items, and a child with no members changes nothing.
- A parent surrounds the whole of each child, routes included, and only adds routes to join what's still apart.
- A child's name is inside its parent, which swells around it. That takes a spot whose box covers no item or name, and is three margins from the parent's outsiders.
- A parent's own name is outside its edge, and clear of its children's names.
- If parents form a loop, `draw` fails with `own_ancestor`, which names the earliest group that's on one.

## A margin of its own for one group
Give a group a `margin` to make it stand out, or to play it down.

```stet
groups = [
  Group { members: [0, 1], margin: 24.0 },  // Fatter, as when it's selected.
  Group { members: [2, 3], margin: 6.0 },   // Thinner.
  Group { members: [4] },                   // The board's 12.
]
```

It must be from half to four times the board's margin. Otherwise `draw` fails with `bad_group_margin`, which names the earliest such group, even if it has no members.

- It sets the space between the group's members and its outline, and the width of its routes. All else goes by the board's margin, including the default step and spacing, the size of a name and the rounding of a joint.
- It isn't inherited, and doesn't change which line is inside. An outer line lies at its own margin, or one spacing outside the inner line if that's farther. So a fat group pushes out its parent, and any larger group, around the items and along the routes that they share.
- A line comes nearer where room is short, which starts at about three times its own distance from an outsider or another group's route. In a narrow gap, a fat group looks like any other.

## What's proved, and what's only tested
The compiler proves some things for every input. The rest is tested on chosen and random boards, and no finished outline is checked at run time. The numbers below are those of the rules in NOTES.md.

### Proved of `draw`
These hold for every call that ends. That it ends, without a panic, is only tested. Distances are measured in steps, so scaling back to your unit can round them a little. A group's members include all its descendants'.
- It refuses exactly the input that a `Problem` describes, and otherwise returns an outline for each group. That covers missing parents, loops and a group's margin that's out of range. Which problem it names is only tested.
- No corner of an edge or a hole touches a member, or an outsider that's over two steps from every member. That's part of rules 1 and 2.
- `enclosed` lists only outsiders that are within two steps of a member, both across and down. The list is in order, with no repeats. That's part of rule 3.
- Each piece's `label.at` is on that piece's edge, which is rule 7. The label's box is only tested.
- Each member is listed in exactly one piece. A piece lists at least one member, and nothing else.

**Which side of an outline an item is on isn't proved.** So it's only tested that each member is inside the piece that lists it, that `enclosed` names just the outsiders that are wholly or partly inside, and that the lines between corners touch no other item. How far a line is from its members, with any margin, is only tested too.

### Proved of its parts
The points of the grid that outlines are traced on are called nodes. An item's nodes are the smallest rectangle of them that covers it. The traced line is then smoothed, and its needless points are dropped.
- The search for loops among parents finds the earliest group that's its own ancestor, if there is one.
- An item's nodes reach to its sides, and no more than a step beyond.
- A search for the rectangles that meet an area finds all of them and no others. The other searches, such as along a route or for the nearest item, are only tested.
- A traced line never passes between two neighboring nodes of one member, or of one outsider that's over two steps from every member.
- Following the edge of any set of nodes never comes to a dead end, and two parts of the edge never merge. That tracing finds the whole of that edge is only tested.
- Smoothing only slides each point along its own grid line. So does moving a line clear of a child's, or back from an outsider.
- Dropping points keeps the rest in order, and each dropped point is within a hundredth of a step of the side that replaces it. That such a small move can't carry a line across an item or another line is only tested.
- To find routes, the board is cut into rectangles, and no cut loses a node. One only counts as open if none of the outsiders to avoid meets it, and as blocked if such an outsider covers it and no member meets it. Gathering the items near each rectangle, keeping all the rectangles and finding a way through them are only tested.
- Members and routes that were found to run together are put in different layers, counted from the inside out. One that runs with nothing earlier is in the innermost. Finding which run together, and how far out each layer's line is drawn, are only tested.

### Only tested
Most test boards go before a judge that shares no code with the package. It checks that members are inside, that outsiders are outside or rightly listed, that a flood fill finds no way between two pieces, that no line crosses or touches itself or another of its group, and that each child is inside its parent. It also checks that each hole has an outsider, and that each name's box has its size and stands just outside the edge at its spot.

A rule's own tests are in tests/, in the file that has its number, such as rule_06_hidden_lines.tests. The judge and the other helpers are in tests/support/.

| Rule | How it's tested |
|-|-|
| 1 to 5. Each item is on the right side of a sound outline. | The judge checks random boards of cards, walls, lines and points, with any options. Other tests try frames, slits and mazes. |
| 6. No line hides another. | Lines are measured along the sides of an item that two to four groups share, among random neighbors that are eight steps away or more, and on a card that up to six groups share in nested frames. Whole outlines are searched beside a frame, around a child's name and between two shared items. |
| 7. Each piece has a spot for its name. | Which spot is chosen is tested on simple scenes and random boards. |
| 8. On a grid of cards, an outline keeps clear of outsiders. | Its distance is measured on random grids, at many resolutions and margins, and with different gaps across and down. |
| 9. Groups in one gap each show their own lines. | The tests put two to four groups on random grids, and up to eight on one route through a gap. They also run two shared routes side by side, at any distance. |
| 10. Two members have no sharp bend. | Bends are measured on random pairs of any size, on a card at 1,736 places near another, and in slits that a joint's curve only just fits. Larger groups are tested on bays and on 400 boards of ten cards. |
| 11. A route on a grid has no lump. | The tests try every pair of cards on one grid with two empty cells, and random grids with up to half their cells empty. |
| 12. A child stays inside its parent. | The judge checks random families with any options. That the two lines don't touch is tested on random grids, with margins from a twentieth of a step to 15 steps. |
| 13. No outsider is enclosed to fit a child or a name. | Random families have tiny outsiders all around their cards, and may only enclose those that reach a member's own nodes. |
| 14. In the open, a group keeps its own margin. | The margin is measured on random boards with no outsiders, and between two members at any distance that random groups share. The thinnest margin is tried at 256 places on the grid. |
| 15. Giving the board's margin changes nothing. | Random boards are drawn with it and without it, and compared. |

Rules 1 to 5, 7, 9 and 10 are tested on random families too, and rules 1 to 10, 12 and 13 with random margins of the groups' own. A dense search of each child's edge checks that its name is inside its parent if there's room. The order of members, repeats and the defaults are tested on random boards, and the spacing, the width of a route and the routes that a parent adds are tested on simple scenes. To see that the time grows as it should, test/growth.stet compares long outlines with short ones, boards with and without 100,000 distant items, and families with the same groups spelled out.

## Limits
### Narrow gaps and overlaps
- A gap of three steps between outsiders, across or down, always lets a route through. Between two corners, that can take 4.3 steps on the slant. The tracing grid is fixed to the origin, so moving a whole board by part of a step can change which narrower gaps are passable.
- An outsider that only partly covers a member blocks its routes, so a card that straddles two adjoining frames is a piece of its own. Leave lanes and other backdrops out of `items` if cards may straddle them.
- Against such an outsider, a line hugs its member, even along a side that the outsider doesn't cross, and may hide another line.

### Lines that lie on each other
Lines may cross, and two that cross at a shallow angle stay close for a while. A line can also be hidden in these three ways, though there's room:
- If two wide groups with different margins both have two members, and only the wider closes the gap between them, another group's line can lie on its line for a few margins.
- A parent's line can lie on its child's, where the child's margin reaches from a shared member into a frame that holds another of its members, and an outer group on that member avoids the frame.
- A route that passes between two members of another group can lie on that group's line.

Where there's no room, a child's line may coincide with its parent's, to within a tenth of a step. On a grid of cards whose gaps are eight steps or more, with up to four groups and the default spacing, they never touch.

### Sharp bends
On a board with more than two items, these places can be sharp:
- The mouth of a bay can be, if it's just under two margins wide and three or more members or routes make its sides. About 1 in 20,000 boards of ten scattered cards has one.
- A joint can be, if it's within about three margins of an outsider, or three of its own for a wide group, since keeping that out comes first.
- So can a joint that's squeezed to make room for another group, as where its route passes between two members.

### Margins
- With a longer step than the default, a margin of a few steps can lose over a tenth of a step around a corner.
- If a parent and its child both have the board's margin, the parent may draw back inside that margin where the child's route passes its other member.
- If a group that isn't a parent's descendant runs between it and its child for part of a route, the parent is wider along all of that route.

### Names
- A name's box is outside the edge at its spot, but may cross the edge elsewhere.
- A child's name that has no spot with room, as in the middle of a tight grid, may lie across its parent's line. If a step is about as long as the margin, or longer, a name needs a little over two steps from the parent's outsiders, even if that's more than three margins.
- Children's names are placed before their parents are traced, so another family's line can still cross one.

### Size
- An item can't be over a billion steps from the origin, where floats are too coarse.
- Nothing limits the work, so one huge item or a very short step can use up the memory. A parent has to go around a child's name, so a huge name costs as much as a huge item. Bound the coordinates, the names and the resolution if they come from strangers.

## Speed
Time and memory grow with the outlines' length in steps, and not with the board's area or with the items that are far from a group. Halving the step takes up to four times as long. Time also grows with the square of the number of items in one pile, of groups on one item and, once there are tens of thousands, of pieces or of items in a row that one route passes.

These times are from bench/main.stet, on one core, with each group scattered over the whole board.

| Board | Time |
|-|-|
| 100 cards, 6 groups of 8 | 45 ms |
| 1,000 cards, 20 groups of 20 | 1.1 s |
| 10,000 cards, 50 groups of 50 | 20 s |
| 100 cards, 100 groups of 8 | 9 s |
| A grid of 900 cards, 20 groups of 20 | 1.4 s |
| 2 cards, 500,000 steps apart | 1.3 s |

A board with parents mostly takes one to two times as long as it would with the members spelled out. Each ancestor goes around all its descendants' routes and names, so deep families can take more: about 2.5 times for 63 groups in six generations that are scattered over a grid, and about 3 for a chain of 30 on one card. Groups with no members cost next to nothing, however deep.

If every group has four times the board's margin, most of these boards take one to two times as long. A fine resolution or a pile of cards can make that three to five.
