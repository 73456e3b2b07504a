# Notes

## Rules that must always hold
A margin is the board's, here and below, unless it's called a group's own. That's the one that the group gives, or else the board's. A parent's members include all its descendants'. README.md explains the other words.

1. Every member of my group lies wholly inside its outline.
2. An item that isn't in my group is wholly outside its outline, or else I'm told that it's enclosed.
3. An item is only enclosed if it's too close to a member to be told apart at my resolution.
4. My group is in one piece, unless outsiders leave no way through.
5. An outline is closed, and never crosses or touches itself.
6. Where there's room, no group's line hides another's around an item that they share, around a child's name there, or between a frame and a member beside it. There's none where items partly overlap. Two lines are hidden if they stay within a quarter of a step of each other for over two margins of their length. Lines that cross at a shallow angle only cross. README.md lists three exceptions among its limits.
7. Each piece has a spot for its name, and that spot is on its outline.
8. On a grid of cards whose gaps are eight steps or more, a lone group's outline stays at least a sixth of the gap from the middle of each side of every outsider. If rows and columns have different gaps, the smaller holds all around a card, and a gap's own width holds for a route that runs along it.
9. Two groups whose routes both run along such a gap show two separate lines on each side. That covers up to four groups, or eight that link the same two items.
10. When my group's two members are the only items on the board, its outline nowhere bends by more than 30 degrees, whatever their sizes and places, at the default resolution or a finer one. The same goes for both outlines when two groups share those two members, at the default spacing. A bend is the turn between the chords to a spot from a sixth of the margin before it, and from it to as far after.
11. On a grid of cards, with or without empty cells, the route of a lone group of two has no lump. At the default resolution, no circle that's over one and a half margins across fits in its outline, if its center is over four margins from both members.
12. No part of a child's outline is outside its parent's, on any board and with any options. Where there's no room, the lines may coincide, to within a tenth of a step.
13. An outsider is never enclosed just to fit a child or a name.
14. In the open, my group's outline is at least its own margin from each of its members, to within a tenth of a step, whatever other groups share that member. That's at the default resolution or a finer one.
15. Giving a group the board's margin is exactly the same as giving it none.

## Other rules
These are the ones that neither SPEC.md nor README.md gives.

### Shapes and routes
- A joint's radius is the margin, or half its distance from an outsider if that's less. A slit or a pocket that's too narrow for that curve is filled in, but a mouth that's only a little too narrow stays open, if there's room behind it. Of boards with ten scattered cards in one group, at most 1 in 50 has a bend over 45 degrees.
- A space that a group surrounds is filled in, unless there's an outsider in it.
- An outsider that wholly covers a member, or lies wholly in one, is listed as enclosed, and neither blocks the group's routes nor narrows its margin. Sides that are within a millionth of a step count as flush. But if another group has a line around a frame, a member that's over two steps outside it leaves room as for any outsider. A frame with no line only narrows the margin around a nearby item that's shared with an outer group, which has to avoid it.
- A route tries to stay two margins from outsiders, and takes a detour to avoid a narrow gap if the detour isn't long. It only keeps to the middle of a gap that's a few steps wide or more, and off a grid, a gap of over four margins is open space.
- In a wider gap than that on a grid, such as an empty cell, a route stays two margins from the middle of a card's side, or as much more as rule 8 needs for its width. It may come nearer toward the card's corners, or if the card is short. A wide route that runs with an earlier group's stays with it instead, and is narrower there.
- A card is on a grid if it spans the same rows or columns as its nearest neighbor, to within a step, so a single row is a grid too. For rule 8, a route doesn't run along a gap if it's shorter than the gap is wide, or if the card beside it is under half that long.

### Lines that run together
- Where groups share an item or a route, the group with fewer members is inside, and the earlier one wins a tie. But a child is always inside its parent, and a parent that's no larger than its child comes just after it, if it would have come before. The outer one widens only around that item, or along that whole route.
- Where one group's member lies in another's, as a card does in a frame, the frame's line is the outer one, whichever group has fewer members. If a wide card's line would come within a spacing of it, it widens all around, to a spacing more than the card's.
- Routes run together if they stay within a margin of each other for over a margin, or within six steps for over six steps. Those that run side by side but farther apart leave room for each other, as they do for an outsider.
- Near an outsider or another group's route, an outline takes about two fifths of the gap at most. For rule 14, a member is in the open if neither is within three times its line's distance, counting any layers outside it. A route that starts in another item and leads straight away doesn't count.
- Where room is short, what a wide margin adds is given up first, and a thin line only comes nearer once there's no room for its own margin and the layers outside it. Offsets then shrink in proportion, until the innermost line is about a step from its member or route, and the others share what's left. Offsets can vanish in a gap of a few steps, or if the margin is under a step.
- In a gap of eight steps, two groups' lines are half a step apart or more. Others that run with them anywhere along the route take a share of that, so eight groups' lines are about an eighth of a step apart. For rule 9, lines may meet where routes cross or part, or where a margin that's longer than a card reaches into the gap from a member.
- Between two of its own members, a line draws back if an outer group on either one avoids the other, but never inside its own margin. The outer lines then stay outside it, and may take up to half the gap.

### Families
- The routes that a parent adds run from member to member. Children whose routes cross or meet are already joined.
- Unless both have the board's margin, a parent doesn't draw back from a descendant's route, and neither does a line that's outside it around the same item.
- In the open, a parent's line is one spacing outside its child's, or outside any line that lies between them. However squeezed, it stays about an eighth of a step away, unless an outsider is in the way. Over four generations share three eighths, and a spacing that's under both the default and a quarter of a step narrows it.
- In a family, a line draws back as far as the grid allows from an outsider that all but touches a member. So a family may leave out one that a lone group would enclose.

### Names
- A name prefers the highest stretch of edge that faces up and has a clear box. If there's none, it takes the least cluttered, avoiding other names most, then items, then lines. But a parent's name covers an item, or crosses its own parent's line, rather than lie across its own edge. Earlier groups choose first, but children choose before all others, from the innermost out.
- Two margins from the parent's outsiders, across or down, is room enough for a child's name, and frames don't count. At a very coarse resolution, it takes two steps and a quarter of a margin. The parent's line is three quarters of a margin from the name's box. Where it would run along another group's line, it's farther, by about a spacing and at most four, and so may each ancestor's be.
