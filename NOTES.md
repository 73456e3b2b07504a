# Notes

## Rules that must always hold
A margin is the board's, here and below, unless it's called a group's own. That's the one that the group gives, or else the board's.

1. Every member of my group lies wholly inside its outline.
2. An item that isn't in my group is wholly outside its outline, or else I'm told that it's enclosed.
3. An item is only enclosed if it's too close to a member to be told apart at my resolution.
4. My group is in one piece, unless outsiders leave no way through.
5. An outline is closed, and never crosses or touches itself.
6. Where there's room, no group's line hides another's around an item that they share, around a child's name there, or between a frame and a member beside it. There's none where items partly overlap. Two lines are hidden if they stay within a quarter of a step of each other for over two margins of their length. Lines that cross at a shallow angle only cross. README.md lists three exceptions among its limits.
7. Each piece has a spot for its name, and that spot is on its outline.
8. On a grid of cards whose gaps are eight steps or more, a lone group's outline stays at least a sixth of the gap from the middle of each side of every outsider. If rows and columns have different gaps, the smaller holds all around a card, and a gap's own width holds for a route that runs along it.
9. Two groups whose routes both run along such a gap show two separate lines on each side. That covers up to four groups, or eight that link the same two items.
10. When my group's two members are the only items on the board, its outline nowhere bends by more than 30 degrees, whatever their sizes and places, at the default resolution or a finer one. The same goes for both outlines when two groups share those two members, at the default spacing. A bend is the turn between the chords to a spot from a sixth of the margin before it, and from it to as far after.
11. On a grid of cards, with or without empty cells, the route of a lone group of two has no lump. At the default resolution, no circle that's over one and a half margins across fits in its outline, if its center is over four margins from both members.
12. No part of a child's outline is outside its parent's, on any board and with any options. Where there's no room, the lines may coincide, to within a tenth of a step.
13. An outsider is never enclosed just to fit a child or a name.
14. In the open, my group's outline is at least its own margin from each of its members, to within a tenth of a step, whatever other groups share that member. That's at the default resolution or a finer one.
15. Giving a group the board's margin is exactly the same as giving it none.

## Other rules
- A joint's radius is the margin, or half its distance from an outsider if that's less. A slit or a pocket that's too narrow for that curve is filled in. A mouth that's only a little too narrow stays open, if there's room behind it.
- Of boards with ten scattered cards in one group, at most 1 in 50 has a bend over 45 degrees.
- An outline may have holes, so that an outsider that's ringed by members is still left outside.
- An outsider that wholly covers a member, as a frame does, is listed as enclosed. It doesn't block that group's routes. But if another group has a line around that frame, a member that's over two steps outside it leaves room as it would for any outsider. A frame with no line only narrows the margin around a nearby item that's shared with an outer group, which has to avoid it.
- An outsider that lies wholly in one member, as a card in a frame does, is listed as enclosed too, and the outline doesn't draw back from it. For both, sides that are within a millionth of a step count as flush.
- An outsider that only partly covers a member still blocks a route. So a card that straddles two adjoining frames is walled in, and is a piece of its own.
- The grid is fixed to the origin, so moving a whole board by part of a step can change which narrow gaps are passable.
- Near an outsider, or another group's route, an outline takes about two fifths of the gap at most, instead of its own margin, unless it has to stay outside another line that keeps its margin there. Against an outsider that partly overlaps a member, it hugs the member, even along a side that the outsider doesn't cross, and even if that hides another line.
- A route is as wide as its group's own margin, and tries to stay two margins from outsiders. It takes a detour to avoid a narrow gap, if the detour isn't long.
- In a gap of up to four margins, a route keeps to the middle, if the gap is a few steps wide or more. In a wider gap on a grid, such as an empty cell, it stays two margins from the middle of a card's side, or as much more as rule 8 needs. It may come nearer toward the card's corners, or if the card is short. Any other wide gap counts as open space.
- For rule 8, a route doesn't run along a gap if it's shorter than the gap is wide, or if the card beside it is under half that long. It may then keep only a sixth of the smaller gap.
- For rule 9, lines may meet where routes cross or part, or where a margin that's longer than a card reaches into the gap from a member.
- In a gap of eight steps, two groups' lines are half a step apart or more. Others that run with them anywhere along the route take a share of that, so eight groups' lines are about an eighth of a step apart.
- A card is on a grid if it spans the same rows or columns as its nearest neighbor, to within a step. So a single row is a grid too.
- Where groups share an item or a route, the group with fewer members is inside, and the earlier one wins a tie. But a child is always inside its parent, and a parent that's no larger than its child comes just after it, if it would have come before. The outer one widens only around that item, or along that whole route.
- Where one group's member lies in another's, as a card does in a frame, the frame's line is the outer one, whichever group has fewer members.
- Routes run together if they stay within a margin of each other for over a margin, or within six steps for over six steps.
- Routes that run side by side but farther apart leave room for each other, as they do for an outsider.
- Where room is short, offsets shrink in proportion, until the innermost line is about a step from its member or route. The others then share what's left. Offsets can vanish in a gap of a few steps, or if the margin is under a step.
- Outlines of different groups may cross, unless one is the other's ancestor. So siblings may cross, and a subgroup that gives no parent may leave the larger group's outline.
- A space that a group surrounds is filled in, unless there's an outsider in it.
- A label prefers the highest stretch of edge that faces up and has a clear box. If there's no clear box, it takes the least cluttered, avoiding other labels most, then items, then lines. Earlier groups choose first, but children choose before all others, from the innermost out.
- Repeating a member, or listing members in another order, changes nothing.
- Nothing limits the work, so one huge item or a very fine resolution can use up the memory.

## Other rules for a group's own margin
- It must be from half to four times the board's, even if the group has no members. The earliest group whose margin isn't is named.
- It isn't inherited, and doesn't change which line is inside. An outer line lies at its own margin, or one spacing outside the inner line if that's farther.
- A member is in the open if no outsider or other group's route is within three times its line's distance, counting any layers outside it. A route that starts in another item and leads straight away doesn't count.
- Where room is short, what a wide margin adds is given up first. So in a narrow gap, lines are as far apart as with the board's margin. A thin line only comes nearer once there's no room for its own margin and the layers outside it.
- Between two of its own members, a line draws back if an outer group on either one avoids the other, but never inside its own margin. The outer lines then stay outside it, and may take up to half the gap.
- If a wide card's line would come within a spacing of a frame's, the frame's line widens all around, to a spacing more than the card's.
- In a wide gap on a grid, a wide route moves out as far as rule 8 needs. One that runs with an earlier group's stays with it instead, and is narrower there.
- On a coarser grid than the default, a margin of a few steps may lose over a tenth of a step at a corner.
- A parent and a child that both have the board's margin may draw back where the child's route passes the parent's other member. Otherwise a parent doesn't draw back from a descendant's route, and neither does a line that's outside it around the same item.

## Other rules for families
- A group's parent may be earlier or later in the list, and a family may be of any depth. A parent that doesn't exist is refused. So is a group that's its own ancestor, and the earliest one that's on a loop is named.
- A parent's members are its own and all its descendants', in every rule. Its other members are outsiders to a child. A child with no members changes nothing.
- A child's routes are its parent's too. The parent adds routes only to join what's still apart, and they run from member to member. Children whose routes cross or meet aren't apart.
- In the open, a parent's line runs one spacing outside its child's, or farther where its own margin is wider or another group's line lies between them. If that group isn't the parent's descendant, the parent widens along the whole route.
- However squeezed, a parent's line stays about an eighth of a step from its child's, unless an outsider is in the way. Over four generations share three eighths, and a spacing that's under both the default and a quarter of a step narrows it.
- In a family, a line draws back as far as the grid allows from an outsider that all but touches a member. So a family may leave out one that a lone group would enclose.
- On a grid of cards whose gaps are eight steps or more, with up to four groups and the default spacing, a child's line never touches its parent's.
- A child's name goes inside its parent, which swells around it, if any spot gives a box that covers no item or name and is three margins from the parent's outsiders. Otherwise it may lie across the parent's line.
- Two margins from outsiders, across or down, is room enough for a name, and frames don't count. At a very coarse resolution, it takes two steps and a quarter of a margin. The parent's line is three quarters of a margin from the name's box. Where it would run along another group's line, it's farther, by about a spacing and at most four, and so may each ancestor's be.
- A parent's name stays outside its own edge, and clear of its children's names. It covers an item, or crosses its own parent's line, rather than lie across its own edge.
- A board with parents should take no more than about twice as long as one with the members spelled out, but a deep family may.
