# Reviews

## 2027-01-09, at d88148d
Cards are 80 by 60, and are given by their top left corners. The board's margin is 12, and the options are left alone, unless it says otherwise.

### What I tried
I called `draw` from a program of my own, and measured the answers with separate code.
- 8,000 random boards of scattered cards, grids, frames, points, lines and piles, with families, own margins, odd options and places far from the origin. None panicked or broke rule 1, 2, 5 or 12.
- 3,000 to 12,000 boards each for rules 4, 8, 9, 10, 11, 13 and 14, for hidden lines and for names. Hidden lines led to bug 2, and names to the first question below.
- 3,000 boards against the build from before own margins, with members reordered and repeated. All were drawn exactly the same. I didn't compare their speed.
- Large boards: 16,000 groups, 16,000 points in a cluster, 4,000 children, 80 groups on one card, and routes and frames 80,000 steps long. None took over 8 s.

### Bugs
Both are small. Neither puts an item on the wrong side of a line.

**1. In the open, a line comes inside its group's own margin (rule 14).**
- Input: items 0, 1 and 3 are cards at (0, 0), (202, 0) and (-320, 0). Item 2 is at (-240, 0), and is 240 by 60. Group 0 lists 0, 1 and 2, with a margin of 48. Group 1 lists 0, 2 and 3.
- Right answer: group 0's line is at least 47.8 from item 0, which is in the open as NOTES.md defines it. The only outsider is 240 away, and group 1 has no route, since its members touch. Without group 1, the line is 47.95 away.
- What it did: the line is 44.5 from item 0, on the side that faces item 1, which is the group's own member. With three copies of group 1, it's 38.8, which is 4.6 steps short.
- Three plain cards give 44.5 too: (0, 0), (202, 0) and (-600, 0), where group 0 lists 0 and 1 with a margin of 48, and group 1 lists 0 and 2. There, group 1's route leaves from the card's far side.
- It happens with no own margins as well. In the first input, drop the margin, move item 1 to (129, 0) and have three copies of group 1. The line is then 10.1 from item 0. Rule 15 keeps that as it is, so it's a third clash of the two rules, which NOTES.md doesn't list.

**2. A parent's line lies on a fat group's, around the one card that they share (rule 6).**
- Input: one card at (0, 0). Group 0 lists it, with `parent: 1` and `label_width: 80`. Group 1 lists nothing. Group 2 lists the card, with a margin of 36.
- Right answer: groups 1 and 2 show separate lines, since they share the card and nothing else is on the board. README.md puts an outer line at least one spacing outside the inner one.
- What it did: where group 1 goes around its child's name, both lines are at y = -35.96 from x = 2 to 80, so one hides the other along the card's whole top. Both groups' names stand on that one line.
- With the default size of name, it's hidden for 49 units. Margins of 24 for group 0 and 48 for group 2 hide it for 53.

### For the owner to decide
The documents allow each of these, but it could hurt a user.
- **A name can lie right across its own group's route.** Take cards at (0, 0) and (0, 200), and three groups that list both, with `label_width: 100`. Group 1's box is at (-36, 169), and covers its own route from x = 39 to 61. NOTES.md lets a name cross a line when no box is clear, but README.md says that the box is just outside the edge. Only a parent prefers another group's line to its own. Should every group?
- **A fat group doesn't stand out inside a tight grid.** On the ticket's grid of 48 cards, a group of cards 19 and 21 has the same lines, where I measured them, with a margin of 48 as with none. So a margin alone can't show which group is selected there.
- **A fat card pushes its frame's line out by far more than it needs.** Take a frame at (0, 0) that's 300 by 200, in a group with a margin of 6, and a card at (40, 40) in a group with 48. The card's line is at most 8 outside the frame, but the frame's is 52 outside it all around.
- **A coarse grid loses much of the margin.** A lone card's line is 10.7 from it at a resolution of 6, and 6.1 at 12. That's the first open question in NOTES.md. I didn't meet the second one, on about 600 small families of cards.
- **A card that straddles two frames is cut off from its group.** With frames of 300 by 200 at (0, 0) and (300, 0), a group of cards at (260, 70) and (700, 70) comes back in two pieces.
- **Nothing limits the work.** One item that's 4 million units square took 8 s and 0.9 GB, and `draw` accepts one that's 500 times as wide.
