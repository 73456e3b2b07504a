# Reviews

## 2027-01-09, at d88148d
Cards are 80 by 60, and are given by their top left corners. The board's margin is 12, and the options are left alone, unless it says otherwise.

### What I tried
I called `draw` from a program of my own, and measured the answers with separate code.
- 8,000 random boards of scattered cards, grids, frames, points, lines and piles, with families, own margins, odd options and places far from the origin. None panicked or broke rule 1, 2, 5 or 12.
- 3,000 to 12,000 boards each for rules 4, 8, 9, 10, 11, 13 and 14, for hidden lines and for names. Hidden lines led to bug 2, and names to the first question below.
- 3,000 boards against the build from before own margins, with members reordered and repeated. All were drawn exactly the same. I didn't compare their speed.
- Large boards: 16,000 groups, 16,000 points in a cluster, 4,000 children, 80 groups on one card, and routes and frames 80,000 steps long. None took over 8 s.

### Bugs
Both are small. Neither puts an item on the wrong side of a line.

**1. In the open, a line comes inside its group's own margin (rule 14).**
- Input: items 0, 1 and 3 are cards at (0, 0), (202, 0) and (-320, 0). Item 2 is at (-240, 0), and is 240 by 60. Group 0 lists 0, 1 and 2, with a margin of 48. Group 1 lists 0, 2 and 3.
- Right answer: group 0's line is at least 47.8 from item 0, which is in the open as NOTES.md defines it. The only outsider is 240 away, and group 1 has no route, since its members touch. Without group 1, the line is 47.95 away.
- What it did: the line is 44.5 from item 0, on the side that faces item 1, which is the group's own member. With three copies of group 1, it's 38.8, which is 4.6 steps short.
- Three plain cards give 44.5 too: (0, 0), (202, 0) and (-600, 0), where group 0 lists 0 and 1 with a margin of 48, and group 1 lists 0 and 2. There, group 1's route leaves from the card's far side.
- It happens with no own margins as well. In the first input, drop the margin, move item 1 to (129, 0) and have three copies of group 1. The line is then 10.1 from item 0. Rule 15 keeps that as it is, so it's a third clash of the two rules, which NOTES.md doesn't list.

**2. A parent's line lies on a fat group's, around the one card that they share (rule 6).**
- Input: one card at (0, 0). Group 0 lists it, with `parent: 1` and `label_width: 80`. Group 1 lists nothing. Group 2 lists the card, with a margin of 36.
- Right answer: groups 1 and 2 show separate lines, since they share the card and nothing else is on the board. README.md puts an outer line at least one spacing outside the inner one.
- What it did: where group 1 goes around its child's name, both lines are at y = -35.96 from x = 2 to 80, so one hides the other along the card's whole top. Both groups' names stand on that one line.
- With the default size of name, it's hidden for 49 units. Margins of 24 for group 0 and 48 for group 2 hide it for 53.

### For the owner to decide
The documents allow each of these, but it could hurt a user.
- **A name can lie right across its own group's route.** Take cards at (0, 0) and (0, 200), and three groups that list both, with `label_width: 100`. Group 1's box is at (-36, 169), and covers its own route from x = 39 to 61. NOTES.md lets a name cross a line when no box is clear, but README.md says that the box is just outside the edge. Only a parent prefers another group's line to its own. Should every group?
- **A fat group doesn't stand out inside a tight grid.** On the ticket's grid of 48 cards, a group of cards 19 and 21 has the same lines, where I measured them, with a margin of 48 as with none. So a margin alone can't show which group is selected there.
- **A fat card pushes its frame's line out by far more than it needs.** Take a frame at (0, 0) that's 300 by 200, in a group with a margin of 6, and a card at (40, 40) in a group with 48. The card's line is at most 8 outside the frame, but the frame's is 52 outside it all around.
- **A coarse grid loses much of the margin.** A lone card's line is 10.7 from it at a resolution of 6, and 6.1 at 12. That's the first open question in NOTES.md. I didn't meet the second one, on about 600 small families of cards.
- **A card that straddles two frames is cut off from its group.** With frames of 300 by 200 at (0, 0) and (300, 0), a group of cards at (260, 70) and (700, 70) comes back in two pieces.
- **Nothing limits the work.** One item that's 4 million units square took 8 s and 0.9 GB, and `draw` accepts one that's 500 times as wide.

## 2027-01-09, a second review, at 26f060e
Cards, the margin and the options are as above. No code has changed since the first review, so its two bugs are still open.

### What I tried
I looked where the first review didn't: at the shapes of routes, at grids with empty cells, at lines of groups that share nothing, and at speed. I called `draw` from a program of my own, and measured and pictured the answers with separate code.
- The width of a route on about 30,000 grids, most with empty cells, and rule 8 on 12,000 of those where the gaps allow. That led to bug 1.
- Hidden lines on 34,000 whiteboards of cards and frames, which led to bugs 2 and 3, and on 24,000 grids with empty cells, which showed none.
- 12,000 boards mirrored and transposed. The number of pieces and `enclosed` never changed.
- 16,000 whiteboards, and 4,000 tilings with gaps of 0 to 4, for rules 1 and 2, needless splits, the direction of rings, and names. The only fault was the name across its own line that's listed above.
- Rule 15's speed, on nine boards against the build from before own margins. The drawings were the same, and the times within 3%. Halving the step took at most 3.7 times as long, and margins of 48 at most 2.5 times.
- 21 kinds of board at four sizes, such as kanban boards, Gantt charts, spreadsheets, mazes, long corridors and nested frames. None grew much faster than README.md says. The slowest was 16,000 points in three mixed groups, at 30 s.
- README.md's first example through `stet add`, the demo, and `svg_path()` with margins from 1e-100 to 1e99. All were fine.

### Bugs
None puts an item on the wrong side of a line. The first is the one that users are likeliest to see.

**1. Where a grid has empty cells, a route grows horns and lumps.**
- Input: one group lists cards at (100, 0) and (100, 240). The outsiders are cards at (100, 80), (100, 160), (100, 320), (0, 0), (0, 160), (0, 240), (200, 0), (200, 80), (200, 320) and (400, 160).
- Right answer: a smooth band that's about 12 wide. SPEC.md asks for a snug outline, and NOTES.md makes a route as wide as the margin. It may move out into the empty cells, but nothing calls for a dead end. Without the card at (400, 160), it's smooth, and runs from x = 190.7 to 203 at y = 170.
- What it did: the route has the shape of an anvil. At y = 170 it runs from x = 191.5 to 233. A horn sticks up from it and leads nowhere, so y = 160 crosses the outline four times, at x = 189, 201.4, 220.8 and 232.9.
- It happens on a straight, slanting route too. Take items of 200 by 100, with members at (0, 0) and (880, 240), and outsiders at (0, 120), (220, 0), (220, 240), (660, 360) and (880, 120). The route swells to a horn, and runs from y = 123.2 to 162.4 at x = 332. At x = 340 it's back to 12.5.
- It's common. On the ticket's grid of 48 cards, with cards 27 and 28 taken out, a fifth of all pairs of cards have a route that's about 20 wide or more somewhere, over 45 from both members. On the full grid, none has. The build from before own margins draws the first input just the same, so a cure would clash with rule 15's words.

**2. A frame's line is hidden by that of a group that has a card in the frame, and a member beside it.**
- Input: items 0 and 1 are 300 by 200, at (0, 0) and (0, 220). Item 2 is a card at (20, 20). Group 0 lists 0, and group 1 lists 1 and 2.
- Right answer: two separate lines in the gap between the frames, since SPEC.md says that outlines are offset where groups run together. There's room, for without item 2 in group 1 they're at y = 208.4 and 211.6. Rule 6 doesn't cover this, as the groups share no item.
- What it did: group 0's line is at y = 208.41 and group 1's is at 208.05, from x = 110 to 300, so they look like one line. With a gap of 21, they're 0.18 apart.
- A card that's 20 to 21 from the frame does the same along its own side. In a narrower gap, the outlines overlap. This was most of the 66 hidden lines that I found on 30,000 whiteboards.

**3. A fat group's line lies on another's, along one side of a card that they share (rule 6).**
- Input: items 0, 1, 3 and 4 are cards at (0, 0), (200, 0), (0, 400) and (200, 400). Item 2 is at (0, 140), and is 280 by 60. Group 0 lists 0, 1 and 2, with a margin of 48. Group 1 lists 0, 2, 3 and 4.
- Right answer: separate lines to the right of item 0, where the gap is 120 wide. With item 1 at (201, 0), they're at x = 124.1 and 128.1.
- What it did: from y = 0 to 60, group 0's line is at x = 127.96 and group 1's is at 127.9. It takes that very gap, since 119 and 121 are both fine, but it's the gap between cards that are 200 apart.

The first review's bug 2 also happens with no own margins. Item 0 is 400 by 200, at (0, 0), and item 1 is a card at (120, 20). Group 0 lists 0, group 1 lists 1 with `parent: 0`, and group 2 lists both. Above the child's name, groups 0 and 2 are both at y = -15.96, for 50 units.

### For the owner to decide
- **A route can go around the outside of a grid, though a straight gap is open.** On the ticket's grid, a group of cards 16 and 23 goes over the top of the board, at y = -24. That's nearly twice as far as the gap of 20 beside their row, and it wraps around the two rows above. NOTES.md allows a detour that "isn't long". Is this one?
- **Rule 8 lapses for a card whose neighboring cells are empty.** Take members at (120, 500) and (240, 0), and outsiders at (120, 400), (240, 100), (240, 300), (360, 400) and (360, 500), which all lie on a grid with gaps of 40. The outline is 5.0 from the middle of the left side of the card at (240, 300), where a sixth of the gap is 6.7, and there's open space beside it. NOTES.md doesn't count that card as on a grid, since its nearest neighbors are diagonal. It was the only such board that I met.
