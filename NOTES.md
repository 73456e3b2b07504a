# Notes

## Open questions about the spec
- **May an outline have holes?** The spec only says "closed outlines". Here it may, since an outsider that's ringed by members could otherwise not be left outside.
- **Is an outsider that a member sits on an obstacle?** A frame or a map area under a member would cut that member off from every route. Here an outsider that wholly covers a member is listed as enclosed, and that group's routes and margin ignore it.

## Rules that must always hold
1. Every member of my group lies wholly inside its outline.
2. An item that isn't in my group is wholly outside its outline, or else I'm told that it's enclosed.
3. An item is only enclosed if it's too close to a member to be told apart at my resolution.
4. My group is in one piece, unless outsiders leave no way through.
5. An outline is closed, and never crosses or touches itself.
6. Groups that share an item don't hide each other's outlines around it, where there's room.
7. Each piece has a spot for its name, and that spot is on its outline.
