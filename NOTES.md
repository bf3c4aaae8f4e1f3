# Notes

## Open questions about the spec
- **What is a shaft in the report?** It could be a source of noise, such as a lift, or a path for it,
  such as a duct. It's taken to be both, and sound is taken to travel the shaft's whole height.
  It doesn't pass between two ducts that are side by side, even through a door.
- **How long is a wall?** It's taken to be the number of cells over which the two rooms face each
  other, and not the length between the centers of its corners. Rooms that are one cell out of line
  have no such cells, but their outlines share more than a corner, so that counts as 1. A floor's
  area is the cells that are inside both rooms, so a strip that's only under a wall doesn't count.
  A bedroom whose outline overlaps a gym's on the floor below by one unit is therefore all clear.
- **Do rooms at the two ends of a very thick wall share it?** A block of wall three cells wide or
  more can't be told from a thick wall that runs the other way. So they share its middle cells,
  which can list too much, where the other choice could hide a bedroom's wall.
- **Is a wall with no corners a wall, or a point where two rooms touch?** Where diagonal walls meet
  at their tips, the cells look like a short wall whose corners were left out. If it's one or two
  cells thick it counts as a wall, which can list rooms that only touch at a corner. If it's
  thicker, it looks like a bar that joins two separate rooms, so the row at each open end doesn't
  count. That hides the wall between rooms that face each other for only one or two cells.
- **Should a slanting run of `/` or `\` be a wall?** Each one is a door, so a diagonal wall that's
  drawn with them makes one apartment of the private rooms on its two sides, with no warning.
- **Whose is a room that can't be read** (no label, two labels, or one that's not in the table)? It
  might be the hallway, or span two homes, so it joins no apartment. That can list too much, where
  the other choice could hide a bedroom's wall.
- **Can an apartment have two floors?** The spec groups rooms only through doors, so it can't, and
  the floor inside a duplex is listed as if it were between neighbors.

## Rules that must always hold
1. Wherever a noisy room meets someone else's bedroom, at a wall, a floor or a shaft, I'm told.
2. I'm not sent to a boundary inside one apartment, or to one that carries no noise to a quiet room.
3. Each shared boundary is counted once, at its full size in whole grid units.
4. Rooms that touch only at a corner share nothing.
5. A door to a common hallway never merges apartments.
6. An enclosure with two room labels is reported as a possible missing wall.
7. Floors line up on the marked column, wherever on the page I typed them.

## Other rules that a user would notice
- A door counts toward the length of the wall that it's in.
- A wall may be any number of cells thick. Its two faces are the rooms' own walls, whose corners
  needn't be drawn, and the rest is its core. A line across it counts unless it runs alongside a
  third room or the outdoors in the core, as it would down the length of a wall.
- Rooms that are one cell out of line share their 1 unit through a wall of any thickness. A thick
  one is crossed along both rooms' lines, and counts unless a point in the core has a third room or
  the outdoors on both sides, as it would down the length of a double wall. The unit isn't added
  if the same two rooms face each other somewhere else.
- A door in a thick wall has to be drawn all the way through it. If the outdoors or a third room is
  beside it, it's taken for two front doors, and doesn't join the rooms at its ends.
- A door that opens onto more than two rooms joins none of them, since one may be the hallway.
- A diagonal wall is measured by its steps, across and down.
- The marked column is a cell of wall, so inside a room it takes one cell from the room's area.
- A line that only holds a comment isn't a row of the plan, but a blank line is.
- A room's number starts with a digit and has at most one letter, as in `2b`. Any other word, such
  as `2nd`, is a label or part of one, and so is a number that the table has as a room's name.
- An enclosure with several labels is noisy if any of them is, and quiet if any of them is.
- A room's name is cut to 60 characters, except in a warning, which gives all its labels.
- Floors are stacked only if their numbers are consecutive. A gap in the numbers is a warning.
- Shafts on consecutive floors are one shaft if they overlap by at least one cell. Shafts that are
  side by side stay separate, though a noisy one is a source of noise for the other.
- A character takes as many cells as it takes columns in a terminal, and a reported column counts
  cells. A tab in a drawing is refused, since its width isn't known.
