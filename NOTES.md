# Notes

## Rules that must always hold
1. Wherever a noisy room meets someone else's bedroom, at a wall, a floor or a shaft, I'm told, even
   if it's only along a strip of floor.
2. I'm not sent to a boundary inside one apartment, or to one that carries no noise to a quiet room.
3. Each shared boundary is counted once, at its full size in whole grid units.
4. Rooms that touch only at a corner share nothing.
5. A door to a common hallway never merges apartments, however wide or deep it's drawn, and even if
   the hallway is part of an open-plan room.
6. An enclosure with two room labels is reported as a possible missing wall. An open-plan label,
   such as `kitchen & living`, counts as one.
7. Floors line up on the marked column, wherever on the page I typed them.
8. A slanting wall typed with slashes gives the same report as if it were typed with `#`. README.md
   says which slashes are a slanting wall. The rule's limit is that a slash that's set in a straight
   wall stays a door, since it can't be told from one. That includes a slash that ends a slanting
   wall inside a straight one, and some in a slanting wall that's several slashes thick.
9. Built to the schedule, no quiet room receives more than its limit from someone else's noisy room,
   by a wall, a floor or one shaft, unless a boundary on the way is listed as untreated.
10. Every boundary that needs attention is scheduled exactly once, no other is, and the totals add
    up.
11. I never pay for a treatment where a cheaper one meets the need.
12. The order of an open-plan label's parts changes nothing but the room's name.
13. Rooms that are one cell out of line share 1 unit of wall, through a wall of any thickness and
    whether or not I draw their corners.
    - The unit isn't added if the same two rooms face each other somewhere else.
    - A corner is left out if the outdoors or a third room fills its cell. If one of the two rooms
      does, as it would behind a single wall, the cell is part of that room, and they may then touch
      only at a corner.
    - A thick wall is crossed along both rooms' lines. It counts unless a point in its core has a
      third room or the outdoors on both sides, as it would down the length of a double wall.
14. If my table is accepted, I can use any of its rows by typing its name in a room. A table may
    have a name that ends in an apostrophe, which I have to type with a number, as in `kids'2`.

## Other rules that a user would notice
Plans:
- A character takes as many cells as it takes columns in a terminal, and a reported column counts
  cells. A tab in a drawing is refused, since its width isn't known.
- A line that only holds a comment, after any plain, no-break or full-width spaces, isn't a row of
  the plan, and may come before the first heading. A blank line is a row, and so is one with a `.`
  before its comment.
- The marked column is a cell of wall, so inside a room it takes one cell from the room's area.

Walls:
- A wall may be any number of cells thick. Its two faces are the rooms' own walls, whose corners
  needn't be drawn, and the rest is its core. A line across it counts unless it runs alongside a
  third room or the outdoors in the core, as it would down the length of a wall. So a wall that's
  one or two cells thick always counts in full, and the rooms at the two ends of a thicker one share
  its middle cells.
- A diagonal wall is measured by its steps, across and down.

Doors:
- A door counts toward the length of the wall that it's in.
- A door in a thick wall has to be drawn all the way through it. If the outdoors or a third room is
  beside it, it's taken for two front doors, and doesn't join the rooms at its ends.
- A door opens onto each room that's beside, above or below any of its slashes. A slash that opens
  onto a wall gets its own warning, even if its door also opens onto more than two rooms.

Labels:
- A room's number starts with a digit and has at most one letter, as in `2b`. Any other word, such
  as `2nd`, is a label or part of one, and so is a number that the table has as a room's name.
- An `&` joins just the two labels beside it, so `bed kitchen & living` is `bed` and an open-plan
  label. The one in `bed 1 & 2` is refused, since it has only a number on one side.
- One word that isn't in the table makes its whole phrase one unknown label, with or without an `&`.
- Any spacing between the words of a name in the table is typed as one plain space in a label.
- An enclosure with several labels is noisy if any of them is, and quiet if any of them is.
- A room's name is cut to 60 characters, except in a warning, which gives all its labels.

Shafts:
- Shafts that are side by side are only one shaft if shaft rooms on other floors join them.
  Otherwise a noisy one is a source of noise for the other. The boundary between them is then a side
  of each, and needs the most that's asked through either.
- A boundary between two rooms of one shaft isn't a side of that shaft, so it's never scheduled.

The table and the catalog:
- Treatments' names are compared as room types' are, whatever their case and spacing. A name is
  printed without the spaces around it, and with U+FFFD for a line break or other control character.
- Decibels and costs are plain digits, with no sign, point, comma or unit.
