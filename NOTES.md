# Notes

## Open questions about the spec
- Should a table be refused for a name that ends in an apostrophe, such as `kids'`? The label
  `kids'2` matches it, and the owner asked that any name that a label can match be accepted, so for
  now it is. But a drawing refuses `kids'` without a number, which falls short of rule 15.

## Rules that must always hold
1. Wherever a noisy room meets someone else's bedroom, at a wall, a floor or a shaft, I'm told, even
   if it's only along a strip of floor.
2. I'm not sent to a boundary inside one apartment, or to one that carries no noise to a quiet room.
3. Each shared boundary is counted once, at its full size in whole grid units.
4. Rooms that touch only at a corner share nothing.
5. A door to a common hallway never merges apartments, however wide or deep it's drawn, and even if
   the hallway is part of an open-plan room.
6. An enclosure with two room labels is reported as a possible missing wall. An open-plan label,
   such as `kitchen & living`, counts as one.
7. Floors line up on the marked column, wherever on the page I typed them.
8. A slanting wall typed with slashes gives the same report as if it were typed with `#`. README.md
   says which slashes are a slanting wall. The rule's limit is that a slash that's set in a straight
   wall stays a door, since it can't be told from one. That includes a slash that ends a slanting
   wall inside a straight one, and some in a slanting wall that's several slashes thick.
9. Built to the schedule, no quiet room receives more than its limit from someone else's noisy room,
   by a wall, a floor or one shaft, unless a boundary on the way is listed as untreated.
10. Every boundary that needs attention is scheduled exactly once, no other is, and the totals add
    up.
11. I never pay for a treatment where a cheaper one meets the need.
12. The order of an open-plan label's parts changes nothing but the room's name.
13. Open-plan rooms change no answer for a plan with no `&`.
14. Rooms that are one cell out of line share their unit of wall whether or not I draw their
    corners.
15. If my table is accepted, I can use any of its rows by typing its name in a room. The open
    question above has the one exception.

## Other rules that a user would notice
- A wall is measured face to face: its length is the number of cells over which the two rooms face
  each other, and not the distance between the centers of its corners.
- A door counts toward the length of the wall that it's in.
- A wall may be any number of cells thick. Its two faces are the rooms' own walls, whose corners
  needn't be drawn, and the rest is its core. A line across it counts unless it runs alongside a
  third room or the outdoors in the core, as it would down the length of a wall.
- Rooms at the two ends of a wall that's three or more cells thick share its middle cells.
- A wall with no corners counts in full if it's one or two cells thick, even where it's only the
  tips of diagonal walls that meet. If it's thicker, the row at each open end doesn't count.
- Rooms that are one cell out of line share 1 unit, through a wall of any thickness. A thick
  one is crossed along both rooms' lines, and counts unless a point in the core has a third room or
  the outdoors on both sides, as it would down the length of a double wall. The unit isn't added
  if the same two rooms face each other somewhere else.
- A corner is only left out if the outdoors or a third room fills the gap. If one of the two rooms
  does, as it would behind a single wall, the cell is part of that room, and they may then touch
  only at a corner.
- A door in a thick wall has to be drawn all the way through it. If the outdoors or a third room is
  beside it, it's taken for two front doors, and doesn't join the rooms at its ends.
- A door opens onto each room that's beside, above or below any of its slashes. A slash that opens
  onto a wall gets its own warning, even if its door also opens onto more than two rooms.
- A diagonal wall is measured by its steps, across and down.
- The marked column is a cell of wall, so inside a room it takes one cell from the room's area.
- A line that only holds a comment, after any plain, no-break or full-width spaces, isn't a row of
  the plan, and may come before the first heading. A blank line is a row, and so is one with a `.`
  before its comment.
- A room's number starts with a digit and has at most one letter, as in `2b`. Any other word, such
  as `2nd`, is a label or part of one, and so is a number that the table has as a room's name.
- A room that can't be read (no label, two labels, or one that's not in the table) joins no
  apartment, since it might be the hallway or span two homes.
- An apartment has one floor, so the floor inside a duplex counts as one between neighbors.
- An enclosure with several labels is noisy if any of them is, and quiet if any of them is.
- An `&` joins just the two labels beside it, so `bed kitchen & living` is `bed` and an open-plan
  label. As in any phrase, one word that isn't in the table makes all of it one unknown label.
- A number by itself isn't a label, so the `&` in `bed 1 & 2` is refused.
- Any spacing between the words of a name in the table is typed as one plain space in a label.
- A partly common room such as `living & stairs` can't hold an apartment together, since its bedroom
  and its bath look just like two neighbors.
- In counting the apartments that a partly common open-plan room has doors to, each other such room
  is an apartment of its own.
- A room's name is cut to 60 characters, except in a warning, which gives all its labels.
- Floors are stacked only if their numbers are consecutive. A gap in the numbers is a warning.
- A shaft is both a source of noise, as a lift is, and a path for it, as a duct is.
- Shafts on consecutive floors are one shaft if they share any floor, even a strip. Shafts that are
  side by side stay separate, even with a door between them, though a noisy one is a source of noise
  for the other. They're only one shaft if shaft rooms on other floors join them.
- A character takes as many cells as it takes columns in a terminal, and a reported column counts
  cells. A tab in a drawing is refused, since its width isn't known.
- A boundary between two rooms of one shaft isn't a side of that shaft, so it's never scheduled. One
  between two shafts is a side of each, and needs the most that's asked through either.
- A boundary that needs 0 dB still gets the cheapest treatment, or is untreated if there's none.
- Treatments' names are compared as room types' are, whatever their case and spacing. A name is
  printed without the spaces around it, and with U+FFFD for a line break or other control character.
- Decibels and costs are plain digits, with no sign, point, comma or unit.
