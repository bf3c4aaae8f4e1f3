# Noisy Neighbor Floor Plans

This command gives soundproofing engineers an early check of an apartment building. It stacks rough
floor plans that are typed as text, and lists every wall, floor and shaft where a noisy room meets
someone else's bedroom. It can also [choose and price a treatment](#schedule) for each.

## A first run
The command needs a table of room types and a plan. The table says which rooms are noisy or quiet,
and which can be part of an apartment. This one is examples/types.csv:

```
room,sound,use,level,limit
bedroom,quiet,private,,30
bed,quiet,private,,30
study,quiet,private,,35
kitchen,noisy,private,75,
living room,noisy,private,80,
living,noisy,private,80,
bath,noisy,private,70,
studio,both,private,80,30
entry,neutral,private,,
closet,neutral,private,,
hallway,neutral,common,,
stairs,noisy,common,72,
gym,noisy,common,95,
lift,noisy,shaft,78,
chute,noisy,shaft,74,
duct,neutral,shaft,,
```

The plan draws each floor, with `/` for a door and `@` for a column that all the floors share. This
one is examples/tower.plan:

```
floor 1
@---------+---------+---------+---------+
| living  / bedroom | kitchen / bedroom |
|         |         |         |         |
+----/----+--+------+----/----+---------+
|  hallway   | duct |      hallway      |
+------------+------+-------------------+

floor 2  ; Typed further to the right. The @ lines it up.
    @---------+---------+-------------------+
    | bedroom / living  | entry      closet |
    |         |         |                   |
    +---------+-/+------+----/--------------+
    |  hallway   | duct |      hallway      |
    +------------+------+-------------------+
```

Build the command, and run it on those two files:

    stet build
    cd examples
    ../tmp/main --types types.csv tower.plan

It prints this report:

```
Walls, by length in grid units
  2  1B kitchen (tower.plan:3:23)  beside  1A bedroom (tower.plan:3:13)

Floors, by area in grid cells
  18  1A living (tower.plan:3:3)    below  2A bedroom (tower.plan:11:7)
  18  2A living (tower.plan:11:17)  above  1A bedroom (tower.plan:3:13)

Shaft: duct on floors 1 to 2, which carries noise
  6  1A bedroom (tower.plan:3:13)  beside  floor 1 duct (tower.plan:6:16)   quiet
  6  2A living (tower.plan:11:17)  beside  floor 2 duct (tower.plan:14:20)  noisy

Warnings
  tower.plan:11:27: possible missing wall: one enclosure has the labels entry + closet

13 rooms, 3 apartments, 25 shared boundaries: 5 needing attention, 1 warning
```

The first row says that the kitchen of apartment 1B, which is noisy, shares 2 units of wall with the
bedroom of 1A, which is quiet. Its wall with its own bedroom isn't listed, since a door puts the two
in one apartment. Apartments are named by floor and letter, in reading order, and each room by the
file, line and column of its label. `--all` also lists every room with its apartment, and every
shared boundary.

The exit code is 0 if all is clear, 1 if there's a boundary to attend to or a warning, 2 for input
that can't be used, and 3 if the report couldn't be written, or 141 if a pipe's reader left early.
Before you trust an all clear, see [what to check by hand](#what-to-check-by-hand).

## Plans
Each floor starts with a heading such as `floor 2` or `floor -1`. Floors may come in any order, and
in one file or several. One character is one grid unit.

| Type | For |
|-|-|
| `+` `-` `\|` `#` `=`, or box-drawing characters | a wall |
| `/` or `\` | a door, or in a slanting run, a wall |
| `@` | the column that the floors are aligned on, once on each floor |
| a space or `.` | open floor |
| words, such as `living room` or `Bed 2` | a room's label, on one line. Case and a number at its end don't matter, and a number by itself isn't a label |
| `&` between labels, as in `kitchen & living` | an [open-plan room](#open-plan-rooms) |
| `;` | a comment, to the end of the line |

A `/` or `\` is a wall, just as a `#` is, if both of these are true of the plan as it was typed:

- The same mark is in the next cell along its own slope. For `/` that's up and right, or down and
  left. For `\` it's up and left, or down and right.
- It isn't set in a straight wall. It is if the cells on its left and right, or those above and
  below it, both hold a wall, the `@` or either slash.

Every other slash is a door. So two doors on the two sides of a corner stay doors, and a door in a
slanting wall is typed with the opposite slash.

Door slashes that touch, side by side or one above the other, are one door, however wide or deep. If
it opens onto more than two rooms in all, it joins none, since one may be the hallway. It gets one
warning for that, at its first slash in reading order.

Warnings point out an enclosure with two labels (a possible missing wall), a room with no label or
an unknown one, a label that isn't enclosed, a door that opens onto a wall or onto more than two
rooms, and a missing or empty floor. A room without exactly one known label joins no apartment, and
one with no known label isn't checked.

## Room types
The table is a CSV file, such as [examples/types.csv](examples/types.csv), with three columns:

- `room` is the label. Its words are made of letters and digits, with any `-`, `_` or apostrophe
  between two of those. A table is refused if no label could match one of its names, such as
  `living/bed` or `kitchen & living`, whether or not the plan uses it. A name that ends in an
  apostrophe is accepted, but has to be typed with a number, as in `kids'2`.
- `sound` is `noisy`, `quiet`, `both` (as for a studio) or `neutral`.
- `use` is `private`, `common` or `shaft`. Doors join private rooms into apartments, so a hallway
  that neighbors share has to be `common`.

A [schedule](#schedule) needs two more, `level` and `limit`, which are otherwise ignored.

## What's listed
A wall or a floor is listed if it has a noisy room on one side and a quiet one on the other, and
they aren't in the same apartment. A shaft is taken to carry noise along its whole height. Its sides
are listed where noise gets in and where someone else would hear it, whether that noise is a room's
or the shaft's own. A size is a wall's length after `beside`, or an area after `above` or `below`.

A floor's area is the cells that two rooms on consecutive floors have in common. If they have none,
they share a strip of floor wherever a cell of one lies straight beside a cell of the other, and
never diagonally. Each such pair of cells adds 1 to its area. So a wall that's drawn one cell out
from floor to floor hides nothing. A strip is a shared boundary like any other.

## Open-plan rooms
Join labels with `&` to say that their space is meant to be open:

```
floor 1
@-------------+-------------------------------+
| Bed 2&study / entry & kitchen & living room |
+-------------+--/----------------------------+
| hallway                                     |
+---------------------------------------------+
```

Two or more labels that are joined this way, on one line and with at most one space on each side of
each `&`, are one open-plan label. Any other `&` in a drawing is refused. Each part is matched to
the table as any label is, and their order changes nothing but the room's name.

The room is of each of its types at once. It's noisy if any is, with their highest level, and quiet
if any is, with their lowest limit. It's private if any is, so doors join it to its apartment, and
is otherwise common. It's named as typed, is placed at its first character, and gets no warning.

- With another label in the same enclosure, it's a possible missing wall.
- If any part isn't in the table, the whole is one unknown label.
- Otherwise, if any part is a shaft, the parts are separate labels, since a shaft is walled off.
- A door to a common hallway never merges apartments. So a room that's partly common, such as
  `entry & hallway` or `living & stairs`, is common if it has doors to two private rooms that aren't
  otherwise in one apartment. `--all` shows which it was taken for.

## Schedule
`--schedule CATALOG` works out what each boundary needs, and what that costs. The catalog lists the
treatments to choose from. This one is examples/catalog.csv:

```
name,for,rating,cost
single stud,wall,35,40
double board,wall,50,65
twin stud,wall,60,110
plain slab,floor,50,30
floating floor,floor,65,85
```

Add it to the first run, in examples/:

    ../tmp/main --types types.csv --schedule catalog.csv tower.plan

It prints this schedule:

```
Walls with single stud, rated 35 dB: length 12, cost 480
  25 dB  6  1A bedroom (tower.plan:3:13)  beside  floor 1 duct (tower.plan:6:16)
  25 dB  6  2A living (tower.plan:11:17)  beside  floor 2 duct (tower.plan:14:20)

Walls with double board, rated 50 dB: length 2, cost 130
  45 dB  2  1B kitchen (tower.plan:3:23)  beside  1A bedroom (tower.plan:3:13)

Floors with plain slab, rated 50 dB: area 36, cost 1,080
  50 dB  18  1A living (tower.plan:3:3)    below  2A bedroom (tower.plan:11:7)
  50 dB  18  2A living (tower.plan:11:17)  above  1A bedroom (tower.plan:3:13)

Warnings
  tower.plan:11:27: possible missing wall: one enclosure has the labels entry + closet

13 rooms, 3 apartments, 25 shared boundaries: 5 needing attention, 1 warning
Total cost 1,690, leaving 0 boundaries untreated
```

Each row has a boundary's need and its size. In the catalog, `for` is `wall` or `floor`, `rating` is
the decibels that a treatment stops, and `cost` is per unit of length or cell of area. A name can't
be repeated with the same `for`. The table of room types needs two more columns, in decibels:

- `level` is the noise that a `noisy` or `both` type makes.
- `limit` is the most that a `quiet` or `both` type may receive.

Cells that don't apply are ignored. Decibels are whole numbers from 0 to 200, and costs from 0 to
1000000.

The excess of a noisy room over someone else's quiet one is the level minus the limit, but at
least 0. An enclosure with several labels has their highest level and lowest limit.

- A wall or a floor between the two needs the whole excess.
- If the noisy room is part of a shaft, on any floor, so does each side that the quiet room has on
  that shaft.
- If both border one shaft, on any floors, each side that either has on it needs half the excess,
  rounded up. The noisy room may be part of another shaft.

A boundary's need is the most that any pair asks of it. It gets the cheapest treatment whose rating
is at least that, even if it's 0: a `wall` one if its rooms are on one floor, and otherwise a
`floor` one. Ties go to the higher rating, and then the earlier row. If none is good enough, it's
untreated, and is listed first.

## What to check by hand
Mend the warnings first. Then run with `--all`, and see that the rooms and apartments are the ones
that you meant, since none of the cases in the next two lists gets a warning.

These can hide noise:
- A slash that you meant as a wall can be read as a door, and merge two homes. A lone slash can't be
  told from a door, even at a bend, or if it's all that's left of a slanting wall on one side of its
  door. Nor can one that ends a slanting wall inside a straight one. Type those with `#`. Do the
  same for a slanting wall that's more than one cell thick, or steeper or shallower than the
  diagonal.
- A wall that's three or more cells thick needs its corners drawn. Without them the row at each open
  end isn't counted, which hides the wall between rooms that face each other for only one or two
  cells.
- Shared stairs can be taken for part of a home. If only one apartment has a door to
  `closet & stairs`, that room joins it, even with a door on to the common hallway. Its wall with
  that apartment's bedroom then isn't listed.
- Noise isn't followed through two shafts. So `|gym|duct|duct|bed|` is all clear, even with a door
  between the ducts, and you have to check such a route yourself.
- Noise from several rooms isn't added up. A schedule lets each of two neighbors' kitchens bring a
  bedroom right up to its limit.

These can list or price too much:
- Two doors on the two sides of a corner can be read as a slanting wall if the corner is left out,
  so that one home is taken for two. That happens with `+--/ ---` under `|bed/kitchen|`, and drawing
  the corner mends it.
- A door in a double wall joins nothing if the outdoors or a third room is beside it. That happens
  to `|bed//kitchen|` in a plan that's one row deep and has no corners there.
- A partly common room can't hold an apartment together. `bedroom / living & stairs / bath` is taken
  for two homes, since it looks just like two neighbors on one stairway.
- Some boundaries are listed that you may not want to treat. They include the floor inside a duplex,
  since an apartment has only one floor, the tips of two diagonal walls that meet, and the two ends
  of a long wall that's three or more cells thick. A need of 0 dB is paid for too.

A few labels that look right don't match the table, and those do get a warning. Type a plain space
between words, and not a no-break one. Type `bed 2b`, and not `bed2b` or `bed-2b`. Use the same
apostrophe as the table, straight or curly. Turkish capitals such as `YATAK ODASI` don't match
`yatak odası`.

## What's proved
The proofs start from the grid of walls, doors and spaces that was read for each floor. They end at
the list of findings, the schedule and the choice of exit code, and they cover the runs that finish.

Rooms and floors:
- The rooms are exactly the enclosed regions of a drawing. None is split, merged with another or
  missed, and a region that's open to the edge isn't one.
- The building has exactly the floors that were drawn, in order, and each room is on just one.

Boundaries:
- Every two rooms that share something have one boundary, and no others have any. It's a wall if
  they're on one floor, a ceiling if they're on consecutive floors, and never both.
- A wall's length is the number of cells over which two rooms face each other through it, whatever
  their shapes. In a wall that's three cells thick or more, [NOTES.md](NOTES.md) says which count.
- Two rectangular rooms that face each other through a solid wall share its full length, even if
  their corners aren't drawn.
- Two rectangular rooms that just miss facing each other, by one cell, share 1 unit of wall. That
  holds whether or not their corners are drawn.
- For those last two rules, a wall that's three cells thick or more needs its middle to reach past
  the rooms.
- Rooms that only touch at a corner share nothing. This is proved for rooms of any shape that have a
  whole row and a whole column between them, and for rectangular rooms whose corner cells touch. The
  tips of diagonal walls can still count as a wall.
- Once the columns are lined up, rooms on consecutive floors share a ceiling if a cell of one is
  over a cell of the other or straight beside it, and otherwise share nothing.
- A ceiling's area is exactly the cells where the two rooms overlap, or their strip if there are
  none.

Open-plan rooms, once their parts have been matched to the table:
- The room is noisy if any part is, with their highest level, and quiet if any is, with their lowest
  limit. The order of the parts changes none of that, nor whether it's private.
- It's private if any part is, and otherwise common. The one exception is that a partly common room
  is common if it has doors to two apartments. A door to another partly common room counts as a door
  to an apartment.

Apartments and shafts:
- A door that's drawn through the wall between two private rooms puts them in one apartment,
  unless any of its slashes opens onto a third room or, in a thick wall, each way through it has the
  outdoors beside it. Nothing else merges apartments.
- A common hallway is in nobody's apartment, so a door to one never merges any. A room whose doors
  all open onto the hallway, however wide or deep they are, is joined to no other room.
- Nor does an open-plan hallway merge any. Two wholly private rooms are only in one apartment if you
  can walk from one to the other through wholly private rooms.
- Shaft rooms that share a ceiling, even a strip, are one shaft, and nothing else joins shafts.

Results, where a room with no known label counts as neither noisy nor quiet:
- The boundaries that need attention, as [What's listed](#whats-listed) describes, are picked out
  once each, with their sizes, and no others are. Each is rightly filed as a wall, a floor or a
  shaft's side.
- Every room that was given two labels or more gets a warning of a possible missing wall.
- The exit code chosen for a report is 1 if there's a warning or a boundary that needs attention,
  and otherwise 0.

The schedule, for the levels, limits and treatments that were read:
- Built to it, no quiet room receives more than its limit from someone else's noisy room, by a wall,
  a floor or one shaft, unless a boundary on the way is listed as untreated. That's for one noisy
  room and one route at a time: noise from several isn't added up.
- Each boundary that needs attention is scheduled once, at its size, and no other is.
- Its need is exactly the most that any two rooms ask of it. A room has the highest level and the
  lowest limit of its labels.
- It gets the cheapest treatment of its kind that meets the need, and is only untreated if none
  does.
- Each section's cost, and the total, is the sum of its boundaries' costs. An untreated boundary
  adds nothing.

Most of the terms that these claims use are defined in src/enclosures.stet, src/geometry.stet,
src/groups.stet, src/findings.stet and src/needs.stet. The checks on them are in
src/wall_rules.stet, src/door_rules.stet, src/floor_rules.stet, src/building_rules.stet and
src/schedule_rules.stet.

## What's only tested
- It's only tested that the plans, the table and the catalog are read rightly, that labels are
  matched to room types, and that each room is given its labels. So what makes a slash a wall or a
  door, and a room noisy, quiet, private or a shaft, is tested, and what follows is proved.
- Tests check which names a table accepts, that each can then be typed as a label, and which lines
  are comments.
- They check which `&` is accepted, how an open-plan label's parts are found, and what an unknown
  part or a shaft does to it. So it's only tested that their order changes nothing else in what's
  printed.
- They check the warnings other than a possible missing wall, and a room's area, place and name.
- They check that the report prints each finding and warning once, in its section, with the noisy
  room first. They also cover the few lines of src/main.stet that pass each step's result to the
  next, and exit with the chosen code.
- They check the text of the schedule, the order of its sections and rows, which of two equally
  cheap treatments it shows, and its count of untreated boundaries.

The tests compare the whole report, the whole schedule and the exit code with a plain model's, on
generated buildings with walls up to four cells thick. A second model checks the rooms, lengths,
areas and doors of irregular plans, though it follows the same rules for reading a slash and
crossing a wall as the code does. Other tests turn and mirror plans, retype slanting walls with `#`,
shuffle an open-plan label's parts, damage the input, try each character in a drawing and in a
table's name, schedule a shaft of 100,000 floors, and run a building of 90,000 rooms, which takes
about a second.

That each door and boundary names rooms that exist is also checked at run time.

## Working on the code
`stet prove` proves the claims, and `stet test --scripts` runs the tests. [NOTES.md](NOTES.md) has
the rules that a change has to keep. src/main.stet passes the input through these steps:

| Step | Files in src/ |
|-|-|
| Read the table, the catalog and the plans | type_table.stet, catalog.stet, drawings.stet |
| Find each floor's rooms, labels and flawed doors | building.stet, layout.stet, labels.stet, doors.stet |
| Measure the boundaries, and group the rooms | stacks.stet, survey.stet, contacts.stet, groups.stet |
| Pick the boundaries that need attention | findings.stet, shaft_reach.stet |
| Work out their needs and treatments | needs.stet, schedule.stet |
| Word the results | report.stet |

A module's tests are beside it. Those in src/command/ run the whole command on a simulated machine,
with a file for each topic, and the scripts in test/ run the built program.
