# Noisy Neighbor Floor Plans

Stacks text floor plans to find every wall, floor and shaft where a noisy room meets someone else's
bedroom.

    stet build
    cd examples
    ../tmp/main --types types.csv tower.plan

Given this plan:

```
floor 1
@---------+---------+---------+---------+
| living  / bedroom | kitchen / bedroom |
|         |         |         |         |
+----/----+--+------+----/----+---------+
|  hallway   | duct |      hallway      |
+------------+------+-------------------+

floor 2  ; Typed further to the right. The @ lines it up.
    @---------+---------+-------------------+
    | bedroom / living  | entry      closet |
    |         |         |                   |
    +---------+-/+------+----/--------------+
    |  hallway   | duct |      hallway      |
    +------------+------+-------------------+
```

it prints:

```
Walls, by length in grid units
  2  1B kitchen (tower.plan:3:23)  beside  1A bedroom (tower.plan:3:13)

Floors, by area in grid cells
  18  1A living (tower.plan:3:3)    below  2A bedroom (tower.plan:11:7)
  18  2A living (tower.plan:11:17)  above  1A bedroom (tower.plan:3:13)

Shaft: duct on floors 1 to 2, which carries noise
  6  1A bedroom (tower.plan:3:13)  beside  floor 1 duct (tower.plan:6:16)   quiet
  6  2A living (tower.plan:11:17)  beside  floor 2 duct (tower.plan:14:20)  noisy

Warnings
  tower.plan:11:27: possible missing wall: one enclosure has the labels entry + closet

13 rooms, 3 apartments, 25 shared boundaries: 5 needing attention, 1 warning
```

Apartments are named by floor and letter, in reading order, and each room by the file, line and
column of its label. `--all` also lists every room with its apartment, and every shared boundary.
The exit code is 0 if all is clear, 1 if there's a boundary to attend to or a warning, 2 for input
that can't be used, and 3 if the report couldn't be written.

## Plans
Each floor starts with a heading such as `floor 2` or `floor -1`. Floors may come in any order, and
in one file or several. One character is one grid unit.

| Type | For |
|-|-|
| `+` `-` `\|` `#` `=`, or box-drawing characters | a wall |
| `/` or `\` | a door |
| `@` | the column that the floors are aligned on, once on each floor |
| a space or `.` | open floor |
| words, such as `living room` or `Bed 2` | a room's label, on one line. Case and a number at its end don't matter, and a number by itself isn't a label |
| `;` | a comment, to the end of the line |

Warnings point out an enclosure with two labels (a possible missing wall), a room with no label or
an unknown one, a label that isn't enclosed, a door that opens onto a wall, and a missing or empty
floor. Mend those first. A room without exactly one known label joins no apartment, and one with no
known label isn't checked.

## Room types
The table is a CSV file, such as [examples/types.csv](examples/types.csv), with three columns:

- `room` is the label.
- `sound` is `noisy`, `quiet`, `both` (as for a studio) or `neutral`.
- `use` is `private`, `common` or `shaft`. Doors join private rooms into apartments, so a hallway
  that neighbors share has to be `common`.

A wall or a floor is listed if it has a noisy room on one side and a quiet one on the other, and
they aren't in the same apartment. A shaft is taken to carry noise along its whole height. Its sides
are listed where noise gets in and where someone else would hear it, whether that noise is a room's
or the shaft's own. A size is a wall's length after `beside`, or an area after `above` or `below`.

## What's proved
These hold for the rooms, labels, doors and shafts that were found. Finding them is only tested.

- A door between two private rooms puts them in one apartment, and nothing else merges apartments.
  So a door to a common hallway never does.
- Of the boundaries that were measured, those that need attention under the rules above are picked
  out once each, and no others are.
- Each pair of rooms has at most one boundary, whose size is the number of units found between them.
- The units found between two stacked floors are exactly the cells where two rooms overlap, once
  the columns are lined up.
- When a wall is crossed from a room's cell, the room that's found faces it along a row or a column,
  with only wall or door between. A crossing of a thin wall never misses the room behind it.
- Every enclosure with two labels or more gets a warning of a possible missing wall.

The rest is only tested: reading the files, the total length of a wall, thick and staggered walls,
that corners share nothing, which floors are stacked, and the wording of the report. The tests
compare generated buildings with a plain model, turn and mirror irregular plans, damage the input,
and run a building of 90,000 rooms, which takes about a second.
