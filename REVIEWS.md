# Reviews

## 2027-01-07, at bb0d021
One bug was found. Every case here was run on the built program, with the table and catalog in
examples/ unless it says otherwise.

### Bug: a bedroom's wall is missed if the rooms are one cell out of line and a corner isn't drawn
```
floor 1
@---+
|bed|+---+
+--- |gym|
     +---+
```

**The right answer** is a wall of 1 unit between the gym and the bed, and exit code 1. That's what
the program gives if the bed's fourth corner is typed as `+`. NOTES.md says that "rooms that are one
cell out of line share 1 unit, through a wall of any thickness", and that the corners of the rooms'
own walls "needn't be drawn". README.md said the same under "What's proved", and only tells a user
to draw corners where a wall is three or more cells thick. This one is two.

**The program** gives an all clear, with exit code 0, and a schedule leaves the wall out:

    2 rooms, 1 apartment, 0 shared boundaries: 0 needing attention, 0 warnings

It does the same if the corner is typed as `.`, if it's the gym's corner that's left out, and if one
room is further down the page than the other. So it does for walls three and four cells thick, even
when their core reaches well past both rooms. Rooms that face each other for a cell or more were
measured correctly, with or without corners.

### For the owner to decide
README.md or NOTES.md names each of these gaps, but each could hurt a user. None gets a warning.

These hide noise:
1. **A slash that was meant as a wall can merge two homes.** Here a slanting wall ends inside a
   straight one, so the bed and the bath become one apartment, and it's all clear. A lone slash at
   a bend in a wall does the same.
   ```
   @-----------+
   | bed       |
   +-----/-----+
   |bath/ entry|
   +---+-------+
   ```
2. **Shared stairs can be taken for part of a home.** If only one apartment has a door to
   `closet & stairs`, the stairs join it, even with a door on to the common hallway. Their wall with
   that apartment's bedroom isn't listed, and it's all clear.
3. **Noise never crosses two shafts.** `|gym|duct/duct|bed|` is all clear, despite the door.
4. **A wall three cells thick with open ends can be missed.** `|bed###gym|`, with nothing above or
   below the `###`, is all clear.
5. **A row of the table whose name has an `&` is accepted, and never used.** With the row
   `kitchen & living,noisy,private,95,` added, that room's wall with a neighbor's bed is scheduled
   for 50 dB, from the levels of its parts. The engineer's row asks for 65.
6. **Noise from several rooms isn't added up.** A bed between two neighbors' kitchens gets 45 dB on
   each wall, so each kitchen alone may bring it right up to its limit.

These list or price too much:

7. **`bedroom / living & stairs / bath` is taken for two homes,** and the bedroom's inner wall is
   priced, though the ticket makes that room private. This is the open question in NOTES.md. It also
   happens to `bedroom / living & stairs` with no bath, if its front door opens onto a
   `closet & hallway` that neighbors share.
8. **A door in a double wall with no corners can join nothing.** In a plan that's one row deep,
   `|bed//kitchen|` is two apartments, and the wall between them is listed.
9. **Some boundaries are listed that an engineer wouldn't treat:** the floor inside a duplex, the
   tips of two diamond-shaped rooms, and the two ends of a long wall that's three cells thick. A
   need of 0 dB is paid for too.

### What else was tried, and was right
- Two boxed rooms at every offset, behind walls one to four cells thick, across and down the page,
  with and without corners. That's what found the bug.
- 2,500 random open-plan labels, each in two orders and with varied case, spacing and numbers. The
  needs, warnings and exit codes were those of the ticket's rules. So were some 30 odd labels.
- About 70,000 randomly damaged plans, with `&`, slashes, and wide and combining characters. None
  caused a panic.
- Tables and catalogs with a byte order mark, CR LF, quotes, blank and uneven rows, repeated
  columns, other encodings, and numbers at and past their limits.
- Plans that were cut short, given twice, reached through a link or piped from the program itself,
  the highest and lowest floor numbers, and output to a closed or full file.
- 100,000 floors, 300,000 rooms in a row, 200,000 doors onto one hallway, a label of 200,000 parts,
  and a table and a catalog of 100,000 rows. Each took under 2 s with `--all --schedule`.

## 2027-01-07, at c72b79e
A second review, of what the first didn't try. Two more bugs were found, and the one above is still
there. Every case was run on the built program, with the table and catalog in examples/ unless it
says otherwise.

### Bug: a door onto the hallway merges two homes if it's more than one cell deep
```
floor 1
@-----+---------+
| bed / kitchen |
+----+/+--------+
| hallway       |
+---------------+
```

**The right answer** is two apartments, a wall of 1 unit between the kitchen and the bed, a warning
about the door, and exit code 1. The two slashes are one opening onto three rooms. NOTES.md says that
"a door that opens onto more than two rooms joins none of them", and SPEC.md that a door to a common
hallway never merges apartments. The program gives that answer if the lower slash is a space. One
could take the slashes for two doors, but then the hallway's leads into the end of a wall, which
should get a warning too.

**The program** gives an all clear, with exit code 0, and a schedule that costs 0:

    3 rooms, 1 apartment, 3 shared boundaries: 0 needing attention, 0 warnings

It does the same in a double wall, with `//` over `//`.

### Bug: a comment that's indented with a no-break or full-width space moves the rooms below it
Type each `~` here as U+00A0, as text pasted from a web page may have it, or as U+3000, as a
Japanese or Chinese keyboard gives it. A drawing accepts both as spaces.
```
floor 1
@-------+
|hallway|
+-------+
~; The annex,
~; which was built later.
+---+
|gym|
+---+
floor 2
@-------+
|hallway|
+-------+
+---+
|bed|
+---+
```

**The right answer** is a floor of 3 cells between the gym and the bed, which costs 255, and exit
code 1. NOTES.md says that "a line that only holds a comment isn't a row of the plan". The program
gives that answer if each `~` is a plain space.

**The program** gives an all clear, with exit code 0, and a schedule that costs 0:

    4 rooms, 1 apartment, 2 shared boundaries: 0 needing attention, 0 warnings

If such a comment is between two rows of a room, the room is lost, with a warning of a gap in a wall.

### For the owner to decide
Each of these follows README.md's rules, but could hurt a user. The first three get no warning.

1. **A slanting wall that's steeper or shallower than the diagonal has doors in it.** This one is a
   single cell thick, yet it merges the two homes, and it's all clear. So does a wall that goes down
   two rows for each column.
   ```
   @---------+
   | bed     |
   |      ///|
   |   ///   |
   |///      |
   | kitchen |
   +---------+
   ```
2. **The table accepts a name with a `/`, which no label can match.** With a row for `living/bed`
   that's `both`, `|gym|living/bed|` is all clear in a plan that's one row deep, since the slash is
   read as a door between two rooms.
3. **Two doors on the two sides of a corner can become walls if the corner is left out.** With
   `+--/ ---` under `|bed/kitchen|`, one home is taken for two, and its inner door is listed as a
   wall. NOTES.md says that corners needn't be drawn.
4. **Some labels that look right aren't matched,** and get a warning: `living room` with a no-break
   space, `bed2b` and `bed-2b`, `kid's room` if the table has a curly apostrophe, and the Turkish
   capitals `YATAK ODASI` if it has `yatak odası`.

### What else was tried, and was right
- 3,000 random buildings of two to four floors, with doors, shafts and walls that shift from floor
  to floor, against a model that was written for this review. Every scheduled boundary, size, need,
  total and exit code agreed. The floors were shuffled and indented, with comments, CR LF, dots and
  mixed wall characters.
- Two floors of 2,000 by 2,000 cells that were empty, solid, all doors, a comb, diagonal stripes or
  partly a checkerboard. Each took under 2 s with `--all --schedule`.
- Greek, Hindi, Thai and German labels, decomposed accents, and odd floor numbers.
- Missing, empty and repeated arguments, a folder as a plan, and file names with a line break, an
  escape code or bytes that aren't UTF-8.
