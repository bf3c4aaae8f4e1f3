#!/usr/bin/env python3
"""Runs the built program on plans far larger than any real building, and checks its totals."""
import os
import subprocess

with open("types", "w") as table:
    table.write("room,sound,use,level,limit\n")
    table.write("bed,quiet,private,,30\nkit,noisy,private,75,\nduct,neutral,shaft,,\n")
    table.write("way,neutral,common,,\n")


def run_on(floors, options, seconds=120):
    with open("plan", "w") as plan:
        for number, lines in enumerate(floors):
            plan.write(f"floor {number}\n" + "\n".join(lines) + "\n")
    command = [os.environ["PROGRAM"], "--types", "types", *options, "plan"]
    run = subprocess.run(command, capture_output=True, text=True, timeout=seconds)
    assert run.returncode == 1, (run.returncode, run.stderr)
    return run.stdout


def expect_summary(floors, expected, seconds=120):
    report = run_on(floors, ["--all"], seconds)
    summary = report.splitlines()[-1]
    assert summary == expected, summary
    return len(report)


def summary(rooms, apartments, shared, listed, warnings):
    return (
        f"{rooms:,} rooms, {apartments:,} apartments, {shared:,} shared boundaries: "
        f"{listed:,} needing attention, {warnings:,} warnings"
    )


def checkerboard(floor, side):
    edge = "+-----" * side + "+"
    lines = ["@" + edge[1:]]
    for row in range(side):
        labels = ["bed" if (floor + row + column) % 2 else "kit" for column in range(side)]
        lines += ["| " + " | ".join(labels) + " |", "|     " * side + "|", edge]
    return lines


# Bedrooms and kitchens alternate in all three directions, so every boundary is listed.
floors, side = 100, 30
rooms = floors * side * side
shared = floors * 2 * side * (side - 1) + (floors - 1) * side * side
tower = [checkerboard(floor, side) for floor in range(floors)]
expect_summary(tower, summary(rooms, rooms, shared, shared, 0))

# Every kitchen on a tall shaft is heard in every bedroom, but each side is listed only once.
floors = 20_000
tower = [["@---+----+---+", "|bed|duct|kit|", "+---+----+---+"]] * floors
shared = 2 * floors + 3 * (floors - 1)
expect_summary(tower, summary(3 * floors, 2 * floors, shared, 2 * floors, 0))

# Its schedule would take minutes if it tried every two rooms, or every treatment for each side.
floors = 100_000
with open("catalog", "w") as catalog:
    catalog.write("name,for,rating,cost\n")
    catalog.writelines(f"board {number},wall,23,1000000\n" for number in range(100_000))
lines = run_on(tower[:1] * floors, ["--schedule", "catalog"], seconds=60).splitlines()
heading = "Walls with board 0, rated 23 dB: length 200,000, cost 200,000,000,000"
assert lines[0] == heading, lines[0]
assert sum(line.startswith("  23 dB  1  ") for line in lines) == 2 * floors
assert lines[-1] == "Total cost 200,000,000,000, leaving 0 boundaries untreated", lines[-1]

# That catalog has nothing for floors. A row's size has no commas, though the totals do.
edge = "-" * 1000 + "+"
tower = [["@" + edge, f"|{label:1000}|", "+" + edge] for label in ("kit", "bed")] * 501
lines = run_on(tower, ["--schedule", "catalog"]).splitlines()
assert lines[0] == "Floors that no treatment is good enough for: area 1,001,000", lines[0]
assert lines[1].startswith("  45 dB  1000  0A kit "), lines[1]
assert lines[-1] == "Total cost 0, leaving 1,001 boundaries untreated", lines[-1]

# A long zigzag of rooms, each one cell out of line with the next, and behind a double wall.
pairs = 20_000
edge = "#" * (10 * pairs)
zigzag = ["@" + edge[1:], "#bed######" * pairs, "######kit#" * pairs, edge]
rooms = 2 * pairs
expect_summary([zigzag], summary(rooms, rooms, rooms - 1, rooms - 1, 0))

# The same, with none of their corners drawn.
zigzag = ["@"] + [row * pairs for row in (" ---      ", "|bed| --- ", " --- |kit|", "      --- ")]
expect_summary([zigzag], summary(rooms, rooms, rooms - 1, rooms - 1, 0))

# Two rooms of a million cells each, one above the other, with a wall of a million cells behind.
side = 1000
hall = ["#" * (side + 2)] * side + ["#" + " " * side + "#"] * side + ["@" + "#" * (side + 1)]
expect_summary([hall, hall], summary(2, 0, 1, 0, 2).replace("boundaries", "boundary"))

# Each floor is one cell out from the last, so a room only meets the two beside it, along strips.
floors, count = 5, 20_000
tower = []
for floor in range(floors):
    label = "bed" if floor % 2 else "kit"
    edge = "#" * (6 * count + 6)
    tower.append(["@" + edge[1:], "###" * (floor % 2) + f"###{label}" * count + "###", edge])
rooms, strips = floors * count, (floors - 1) * (2 * count - 1)
expect_summary(tower, summary(rooms, rooms, floors * (count - 1) + strips, strips, 0))

# A square of four million cells, cut in two by a slanting wall.
side = 2000
rows = ["|" + " " * (side + 3 - y) + "/" + " " * (y + 4) + "|" for y in range(side)]
rows[0] = "|kit" + rows[0][4:-4] + "bed|"
edge = "-" * (side + 8) + "+"
totals = summary(2, 2, 1, 1, 0).replace("boundaries", "boundary")
expect_summary([["@" + edge] + rows + ["+" + edge]], totals)

# A row of kitchens has lost its walls, so one enclosure has a label for each bedroom beside it.
for count in (2_000, 100_000):
    edge = "+---" * count + "+"
    rows = ["@" + edge[1:], "|bed" * count + "|", edge, "|" + " ".join(["kit"] * count) + "|", edge]
    totals = summary(count + 1, count, 2 * count - 1, count, 1).replace("warnings", "warning")
    size = expect_summary([rows], totals)
    assert size < 1000 * count, size

# If the labels are neutral, going through them for each boundary would take minutes.
count = 300_000
edge = "+----" * count + "+"
rows = ["@" + edge[1:], "|bed " * count + "|", edge, "|" + " ".join(["duct"] * count) + "|", edge]
totals = summary(count + 1, count, 2 * count - 1, 0, 1).replace("warnings", "warning")
expect_summary([rows], totals, seconds=60)

# An open-plan label has a part for each bedroom that opens onto it. They're all one apartment,
# unless one of the parts makes it their hallway.
doors = "+-/--" * count + "+"
for last, apartments, listed in (("kit", 1, 0), ("way", count, count)):
    label = "& ".join(["kit"] * (count - 1) + [last])
    rows = ["@" + edge[1:], "|bed " * count + "|", doors, f"|{label} |", edge]
    # The unlabeled room below gives a warning, and so the exit code that's expected.
    totals = summary(count + 2, apartments, 2 * count, listed, 1).replace("warnings", "warning")
    totals = totals.replace(" 1 apartments", " 1 apartment")
    expect_summary([rows + ["|    |", "+----+"]], totals, seconds=60)

# One door of four million slashes opens onto two homes and their hallway, so it joins none of them.
# The other warning is for the slash in its top right corner, which opens onto a wall.
side = 2000
rows = ["@" + "#" * side, "#bed/kit#way".ljust(side + 1, "#")]
rows += ["#" + "/" * (side - 1) + "#"] * side
expect_summary([rows], summary(3, 2, 2, 1, 2), seconds=60)
