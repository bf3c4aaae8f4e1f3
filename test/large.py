#!/usr/bin/env python3
"""Runs the built program on plans far larger than any real building, and checks its totals."""
import os
import subprocess

TYPES = """\
room,sound,use,level,limit
bed,quiet,private,,30
kit,noisy,private,75,
duct,neutral,shaft,,
way,neutral,common,,
"""

FLOOR_WITH_DUCT = ["@---+----+---+", "|bed|duct|kit|", "+---+----+---+"]


def write(name, text):
    with open(name, "w") as file:
        file.write(text)


def run_on(floors, options, seconds):
    """Each floor is a list of lines. Every plan here has something to report."""
    write("types", TYPES)
    write("plan", "".join(f"floor {n}\n" + "\n".join(rows) + "\n" for n, rows in enumerate(floors)))
    command = [os.environ["PROGRAM"], "--types", "types", *options, "plan"]
    run = subprocess.run(command, capture_output=True, text=True, timeout=seconds)
    assert run.returncode == 1, (run.returncode, run.stderr)
    return run.stdout


def schedule_lines(floors, seconds=120):
    """The catalog has 100,000 treatments, which are alike and all for walls."""
    rows = "".join(f"board {number},wall,23,1000000\n" for number in range(100_000))
    write("catalog", "name,for,rating,cost\n" + rows)
    return run_on(floors, ["--schedule", "catalog"], seconds).splitlines()


def counted(number, singular, plural):
    return f"{number:,} {singular if number == 1 else plural}"


def expect_summary(floors, *, rooms, apartments, shared, listed, warnings=0, seconds=120):
    """Checks the last line of what --all prints, and returns all of it."""
    expected = (
        f"{counted(rooms, 'room', 'rooms')}, {counted(apartments, 'apartment', 'apartments')}, "
        f"{counted(shared, 'shared boundary', 'shared boundaries')}: "
        f"{listed:,} needing attention, {counted(warnings, 'warning', 'warnings')}"
    )
    report = run_on(floors, ["--all"], seconds)
    summary = report.splitlines()[-1]
    assert summary == expected, summary
    return report


def checkerboard(floor, side):
    edge = "+-----" * side + "+"
    lines = ["@" + edge[1:]]
    for row in range(side):
        labels = ["bed" if (floor + row + column) % 2 else "kit" for column in range(side)]
        lines += ["| " + " | ".join(labels) + " |", "|     " * side + "|", edge]
    return lines


def test_many_rooms():
    """Bedrooms and kitchens alternate in all three directions, so every boundary is listed."""
    floors, side = 100, 30
    rooms = floors * side * side
    shared = floors * 2 * side * (side - 1) + (floors - 1) * side * side
    tower = [checkerboard(floor, side) for floor in range(floors)]
    expect_summary(tower, rooms=rooms, apartments=rooms, shared=shared, listed=shared)


def test_huge_rooms():
    """Two rooms of a million cells, one above the other, with a wall of a million cells behind."""
    side = 1000
    hall = ["#" * (side + 2)] * side + ["#" + " " * side + "#"] * side + ["@" + "#" * (side + 1)]
    expect_summary([hall, hall], rooms=2, apartments=0, shared=1, listed=0, warnings=2)


def test_long_slanting_wall():
    """A square of four million cells, cut in two by a slanting wall."""
    side = 2000
    rows = ["|" + " " * (side + 3 - y) + "/" + " " * (y + 4) + "|" for y in range(side)]
    rows[0] = "|kit" + rows[0][4:-4] + "bed|"
    edge = "-" * (side + 8) + "+"
    expect_summary([["@" + edge] + rows + ["+" + edge]], rooms=2, apartments=2, shared=1, listed=1)


def test_zigzag_of_rooms():
    """Each room is one cell out of line with the next, and behind a double wall."""
    pairs = 20_000
    rooms = 2 * pairs
    edge = "#" * (10 * pairs)
    with_corners = ["@" + edge[1:], "#bed######" * pairs, "######kit#" * pairs, edge]
    pattern = [" ---      ", "|bed| --- ", " --- |kit|", "      --- "]
    without_corners = ["@"] + [row * pairs for row in pattern]
    for zigzag in (with_corners, without_corners):
        expect_summary([zigzag], rooms=rooms, apartments=rooms, shared=rooms - 1, listed=rooms - 1)


def test_many_strips():
    """Each floor is one cell out from the last, so a room meets two on the next, along strips."""
    floors, count = 5, 20_000
    edge = "#" * (6 * count + 6)
    tower = []
    for floor in range(floors):
        label = "bed" if floor % 2 else "kit"
        tower.append(["@" + edge[1:], "###" * (floor % 2) + f"###{label}" * count + "###", edge])
    rooms, walls, strips = floors * count, floors * (count - 1), (floors - 1) * (2 * count - 1)
    expect_summary(tower, rooms=rooms, apartments=rooms, shared=walls + strips, listed=strips)


def test_huge_door():
    """A door of four million slashes opens onto two homes and their hallway, so it joins none.

    The other warning is for the slash in its top right corner, which opens onto a wall.
    """
    side = 2000
    rows = ["@" + "#" * side, "#bed/kit#way".ljust(side + 1, "#")]
    rows += ["#" + "/" * (side - 1) + "#"] * side
    expect_summary([rows], rooms=3, apartments=2, shared=2, listed=1, warnings=2, seconds=60)


def expect_missing_walls(bedroom, label, count, *, listed, seconds=120):
    """One enclosure has the label once for each bedroom in the row beside it."""
    edge = ("+" + "-" * len(bedroom)) * count + "+"
    labels = " ".join([label] * count)
    rows = ["@" + edge[1:], f"|{bedroom}" * count + "|", edge, f"|{labels}|", edge]
    return expect_summary(
        [rows],
        rooms=count + 1,
        apartments=count,
        shared=2 * count - 1,
        listed=listed,
        warnings=1,
        seconds=seconds,
    )


def test_many_noisy_labels():
    """A row of kitchens has lost its walls, and their labels aren't repeated for each boundary."""
    for count in (2_000, 100_000):
        report = expect_missing_walls("bed", "kit", count, listed=count)
        assert len(report) < 1000 * count, len(report)


def test_many_neutral_labels():
    """Going through the labels for each boundary would take minutes."""
    expect_missing_walls("bed ", "duct", 300_000, listed=0, seconds=60)


def test_many_open_plan_parts():
    """An open-plan label has a part for each bedroom that opens onto it.

    They're all one apartment, unless one of the parts makes it their hallway.
    """
    count = 300_000
    edge, doors = "+----" * count + "+", "+-/--" * count + "+"
    unlabeled_room = ["|    |", "+----+"]  # Its warning gives the exit code that's expected.
    for last, apartments, listed in (("kit", 1, 0), ("way", count, count)):
        label = "& ".join(["kit"] * (count - 1) + [last])
        rows = ["@" + edge[1:], "|bed " * count + "|", doors, f"|{label} |", edge]
        expect_summary(
            [rows + unlabeled_room],
            rooms=count + 2,
            apartments=apartments,
            shared=2 * count,
            listed=listed,
            warnings=1,
            seconds=60,
        )


def test_tall_shaft():
    """Every kitchen on the shaft is heard in every bedroom, but each side is listed only once."""
    floors = 20_000
    sides, ceilings = 2 * floors, 3 * (floors - 1)
    tower = [FLOOR_WITH_DUCT] * floors
    expect_summary(
        tower, rooms=3 * floors, apartments=2 * floors, shared=sides + ceilings, listed=sides
    )


def test_schedule_of_tall_shaft():
    """This would take minutes if it tried every two rooms, or every treatment for each side."""
    floors = 100_000
    lines = schedule_lines([FLOOR_WITH_DUCT] * floors, seconds=60)
    heading = "Walls with board 0, rated 23 dB: length 200,000, cost 200,000,000,000"
    assert lines[0] == heading, lines[0]
    assert sum(line.startswith("  23 dB  1  ") for line in lines) == 2 * floors
    assert lines[-1] == "Total cost 200,000,000,000, leaving 0 boundaries untreated", lines[-1]


def test_schedule_of_untreated_floors():
    """A row's size has no commas, though the totals do."""
    edge = "-" * 1000 + "+"
    tower = [["@" + edge, f"|{label:1000}|", "+" + edge] for label in ("kit", "bed")] * 501
    lines = schedule_lines(tower)
    assert lines[0] == "Floors that no treatment is good enough for: area 1,001,000", lines[0]
    assert lines[1].startswith("  45 dB  1000  0A kit "), lines[1]
    assert lines[-1] == "Total cost 0, leaving 1,001 boundaries untreated", lines[-1]


if __name__ == "__main__":
    for name, case in list(globals().items()):
        if name.startswith("test_"):
            case()
