#!/usr/bin/env python3
# Runs the built program, reads its sheets with a real XML parser, and checks the rules on what a
# viewer would be given. Each sheet's plain-text outline is checked against it too.
import itertools
import os
import random
import re
import subprocess
import xml.etree.ElementTree as ElementTree

LATIN = ["light", "<b>", "&amp;", "]]>", "a  b", "c\td", "\"it's\"", "|", "{x}", "e\u0301", "道可道"]
HEBREW = ["בְּרֵאשִׁית", "בָּרָא", "אֶת־הָאָדָם׃", "נוּר\u200f", "نور", "(א)"]


def of_class(sheet, name):
    return [element for element in sheet if element.get("class") == name]


def check(lines, is_rtl, *options):
    """Checks the sheet for `lines`, which are pairs of a wording and a set of tags."""
    source = "".join(
        f"{at} {wording}\ntags: {', '.join(sorted(tags))}\n" for at, (wording, tags) in enumerate(lines)
    )
    run = subprocess.run(
        [os.environ["PROGRAM"], *options], input=source.encode(), stdout=subprocess.PIPE, check=True
    )
    sheet = ElementTree.fromstring(run.stdout)

    # The wording is unchanged, and each line is beside its own number.
    numbers = of_class(sheet, "number")
    assert [number.text for number in numbers] == [str(at) for at in range(len(lines))]
    assert all((int(number.get("x")) > int(sheet.get("width")) / 2) == is_rtl for number in numbers)
    levels = [int(number.get("y")) for number in numbers]
    assert levels == sorted(set(levels))
    shown = [""] * len(lines)
    for row in of_class(sheet, "wording"):
        shown[sum(level <= int(row.get("y")) for level in levels) - 1] += row.text
    assert shown == [wording for wording, _ in lines]

    # Both arms of a bracket name what its lines share.
    labels = {int(label.get("y")): label.text for label in of_class(sheet, "tag")}
    brackets, spines = [], []
    for bracket in of_class(sheet, "bracket"):
        arms = sorted({int(point.split(",")[1]) for point in bracket.get("points").split()})
        first, second = (sum(level < y for level in levels) for y in arms)
        for y in arms:
            [label] = [labels[near] for near in range(y - 12, y) if near in labels]
            assert set(label.split(", ")) == lines[first][1] & lines[second][1]
        brackets.append((first, second))
        xs = [int(point.split(",")[0]) for point in bracket.get("points").split()]
        spines.append(-max(xs) if is_rtl else min(xs))

    if of_class(sheet, "center"):
        assert all(a < c < d < b for (a, b), (c, d) in itertools.combinations(brackets, 2))
        # An inner bracket also stands clear of the outer one's spine, up to 3 pixels thick.
        assert all(outer + 3 < inner for outer, inner in zip(spines, spines[1:]))
    else:
        assert all(a < c < b < d for (a, b), (c, d) in itertools.combinations(brackets, 2))

    # Every other echo is listed.
    left_out, heading = [], ""
    for element in sheet:
        if element.get("class") == "heading":
            heading = element.text
        if element.get("class") == "listed_lines" and heading.startswith("Left out"):
            left_out += [(int(a), int(b)) for a, b in re.findall(r"(\d+)\s&\s(\d+)", element.text)]
    pairs = itertools.combinations(range(len(lines)), 2)
    assert sorted(brackets + left_out) == [(a, b) for a, b in pairs if lines[a][1] & lines[b][1]]

    # The ends of the arcs repeat their lines' own numbers.
    ends = sorted((int(end.get("y")), end.text) for end in of_class(sheet, "arc_end"))
    touched = sorted({at for pair in left_out for at in pair})
    assert ends == [(levels[at], str(at)) for at in touched]

    check_outline(source, options, run.stdout, left_out)
    return brackets


def check_outline(source, options, svg, left_out):
    """Checks that the outline is printed after the same sheet, and is what a reader would retype."""
    command = [os.environ["PROGRAM"], *options, "--outline", "-o", "/dev/stdout"]
    both = subprocess.run(command, input=source.encode(), stdout=subprocess.PIPE, check=True).stdout
    assert both.startswith(svg)
    headline, passage, *lists = both[len(svg):].decode().removesuffix("\n").split("\n\n")
    sheet = ElementTree.fromstring(svg)
    assert headline == of_class(sheet, "heading")[0].text

    numbers, wordings = of_class(sheet, "number"), of_class(sheet, "wording")
    letters, labels, landmarks = (
        {int(text.get("y")): text.text for text in of_class(sheet, name)} for name in ("letter", "tag", "landmark")
    )
    levels = [int(number.get("y")) for number in numbers]
    rows, above, steps = [], 0, 0
    for number, y, below in zip(numbers, levels, levels[1:] + [int(sheet.get("height"))]):
        for level, landmark in landmarks.items():
            if above < level <= y:
                rows.append("  " * (steps + 1) + "(center)" if landmark == "center" else f"({landmark})")
        wording = [row for row in wordings if y <= int(row.get("y")) < below]
        steps = abs(int(wording[0].get("x")) - int(wordings[0].get("x"))) // 30
        row = f"{number.text} {''.join(part.text for part in wording)}"
        if y in letters:
            row = f"{letters[y]} {row} [{labels[y - 10]}]"
        rows.append("  " * steps + row)
        above = y
    assert passage.split("\n") == rows

    listed = re.findall(r"(\d+) & (\d+)", lists[0]) if lists else []
    assert [(int(a), int(b)) for a, b in listed] == left_out


rng = random.Random(1)
for _ in range(60):
    words = rng.choice([LATIN, HEBREW])
    lines = [
        (" ".join([words[0]] + rng.choices(words, k=rng.randrange(30))), set(rng.sample("abcdefgh", rng.randrange(3))))
        for _ in range(rng.randint(1, 25))
    ]
    check(lines, words is HEBREW, *rng.choice([[], ["--pattern=mirrored"], ["--pattern=parallel"]]))

# A planted pattern is found in a very long passage, though a common tag links half of its lines.
mirror = [("line", {f"t{min(at, 999 - at)}"} | ({"the"} if at % 2 else set())) for at in range(1000)]
assert check(mirror, False) == [(at, 999 - at) for at in range(500)]
parallel = [("line", {f"t{at % 500}"} | ({"the"} if at % 2 else set())) for at in range(1000)]
assert check(parallel, False) == [(at, at + 500) for at in range(500)]
