#!/usr/bin/env python3
# Runs the built program's test against chance at its real sizes, and on one core as well as on all.
import os
import re
import subprocess
import xml.etree.ElementTree as ElementTree


def run(tag_lists, *options, cores=None):
    source = "".join(f"{at} line\ntags: {', '.join(tags)}\n" for at, tags in enumerate(tag_lists))
    return subprocess.run(
        [os.environ["PROGRAM"], *options],
        input=source.encode(),
        stdout=subprocess.PIPE,
        check=True,
        preexec_fn=cores and (lambda: os.sched_setaffinity(0, cores)),
    ).stdout.decode()


def bars(sheet):
    return [element for element in sheet if element.get("class") in ("as-well", "lower")]


def check(tag_lists, tried, *options):
    """Checks that the sentence, the table and the chart agree, and returns the sentence."""
    _, sentence, _, *table = run(tag_lists, "--counts", "-o", "sheet.svg", *options).splitlines()
    rows = [[int(cell) for cell in row.split("\t")] for row in table]
    assert [sum(column) for column in list(zip(*rows))[1:]] == [tried] * 3

    sheet = ElementTree.parse("sheet.svg").getroot()
    texts = [element.text for element in sheet if element.text]
    drawn = int(next(text for text in texts if re.match(r"\d+ of \d+ points", text)).split()[0])
    as_well = sum(higher for points, _, _, higher in rows if points >= drawn)
    assert sentence in texts and f": {as_well:,} of {tried:,} (" in sentence

    counts = [int(re.sub(r"\D", "", text)) for text in texts if re.fullmatch(r"[\d,]+ orders?", text)]
    kinds = [bar.get("class") for bar in bars(sheet)]
    assert len(counts) == len(kinds) <= 20 and sum(counts) == tried
    assert sum(count for count, kind in zip(counts, kinds) if kind == "as-well") == as_well
    return sentence


def tangle(line_count):
    return [["the", f"a{at * at % 23}", f"b{at % 37}", f"c{at * 7 % 5}"] for at in range(line_count)]


# These counts may have been published, so they can never change.
assert check(tangle(100), 10_000).endswith(": 1 of 10,000 (0.1%).")
assert check(tangle(10), 1_000_000, "--orders=1000000").endswith(": 2,102 of 1,000,000 (0.3%).")
assert check(tangle(9), 362_880, "--orders=1000000").endswith(": 6,912 of 362,880 (2.0%).")

one_core = {min(os.sched_getaffinity(0))}
assert run(tangle(30), "--counts", cores=one_core) == run(tangle(30), "--counts")

# Lines with no echo make no difference, however many there are.
assert run(tangle(30) + [[]] * 970, "--counts") == run(tangle(30), "--counts")

# The chart of a flipped sheet is the other's mirror image.
ltr, rtl = (ElementTree.fromstring(run(tangle(30), "--chance", f"--direction={way}")) for way in ("ltr", "rtl"))
assert len(bars(ltr)) == len(bars(rtl)) > 10
for bar, flipped in zip(bars(ltr), bars(rtl)):
    assert int(bar.get("x")) + int(bar.get("width")) + int(flipped.get("x")) == int(rtl.get("width"))

# The sheet comes before the figures, if both are printed.
both = run(tangle(30), "--counts", "-o", "/dev/stdout")
assert both == run(tangle(30), "--chance") + run(tangle(30), "--counts")
