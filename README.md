# Mirrored Passage Structure

`chiasm` finds the echoes between the tagged lines of a passage, and compares the best mirrored
arrangement (A B C B′ A′) with the best parallel one (A B C A′ B′ C′). It draws the stronger as an
SVG study sheet, with indented lines, stepped brackets and a marked center. Echoes that don't fit
stay visible, as dashed arcs and in a list. The sheet is flipped for right-to-left text.

## Running it
Build it with `stet build`, and open the sheets in a browser.

    tmp/main examples/amos.txt -o tmp/amos.svg
    tmp/main examples/genesis-9.txt > tmp/genesis.svg
    tmp/main examples/psalm-19.txt --pattern mirrored -o tmp/psalm.svg

With no file it reads standard input. `--pattern mirrored|parallel` draws that pattern even if it's
the weaker, and the sheet says so. `--direction ltr|rtl` overrides the direction of the wording.
The exit code is 1 for a mistake in the passage, and 2 for a wrong option or a problem with a file.

## Writing a passage
A passage is a UTF-8 text file:

    # A comment.
    title: Mark 2:27
    27a The sabbath was made
        tags: sabbath
    27b for man,
        tags: man
    27c and not man
        tags: man, denial
    27d for the sabbath.
        tags: sabbath

A line's number starts with a digit, and can't be used twice. The rest of its row is the wording, in
which no character is special. The title and the tags are optional.

## Scoring
An echo is two lines that share a tag. Each shared tag earns it 120 points, divided by the number of
other lines with that tag and rounded up: 120 for a tag on two lines, 60 on three, 40 on four. A
pattern scores the sum of its brackets, and a line is in at most one bracket.

The time grows with the cube of the number of lines. 1,000 lines take about a second, and 3,000
about 25 seconds.

## What's proved, and what's only tested
Proved, of the analysis that the sheet is drawn from, for every run that finishes:
- It leaves the lines as they were read, and wrapping a line into rows adds, drops and moves nothing.
- Every bracket has at least one tag, and its tags are just those that both of its lines carry.
- Mirrored brackets never cross, or share a line.
- Any two lines that share a tag are either bracketed or left out, and what's left out is kept.
- Given each echo's points, no mirrored or parallel arrangement scores more than the one reported
  for that shape, and a reported score is the sum of its brackets. Unless you ask for a pattern, the
  one that's chosen scores at least as much as the other.
- The formula never gives a rarer tag fewer points, and gives a tag on up to 12 lines more than any
  commoner one.

Only tested:
- Reading the file, matching the spellings of a tag, and counting tags to add up an echo's points.
- The sheet: that it shows the wording, brackets, center, verdict and lists that the analysis found,
  and that it's flipped. test/sheets.py checks the wording, the brackets and the left-out list in
  the SVG itself.
- That a sheet is saved whole or not at all, and isn't saved over the passage file that you named.

Text widths are estimates, since the viewer chooses the font. The sheets were looked at in Chromium.
