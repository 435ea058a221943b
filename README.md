# Mirrored Passage Structure

`chiasm` finds the echoes between the tagged lines of a passage, and compares the best mirrored
arrangement (A B C B′ A′) with the best parallel one (A B C A′ B′ C′). It draws the stronger as an
SVG study sheet, with indented lines, stepped brackets and a marked center. Echoes that don't fit
stay visible, as dashed arcs and in a list. The sheet is flipped for right-to-left text.

## Running it
Build it with `stet build`, and open the sheets in a browser.

    tmp/main examples/amos.txt -o tmp/amos.svg
    tmp/main examples/genesis-9.txt > tmp/genesis.svg
    tmp/main examples/psalm-19.txt --pattern mirrored -o tmp/psalm.svg
    tmp/main examples/amos.txt --counts --orders 40320 -o tmp/amos.svg
    tmp/main examples/amos.txt --outline

With no file it reads standard input. `--pattern mirrored|parallel` draws that pattern even if it's
the weaker, and the sheet says so. `--direction ltr|rtl` overrides the direction of the wording.
The exit code is 1 for a mistake in the passage, and 2 for a wrong option or a problem with a file.

`-o` replaces a file only if it's empty or is just a picture, as an earlier sheet is. That means it
begins with `<svg`, and has nothing but spaces, tabs and line ends after its first `</svg>`. Any
other file is refused, and left as it was. What you add inside a picture, anywhere before that
`</svg>`, is replaced with it.

## Writing a passage
A passage is a UTF-8 text file:

    # A comment.
    title: Mark 2:27
    27a The sabbath was made
        tags: sabbath
    27b for man,
        tags: man
    27c and not man
        tags: man, denial
    27d for the sabbath.
        tags: sabbath

A line's number starts with a digit, and can't be used twice. The rest of its row is the wording, in
which no character is special. The title and the tags are optional. Lines stay in the file's order,
whatever their numbers are. A line may have several `tags:` rows, and Arabic, Chinese and Japanese
commas separate tags too. The sheet lists the tags that are on only one line, which shows up
misspellings.

A number with two letters in a row is refused, so that `1In the beginning` doesn't lose its first
word. The exception is a Latin letter and then a Greek one, as in `4aα`. A word of one letter can't
be told from a number such as `4a`, so `1O Lord` is still line "1O".

Tags match regardless of case, extra spaces, invisible marks and how an accent was typed. Accents,
vowel points and iota subscripts themselves count, so ἁμαρτίᾳ and ἁμαρτίαι are two tags. Case
follows Unicode's general rules, and not a language's own. So German Maße and Masse are one tag,
while Turkish İman and iman are two.

In tags, `'` and `’` match, so `Lord's day` and `Lord’s day` are one tag, shown as it was first
spelled. `‘`, `ʾ` and `ʿ` stay distinct from these and from each other, since transliterations
depend on them.

A comment needs a row of its own. So a `tags:` row is refused if it has a `#`, unless a digit comes
straight after it, as in `Strong's #430`.

A tag can't hold a comma. So a `tags:` row is refused if a comma has a digit directly on both sides,
as in `144,000`. With a space after it, `12, 40` is two tags. The row is also refused if a comma
stands between a `(` or `[` and the bracket that closes it on that row, as in `go (qal, impv)`. A
bracket with no partner is an ordinary character, and so is any other kind, such as `{` or `（`.

These rules look past invisible marks, count the digits of any script, and cover the Arabic and CJK
commas too. Wording, titles and comments may hold any `#` or comma.

To leave a line out, put `#` before it and before its `tags:` rows. Any comment that begins with a
digit counts as such a line, so a `tags:` row between it and the next numbered line is refused.

## Scoring
An echo is two lines that share a tag. Each shared tag earns it 120 points, divided by the number of
other lines with that tag and rounded up: 120 for a tag on two lines, 60 on three, 40 on four. A
pattern scores the sum of its brackets, and a line is in at most one bracket.

A passage has one pattern. A parallel is two halves in the same order, so couplets (A A′ B B′) and
three or more panels aren't searched for, and the echoes of a second mirror are listed as left out.

If the best mirrors don't all have the same innermost bracket, a sheet that marks a center says how
many score equally, and lists the others. Other ties aren't announced. A "No pattern" sheet marks no
center or second half.

The time grows with the cube of the number of lines. 1,000 lines take about a second, and 3,000
about 25 seconds.

## The outline as plain text
`--outline` prints a short text in place of the sheet, without the points, the weaker pattern, the
tags on only one line or the chart. For the passage above, it's:

    Mark 2:27
    The mirrored pattern is stronger, and is drawn.

    A 27a The sabbath was made [sabbath]
      B 27b for man, [man]
        (center)
      B′ 27c and not man [man]
    A′ 27d for the sabbath. [sabbath]

It has the sheet's letters, indents and bracket tags, and one row for each line, however long. A
parallel has `(second half)` in place of a center, and "No pattern" has neither. `--pattern` chooses
as usual, and `--chance` or `--orders` adds the count of orders under the headline.

If any echoes are left out, or other centers score as well, the outline ends with them, so that it
doesn't overstate its case:

    Left out: 3 echoes
    [b] 5 & 6
    [x] 1 & 2, 2 & 7

    This center is one of 2 that score equally.
    Other centers, by innermost bracket: 5 & 6

Nothing is flipped, and no direction marks are added, so right-to-left text is left to your editor.
`--direction` affects only the sheet. With `-o`, the sheet is saved first, and nothing is printed if
that fails. `--outline` can't be used with `--counts`.

## Testing against chance
`--chance` reorders the lines that are in some echo, and counts the orders that score as well as the
drawn pattern. An order scores the higher of its best mirror and its best parallel, since either
would have been drawn. A "No pattern" sheet isn't tested.

`--orders N` takes a number from 20 to 1000000, and the default is 10000. If the lines have N orders
or fewer, each is tried once. That's up to 7 lines by default, and up to 9 at most. Otherwise the
sheet says "Sampled orders", which are the real order and N − 1 drawn ones. Every run draws the same
ones, so publish N with your counts.

The headline ends with one of these:
- **Chance rarely matches it.** At most 1 in 20 of the orders score as well. That doesn't show what
  the author meant: tags chosen with a pattern in mind can beat chance by themselves, and if you
  test 20 passages, one may well pass by luck.
- **These tags cannot tell it from chance.** Every order was tried, and more than 1 in 20 reach the
  very highest score, so no order of these lines could have passed. It's no evidence against the
  pattern. Even a perfect A B C C′ B′ A′ gets this.
- **It could be chance.** More than 1 in 20 score as well, as 94% do for the Psalm 19 example.

The percentage is rounded up. A sample's is an estimate, and near 5% the default one is usually
within half a percentage point, so try more orders in a close case. The chart under "Against chance"
has the highest scores at the top, and the orders that score as well are in red, above the line.

`--counts` prints the headline, the count and a table in place of the sheet, which `-o` still saves.
For each score, the table gives how many orders have it as their best mirror, as their best parallel
and as the higher of the two. `--counts` and `--orders` each imply `--chance`.

The time grows with the number of orders, and with the cube of the number of lines that are in some
echo. These times are on four cores, and one core takes four times as long.

| Lines | 10,000 orders        | 1,000,000 orders |
|------:|----------------------|------------------|
|    30 | 0.05 seconds         | 4 seconds        |
|   100 | 1 second             | 100 seconds      |
|   300 | 30 seconds           |                  |
| 1,000 | about 25 minutes     |                  |

## What's proved, and what's only tested
The program reads your file and makes an *analysis*, which is the echoes, brackets, scores and
verdict. It lays that out as a *drawing*, which it then writes as SVG. The rules about brackets and
scores are proved of the analysis. It's only tested that the drawing follows them, that the SVG
matches the drawing, and that your options, such as `--pattern` and `--orders`, are passed on.

The proofs are about runs that finish. They trust Stet's library for Unicode's tables, and for
removing the space around a line's wording.

Proved, from the file to the drawing:
- If a file is accepted, the drawing has each numbered row's number and wording, once and unchanged
  but for the space around it, from top to bottom in the file's order. A number may be between
  invisible marks that set its direction.
- No row of an accepted file hides another behind an unusual kind of line break.

Proved of the analysis, given the tags that were read for each line:
- Every bracket has at least one tag, and its tags are just those that both of its lines carry.
- Mirrored brackets never cross, or share a line.
- An echo's points follow the formula under Scoring, with the true number of lines for each tag.
- A rarer tag never gets fewer points than a commoner one, and always gets more if it's on 12 lines
  or fewer. So an echo on one tag never outscores an echo that has a rarer tag.
- No mirrored or parallel arrangement scores more than the one reported for that shape, and a
  reported score is the sum of its brackets. Unless you ask for a pattern, the one with more points
  is chosen, or the mirror on a tie.
- The verdict is "No pattern" just when there's no echo or nothing beats a single one. Otherwise it
  names the shape with more points, or a tie, and never on the strength of one bracket. The
  headline's opening words are that verdict.
- The other centers are all those that score as well as the chosen mirror's, and no more. Each is
  named once, by its innermost bracket, in the file's order. A parallel or "No pattern" has none.
- Any two lines that share a tag are either bracketed or left out. The drawing's text has every
  left-out echo under its heading, in a row with its tags, its points and its lines' numbers.

Proved of the test against chance:
- Each order that's tried moves just the lines that are in some echo. It's counted just when the
  whole passage, written that way, has a mirror or a parallel that scores as much as the drawn one.
- The real order is tried first, and is always counted. As many orders are tried as the lines have,
  or N if that's fewer.
- The percentage is the count's, rounded up. The finding is "Chance rarely matches it" just when at
  most 1 in 20 are counted, which is just when the percentage is 5.0 or less.
- No bar of the chart runs from a score below the drawn pattern's to one that's as high.
- What's proved above of the wording and the left-out list holds with the test too.

Proved of the outline's text, before it's printed:
- If a file is accepted, each numbered row's number and whole wording appear in the outline, in the
  file's order.
- The lists at its end have the two line numbers of every left-out echo and every other center.

Those two proofs show only that the text is there, so `1 & 2` would count as found in `11 & 23`.
It's only tested that each line and echo has an entry of its own, and that nothing else is added.

Proved about saving:
- A sheet is saved over an ordinary file only after the program has found that it's empty, or that it
  begins with `<svg`, has a `</svg>`, and has only spaces, tabs and line ends after the first one.
  The proof doesn't cover a file that changes during or after that look, a device, or a file that
  the shell has pointed a standard stream at, as with `>`.

Only tested:
- That a well-formed file is accepted, that the title is read, that each tag goes to the line above
  it, and that the spellings of a tag are matched.
- That a repeated number, one that runs into a word and a commented-out line's tags are refused. So
  is a `tags:` row with a note, or with a comma between digits or inside brackets.
- Which of several equally good arrangements is drawn.
- That the sheet shows the headline, scores, brackets, labels, letters, center and arcs that the
  analysis found, that its other lists are right, and that no list has an extra entry. Most of these
  are compared with a slow model of NOTES.md, in src/model.tests.
- That the sheet counts and lists the other centers, and that "No pattern" marks no center.
- That mirrored brackets don't touch on the page, and that an arc's ends show their lines' numbers.
- Where the lists' text goes, the indents, that nothing runs off the sheet, and that it's flipped.
- The direction of each piece of text, which sets the order in which a viewer shows its words. That
  a line's number is read the same way beside its line, at its arcs' ends and in the lists.
- That no order comes twice when all are tried, which is tested for every size that can occur. That
  draws favor no order, and that the counts repeat, whatever the wording, the tags' names, the lines
  with no echo or the number of cores.
- The choice between "It could be chance" and "These tags cannot tell it from chance".
- That the count, percentage and finding are printed as they were worked out, and that the table and
  the rest of the chart are right. That the test against chance changes no bracket, center or list.
- That the outline has the sheet's letters, indents, bracket tags and turn, which are compared with
  the drawing and with the SVG itself.
- The outline's opening rows, and the headings, tags, counts and order of its lists.
- That `--outline` doesn't change the sheet, and prints nothing if the sheet can't be saved.
- Writing the drawing as SVG, and printing it. test/sheets.py checks the wording, the brackets and
  the left-out list in the SVG itself.
- That a sheet is saved whole or not at all, and that an empty file or a picture is replaced.

Checked as it runs: some indexes and sums, and that each bracket which the search picks is an echo.
A failed check stops the program before it writes anything. It isn't proved that none fails.

Text widths are estimates, since the viewer chooses the font, so a run of very wide letters can
overlap what's beside it. The sheets were looked at in Chromium.
