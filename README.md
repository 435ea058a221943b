# Mirrored Passage Structure

`chiasm` is for readers of old texts who suspect that a passage's second half repeats its first in
reverse order. You number the lines, and tag the words or themes that they share. It compares the
best mirrored arrangement (A B C B′ A′) with the best parallel one (A B C A′ B′ C′), and draws the
stronger as an SVG study sheet. The echoes that don't fit stay on the sheet, so that it doesn't
overstate its case.

## An example
This passage is in examples/mark-2.txt:

    # King James Version.
    title: Mark 2:27

    27a The sabbath was made
        tags: sabbath
    27b for man,
        tags: man
    27c and not man
        tags: man, denial
    27d for the sabbath.
        tags: sabbath

From the project's folder, build the program and draw the passage's sheet:

    stet build
    tmp/main examples/mark-2.txt -o tmp/mark.svg

Open tmp/mark.svg in a browser. Its headline is "The mirrored pattern is stronger, and is drawn."
The lines step in toward a marked center, with a bracket named "sabbath" around one named "man".
Under them are lists of the echoes and their points. Any echo that didn't fit would be listed there
as left out, and drawn as a dashed arc.

To see the same structure in your terminal, run `tmp/main examples/mark-2.txt --outline`:

    Mark 2:27
    The mirrored pattern is stronger, and is drawn.

    A 27a The sabbath was made [sabbath]
      B 27b for man, [man]
        (center)
      B′ 27c and not man [man]
    A′ 27d for the sabbath. [sabbath]

The other files in examples/ show a longer mirror (Amos 5), a parallel (Psalm 19), and a Hebrew
passage whose sheet is flipped (Genesis 9).

## Running it
The program reads the file that you name, or else standard input, and prints the sheet.

| Option                          | What it does                                                   |
|---------------------------------|----------------------------------------------------------------|
| `-o FILE`                       | It saves the sheet in that file.                               |
| `--pattern mirrored`/`parallel` | It draws that pattern even if it's the weaker, and says so.    |
| `--direction ltr`/`rtl`         | It lays the sheet out that way, however the wording reads.     |
| `--outline`                     | It prints a plain-text outline in place of the sheet.          |
| `--chance`                      | It tests the pattern against other orders of the lines.        |
| `--orders N`                    | It runs that test with at most N orders.                       |
| `--counts`                      | It runs that test, and prints the figures in place of a sheet. |

The exit code is 1 for a mistake in the passage, and 2 for a wrong option or a problem with a file.

## Writing a passage
A passage is a UTF-8 text file. Each of its rows is a numbered line, a `tags:` row for the line
above, the `title:`, a comment that begins with `#`, or blank. The title and the tags are optional.

**Lines.** A line's number starts with a digit, and can't be used twice. The rest of its row is the
wording, in which no character is special. Lines stay in the file's order, whatever their numbers
are. A number with two letters in a row is refused, so that `1In the beginning` doesn't lose its
first word. The exception is a Latin letter and then a Greek one, as in `4aα`.

**Tags.** Commas separate tags, and so do the commas of Arabic, Chinese and Japanese. A line may
have several `tags:` rows. A tag is shown as it was first spelled. The sheet lists the tags that are
on only one line, which shows up misspellings.

Tags match regardless of case, extra spaces, invisible marks and how an accent was typed. Accents,
vowel points and iota subscripts themselves count, so ἁμαρτίᾳ and ἁμαρτίαι are two tags. The
apostrophes `'` and `’` match, so `Lord's day` and `Lord’s day` are one tag. `‘`, `ʾ` and `ʿ` stay
distinct from these and from each other, since transliterations depend on them.

A tag can't hold a comma. So a `tags:` row is refused if a comma has a digit directly on both sides,
as in `144,000`. With a space after it, `12, 40` is two tags. The row is also refused if a comma
stands between a `(` or `[` and the bracket that closes it on that row, as in `go (qal, impv)`. A
bracket with no partner is an ordinary character, and so is any other kind, such as `{` or `（`.

**Comments.** A comment needs a row of its own. So a `tags:` row is refused if it has a `#`, unless
a digit comes straight after it, as in `Strong's #430`. This rule and those on commas look past
invisible marks, count the digits of any script, and cover the Arabic and CJK commas too. Wording,
titles and comments may hold any `#` or comma.

To leave a line out, put `#` before it and before its `tags:` rows. Any comment that begins with a
digit counts as such a line, so a `tags:` row between it and the next numbered line is refused.

## Scoring
An echo is two lines that share a tag. Each shared tag earns it 120 points, divided by the number of
other lines with that tag and rounded up: 120 for a tag on two lines, 60 on three, 40 on four. A
pattern scores the sum of its brackets, and a line is in at most one bracket.

If neither pattern scores more than a single echo, the sheet says "No pattern", and marks no center
or second half. If the best mirrors don't all have the same innermost bracket, a sheet that marks a
center says how many score equally, and lists the others.

## The outline as plain text
`--outline` prints the sheet's letters, indents and bracket tags, with one row for each line,
however long. A parallel has `(second half)` in place of a center, and "No pattern" has neither. It
leaves out the points, the weaker pattern, the tags on only one line and the chart. `--pattern`
chooses as usual, and `--chance` or `--orders` adds the count of orders under the headline.

If any echoes are left out, or other centers score as well, the outline ends with them, so that it
doesn't overstate its case:

    Left out: 3 echoes
    [b] 5 & 6
    [x] 1 & 2, 2 & 7

    This center is one of 2 that score equally.
    Other centers, by innermost bracket: 5 & 6

Nothing is flipped, and no direction marks are added, so right-to-left text is left to your editor.
`--direction` affects only the sheet. `--outline` can't be used with `--counts`.

## Testing against chance
`--chance` reorders the lines that are in some echo, and counts the orders that score as well as the
drawn pattern. An order scores the higher of its best mirror and its best parallel, since either
would have been drawn. A "No pattern" sheet isn't tested. This tries every order of Amos's lines:

    tmp/main examples/amos.txt --counts --orders 40320 -o tmp/amos.svg

`--orders N` takes a number from 20 to 1000000, and the default is 10000. If the lines have N orders
or fewer, each is tried once. That's up to 7 lines by default, and up to 9 at most. Otherwise the
sheet says "Sampled orders", which are the real order and N − 1 drawn ones. Every run draws the same
ones, so publish N with your counts.

The headline ends with one of these:
- **Chance rarely matches it.** At most 1 in 20 of the orders score as well. That doesn't show what
  the author meant: tags chosen with a pattern in mind can beat chance by themselves, and if you
  test 20 passages, one may well pass by luck.
- **These tags cannot tell it from chance.** Every order was tried, and more than 1 in 20 reach the
  very highest score, so no order of these lines could have passed. It's no evidence against the
  pattern. Even a perfect A B C C′ B′ A′ gets this.
- **It could be chance.** More than 1 in 20 score as well, as 94% do for the Psalm 19 example.

The percentage is rounded up. A sample's is an estimate, and near 5% the default one is usually
within half a percentage point, so try more orders in a close case. The chart under "Against chance"
has the highest scores at the top, and the orders that score as well are in red, above the line.

`--counts` prints the headline, the count and a table in place of the sheet. For each score, the
table gives how many orders have it as their best mirror, as their best parallel and as the higher
of the two.

The time grows with the number of orders, and with the cube of the number of lines that are in some
echo. These times are on four cores, and one core takes four times as long.

| Lines | 10,000 orders        | 1,000,000 orders |
|------:|----------------------|------------------|
|    30 | 0.05 seconds         | 4 seconds        |
|   100 | 1 second             | 100 seconds      |
|   300 | 30 seconds           |                  |
| 1,000 | about 25 minutes     |                  |

## Saving
`-o` replaces a file only if it's empty or is just a picture, as an earlier sheet is. That means it
begins with `<svg`, and has nothing but spaces, tabs and line ends after its first `</svg>`. Any
other file is refused, and left as it was. What you add inside a picture, anywhere before that
`</svg>`, is replaced with it.

With `--outline` or `--counts`, `-o` still saves the sheet. It's saved first, and nothing is printed
if that fails.

## Limits
- A number can swallow a word of one letter, so `1O Lord` is line "1O" and `1I'm` is line "1I'm".
- Any row that starts with a digit is a line. A verse that's wrapped before `40 days` gains a line
  40, which takes the verse's tags.
- A line that's commented out with a word before its number, as in `# omit: 2 …`, isn't noticed. Its
  tags go to the line above, unless you comment them out too.
- Case follows Unicode's general rules, and not a language's own. So German Maße and Masse are one
  tag, while Turkish İman and iman are two.
- Arabic-script tags that look alike don't match if their characters differ. That can happen between
  a Persian keyboard, an Arabic one and text that's pasted from a PDF.
- Other scripts' commas, such as the Ethiopic `፣`, don't separate tags.
- The outline gives no sign of a tag that failed to match. Look at the sheet's list of the tags that
  are on only one line.
- A passage has one pattern, and a parallel has just two halves. Couplets (A A′ B B′) get "No
  pattern", three panels are drawn as two uneven halves, and a second mirror isn't drawn. The
  other echoes are listed as left out.
- Of equally good arrangements, only mirrors with another center are announced. Of two parallels
  that tie, the one that's drawn may start its second half farther from the middle.
- The time grows with the cube of the number of lines, even if they have no tags. 1,000 lines take
  about a second, and 3,000 about 25 seconds. A book with every word tagged can make a sheet of
  hundreds of megabytes.
- A mistake in `-o` is only found after the test against chance, whose result is then lost. So try
  the command without the test before a long run.
- Text widths are estimates, since the viewer chooses the font, so a run of very wide letters can
  overlap what's beside it. The sheets were looked at in Chromium.

## What's proved, and what's only tested
The program reads your file and makes an *analysis*, which is the echoes, brackets, scores and
verdict. It lays that out as a *drawing*, which it then writes as SVG. The rules about brackets and
scores are proved of the analysis. It's only tested that the drawing follows them, that the SVG
matches the drawing, and that your options, such as `--pattern` and `--orders`, are passed on.

The proofs are about runs that finish. They trust Stet's library for Unicode's tables, and for
removing the space around a line's wording. Some indexes and sums are checked as the program runs,
and so is the rule that each bracket which the search picks is an echo. A failed check stops the
program before it writes anything. It isn't proved that none fails.

### Reading the passage
These are proved:
- If a file is accepted, the drawing has each numbered row's number and wording, once and unchanged
  but for the space around it, from top to bottom in the file's order. A number may be between
  invisible marks that set its direction.
- No row of an accepted file hides another behind an unusual kind of line break.

These are only tested:
- A well-formed file is accepted, its title is read, and each tag goes to the line above it.
- The spellings of a tag are matched, and no tag holds a comma.
- The mistakes under "Writing a passage" are refused.

### The analysis
These are proved, given the tags that were read for each line:
- Every bracket has at least one tag, and its tags are just those that both of its lines carry.
- Mirrored brackets never cross, or share a line.
- An echo's points follow the formula under Scoring, with the true number of lines for each tag.
- A rarer tag never gets fewer points than a commoner one, and always gets more if it's on 12 lines
  or fewer. So an echo on one tag never outscores an echo that has a rarer tag.
- No mirrored or parallel arrangement scores more than the one reported for that shape, and a
  reported score is the sum of its brackets. Unless you ask for a pattern, the one with more points
  is chosen, or the mirror on a tie.
- The verdict is "No pattern" just when there's no echo or nothing beats a single one. Otherwise it
  names the shape with more points, or a tie, and never on the strength of one bracket. The
  headline's opening words are that verdict.
- The other centers are all those that score as well as the chosen mirror's, and no more. Each is
  named once, by its innermost bracket, in the file's order. A parallel or "No pattern" has none.
- Any two lines that share a tag are either bracketed or left out.

It's only tested which of several equally good arrangements is drawn.

### The sheet
Besides the wording, it's proved that the drawing's text has every left-out echo under its heading,
in a row with its tags, its points and its lines' numbers.

These are only tested:
- The sheet shows the headline, scores, brackets, labels, letters, center, arcs and other centers
  that the analysis found. Its other lists are right, and no list has an extra entry. Most of this
  is compared with a slow model of the rules, in src/model.tests.
- The lines are indented, mirrored brackets don't touch, an arc's ends show their lines' numbers, a
  list's columns line up, and nothing runs off the sheet.
- The sheet is flipped for right-to-left text, and each piece of text has the right direction. A
  line's number is read the same way beside its line, at its arcs' ends and in the lists.
- The SVG matches the drawing, and is printed. test/sheets.py checks the wording, the brackets and
  the left-out list in the SVG itself.

### The outline
These are proved of its text, before it's printed:
- If a file is accepted, each numbered row's number and whole wording appear in the outline, in the
  file's order.
- The lists at its end have the two line numbers of every left-out echo and every other center.

Those two proofs show only that the text is there, so `1 & 2` would count as found in `11 & 23`.

These are only tested:
- Each line and echo has an entry of its own, and nothing else is added.
- The outline has the sheet's letters, indents, bracket tags and turn. They're compared with the
  drawing, and with the SVG itself.
- Its opening rows are right, and so are the headings, tags, counts and order of its lists.
- Asking for the outline doesn't change the sheet.

### The test against chance
These are proved:
- Each order that's tried moves just the lines that are in some echo. It's counted just when the
  whole passage, written that way, has a mirror or a parallel that scores as much as the drawn one.
- The real order is tried first, and is always counted. As many orders are tried as the lines have,
  or N if that's fewer.
- The percentage is the count's, rounded up. The finding is "Chance rarely matches it" just when at
  most 1 in 20 are counted, which is just when the percentage is 5.0 or less.
- When scores are grouped for the chart, no group runs from a score below the drawn pattern's to one
  that's as high.
- What's proved above of the wording and the left-out list holds with the test too.

These are only tested:
- No order comes twice when all are tried, for every size that can occur, and draws favor no order.
- The counts repeat, whatever the wording, the tags' names, the lines with no echo or the number of
  cores.
- The right choice is made between "It could be chance" and "These tags cannot tell it from chance".
- The count, percentage and finding are printed as they were worked out, and the table and the chart
  are right.
- The test changes no bracket, center or list.

### Saving the sheet
It's proved that a sheet is saved over an ordinary file only after the program has found that it's
empty, or that it begins with `<svg`, has a `</svg>`, and has only spaces, tabs and line ends after
the first one. The proof doesn't cover a file that changes during or after that look, a device, or a
file that the shell has pointed a standard stream at, as with `>`.

It's only tested that a sheet is saved whole or not at all, that an empty file or a picture is
replaced, and that no outline or figures are printed if the sheet can't be saved.

## Changing the program
NOTES.md has the rules that must always hold, and the finer ones that this page leaves out. A change
has to pass `stet prove --thorough` and `stet test --thorough --scripts`.

Each module in src/ begins by saying what it's for. To follow a run, go from main.stet to
passage.stet (reading), study.stet (the analysis), sheet.stet (the layout) and drawing.stet (the
SVG). The tests make their passages with samples.tests, and read sheets back with views.tests.
