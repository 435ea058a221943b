# Notes

## Open questions about the spec
- Should the wide brackets of Chinese and Japanese count for rule 15? Only `(` and `[` were named, so
  `行（qal，impv）` is still read as two tags.
- Should `4.` always be read from the left on a right-to-left sheet? Numbers were to stay as the lists
  showed them, so one sheet can have both `.4` and `1.`, by the rule on ASCII numbers below.

## Rules that must always hold
1. My passage's wording and line order never change.
2. Every bracket names a tag that both of its lines carry.
3. Mirrored brackets never cross.
4. Every echo that isn't a bracket is listed as left out.
5. A rarer tag never counts for less than a commoner one.
6. The comparison is fair: no mirrored or parallel arrangement scores more than the one reported.
7. Saving never replaces anything of mine but an empty file or an SVG picture, and never loses
   anything that I wrote after a picture's end, which is its first `</svg>`.
8. A line never gets the tags of a numbered line that I commented out.
9. When a center is marked, every center that scores as well is named, and no other.
10. An order is counted just when my passage, written in that order, would score as well. The real
    order is always counted.
11. The same echoes and options always give the same counts.
12. The test against chance never changes my lines, brackets, center or lists.
13. The outline has the same letters, indents and bracket tags as the sheet, and turns at the same
    place.
14. The outline never changes the sheet or the figures, and is printed only with `--outline`.
15. A tag is never cut at a comma between digits or inside brackets.
16. A line's number looks the same all over its sheet.

## Other rules that a user would notice
- Lines stay in the file's order, whatever their numbers are.
- Two numbers are the same if they differ only in invisible marks or in how an accent was typed.
  Case counts, so 4a and 4A are two lines.
- A number's two letters in a row may be in any script, with accents, vowel points or invisible
  marks between them. A letter is whatever Unicode calls one, including ʾ and the Arabic tatweel.
- Space around a line's wording is dropped, and space inside it is kept. A control character other
  than a tab is refused, since SVG can't hold it.
- A soft line break (U+2028 or U+2029) is refused, since it may or may not be meant to end a row.
- A tag is shown as it was first spelled.
- An iota subscript is the combining mark U+0345, by itself or as part of a letter such as ᾳ or ᾼ.
  Unicode's free-standing forms aren't: U+1FBE is the letter ι, and U+037A matches only itself.
- Arabic and CJK commas separate tags too, and a line may have several `tags:` rows.
- On a `tags:` row, `)` closes the latest `(` that's still open, and `]` the latest `[`, whatever
  brackets of the other kind are between them. So `(a, b (c)` is two tags, and `[a (b] c, d)` is
  refused. A row with several mistakes is refused first for a `#`, and then for a comma in a number.
- Tags on only one line are listed, which shows up misspellings.
- A parallel is two halves in the same order. Couplets (A A′ B B′) and three or more panels aren't
  searched for.
- A passage has one mirror. The echoes of a second one are listed as left out.
- Of equally good arrangements, the one that turns nearest the middle of the passage is drawn. Then
  the earlier turn is preferred, earlier lines, and a mirror's wider brackets. In breaking a tie, a
  parallel may turn in any gap between its halves, and not just where its second half is marked.
  Such ties are only announced if a center is marked and they'd give it another innermost bracket.
- Other centers are listed in the file's order, by first line and then second. A mirror that's drawn
  by request has them too, even if it's just one bracket.
- If neither shape beats a single echo, that bracket is drawn and the sheet says "No pattern", even
  if several lighter brackets add up to as much.
- A mirror's center is all the lines inside its innermost bracket, or the gap there if it has none.
  A parallel has no center, and the start of its second half is marked instead. A "No pattern"
  sheet marks neither.
- The sheet reads the way that most of the wording's letters do. A line, title or list of tags
  keeps its own direction if its first letter and most of its letters read the other way. The
  sheet's own words are always in English.
- If any line's number isn't ASCII, each number is kept whole by invisible isolating marks. It's read
  from the left, as `1–2` is, unless its first letter or other character with a direction of its own
  reads from the right, as in `4ב`.
- If all the numbers are ASCII, they follow the sheet, so `4.` is shown as `.4` on a right-to-left
  one. But a number is read from the left if it has a letter, or if it shares a row of some list
  with a number that has one.
- In a list of tags, one that reads the other way is kept whole, by invisible isolating marks.
- Brackets are thinner, and arcs fainter, when they're worth fewer points.
- `-o` refuses a file that it can't read, and a picture that has anything before its `<svg`. After
  its `</svg>`, only ASCII's space, tab, CR and LF count as blank, so a no-break space is refused.
- `-o /dev/stdout` and `-o /dev/stderr` print, whatever the shell has pointed that stream at. So do
  /dev/fd/1 and /dev/fd/2. Under any other name, a stream that leads to a file counts as that file.
- Sampled orders are drawn independently, so one can come up twice, and so can the real one. The
  draws depend only on how many lines are reordered, and a larger sample begins with a smaller one.
- `--orders` is written without commas, as in `--orders 1000000`.
- The chart has a row for each bar, with the highest score first, and no row for a score that no
  order got. Grouped scores fall in equal ranges, counted from the drawn pattern's points, and a bar
  is labeled with the lowest and highest score that's in it.
- With `-o /dev/stdout`, the sheet is printed first, and then the figures or the outline.
- The outline has the left-out echoes and other centers, in the sheet's order. It doesn't list the
  weaker pattern, or the tags on only one line.
- Direction marks that I typed in a title, number, wording or tag stay in the outline.
- `--outline` with `--counts` is refused before the passage is read or anything is saved.
