# Notes

## Rules that must always hold
1. My passage's wording and line order never change.
2. Every bracket names a tag that both of its lines carry.
3. Mirrored brackets never cross.
4. Every echo that isn't a bracket is listed as left out.
5. A rarer tag never counts for less than a commoner one.
6. The comparison is fair: no mirrored or parallel arrangement scores more than the one reported.
7. Saving never replaces anything of mine but an empty file or an SVG picture, and never loses
   anything that I wrote after a picture's end, which is its first `</svg>`.
8. A line never gets the tags of a numbered line that I commented out, so long as that comment
   begins with a digit, as `# 2 and their ears` does.
9. When a center is marked, every center that scores as well is named, and no other.
10. An order is counted just when my passage, written in that order, would score as well. The real
    order is always counted.
11. The same echoes and options always give the same counts.
12. Asking for more changes nothing else. The test against chance never changes my lines, brackets,
    center or lists. The outline is printed only on request, and never changes the sheet or figures.
13. The outline has the same letters, indents and bracket tags as the sheet, and turns at the same
    place.
14. A tag is never cut at a comma between digits, or inside `( )` or `[ ]`.
15. A line's number looks the same all over its sheet.

## Other rules that a user would notice

### Reading a passage
- Two numbers are the same if they differ only in invisible marks or in how an accent was typed.
  Case counts, so 4a and 4A are two lines.
- A number's two letters in a row may be in any script, with accents, vowel points or invisible
  marks between them. A letter is whatever Unicode calls one, including ʾ and the Arabic tatweel.
- Space around a line's wording is dropped, and space inside it is kept.
- A control character other than a tab is refused, since SVG can't hold it. So is a soft line break
  (U+2028 or U+2029), since it may or may not be meant to end a row.
- An iota subscript is the combining mark U+0345, by itself or as part of a letter such as ᾳ or ᾼ.
  Unicode's free-standing forms aren't: U+1FBE is the letter ι, and U+037A matches only itself.
- On a `tags:` row, `)` closes the latest `(` that's still open, and `]` the latest `[`, whatever
  brackets of the other kind are between them. So `(a, b (c)` is two tags, and `[a (b] c, d)` is
  refused.
- A `tags:` row with several mistakes is refused first for a `#`, then for a comma between digits,
  and last for a comma inside brackets.

### Choosing the pattern
- Of equally good arrangements, the one that turns nearest the middle of the passage is drawn. Then
  the earlier turn is preferred, earlier lines, and a mirror's wider brackets. In breaking a tie, a
  parallel may turn in any gap between its halves, and not just where its second half is marked.
- If neither shape beats a single echo, that echo is drawn as the only bracket, even if several
  lighter brackets add up to as much.
- A mirror that's drawn by request has its other centers listed too, even if it's just one bracket.

### The sheet and the outline
- A mirror's center is all the lines inside its innermost bracket, or the gap there if it has none.
- Brackets are thinner, and arcs fainter, when they're worth fewer points.
- The sheet and the outline list in the same order. Left-out echoes go from the heaviest down, with
  a row for those that have the same tags. Other centers go by first line and then second.
- The sheet reads the way that most of the wording's letters do. A line, title or list of tags keeps
  its own direction if its first letter and most of its letters read the other way, and a tag that
  reads against its list is kept whole by invisible isolating marks. The sheet's own words are
  always in English.
- A line's number is read from the left, as `1–2` is, with two exceptions. It's read from the right
  if its first character with a direction of its own is, as in `4ב`. And if all the numbers are
  ASCII, one with no letter follows the sheet, so `4.` is shown as `.4` on a right-to-left one,
  unless it shares a row of some list with a number that has a letter. If any number isn't ASCII,
  each is kept whole by invisible isolating marks.
- Direction marks that I typed in a title, number, wording or tag stay in the outline.

### The test against chance
- `--orders` is written without commas, as in `--orders 1000000`.
- Sampled orders are drawn independently, so one can come up twice, and so can the real one. The
  draws depend only on how many lines are reordered, and a larger sample begins with a smaller one.
- The chart has no row for a score that no order got. Grouped scores fall in equal ranges, counted
  from the drawn pattern's points, and a bar is labeled with the lowest and highest score in it.

### Saving and printing
- `-o` refuses a file that it can't read. After a picture's `</svg>`, only ASCII's space, tab, CR
  and LF count as blank, so a no-break space is refused.
- `-o /dev/stdout` and `-o /dev/stderr` print, whatever the shell has pointed that stream at, and
  the sheet comes before any figures or outline. So do /dev/fd/1 and /dev/fd/2. Under any other
  name, a stream that leads to a file counts as that file.
- `--outline` with `--counts` is refused before the passage is read or anything is saved.
