# Reviews

## 2027-01-09, of commit 69c5954
One small bug, in how a line's number is shown. No wrong score, bracket or count, and no panic.

### What was tried
- 2,500 random passages of up to 10 lines, with markup, tabs, mixed scripts and CRLF in them, against
  a separate search of every arrangement. The verdict, brackets, turn, left-out echoes and other
  centers all agreed, and the outline and the SVG had the same wording and letters. So did `--counts`
  for 150 of them, against every order. Amos's sample is the same on one core and on four.
- About 50 odd files: text that looks like a number, tag or comment, other encodings, a file cut
  short, a passage given twice, and the program's own output piped back in.
- `-o` with links, short files, folders, odd paths, streams, a full device, a write that fails midway,
  two runs at once, and notes written there during a run. Nothing was lost but as in gap 1 below.
- 1,000 lines that all share a tag (2 s), a line of 2 MB, 20,000 tags on a line and 1,000,000 orders.
- English, Hebrew and Arabic sheets in Chromium. There were no fonts for Indic scripts or cuneiform,
  so the gap about very wide letters wasn't tried.

### Bugs
1. **A right-to-left sheet shows one line's number in two ways, if it's a range with an en dash.**

       1–2 שלום
       tags: אב
       3 שלום
       tags: אב
       4–5 שלום
       tags: אב

   A number should look the same all over its sheet, since it's how a reader gets from a listed echo
   to its lines. In Chromium, the numbers beside the lines and at the arcs' ends appear, from left to
   right, as `2–1` and `5–4`, while all three lists have `1–2` and `4–5`. With a hyphen, they agree.

### Gaps, for the owner to decide
Each follows a rule in README.md or NOTES.md, and exits with 0, but could hurt a user.
1. **`-o` replaces any file that begins with `<svg`.** Print a sheet into article.md, write an article
   under it, and run with `-o article.md`: the article is gone, though rule 7 allows only a picture
   to be replaced. Notes added to a sheet by hand are lost in the same way.
2. **A comma inside a number splits the tag.** Four lines tagged `144,000`, `40`, `40` and `12,000`
   get "The mirrored pattern is stronger", with an outer bracket named `000`. The scholar meant one
   echo, which is "No pattern".
3. **A commented-out line gives its tags away if a word comes before its number.** With the rows
   `1 a`, `# omit: 2 b`, `tags: y`, `3 c` and `tags: y`, lines 1 and 3 are bracketed on `y`, despite
   rule 8. `# 2 b` is refused.
4. **A first word can still end up in the number.** `1O Lord` is line "1O", as README.md says, and
   `1I'm the door` is line "1I'm", with the wording "the door". Also, a verse that was wrapped before
   `40 days and nights` gains a line 40, which takes the verse's tags.
5. **The outline gives no sign of a tag that failed to match,** since only the sheet lists the tags on
   one line. Four lines tagged `Lord's day`, `b`, `b` and `Lord’s day`, with two kinds of apostrophe,
   get "No pattern". İman and iman fail to match as silently, while Maße and Masse are bracketed.
6. **Three panels are drawn as two uneven halves.** For `a b c a b c a b c`, lines 1–3 are paired with
   7–9, and "second half" starts at line 7. Pairing them with 4–6 scores the same, and no tie is
   announced. The couplets `a a b b c c` get "No pattern". The other echoes are listed in both.
7. **Lines with no tags cost as much time as any other.** A book of 5,000 lines with just four of
   them tagged takes 2 minutes 14 seconds, and one of 3,000 takes 18 seconds.

## 2027-01-09, of commit 4650503
A second look, where the review above didn't go. One small bug, in which of two tied parallels is
drawn. No wrong score or count, and no panic. The code hasn't changed, so the findings above stand.

### What was tried
- Ties, going by the turn that a reader sees marked: 736 random passages with a stronger parallel,
  against a separate search. One of them has bug 1.
- Whether samples are fair. The default sample gave the same side of 5% as trying every order, for
  113 passages of 8 or 9 echoing lines. 1,000,000 draws of 10 and of 12 lines fit the exact odds.
- 292 charts of up to 40 lines against `--counts`, with and without `--pattern`. Every bar agreed.
  The counts stayed the same when tags were renamed and reordered, and a line with no echo was added.
- Long wording, titles and tags in Greek, Russian, Armenian, Georgian, pointed Hebrew, Arabic,
  transliteration and capitals, measured in Chromium. No text overlapped or ran off the sheet. There
  are still no fonts here for Indic scripts or cuneiform.
- Books with every word tagged. 1,533 lines of 20 words take 6 seconds and 1.1 GB, and make a sheet
  of 312 MB. Chromium opened one of 678 lines (57 MB) in 10 seconds.
- Mistyped and repeated options, closed streams, a named pipe, a hard link, a private file, a name of
  255 bytes, and `-o` naming the input or another descriptor. Nothing of the user's was lost.
- About 20 more odd files, with notes after tags, other scripts' commas, digits and spaces, and
  pasted direction marks.

### Bugs
1. **Of two tied parallels, the one whose second half starts farther from the middle can be drawn.**
   Give twelve lines one tag each, `a b c d e f d e f a b c`, and run `--outline`:

       i=0; for t in a b c d e f d e f a b c; do
         i=$((i+1)); printf '%s line\ntags: %s\n' $i $t
       done | tmp/main --outline

   Lines 4–6 with 7–9 score 360, and so do lines 1–3 with 10–12. NOTES.md says that "the one that
   turns nearest the middle of the passage is drawn". That's the first, whose second half starts at
   line 7, at the very middle. The program draws the other, and both the outline and the sheet put
   "second half" above line 10. `c a c b b d b c d` likewise gets line 8, where line 7 scores as well.

   Gap 6 above is a case of this too, since the rule then prefers "the earlier turn", at line 4. The
   tests' model lets an arrangement turn in any gap between its halves, so the owner may choose to
   reword the rule. But in rule 13 and in the outline's ticket, the turn is the place that's marked.

### Gaps, for the owner to decide
None breaks a written rule, but each could hurt a user.
1. **A `#` note after a tag becomes part of the tags.** Four lines tagged `a # check`, `sea`, `sea`
   and `a` get "No pattern". With `light # check, later`, `sea`, `sea` and `earth # unsure, later`,
   "The mirrored pattern is stronger", on an outer bracket named `later`. Both exit with 0.
   README.md shows a `#` comment, and doesn't say that it needs a row of its own.
2. **A mistake in `-o` is only found after the whole test against chance, whose result is then
   dropped.** 100 lines with `--counts --orders 600000 -o nosuch/x.svg` ran for 93 seconds, and then
   printed only "no such file or folder". README.md gives 25 minutes for a test of 1,000 lines.
3. **A comma inside brackets splits the tag,** as one inside a number does. `go (qal, impv)` and
   `hear (piel, impv)` echo on `impv)`, and around a pair of `x` lines they make a stronger mirror.
4. **The Ethiopic comma doesn't separate tags,** though Arabic and CJK ones do. Four lines tagged
   `ሰማይ፣ ምድር`, `x`, `x` and `ምድር፣ ሰማይ` get "No pattern", in place of a mirror.
5. **Arabic-script tags that look the same may not match.** `کتاب` from a Persian keyboard, `كتاب`
   from an Arabic one and `ﻛﺘﺎﺏ` in the presentation forms that a PDF can give are three tags, so
   "no two lines share a tag". The sheet's list of lone tags can't show the reader what differs.
