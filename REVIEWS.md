# Reviews

## 2027-01-09, of commit 69c5954
One small bug, in how a line's number is shown. No wrong score, bracket or count, and no panic.

### What was tried
- 2,500 random passages of up to 10 lines, with markup, tabs, mixed scripts and CRLF in them, against
  a separate search of every arrangement. The verdict, brackets, turn, left-out echoes and other
  centers all agreed, and the outline and the SVG had the same wording and letters. So did `--counts`
  for 150 of them, against every order. Amos's sample is the same on one core and on four.
- About 50 odd files: text that looks like a number, tag or comment, other encodings, a file cut
  short, a passage given twice, and the program's own output piped back in.
- `-o` with links, short files, folders, odd paths, streams, a full device, a write that fails midway,
  two runs at once, and notes written there during a run. Nothing was lost but as in gap 1 below.
- 1,000 lines that all share a tag (2 s), a line of 2 MB, 20,000 tags on a line and 1,000,000 orders.
- English, Hebrew and Arabic sheets in Chromium. There were no fonts for Indic scripts or cuneiform,
  so the gap about very wide letters wasn't tried.

### Bugs
1. **A right-to-left sheet shows one line's number in two ways, if it's a range with an en dash.**

       1–2 שלום
       tags: אב
       3 שלום
       tags: אב
       4–5 שלום
       tags: אב

   A number should look the same all over its sheet, since it's how a reader gets from a listed echo
   to its lines. In Chromium, the numbers beside the lines and at the arcs' ends appear, from left to
   right, as `2–1` and `5–4`, while all three lists have `1–2` and `4–5`. With a hyphen, they agree.

### Gaps, for the owner to decide
Each follows a rule in README.md or NOTES.md, and exits with 0, but could hurt a user.
1. **`-o` replaces any file that begins with `<svg`.** Print a sheet into article.md, write an article
   under it, and run with `-o article.md`: the article is gone, though rule 7 allows only a picture
   to be replaced. Notes added to a sheet by hand are lost in the same way.
2. **A comma inside a number splits the tag.** Four lines tagged `144,000`, `40`, `40` and `12,000`
   get "The mirrored pattern is stronger", with an outer bracket named `000`. The scholar meant one
   echo, which is "No pattern".
3. **A commented-out line gives its tags away if a word comes before its number.** With the rows
   `1 a`, `# omit: 2 b`, `tags: y`, `3 c` and `tags: y`, lines 1 and 3 are bracketed on `y`, despite
   rule 8. `# 2 b` is refused.
4. **A first word can still end up in the number.** `1O Lord` is line "1O", as README.md says, and
   `1I'm the door` is line "1I'm", with the wording "the door". Also, a verse that was wrapped before
   `40 days and nights` gains a line 40, which takes the verse's tags.
5. **The outline gives no sign of a tag that failed to match,** since only the sheet lists the tags on
   one line. Four lines tagged `Lord's day`, `b`, `b` and `Lord’s day`, with two kinds of apostrophe,
   get "No pattern". İman and iman fail to match as silently, while Maße and Masse are bracketed.
6. **Three panels are drawn as two uneven halves.** For `a b c a b c a b c`, lines 1–3 are paired with
   7–9, and "second half" starts at line 7. Pairing them with 4–6 scores the same, and no tie is
   announced. The couplets `a a b b c c` get "No pattern". The other echoes are listed in both.
7. **Lines with no tags cost as much time as any other.** A book of 5,000 lines with just four of
   them tagged takes 2 minutes 14 seconds, and one of 3,000 takes 18 seconds.
