// Writes the outline as plain text, for `--outline`. Nothing here depends on the direction of the
// wording, which is left to the scholar's editor.
import ./chance { Trial }
import ./echoes { Echo, Pair }
import ./groups
import ./outline { Place }
import ./passage { Line, Written, written }
import ./phrases
import ./study { Study }
import ./tags

const indent = "  "

pub fn text(study: Study, trial: Trial? = none) -> Text {
  claim quotes(result.bytes, written(study.passage.lines))

  // It ends with the left-out echoes and the other centers, and neither list misses one.
  claim result.bytes.ends_with(left_out(study).bytes + other_centers(study).bytes)

  head = "{opening(study, trial)}\n"
  body = passage_text(study)
  tail = "{left_out(study)}{other_centers(study)}"
  proof still_quotes(head.bytes, body.bytes, tail.bytes, written(study.passage.lines))
  "{head}{body}{tail}"
}

fn opening(study: Study, trial: Trial?) -> Text {
  var text = ""
  if study.passage.title is some(title) { text.add("{title}\n") }
  text.add("{phrases.headline(study, trial)}\n")
  if trial is some(asked) { text.add("{asked.sentence()}\n") }
  text
}

fn passage_text(study: Study) -> Text {
  claim quotes(result.bytes, written(study.passage.lines))

  places = outline.places(study.chosen, study.passage.lines.size)
  turn = outline.turn(study)
  var text = ""
  for at, line in study.passage.lines {
    invariant quotes(text.bytes, written(study.passage.lines[..at]))

    spec done = text.bytes
    if turn is some(:lines(first, _) | :above(first)) and at == first { text.add(turn_row(study)) }
    text.add(line_row(line, places[at], study.chosen.brackets))
    proof quotes_one_more(done, text.bytes, written(study.passage.lines[..at + 1]))
  }

  text
}

fn turn_row(study: Study) -> Text {
  depth = match study.chosen.shape {
    :mirrored => study.chosen.brackets.size
    :parallel => 0
  }

  "{indent.repeat(depth)}({phrases.turn_name(study.chosen.shape)})\n"
}

fn line_row(line: Line, place: Place, brackets: [Echo]) -> Text {
  claim result.bytes.contains(line.number.bytes + " " + line.wording.bytes)

  margin = indent.repeat(place.depth)
  end = place.end else return "{margin}{line.number} {line.wording}\n"
  "{margin}{end.letter()} {line.number} {line.wording} {tag_list(brackets[end.index].tags)}\n"
}

// An outline is read without its sheet, so it would overstate its case without these two lists.
fn left_out(study: Study) -> Text {
  claim every echo in study.left_out { names(result.bytes, study.passage.lines, echo.pair) }

  if study.left_out.is_empty() { return "" }
  var text = "\nLeft out: {study.left_out.size.with_noun("echo", "echoes")}\n"
  listed = groups.left_out(study)
  for at, group in listed {
    invariant every done in listed[..at] {
      every pair in done.pairs { names(text.bytes, study.passage.lines, pair) }
    }

    text.add("{tag_list(group.tags)} {pair_list(group.pairs, study.passage.lines)}\n")
  }

  text
}

fn other_centers(study: Study) -> Text {
  claim every echo in study.other_centers() { names(result.bytes, study.passage.lines, echo.pair) }

  others = study.other_centers().map(echo => echo.pair)
  if others.is_empty() { return "" }
  "\n{phrases.equal_centers(others.size)}\n"
    + "{phrases.other_centers_heading}: {pair_list(others, study.passage.lines)}\n"
}

fn pair_list(pairs: [Pair], lines: [Line]) -> Text {
  claim every pair in pairs { names(result.bytes, lines, pair) }

  pairs.map(pair => "{lines[pair.first].number} & {lines[pair.second].number}").join(", ")
}

fn tag_list(shared: [Text]) -> Text { "[{tags.join(shared)}]" }

// The rest of this file says what an outline shows, for the claims.

// The text has each line's number, a space and all of its wording, one line after another.
pub spec fn quotes(text: [u8], lines: [Written]) -> Bool {
  decreases lines.size

  last = lines.last() else return true
  any at in 0..=text.size {
    quotes(text[..at], lines[..lines.size - 1])
      and text[at..].contains(last.number + " " + last.wording)
  }
}

// The text has the numbers of the two lines, as in "4a & 6a".
spec fn names(text: [u8], lines: [Line], pair: Pair) -> Bool {
  first = lines.get(pair.first) else return false
  second = lines.get(pair.second) else return false
  text.contains(first.number.bytes + " & " + second.number.bytes)
}

proof fn quotes_one_more(done: [u8], text: [u8], lines: [Written]) {
  require lines.size > 0 and quotes(done, lines[..lines.size - 1]) and done.is_prefix_of(text)
  require text[done.size..].contains(
    lines[lines.size - 1].number + " " + lines[lines.size - 1].wording
  )
  claim quotes(text, lines)
}

proof fn still_quotes(before: [u8], text: [u8], after: [u8], lines: [Written]) {
  require quotes(text, lines)
  claim quotes(before + text + after, lines)
  decreases lines.size

  last = lines.last() else return
  spec earlier = lines[..lines.size - 1]
  spec row = last.number + " " + last.wording
  prove every at in 0..=text.size {
    if quotes(text[..at], earlier) and text[at..].contains(row) {
      quotes(before + text + after, lines)
    }
  } by {
    still_quotes(before, text[..at], [], earlier)
    quotes_one_more(before + text[..at], before + text + after, lines)
  }
}
