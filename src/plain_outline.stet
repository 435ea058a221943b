// Writes the outline as plain text, for `--outline`. Nothing here depends on the direction of the
// wording, which is left to the scholar's editor.
import ./chance { Trial }
import ./echoes { Echo }
import ./outline { Place }
import ./passage { Line }
import ./sheet
import ./study { Study }

const indent = "  "

pub fn text(study: Study, trial: Trial? = none) -> Text {
  "{opening(study, trial)}\n{passage_text(study)}{left_out(study)}{other_centers(study)}"
}

fn opening(study: Study, trial: Trial?) -> Text {
  var text = ""
  if study.passage.title is some(title) { text.add("{title}\n") }
  text.add("{sheet.headline(study, trial)}\n")
  if trial is some(asked) { text.add("{asked.sentence()}\n") }
  text
}

fn passage_text(study: Study) -> Text {
  places = outline.places(study.chosen, study.passage.lines.size)
  turn = outline.turn(study)
  var text = ""
  for at, line in study.passage.lines {
    if turn is some(:lines(first, _) | :above(first)) and at == first { text.add(turn_row(study)) }
    text.add(line_row(line, places[at], study.chosen.brackets))
  }

  text
}

fn turn_row(study: Study) -> Text {
  match study.chosen.shape {
    :mirrored => "{indent.repeat(study.chosen.brackets.size)}(center)\n"
    :parallel => "(second half)\n"
  }
}

fn line_row(line: Line, place: Place, brackets: [Echo]) -> Text {
  margin = indent.repeat(place.depth)
  end = place.end else return "{margin}{line.number} {line.wording}\n"
  "{margin}{end.letter()} {line.number} {line.wording} {tag_list(brackets[end.index].tags)}\n"
}

// An outline is read without its sheet, so it would overstate its case without these two lists.
fn left_out(study: Study) -> Text {
  if study.left_out.is_empty() { return "" }
  var text = "\nLeft out: {study.left_out.size.with_noun("echo", "echoes")}\n"
  for tags, group in study.left_out.sorted_by(echo => -echo.points).group_by(echo => echo.tags) {
    text.add("{tag_list(tags)} {pair_list(group, study.passage.lines)}\n")
  }

  text
}

fn other_centers(study: Study) -> Text {
  others = study.other_centers()
  if others.is_empty() { return "" }
  "\nThis center is one of {others.size + 1} that score equally.\n"
    + "Other centers, by innermost bracket: {pair_list(others, study.passage.lines)}\n"
}

fn pair_list(listed: [Echo], lines: [Line]) -> Text {
  listed
    .map(echo => "{lines[echo.pair.first].number} & {lines[echo.pair.second].number}")
    .join(", ")
}

fn tag_list(tags: [Text]) -> Text { "[{tags.join(", ")}]" }
