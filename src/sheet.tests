// Tests of the sheet as a whole. Its figure, lists, chart, numbers and directions have their own.
import ./model
import ./passage { Line }
import ./patterns { Shape }
import ./samples { Scheme, generated_lines, lines_of, study_of_lines, tagged_line, with_long_tags }
import ./views { View, sheet_of, tested_sheet }

test "nothing runs off the sheet, and the wording stays clear of the arcs" (
  scheme: Scheme,
  shape: Shape,
  word_count: u8,
) {
  lines = with_long_tags(generated_lines(scheme))
    .map(line => tagged_line(line.number, "word ".repeat(word_count) + "end", line.tags))
  sheet = sheet_of(lines, shape)
  arc_ends = sheet.captions(:arc_end).map(end => end.at.x - Style.arc_end.width(end.text))
  for row in sheet.captions(:wording) {
    expect row.at.x + Style.wording.width(row.text) <= (arc_ends.min() else sheet.drawing.width)
  }

  for mark in sheet.drawing.marks {
    if mark is :arc(arc) { expect arc.top.x + arc.bulge < sheet.drawing.width }
    :caption(Caption { style, at, text, align, .. }) = mark else continue
    width = style.width(text.trim_end())
    start = match align {
      :start => at.x
      :middle => at.x - width / 2
      :end => at.x - width
    }

    expect 0 < start and start + width < sheet.drawing.width and 0 < at.y < sheet.drawing.height
  }
}

test "markup in the wording is shown as text" {
  svg = sheet_of([Line("1", "<script>a &  b")]).svg()
  expect svg.contains(">&lt;script&gt;a &amp;  b</text>")
}

test "the title and the tags on only one line are shown" {
  sheet = View { drawing: draw(study_of_lines(lines_of("ax b y a"), title: "Amos 5")) }
  expect sheet.drawing.title == "Amos 5" and sheet.texts(:title) == ["Amos 5"]
  expect sheet.texts(:listed_tags).has("x, b, y")
}

// The headline and the scores.

fn headline_of(scheme: Str, wanted: Shape? = none) -> Text {
  sheet_of(lines_of(scheme), wanted).texts(:heading)[0]
}

expect headline_of("a b b a") == "The mirrored pattern is stronger, and is drawn."
expect headline_of("a b a b") == "The parallel pattern is stronger, and is drawn."

expect headline_of("a b a b", :mirrored)
  == "The parallel pattern is stronger. The mirrored one is drawn by request."

expect headline_of("a a a a") == "The two patterns tie. The mirrored one is drawn."
expect headline_of("a b a") == "No pattern: no arrangement scores more than a single echo."
expect headline_of("a b") == "No pattern: no two lines share a tag."

test "the verdict is the one that the notes give" (scheme: Scheme, wanted: Shape?) {
  lines = generated_lines(scheme)
  expect sheet_of(lines, wanted).texts(:heading)[0] == model.outcome(lines, wanted).headline
}

test "both scores are shown against all the echoes" {
  sheet = sheet_of(lines_of("a b cx d c b a x"))
  expect sheet.texts(:note)[..4] == [
    "mirrored",
    "360 of 480 points, 3 of 4 echoes",
    "parallel",
    "240 of 480 points, 2 of 4 echoes",
  ]
  expect sheet.panels("bar").map(bar => bar.width) == [225, 150]
  expect sheet.texts(:heading)[1..] == [
    "In the mirrored pattern: 3 echoes",
    "Left out of it (dashed arcs): 1 echo",
    "For comparison, the best parallel pattern: 2 echoes",
    "Tags on only one line",
  ]
}

// What the test against chance adds.

test "the headline gains the finding, and the count follows the word of equal centers" {
  sheet = tested_sheet(lines_of("x x a a b b x"), limit: 5040)
  expect sheet.texts(:heading)[0]
    == "The mirrored pattern is stronger, and is drawn. These tags cannot tell it from chance."
  notes = sheet.captions(:note)
  expect notes[4].text == "This center is one of 2 that score equally."
  expect notes[5].text.starts_with("Orders that score as well: ")
  expect notes[4].at.y < notes[5].at.y < sheet.captions(:number)[0].at.y
}

test "a sheet with no pattern keeps its headline, and says only that there's nothing to test" {
  lines = lines_of(each("a b", "a b a", "a a b b"))
  sheet = tested_sheet(lines)
  expect sheet.texts(:heading) == sheet_of(lines).texts(:heading)
  expect sheet.texts(:note).count(text => text == "There is no pattern to test.") == 1
  expect sheet.drawing.marks.size == sheet_of(lines).drawing.marks.size + 1
}

fn Point.raised(self, by: Int) -> Point { Point { x: @x, y: @y - by } }

// The marks from the first rule on, which are the figure and then the lists, as if that rule were
// at the top of the sheet.
fn View.body(self) -> List<Mark> {
  start = @drawing.marks.find_where(mark => mark is :stroke(_)) else panic("a sheet has rules")
  :stroke(rule) = @drawing.marks[start] else panic("that's the mark that was found")
  top = rule.points[0].y
  @drawing.marks[start..].map(mark => match mark {
    :caption(caption) => Mark.caption(Caption { ..caption, at: caption.at.raised(top) })
    :stroke(stroke) => :stroke(Stroke { ..stroke, points: stroke.points.map(at => at.raised(top)) })
    :panel(panel) => :panel(Panel { ..panel, corner: panel.corner.raised(top) })
    :arc(arc) =>
      :arc(drawing.Arc { ..arc, top: arc.top.raised(top), bottom: arc.bottom.raised(top) })
  })
}

test "the test against chance changes no line, bracket, center or list" (
  scheme: Scheme,
  wanted: Shape?,
) {
  lines = generated_lines(scheme)
  (plain, tested) = (sheet_of(lines, wanted), tested_sheet(lines, wanted))
  expect tested.drawing.width == plain.drawing.width

  // The chart goes between the lists and the note on scoring, which ends the sheet.
  lists_end = plain.body()
      .find_where(mark => mark is :caption(note) and note.text.starts_with("An echo is"))
    else panic("a sheet explains its scores")
  expect tested.body()[..lists_end] == plain.body()[..lists_end]
  expect tested.texts(:listed_lines) == plain.texts(:listed_lines)
}
