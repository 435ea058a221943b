import ./model { Link }
import ./orders
import ./passage { Line }
import ./patterns { Shape }
import ./samples {
  Scheme, generated_lines, lines_of, study_of_lines, tagged_line, with_long_tags, with_own_numbers,
}
import ./views { View, sheet_of, tested_sheet }

test "nothing runs off the sheet, and the wording stays clear of the arcs" (
  scheme: Scheme,
  shape: Shape,
  word_count: u8,
) {
  lines = with_long_tags(generated_lines(scheme))
    .map(line => tagged_line(line.number, "word ".repeat(word_count) + "end", line.tags))
  sheet = sheet_of(lines, shape)
  arc_ends = sheet.captions(:arc_end).map(end => end.at.x - Style.arc_end.width(end.text))
  for row in sheet.captions(:wording) {
    expect row.at.x + Style.wording.width(row.text) <= (arc_ends.min() else sheet.drawing.width)
  }

  for mark in sheet.drawing.marks {
    if mark is :arc(arc) { expect arc.top.x + arc.bulge < sheet.drawing.width }
    :caption(Caption { style, at, text, align, .. }) = mark else continue
    width = style.width(text.trim_end())
    start = match align {
      :start => at.x
      :middle => at.x - width / 2
      :end => at.x - width
    }

    expect 0 < start and start + width < sheet.drawing.width and 0 < at.y < sheet.drawing.height
  }
}

test "markup in the wording is shown as text" {
  svg = sheet_of([Line("1", "<script>a &  b")]).svg()
  expect svg.contains(">&lt;script&gt;a &amp;  b</text>")
}

const centers_heading = "Other centers, by innermost bracket"

test "a center that's one of two says so, and names the other" {
  sheet = sheet_of(lines_of("x x a a b b x"))
  expect sheet.texts(:landmark) == ["center"]
  expect sheet.brackets().map(bracket => sheet.line_at(bracket.points[0].y) + 1) == [1, 3]
  expect sheet.texts(:note)[4] == "This center is one of 2 that score equally."
  expect sheet.pairs(centers_heading) == ["5 & 6"]
}

test "couplets are no pattern, and have no center or second half" {
  sheet = sheet_of(lines_of("a a b b c c"), each(none, :mirrored, :parallel))
  expect sheet.texts(:heading)[0].starts_with("No pattern") and sheet.brackets().size == 1
  expect not sheet.svg().lower_ascii().contains("center") and sheet.texts(:landmark).is_empty()
}

fn expect_centers_as_modeled(lines: [Line], wanted: Shape?) {
  sheet = sheet_of(lines, wanted)
  others = model.outcome(lines, wanted).other_centers
  expected: List<Text> =
    others.map(link => "{lines[link.first].number} & {lines[link.second].number}")
  expect sheet.pairs(centers_heading) == expected

  notes = sheet.captions(:note)
  if others.is_empty() {
    expect not (sheet.texts(:note) + sheet.texts(:heading)).any(text => text.contains("center"))
    return
  }

  // The count is between the scores and the passage, and the list follows the left-out one.
  expect notes[4].text == "This center is one of {others.size + 1} that score equally."
  expect notes[3].at.y < notes[4].at.y < sheet.captions(:number)[0].at.y
  headings = sheet.texts(:heading)
  expect headings[2].starts_with("Left out") and headings[3] == centers_heading
}

test "a marked center comes with every other that scores as well, and no more" (
  scheme: Scheme,
  wanted: Shape?,
) {
  expect_centers_as_modeled(with_own_numbers(generated_lines(scheme)), wanted)
}

test "every small passage names the centers that the notes give" {
  for scheme in samples.small_schemes() { expect_centers_as_modeled(lines_of(scheme), :mirrored) }
}

test "a long list of centers wraps, and loses none" {
  // Any one of the 40 couplets can be the center.
  scheme = samples.distinct_tags(40).map(tag => "{tag} ".repeat(2)).join("")
  sheet = sheet_of(lines_of("x {scheme} x"))
  expect sheet.texts(:note)[4] == "This center is one of 40 that score equally."
  expected: List<Text> = List.filled_by(40, at => "{2 * at + 2} & {2 * at + 3}")
  expect sheet.pairs(centers_heading) == expected.filter(pair => pair != "40 & 41")
}

fn headline_of(scheme: Str, wanted: Shape? = none) -> Text {
  sheet_of(lines_of(scheme), wanted).texts(:heading)[0]
}

expect headline_of("a b b a") == "The mirrored pattern is stronger, and is drawn."
expect headline_of("a b a b") == "The parallel pattern is stronger, and is drawn."

expect headline_of("a b a b", :mirrored)
  == "The parallel pattern is stronger. The mirrored one is drawn by request."

expect headline_of("a a a a") == "The two patterns tie. The mirrored one is drawn."
expect headline_of("a b a") == "No pattern: no arrangement scores more than a single echo."
expect headline_of("a b") == "No pattern: no two lines share a tag."

test "the verdict is the one that the notes give" (scheme: Scheme, wanted: Shape?) {
  lines = generated_lines(scheme)
  expect sheet_of(lines, wanted).texts(:heading)[0] == model.outcome(lines, wanted).headline
}

test "every small passage gets the verdict that the notes give" {
  wanted: Shape? = each(none, :mirrored, :parallel)
  for scheme in samples.small_schemes() {
    lines = lines_of(scheme)
    study = study_of_lines(lines, wanted)
    expect headline(study) == model.outcome(lines, wanted).headline
  }
}

test "both scores are shown against all the echoes" {
  sheet = sheet_of(lines_of("a b cx d c b a x"))
  expect sheet.texts(:note)[..4] == [
    "mirrored",
    "360 of 480 points, 3 of 4 echoes",
    "parallel",
    "240 of 480 points, 2 of 4 echoes",
  ]
  expect sheet.panels("bar").map(bar => bar.width) == [225, 150]
  expect sheet.texts(:heading)[1..] == [
    "In the mirrored pattern: 3 echoes",
    "Left out of it (dashed arcs): 1 echo",
    "For comparison, the best parallel pattern: 2 echoes",
    "Tags on only one line",
  ]
}

test "every echo without a bracket is listed once, with its tags" (scheme: Scheme, shape: Shape) {
  lines = generated_lines(scheme)
  sheet = sheet_of(lines, shape)
  bracketed = sheet.brackets()
    .map(bracket => (sheet.line_at(bracket.points[0].y), sheet.line_at(bracket.points[3].y)))
  var expected = List<Text>()
  for first in 0..lines.size {
    for second in first + 1..lines.size {
      shared = lines[first].tags.filter(tag => lines[second].tags.has(tag))
      if not shared.is_empty() and not bracketed.has((first, second)) {
        expected.push("{first + 1} & {second + 1}: {shared.join(", ")}")
      }
    }
  }

  listed: List<Text> =
    sheet.list("Left out").flat_map(row => row.pairs.map(pair => "{pair}: {row.tags}"))
  expect listed.sorted() == expected.sorted()
}

fn expect_listed(sheet: View, heading: Str, links: [Link]) {
  var shown = List<Text>()
  for row in sheet.list(heading) {
    expect row.points.ends_with(" each") == (row.pairs.size > 1)
    for pair in row.pairs {
      shown.push("{pair}: {row.tags}: {row.points.trim_suffix(" each")}")
    }
  }

  expected: List<Text> = links.map(
    link => "{link.first + 1} & {link.second + 1}: {link.tags.join(", ")}: {link.points} points"
  )
  expect shown.sorted() == expected.sorted()

  count: Text = match links.size {
    0 => "none"
    1 => "1 echo"
    else => "{links.size} echoes"
  }

  expect sheet.texts(:heading).has("{heading}: {count}")
}

test "the scores and all three lists show the model's pairs, tags and points" (
  scheme: Scheme,
  wanted: Shape?,
  are_tags_long: Bool,
) {
  lines = if are_tags_long {
    with_long_tags(generated_lines(scheme))
  } else {
    generated_lines(scheme)
  }

  sheet = sheet_of(lines, wanted)
  model.Outcome { shape, drawn, other, left_out, .. } = model.outcome(lines, wanted)
  if drawn.is_empty() {
    expect sheet.texts(:listed_lines).is_empty() and sheet.panels("bar").is_empty()
    return
  }

  other_name = if shape is :mirrored { "parallel" } else { "mirrored" }
  expect_listed(sheet, "In the {shape.name} pattern", drawn)
  expect_listed(sheet, "Left out of it (dashed arcs)", left_out)
  expect_listed(sheet, "For comparison, the best {other_name} pattern", other)

  all_points = model.score(drawn + left_out)
  echo_count = (drawn.size + left_out.size).with_noun("echo", "echoes")
  expect sheet.texts(:note)[..4] == [
    shape.name,
    "{model.score(drawn)} of {all_points} points, {drawn.size} of {echo_count}",
    other_name,
    "{model.score(other)} of {all_points} points, {other.size} of {echo_count}",
  ]
  expect sheet.panels("bar").map(bar => bar.width)
    == [300 * model.score(drawn) / all_points, 300 * model.score(other) / all_points]
}

test "left-out echoes are listed from the heaviest down" {
  sheet = sheet_of(lines_of("xa xb xc cy b a y"))
  expect sheet.list("Left out").map(row => (row.tags, row.points))
    == [("y", "120 points"), ("x", "60 points each")]
}

test "a list's row that wraps loses no pair, and splits none" {
  sheet = sheet_of(lines_of("a ".repeat(122)))
  [row] = sheet.list("Left out") else panic("one tag makes one row")
  expect row.points == "1 point each"
  expect Set.of(row.pairs).size == 122 * 121 / 2 - 61
  expect sheet.texts(:listed_lines).all(text => text.count("&") * 2 == text.count("\u{a0}"))
}

test "the title and the tags on only one line are shown" {
  sheet = View { drawing: draw(study_of_lines(lines_of("ax b y a"), title: "Amos 5")) }
  expect sheet.drawing.title == "Amos 5" and sheet.texts(:title) == ["Amos 5"]
  expect sheet.texts(:listed_tags).has("x, b, y")
}

test "the headline gains the finding, and the count follows the word of equal centers" {
  sheet = tested_sheet(lines_of("x x a a b b x"), limit: 5040)
  expect sheet.texts(:heading)[0]
    == "The mirrored pattern is stronger, and is drawn. These tags cannot tell it from chance."
  notes = sheet.captions(:note)
  expect notes[4].text == "This center is one of 2 that score equally."
  expect notes[5].text.starts_with("Orders that score as well: ")
  expect notes[4].at.y < notes[5].at.y < sheet.captions(:number)[0].at.y
}

test "a sheet with no pattern keeps its headline, and says only that there's nothing to test" {
  lines = lines_of(each("a b", "a b a", "a a b b"))
  sheet = tested_sheet(lines)
  expect sheet.texts(:heading) == sheet_of(lines).texts(:heading)
  expect sheet.texts(:note).count(text => text == "There is no pattern to test.") == 1
  expect sheet.drawing.marks.size == sheet_of(lines).drawing.marks.size + 1
}

fn Point.raised(self, by: Int) -> Point { Point { x: @x, y: @y - by } }

// The marks from the first rule on, which are the figure and then the lists, as if that rule were
// at the top of the sheet.
fn View.body(self) -> List<Mark> {
  start = @drawing.marks.find_where(mark => mark is :stroke(_)) else panic("a sheet has rules")
  :stroke(rule) = @drawing.marks[start] else panic("that's the mark that was found")
  top = rule.points[0].y
  @drawing.marks[start..].map(mark => match mark {
    :caption(caption) => Mark.caption(Caption { ..caption, at: caption.at.raised(top) })
    :stroke(stroke) => :stroke(Stroke { ..stroke, points: stroke.points.map(at => at.raised(top)) })
    :panel(panel) => :panel(Panel { ..panel, corner: panel.corner.raised(top) })
    :arc(arc) =>
      :arc(drawing.Arc { ..arc, top: arc.top.raised(top), bottom: arc.bottom.raised(top) })
  })
}

test "the test against chance changes no line, bracket, center or list" (
  scheme: Scheme,
  wanted: Shape?,
) {
  lines = generated_lines(scheme)
  (plain, tested) = (sheet_of(lines, wanted), tested_sheet(lines, wanted))
  expect tested.drawing.width == plain.drawing.width

  // The chart goes between the lists and the note on scoring, which ends the sheet.
  lists_end = plain.body()
      .find_where(mark => mark is :caption(note) and note.text.starts_with("An echo is"))
    else panic("a sheet explains its scores")
  expect tested.body()[..lists_end] == plain.body()[..lists_end]
  expect tested.texts(:listed_lines) == plain.texts(:listed_lines)
}

// A bar of the chart, with the scores and the count that are level with it.
data ChartRow { low: Int, high: Int, orders: Int, bar: Panel }

fn View.chart(self) -> List<ChartRow> {
  (@panels("as-well") + @panels("lower")).map(bar => {
    [scores, count] = @captions(:chart)
        .filter(text => bar.corner.y < text.at.y < bar.corner.y + bar.height)
      else panic("a bar has two labels")
    expect @margin() <= scores.at.x - Style.chart.width(scores.text) and scores.at.x < bar.corner.x
    expect bar.corner.x + bar.width < count.at.x
    expect count.at.x + Style.chart.width(count.text) < @drawing.width
    range = figures_in(scores.text)
    ChartRow { low: range[0], high: range[range.size - 1], orders: figures_in(count.text)[0], bar }
  })
}

fn figures_in(text: Str) -> List<Int> {
  text.replace(",", "").replace("–", " ").words().filter_map(word => word.to_int())
}

fn expect_charted(lines: [Line], wanted: Shape?, limit: orders.Limit) {
  study = study_of_lines(lines, wanted)
  :tested(tally) = Trial.new(study, limit) else return
  sheet = tested_sheet(lines, wanted, limit)
  rows = sheet.chart()
  expect rows.size <= 20 and rows.sum(row => row.orders) == tally.tried()
  expect rows.filter(row => row.bar.class == "as-well").sum(row => row.orders) == tally.as_well()

  [mark] = sheet.captions(:chart).filter(caption => caption.text.starts_with("The drawn pattern"))
    else panic("the drawn pattern is marked once")
  expect figures_in(mark.text) == [study.chosen.points]
  expect mark.at.x + Style.chart.width(mark.text) < sheet.drawing.width
  for row in rows {
    expect row.orders
      == tally.rows().filter(it => row.low <= it.points <= row.high).sum(it => it.higher)
    is_as_well = row.low >= study.chosen.points
    expect is_as_well == (row.high >= study.chosen.points)
    expect is_as_well == (row.bar.corner.y < mark.at.y)
    expect is_as_well == (row.bar.color == rows[0].bar.color)
    expect row.bar.width >= 4
    for other in rows {
      if other.orders > row.orders { expect other.bar.width >= row.bar.width }
      if other.low > row.low {
        expect other.bar.corner.y + other.bar.height < row.bar.corner.y
      }
    }
  }

  heading = sheet.captions(:heading).last() else panic("a sheet has headings")
  warning = sheet.captions(:note).first_where(note => note.at.y > heading.at.y)
    else panic("a sheet ends with notes")
  expect heading.text == "Against chance"
  expect warning.text == "Tags chosen with a pattern in mind can beat chance by themselves."
  expect sheet.captions(:chart).all(caption => heading.at.y < caption.at.y < warning.at.y)
}

test "the chart shows every order, and sets apart those that score as well" (
  scheme: Scheme,
  wanted: Shape?,
) {
  expect_charted(generated_lines(scheme), wanted, 30)
}

test "a chart of many scores groups them" {
  lines = lines_of("abf cde ag bdh ce afh bg cdi aei bfj gj adh")
  expect tested_sheet(lines, limit: 1000).chart().any(row => row.low < row.high)
  expect_charted(lines, each(none, :mirrored, :parallel), 1000)
}

test "a bar's length goes by its count" {
  rows = tested_sheet(lines_of("a b c c b a"), limit: 720).chart()
  expect rows.map(row => (row.low, row.orders, row.bar.width))
    == [(360, 96, 60), (240, 576, 360), (120, 48, 30)]
}
