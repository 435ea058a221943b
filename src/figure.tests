// These tests read the figure off a whole sheet.
import ./model
import ./patterns { Shape }
import ./samples {
  Scheme, generated_lines, lines_of, study_of_lines, with_long_tags, with_own_numbers,
}
import ./views { View, sheet_of }

// The wording.

test "the wording goes down the sheet unchanged and in order" (wordings: List<Text>) {
  var lines = List<Line>()
  for at, wording in wordings { lines.push(Line("{at}", wording.repeat(9))) }

  sheet = sheet_of(lines)
  expect sheet.texts(:wording).join("") == lines.map(line => line.wording).join("")
  expect sheet.texts(:number) == lines.map(line => line.number)
  rows = sheet.captions(:wording)
  for at in 1..rows.size {
    expect rows[at].at.y >= rows[at - 1].at.y + Style.wording.leading
  }
}

// The brackets' labels and letters.

test "each arm of a bracket names the tags that both of its lines carry" (
  scheme: Scheme,
  shape: Shape,
) {
  lines = generated_lines(scheme)
  sheet = sheet_of(lines, shape)
  expect sheet.brackets().size == study_of_lines(lines, shape).chosen.brackets.size
  for bracket in sheet.brackets() {
    [top, _, _, bottom] = bracket.points else panic("a bracket has four corners")
    shared =
      lines[sheet.line_at(top.y)].tags.filter(tag => lines[sheet.line_at(bottom.y)].tags.has(tag))
    for arm in [top, bottom] {
      labels = sheet.captions(:tag).filter(label => arm.y - 20 < label.at.y < arm.y)
      expect labels.map(label => label.text) == [shared.join(", ")] and not shared.is_empty()
    }
  }
}

test "a label that wraps is whole, and stays between its arm and the line above" (
  scheme: Scheme,
  shape: Shape,
) {
  lines = with_long_tags(generated_lines(scheme))
  sheet = sheet_of(lines, shape)
  drawn = model.outcome(lines, shape).drawn
  levels = sheet.captions(:number).map(number => number.at.y)
  expect sheet.brackets().size == drawn.size
  var labeled = 0
  for index, link in drawn {
    [tip, spine, _, bottom] =
      sheet.brackets()[index].points else panic("a bracket has four corners")
    expect (tip.y, bottom.y) == (levels[link.first], levels[link.second])
    for line in [link.first, link.second] {
      above = if line > 0 { levels[line - 1] + Style.wording.leading / 2 } else { 0 }
      rows = sheet.captions(:tag).filter(row => above < row.at.y < levels[line])
      expect rows.map(row => row.text).join("") == link.tags.join(", ")
      for at, row in rows {
        expect spine.x < row.at.x and row.at.x + Style.tag.width(row.text) < tip.x
        if at > 0 { expect row.at.y == rows[at - 1].at.y + Style.tag.leading }
      }

      labeled += rows.size
    }
  }

  expect labeled == sheet.captions(:tag).size
}

test "a long label is wrapped" {
  label: List<Text> = ["the theme of a ", "covenant that is made ", "and broken and ", "renewed"]
  expect sheet_of(with_long_tags(lines_of("a a"))).texts(:tag) == label + label
}

test "a bracket's two lines have the same letter, and the answer has a prime" (
  scheme: Scheme,
  shape: Shape,
) {
  lines = generated_lines(scheme)
  sheet = sheet_of(lines, shape)
  var expected = Map<Int, Text>()
  for index, link in model.outcome(lines, shape).drawn {
    letter = "ABCDEF"[index..index + 1]
    expected[link.first] = letter
    expected[link.second] = "{letter}′"
  }

  expect Map.of(sheet.captions(:letter), letter => (sheet.line_at(letter.at.y), letter.text))
    == expected
}

// How brackets nest.

test "each mirrored bracket is drawn inside the one before" (scheme: Scheme) {
  brackets = sheet_of(generated_lines(scheme), :mirrored).brackets()
  for at in 1..brackets.size {
    outer = brackets[at - 1].points
    for point in brackets[at].points {
      expect point.x > outer[1].x and outer[1].y < point.y < outer[2].y
    }
  }
}

// The smallest box around each straight piece of the stroke, as left, top, right and bottom.
fn Stroke.boxes(self) -> List<(Int, Int, Int, Int)> {
  pad = @thickness.ceil_div(2)
  List.filled_by(@points.size - 1, at => {
    (a, b) = (@points[at], @points[at + 1])
    (min(a.x, b.x) - pad, min(a.y, b.y) - pad, max(a.x, b.x) + pad, max(a.y, b.y) + pad)
  })
}

fn expect_apart(brackets: [Stroke]) {
  for at, bracket in brackets {
    for (left, top, right, bottom) in brackets[..at].flat_map(earlier => earlier.boxes()) {
      for box in bracket.boxes() {
        expect box.2 < left or right < box.0 or box.3 < top or bottom < box.1
      }
    }
  }
}

type Depth = Int where 0 <= it <= 40

test "no two brackets of a mirror touch, however deep it is" (depth: Depth, core: Scheme) {
  wings = samples.distinct_tags(depth)
  words: List<Text> = wings + core.map(tagging => "{tagging.letters}") + wings.reversed()
  brackets = sheet_of(with_long_tags(lines_of(words.join(" "))), :mirrored).brackets()
  expect brackets.size >= depth
  expect_apart(brackets)
}

// Seven brackets and one arc, on lines 11 to 24.
fn deep_sheet() -> View {
  var file = ""
  for at, tags in "a b,z c,z d e f g g f e d c b a".words().list() {
    file.add("{at + 11} line {at + 11}\n  tags: {tags}\n")
  }

  sheet_of(passage.parse(file).lines)
}

test "a mirror of seven brackets has none that touch, and just one center" {
  sheet = deep_sheet()
  expect sheet.brackets().size == 7
  expect_apart(sheet.brackets())
  expect not sheet.svg().contains("Other centers") and not sheet.svg().contains("score equally")
}

// The center, or the start of the second half.

test "lines step in to a shaded center, and out again" {
  sheet = sheet_of(lines_of("a b . b a"))
  rows = sheet.captions(:wording)
  expect rows.map(row => row.at.x - rows[0].at.x) == [0, 30, 60, 30, 0]
  [center] = sheet.panels("center") else panic("a mirror has one center")
  shaded = rows.filter(row => center.corner.y < row.at.y < center.corner.y + center.height)
  expect shaded.map(row => row.text) == ["line 3"]
}

test "only a mirror is given a center" {
  expect sheet_of(lines_of("a b b a")).texts(:landmark) == ["center"]
  expect sheet_of(lines_of("a b a b")).texts(:landmark) == ["second half"]
  expect sheet_of(lines_of("a b")).texts(:landmark).is_empty()
}

test "the center is what's inside the innermost bracket, and a parallel's halves are parted" (
  scheme: Scheme,
  shape: Shape,
) {
  lines = generated_lines(scheme)
  sheet = sheet_of(lines, shape)
  model.Outcome { drawn, has_pattern, .. } = model.outcome(lines, shape)
  panels = sheet.panels("center") + sheet.panels("second-half")
  expect panels.size == if has_pattern and not drawn.is_empty() { 1 } else { 0 }
  expect sheet.texts(:landmark).size == panels.size
  panel = panels.first() else return
  levels = sheet.captions(:number).map(number => number.at.y)
  lines_above = levels.count(y => y < panel.corner.y)
  lines_not_below = levels.count(y => y < panel.corner.y + panel.height)
  inner = drawn[drawn.size - 1]
  expect (panel.class, lines_above, lines_not_below) == match shape {
    :mirrored => ("center", inner.first + 1, inner.second)
    :parallel => ("second-half", drawn[0].second, drawn[0].second)
  }
}

// The arcs.

test "each listed echo is also an arc between its lines" (scheme: Scheme, shape: Shape) {
  sheet = sheet_of(generated_lines(scheme), shape)
  var arcs = List<Text>()
  for mark in sheet.drawing.marks {
    :arc(arc) = mark else continue
    expect arc.top.x + arc.bulge < sheet.drawing.width and arc.opacity_percent > 0
    arcs.push("{sheet.line_at(arc.top.y) + 1} & {sheet.line_at(arc.bottom.y) + 1}")
  }

  for end in sheet.captions(:arc_end) { expect end.text == "{sheet.line_at(end.at.y) + 1}" }
  expect arcs.sorted() == sheet.pairs("Left out").sorted()
}

test "each end of an arc shows its line's own number, and no other line's is repeated" (
  scheme: Scheme,
  shape: Shape,
) {
  lines = with_own_numbers(generated_lines(scheme))
  sheet = sheet_of(lines, shape)
  var ends = Set<Int>()
  for mark in sheet.drawing.marks {
    if mark is :arc(arc) { ends.extend([arc.top.y, arc.bottom.y]) }
  }

  expect sheet.captions(:arc_end).map(label => (label.at.y, label.text)).sorted()
    == ends.map(y => (y, lines[sheet.line_at(y)].number)).sorted()
}

test "an arc between lines 12 and 13 is labeled so" {
  expect deep_sheet().drawing.marks.count(mark => mark is :arc(_)) == 1
  expect deep_sheet().texts(:arc_end) == ["12", "13"]
}

test "brackets are thinner and arcs fainter when they're worth less" {
  // The tags are worth 120, 60 and 40 points.
  sheet = sheet_of(lines_of("a b cx c b a b x c c"), :mirrored)
  expect sheet.brackets().map(bracket => bracket.thickness) == [3, 2, 1]
  opacities = sheet.drawing.marks.filter_map(mark => if mark is :arc(arc) {
    arc.opacity_percent
  } else {
    none
  })

  expect Set.of(opacities) == Set.of([100, 57, 43])
}
