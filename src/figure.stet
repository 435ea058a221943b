// Draws the passage itself. Across the sheet, a line has its number, its bracket with the tags on
// the bracket's arm, its letter and its wording. The echoes that were left out are dashed arcs in
// the far margin.
import ./directions { Direction }
import ./drawing { Arc, Caption, Mark, Panel, Point, Stroke, Style, gray }
import ./echoes { Echo }
import ./numbers { Numbers }
import ./outline { End, Place, Turn }
import ./passage { Line, written }
import ./phrases
import ./reading { go_down, labeled, numbered, passage_rows, spoken }
import ./study { Study }
import ./tags

const indent = 30
const max_wording_width = 620
const max_tags_width = 150
const min_tags_width = 48  // The center's label goes in the same column.
const max_bulge = 110
const gap = 10
const turn_height = 32

const bracket_colors: List<Text> = [
  "#1f5f8b", "#a8431f", "#2c7048", "#74449a", "#a02c5a", "#1b6f73",
]

const center_color = "#86610d"
const center_fill = "#f9edc8"

// Where the figure's columns are across the sheet, for a line that isn't indented.
pub type Plan {
  places: List<Place>,
  numbers_end: Int,
  spine_step: Int,
  tags_start: Int,
  letter_start: Int,
  letter_width: Int,
  wording_start: Int,
  wording_end: Int,
  arcs_start: Int,
  pub readonly end: Int,
}

pub fn Plan.new(study: Study, start: Int) -> Plan {
  lines = study.passage.lines
  brackets = study.chosen.brackets
  places = outline.places(study.chosen, lines.size)
  numbers_end = start + widest(:number, lines.map(line => line.number))

  // A mirror's spines step in with its lines. A parallel's overlap, so they all stay clear of the
  // tags.
  (spine_step, spines_width) = match study.chosen.shape {
    :mirrored => (indent, 0)
    :parallel => (12, 12 * brackets.size)
  }

  tags_start = numbers_end + 3 * gap + spines_width
  tags_width = widest(:tag, brackets.flat_map(bracket => tag_rows(bracket)))
  letter_start = tags_start + max(tags_width, min_tags_width) + gap
  letter_width = widest(:letter, places.filter_map(place => place.end?.letter())) + gap
  wording_start = if brackets.is_empty() { tags_start } else { letter_start + letter_width + gap }

  var wording_end = wording_start
  for at, line in lines {
    width = widest(:wording, wording_rows(line.wording))
    wording_end = max(wording_end, wording_start + places[at].depth * indent + width + gap)
  }

  // The line numbers are repeated at the ends of the arcs.
  arcs_start = wording_end + (numbers_end - start) + 2 * gap
  end = study.left_out.map(echo => arcs_start + bulge(echo)).max() else wording_end

  Plan {
    places,
    numbers_end,
    spine_step,
    tags_start,
    letter_start,
    letter_width,
    wording_start,
    wording_end,
    arcs_start,
    end,
  }
}

fn widest(style: Style, texts: [Text]) -> Int { texts.map(text => style.width(text)).max() else 0 }

fn wording_rows(wording: Str) -> List<Text> { Style.wording.wrap(wording, max_wording_width) }

fn tag_rows(bracket: Echo) -> List<Text> { Style.tag.wrap(tags.join(bracket.tags), max_tags_width) }

fn bracket_color(index: Size) -> Text { bracket_colors[index % bracket_colors.size] }

// An arc over more lines reaches farther out, so that arcs which share a line can be told apart.
fn bulge(echo: Echo) -> Int {
  span = echo.pair.second - echo.pair.first
  gap + (max_bulge - gap) * span / (span + 6)
}

// Where a line is down the sheet. `y` is the middle of its first row, where its bracket meets it.
data Band { top: Int, y: Int, bottom: Int, rows: List<Text> }

spec fn Band.last_y(self) -> Int { @y + max(@rows.size - 1, 0) * Style.wording.leading }

// Adds the figure's marks from `top` down, and returns where it ends.
pub fn Plan.draw(
  self,
  study: Study,
  sheet_direction: Direction,
  numbers: Numbers,
  top: Int,
  edit marks: List<Mark>,
) -> Int {
  proved require passage_rows(marks).is_empty() and numbers.labels.size == study.passage.lines.size
  claim passage_rows(marks).flat_map(row => spoken(row))
    == labeled(numbers.labels, written(study.passage.lines))
  claim go_down(passage_rows(marks))

  turn = outline.turn(study)
  bands = @bands(study, turn, top)
  if turn is some(place) { @draw_turn(study, place, bands, edit marks) }
  for index, bracket in study.chosen.brackets {
    @draw_bracket(index, bracket, bands, sheet_direction, edit marks)
  }

  @draw_left_out(study, numbers, bands, edit marks)
  for at, line in study.passage.lines {
    invariant passage_rows(marks).flat_map(row => spoken(row))
      == labeled(numbers.labels, written(study.passage.lines[..at]))
    invariant if passage_rows(marks).last() is some(last) {
      at > 0 and last.at.y <= bands[at - 1].last_y()
    }

    captions =
      @line_captions(line, numbers.labels[at], @places[at].depth, bands[at], sheet_direction)
    marks.append(captions)
  }

  bands.last()?.bottom else top
}

// The label of a line's number, and then its rows of wording.
fn Plan.line_captions(
  self,
  line: Line,
  label: Str,
  depth: Size,
  band: Band,
  sheet_direction: Direction,
) -> List<Mark> {
  spec rows = passage_rows(result)
  claim rows.flat_map(row => spoken(row))
    == numbered(label.bytes) + band.rows.flat_map(row => row.bytes)
  claim go_down(rows) and rows.size > 0 and rows[0].style == :number and rows[0].at.y == band.y
  claim rows[rows.size - 1].at.y == band.last_y()

  number_at = Point { x: @numbers_end, y: band.y }
  var marks = List<Mark>()
  marks.push(:caption(Caption {
    style: :number,
    at: number_at,
    text: label,
    color: gray,
    align: :end,
  }))

  x = @wording_start + depth * indent
  direction = directions.of_text(line.wording, sheet_direction)
  for row, text in band.rows {
    spec done = passage_rows(marks)

    invariant done.flat_map(caption => spoken(caption))
      == numbered(label.bytes) + band.rows[..row].flat_map(part => part.bytes)
    invariant go_down(done)
      and done.size == row + 1
      and done[0].style == :number
      and done[0].at.y == band.y
    invariant if row > 0 {
      done[row].style == :wording and done[row].at.y == band.y + (row - 1) * Style.wording.leading
    }

    row_at = Point { x, y: band.y + row * Style.wording.leading }
    marks.push(:caption(Caption { style: :wording, at: row_at, text, direction }))
  }

  marks
}

fn Plan.bands(self, study: Study, turn: Turn?, start: Int) -> List<Band> {
  claim result.size == study.passage.lines.size
  claim every at, band in result {
    band.rows.flat_map(row => row.bytes) == study.passage.lines[at].wording.bytes
  }

  claim every at in 1..result.size { result[at - 1].last_y() < result[at].y }

  half_height = (Style.wording.leading + gap) / 2
  var bands = List<Band>(), top = start
  for at, line in study.passage.lines {
    invariant if at > 0 { bands[at - 1].last_y() < top + half_height }

    if turn == :above(at) { top += turn_height }

    // Tags stack up above the arm, and push the line down if there are many.
    tag_count = @places[at].end.map(end => tag_rows(study.chosen.brackets[end.index]).size) else 0
    y = top + max(half_height, tag_count * Style.tag.leading + 8)
    rows = wording_rows(line.wording)
    bottom = y + (rows.size - 1) * Style.wording.leading + half_height
    bands.push(Band { top, y, bottom, rows })
    top = bottom
  }

  bands
}

fn Plan.draw_bracket(
  self,
  index: Size,
  bracket: Echo,
  bands: [Band],
  sheet_direction: Direction,
  edit marks: List<Mark>,
) {
  claim passage_rows(marks) == passage_rows(old marks)

  spine = @numbers_end + 2 * gap + index * @spine_step
  tip = @letter_start + index * indent
  top = bands[bracket.pair.first].y
  bottom = bands[bracket.pair.second].y
  points: List<Point> = [
    Point { x: tip, y: top },
    Point { x: spine, y: top },
    Point { x: spine, y: bottom },
    Point { x: tip, y: bottom },
  ]

  // A bracket that rests on common tags is drawn thinner.
  thickness = (1 + 2 * bracket.points / echoes.full_points).clamp(1, 3)
  marks.push(:stroke(Stroke { class: "bracket", points, color: bracket_color(index), thickness }))
  @draw_end(End { index, is_answer: false }, bracket, top, sheet_direction, edit marks)
  @draw_end(End { index, is_answer: true }, bracket, bottom, sheet_direction, edit marks)
}

// Draws the tags and the letter on one arm of a bracket.
fn Plan.draw_end(
  self,
  end: End,
  bracket: Echo,
  y: Int,
  sheet_direction: Direction,
  edit marks: List<Mark>,
) {
  claim passage_rows(marks) == passage_rows(old marks)

  color = bracket_color(end.index)
  shift = end.index * indent
  rows = tag_rows(bracket)
  direction = directions.of_text(rows.join(""), sheet_direction)
  for row, text in rows {
    at = Point { x: @tags_start + shift, y: y - 10 - (rows.size - 1 - row) * Style.tag.leading }
    marks.push(:caption(Caption { style: :tag, at, text, color, direction }))
  }

  corner = Point { x: @letter_start + shift, y: y - 11 }
  marks.push(:panel(Panel { class: "badge", corner, width: @letter_width, height: 22, color }))
  at = Point { x: corner.x + @letter_width / 2, y }
  marks.push(:caption(Caption {
    style: :letter,
    at,
    text: end.letter(),
    color: "#fff",
    align: :middle,
  }))
}

// Shades the lines at the center, or rules off the place where the passage turns between two lines.
fn Plan.draw_turn(self, study: Study, turn: Turn, bands: [Band], edit marks: List<Mark>) {
  claim passage_rows(marks) == passage_rows(old marks)

  text = phrases.turn_name(study.chosen.shape)
  (line, top, bottom, y) = match turn {
    :lines(first, last) => (first, bands[first].top, bands[last].bottom, bands[first].y)
    :above(below) => {
      edge = bands[below].top
      (below, edge - turn_height + 4, edge - 4, edge - turn_height / 2)
    }
  }

  x = @tags_start + @places[line].depth * indent
  corner = Point { x, y: top }
  marks.push(:panel(Panel {
    class: text.replace(" ", "-"),
    corner,
    width: @wording_end - x,
    height: bottom - top,
    color: center_fill,
  }))

  at = Point { x: x + gap, y }
  marks.push(:caption(Caption { style: :landmark, at, text, color: center_color }))
}

fn Plan.draw_left_out(self, study: Study, numbers: Numbers, bands: [Band], edit marks: List<Mark>) {
  claim passage_rows(marks) == passage_rows(old marks)

  var touched = Set<Size>()
  for echo in study.left_out {
    top = Point { x: @arcs_start, y: bands[echo.pair.first].y }
    bottom = Point { x: @arcs_start, y: bands[echo.pair.second].y }

    // Common tags make many arcs, which are faint so that they don't hide the rare ones.
    opacity_percent = min(15 + 85 * echo.points / echoes.full_points, 100)
    marks.push(:arc(Arc { top, bottom, bulge: bulge(echo), opacity_percent }))
    touched.extend([echo.pair.first, echo.pair.second])
  }

  for line in touched {
    at = Point { x: @arcs_start - gap / 2, y: bands[line].y }
    text = numbers.labels[line]
    marks.push(:caption(Caption { style: :arc_end, at, text, color: gray, align: :end }))
  }
}
