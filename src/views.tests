// Reads a sheet back as a reader would, by what is level with what, for the tests of other modules.
import ./chance { Trial }
import ./drawing { Caption, Drawing, Panel, Stroke, Style }
import ./orders
import ./passage { Line }
import ./patterns { Shape }
import ./samples { study_of_lines }
import ./sheet

pub data View { drawing: Drawing }

pub fn sheet_of(lines: [Line], wanted: Shape? = none) -> View {
  View { drawing: sheet.draw(study_of_lines(lines, wanted)) }
}

// The same sheet, with the test against chance.
pub fn tested_sheet(lines: [Line], wanted: Shape? = none, limit: orders.Limit = 30) -> View {
  study = study_of_lines(lines, wanted)
  View { drawing: sheet.draw(study, trial: Trial.new(study, limit)) }
}

pub fn View.svg(self) -> Text { @drawing.svg() }

pub fn View.captions(self, style: Style) -> List<Caption> {
  @drawing.marks.filter_map(mark => if mark is :caption(caption) and caption.style == style {
    caption
  } else {
    none
  })
}

pub fn View.texts(self, style: Style) -> List<Text> {
  @captions(style).map(caption => caption.text)
}

pub fn View.brackets(self) -> List<Stroke> {
  @drawing.marks.filter_map(mark => if mark is :stroke(stroke) and stroke.class == "bracket" {
    stroke
  } else {
    none
  })
}

pub fn View.panels(self, class: Str) -> List<Panel> {
  @drawing.marks.filter_map(mark => if mark is :panel(panel) and panel.class == class {
    panel
  } else {
    none
  })
}

// Where the title and the headings start.
pub fn View.margin(self) -> Int { @captions(:title)[0].at.x }

// The position of the line whose number is level with `y`.
pub fn View.line_at(self, y: Int) -> Int {
  @captions(:number).find_where(number => number.at.y == y) else panic("a mark points at no line")
}

// A row of one of the lists, with its wrapped columns joined up again. A pair reads like "5 & 6".
pub data ListRow { tags: Text, points: Text, pairs: List<Text> }

// Reads the list under the heading that starts with `heading`. Each row begins at its points. The
// list of other centers has no points or tags, and is one row.
pub fn View.list(self, heading: Str) -> List<ListRow> {
  headings = @captions(:heading)
  top = headings.first_where(found => found.text.starts_with(heading))?.at.y else return []
  bottom = headings.first_where(found => found.at.y > top)?.at.y else @drawing.height
  margin = @margin()
  starts = @captions(:note).filter(note => top < note.at.y < bottom and note.at.x > margin)
  cells =
    (@captions(:listed_tags) + @captions(:listed_lines)).filter(cell => top < cell.at.y < bottom)
  if starts.is_empty() and not cells.is_empty() { return [row_of("", cells)] }

  var cells_by_row = List.filled(starts.size, List<Caption>())
  for cell in cells {
    cells_by_row[starts.count(start => start.at.y <= cell.at.y) - 1].push(cell)
  }

  List.filled_by(starts.size, at => row_of(starts[at].text, cells_by_row[at]))
}

// All of a list's pairs, row after row.
pub fn View.pairs(self, heading: Str) -> List<Text> { @list(heading).flat_map(row => row.pairs) }

fn row_of(points: Str, cells: [Caption]) -> ListRow {
  var tags = "", pairs = ""
  for cell in cells {
    if cell.style is :listed_tags { tags.add(cell.text) } else { pairs.add(cell.text) }
  }

  ListRow { tags, points, pairs: pairs.split(',').map(pair => pair.trim().replace("\u{a0}", " ")) }
}
