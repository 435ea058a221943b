// Draws the passage itself.
import ./drawing { Caption, Mark, Point, Style, gray }
import ./study { Study }

const max_wording_width = 620
const line_gap = 12

// Where the figure's columns are, across the sheet.
pub type Plan { numbers_end: Int, wording_start: Int, pub readonly end: Int }

pub fn Plan.new(study: Study, start: Int) -> Plan {
  lines = study.passage.lines
  numbers_end = start + widest(:number, lines.map(line => line.number))
  wording_start = numbers_end + 16
  end = wording_start + widest(:wording, lines.flat_map(line => wording_rows(line.wording)))
  Plan { numbers_end, wording_start, end }
}

fn widest(style: Style, texts: [Text]) -> Int { texts.map(text => style.width(text)).max() else 0 }

fn wording_rows(wording: Str) -> List<Text> { Style.wording.wrap(wording, max_wording_width) }

// Adds the figure's marks from `top` down, and returns where it ends.
pub fn Plan.draw(self, study: Study, top: Int, edit marks: List<Mark>) -> Int {
  leading = Style.wording.leading
  var y = top
  for line in study.passage.lines {
    number_at = Point { x: @numbers_end, y: y + leading / 2 }
    marks.push(:caption(Caption {
      style: :number,
      at: number_at,
      text: line.number,
      color: gray,
      align: :end,
    }))

    for text in wording_rows(line.wording) {
      at = Point { x: @wording_start, y: y + leading / 2 }
      marks.push(:caption(Caption { style: :wording, at, text }))
      y += leading
    }

    y += line_gap
  }

  y
}
