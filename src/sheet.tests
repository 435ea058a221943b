import ./passage { Line, Passage }
import ./patterns { Shape }

fn sheet_of(lines: [Line], wanted: Shape? = none) -> Drawing {
  draw(Study.new(Passage { title: none, lines }, wanted))
}

fn Drawing.captions(self, style: Style) -> List<Caption> {
  @marks.filter_map(mark => if mark is :caption(caption) and caption.style == style {
    caption
  } else {
    none
  })
}

fn Drawing.texts(self, style: Style) -> List<Text> { @captions(style).map(caption => caption.text) }

test "the wording goes down the sheet unchanged and in order" (wordings: List<Text>) {
  var lines = List<Line>()
  for at, wording in wordings {
    lines.push(Line { number: "{at}", wording: wording.repeat(9) })
  }

  sheet = sheet_of(lines)
  expect sheet.texts(:wording).join("") == lines.map(line => line.wording).join("")
  expect sheet.texts(:number) == lines.map(line => line.number)
  rows = sheet.captions(:wording)
  for at in 1..rows.size {
    expect rows[at].at.y >= rows[at - 1].at.y + Style.wording.leading
  }
}

test "markup in the wording is shown as text" {
  svg = sheet_of([Line { number: "1", wording: "<script>a &  b" }]).svg()
  expect svg.contains(">&lt;script&gt;a &amp;  b</text>")
}
