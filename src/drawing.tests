fn svg_of(direction: Direction, mark: Mark) -> Text {
  Drawing { title: "", direction, width: 100, height: 50, marks: [mark] }.svg()
}

const upper = Point { x: 10, y: 0 }
const lower = Point { x: 10, y: 40 }

test "shapes are flipped for right-to-left text" {
  stroke: Mark = :stroke(Stroke { class: "", points: [upper, lower], color: ink })
  expect svg_of(:ltr, stroke).contains(`points="10,0 10,40"`)
  expect svg_of(:rtl, stroke).contains(`points="90,0 90,40"`)

  panel: Mark = :panel(Panel { class: "", corner: upper, width: 30, height: 5, color: ink })
  expect svg_of(:ltr, panel).contains(`x="10" y="0" width="30"`)
  expect svg_of(:rtl, panel).contains(`x="60" y="0" width="30"`)

  arc: Mark = :arc(Arc { top: upper, bottom: lower, bulge: 7, opacity_percent: 50 })
  expect svg_of(:ltr, arc).contains(`d="M10,0 A7,20 0 0 1 10,40"`)
  expect svg_of(:rtl, arc).contains(`d="M90,0 A7,20 0 0 0 90,40"`)
}

test "text runs away from the starting side, whichever way it's read" {
  english: Mark = :caption(Caption { style: :wording, at: upper, text: "peace" })
  hebrew: Mark = :caption(Caption { style: :wording, at: upper, text: "שלום" })
  expect svg_of(:ltr, english).contains(`x="10" y="6" direction="ltr" text-anchor="start"`)
  expect svg_of(:ltr, hebrew).contains(`x="10" y="6" direction="rtl" text-anchor="end"`)
  expect svg_of(:rtl, english).contains(`x="90" y="6" direction="ltr" text-anchor="end"`)
  expect svg_of(:rtl, hebrew).contains(`x="90" y="6" direction="rtl" text-anchor="start"`)
}

test "text that ends at its point stays on the starting side of it" {
  english: Mark = :caption(Caption { style: :number, at: upper, text: "1a", align: :end })
  hebrew: Mark = :caption(Caption { style: :number, at: upper, text: "1א", align: :end })
  expect svg_of(:ltr, english).contains(`direction="ltr" text-anchor="end"`)
  expect svg_of(:ltr, hebrew).contains(`direction="rtl" text-anchor="start"`)
  expect svg_of(:rtl, english).contains(`direction="ltr" text-anchor="start"`)
  expect svg_of(:rtl, hebrew).contains(`direction="rtl" text-anchor="end"`)
}
