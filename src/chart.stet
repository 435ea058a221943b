// Charts how many orders got each score. The bars run across the sheet, with the highest score at
// the top, so that each has room for its scores and its count.
import ./chance { Row, Tally }
import ./drawing { Caption, Mark, Panel, Point, Stroke, Style }
import ./reading { all_text, passage_rows }

const max_bars = 20
const min_bar_width = 4
const max_bar_width = 360
const bar_height = 11
const rule_width = 180
const gap = 10

const as_well_color = "#a8431f"
const lower_color = "#a39b8b"

// The orders that scored from `low` to `high` points.
data Bar { low: Int, high: Int, orders: Int }

// Groups the scores into equal ranges, which are as narrow as the number of bars allows. One range
// starts at the drawn pattern's points, so none has scores on both sides of them.
fn bars(rows: [Row], drawn_points: Int) -> List<Bar> {
  claim result.size <= 20
  claim every bar in result { (bar.low >= drawn_points) == (bar.high >= drawn_points) }

  scored = rows.filter(row => row.higher > 0)

  // Scores often come in steps, such as 60. A range of 90 would hold one and two of them by turns.
  var step = 0
  for row in scored { step = step.gcd(row.points - drawn_points) }

  var range = max(step, 1)
  loop {
    grouped = group(scored, drawn_points, range)
    if grouped.size <= max_bars { return grouped }
    range += step
  }
}

fn group(rows: [Row], start: Int, range: Int) -> List<Bar> {
  require range >= 1
  claim every bar in result { (bar.low >= start) == (bar.high >= start) }

  var grouped = List<Bar>()
  for row in rows {
    if edit grouped.last() is some(bar)
        and (bar.high - start).floor_div(range) == (row.points - start).floor_div(range) {
      bar.low = row.points
      bar.orders += row.higher
    } else {
      grouped.push(Bar { low: row.points, high: row.points, orders: row.higher })
    }
  }

  grouped
}

fn Bar.label(self) -> Text {
  if @low == @high {
    @low.with_noun("point", "points")
  } else {
    "{@low.with_commas()}–{@high.with_commas()} points"
  }
}

// Adds the chart's marks from `corner` down, and returns where it ends.
pub fn draw(tally: Tally, corner: Point, edit marks: List<Mark>) -> Int {
  claim passage_rows(marks) == passage_rows(old marks)
  claim all_text(old marks).is_prefix_of(all_text(marks))

  all_bars = bars(tally.rows(), tally.drawn_points)
  labels_width = all_bars.map(bar => Style.chart.width(bar.label())).max() else 0
  scale = Scale {
    start: corner.x + labels_width + gap,
    most_orders: all_bars.map(bar => bar.orders).max() else 1,
  }

  var y = corner.y
  for bar in all_bars.filter(bar => bar.low >= tally.drawn_points) {
    scale.draw_bar(bar, y, "as-well", as_well_color, edit marks)
    y += Style.chart.leading
  }

  mark_drawn(tally.drawn_points, Point { x: corner.x, y }, edit marks)
  y += Style.chart.leading + gap
  for bar in all_bars.filter(bar => bar.low < tally.drawn_points) {
    scale.draw_bar(bar, y, "lower", lower_color, edit marks)
    y += Style.chart.leading
  }

  y
}

// Where the bars start across the sheet, and how many orders the longest one stands for.
data Scale { start: Int, most_orders: Int }

fn Scale.draw_bar(self, bar: Bar, top: Int, class: Str, color: Str, edit marks: List<Mark>) {
  claim passage_rows(marks) == passage_rows(old marks)
  claim all_text(old marks).is_prefix_of(all_text(marks))

  y = top + Style.chart.leading / 2
  label_at = Point { x: @start - gap, y }
  marks.push(:caption(Caption { style: :chart, at: label_at, text: bar.label(), align: :end }))

  width = max(max_bar_width * bar.orders / @most_orders, min_bar_width)
  corner = Point { x: @start, y: y - bar_height / 2 }
  marks.push(:panel(Panel { class, corner, width, height: bar_height, color }))

  at = Point { x: @start + width + gap, y }
  marks.push(:caption(Caption { style: :chart, at, text: bar.orders.with_noun("order", "orders") }))
}

// Rules off the orders that score as well from the rest.
fn mark_drawn(points: Int, corner: Point, edit marks: List<Mark>) {
  claim passage_rows(marks) == passage_rows(old marks)
  claim all_text(old marks).is_prefix_of(all_text(marks))

  y = corner.y + (Style.chart.leading + gap) / 2
  end = corner.x + rule_width
  rule: List<Point> = [Point { x: corner.x, y }, Point { x: end, y }]
  marks.push(:stroke(Stroke { class: "drawn", points: rule, color: as_well_color }))

  score = points.with_noun("point", "points")
  text = "The drawn pattern has {score}. Orders above this line score as well."
  at = Point { x: end + gap, y }
  marks.push(:caption(Caption { style: :chart, at, text, color: as_well_color }))
}
