import ./chance { Trial }
import ./orders
import ./passage { Line }
import ./patterns { Shape }
import ./samples { Scheme, generated_lines, lines_of, study_of_lines }
import ./views { View, tested_sheet }

// How scores are grouped into bars.

fn rows_of(scores: [Int]) -> List<Row> {
  Set.of(scores)
    .keys()
    .sorted()
    .reversed()
    .map(points => Row { points, higher: scores.count(score => score == points) })
}

test "up to 20 scores have a bar each, however they're spaced" {
  scores = List.filled_by(20, at => 120 + at * at)
  expect bars(rows_of(scores), each(1, 130, 481)).map(bar => (bar.low, bar.high))
    == scores.reversed().map(score => (score, score))
}

test "a score that's no order's higher one has no bar" {
  rows = [Row { points: 240, higher: 24 }, Row { points: 120, mirrored: 8 }]
  expect bars(rows, 240) == [Bar { low: 240, high: 240, orders: 24 }]
}

test "evenly spread scores make even bars" {
  grouped = bars(rows_of(List.filled_by(30, at => 120 + 60 * at)), 600)
  expect grouped.size == 15 and grouped.all(bar => bar.orders == 2)
}

test "there are 20 bars at most, each order is in one, and none has both kinds" (
  drawn: u16,
  others: List<u16>,
) {
  scores = (others + [drawn]).map(score => Int(score))
  drawn_points = Int(drawn) - each(0, 7)
  grouped = bars(rows_of(scores), drawn_points)
  expect grouped.size <= 20 and grouped.sum(bar => bar.orders) == scores.size
  for at, bar in grouped {
    expect bar.orders == scores.count(score => bar.low <= score <= bar.high)
    expect scores.has(bar.low) and scores.has(bar.high)
    expect bar.high < drawn_points or drawn_points <= bar.low
    if at > 0 { expect bar.high < grouped[at - 1].low }
  }
}

// The chart as a sheet shows it.

// A bar of the chart, with the scores and the count that are level with it.
data ChartRow { low: Int, high: Int, orders: Int, bar: Panel }

fn View.chart(self) -> List<ChartRow> {
  (@panels("as-well") + @panels("lower")).map(bar => {
    [scores, count] = @captions(:chart)
        .filter(text => bar.corner.y < text.at.y < bar.corner.y + bar.height)
      else panic("a bar has two labels")
    expect @margin() <= scores.at.x - Style.chart.width(scores.text) and scores.at.x < bar.corner.x
    expect bar.corner.x + bar.width < count.at.x
    expect count.at.x + Style.chart.width(count.text) < @drawing.width
    range = figures_in(scores.text)
    ChartRow { low: range[0], high: range[range.size - 1], orders: figures_in(count.text)[0], bar }
  })
}

fn figures_in(text: Str) -> List<Int> {
  text.replace(",", "").replace("–", " ").words().filter_map(word => word.to_int())
}

fn expect_charted(lines: [Line], wanted: Shape?, limit: orders.Limit) {
  study = study_of_lines(lines, wanted)
  :tested(tally) = Trial.new(study, limit) else return
  sheet = tested_sheet(lines, wanted, limit)
  rows = sheet.chart()
  expect rows.size <= 20 and rows.sum(row => row.orders) == tally.tried()
  expect rows.filter(row => row.bar.class == "as-well").sum(row => row.orders) == tally.as_well()

  [mark] = sheet.captions(:chart).filter(caption => caption.text.starts_with("The drawn pattern"))
    else panic("the drawn pattern is marked once")
  expect figures_in(mark.text) == [study.chosen.points]
  expect mark.at.x + Style.chart.width(mark.text) < sheet.drawing.width
  for row in rows {
    expect row.orders
      == tally.rows().filter(it => row.low <= it.points <= row.high).sum(it => it.higher)
    is_as_well = row.low >= study.chosen.points
    expect is_as_well == (row.high >= study.chosen.points)
    expect is_as_well == (row.bar.corner.y < mark.at.y)
    expect is_as_well == (row.bar.color == rows[0].bar.color)
    expect row.bar.width >= 4
    for other in rows {
      if other.orders > row.orders { expect other.bar.width >= row.bar.width }
      if other.low > row.low {
        expect other.bar.corner.y + other.bar.height < row.bar.corner.y
      }
    }
  }

  heading = sheet.captions(:heading).last() else panic("a sheet has headings")
  warning = sheet.captions(:note).first_where(note => note.at.y > heading.at.y)
    else panic("a sheet ends with notes")
  expect heading.text == "Against chance"
  expect warning.text == "Tags chosen with a pattern in mind can beat chance by themselves."
  expect sheet.captions(:chart).all(caption => heading.at.y < caption.at.y < warning.at.y)
}

test "the chart shows every order, and sets apart those that score as well" (
  scheme: Scheme,
  wanted: Shape?,
) {
  expect_charted(generated_lines(scheme), wanted, 30)
}

test "a chart of many scores groups them" {
  lines = lines_of("abf cde ag bdh ce afh bg cdi aei bfj gj adh")
  expect tested_sheet(lines, limit: 1000).chart().any(row => row.low < row.high)
  expect_charted(lines, each(none, :mirrored, :parallel), 1000)
}

test "a bar's length goes by its count" {
  rows = tested_sheet(lines_of("a b c c b a"), limit: 720).chart()
  expect rows.map(row => (row.low, row.orders, row.bar.width))
    == [(360, 96, 60), (240, 576, 360), (120, 48, 30)]
}
