fn rows_of(scores: [Int]) -> List<Row> {
  Set.of(scores)
    .keys()
    .sorted()
    .reversed()
    .map(points => Row { points, higher: scores.count(score => score == points) })
}

test "up to 20 scores have a bar each, however they're spaced" {
  scores = List.filled_by(20, at => 120 + at * at)
  expect bars(rows_of(scores), each(1, 130, 481)).map(bar => (bar.low, bar.high))
    == scores.reversed().map(score => (score, score))
}

test "a score that's no order's higher one has no bar" {
  rows = [Row { points: 240, higher: 24 }, Row { points: 120, mirrored: 8 }]
  expect bars(rows, 240) == [Bar { low: 240, high: 240, orders: 24 }]
}

test "evenly spread scores make even bars" {
  grouped = bars(rows_of(List.filled_by(30, at => 120 + 60 * at)), 600)
  expect grouped.size == 15 and grouped.all(bar => bar.orders == 2)
}

test "there are 20 bars at most, each order is in one, and none has both kinds" (
  drawn: u16,
  others: List<u16>,
) {
  scores = (others + [drawn]).map(score => Int(score))
  drawn_points = Int(drawn) - each(0, 7)
  grouped = bars(rows_of(scores), drawn_points)
  expect grouped.size <= 20 and grouped.sum(bar => bar.orders) == scores.size
  for at, bar in grouped {
    expect bar.orders == scores.count(score => bar.low <= score <= bar.high)
    expect scores.has(bar.low) and scores.has(bar.high)
    expect bar.high < drawn_points or drawn_points <= bar.low
    if at > 0 { expect bar.high < grouped[at - 1].low }
  }
}
