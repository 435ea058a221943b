// The table of points that the searches read, and that the test against chance reorders.
import ./echoes { Echo, Pair, in_order, joins }
import ./patterns { Shape, are_arranged, forms, total }

// The points of a passage's echoes, in a table by first and second line. It has 0 for two lines
// that don't echo. That's all it takes to find the best score, though not the brackets.
pub type Weights { pub readonly points: List<List<Int>> }
  claim every row in @points { row.size == @points.size }

// The points of two lines, whichever comes first.
pub fn Weights.between(self, a: Int, b: Int) -> Int {
  claim result == @at(min(a, b), max(a, b))

  @points[min(a, b)][max(a, b)]
}

// The table for the lines at these positions, written in this order.
pub fn Weights.reordered(self, order: [Int]) -> Weights {
  claim result.points.size == order.size
  claim every second in 0..order.size {
    every first in 0..second {
      result.at(first, second)
        == @at(min(order[first], order[second]), max(order[first], order[second]))
    }
  }

  Weights { points: List.filled_by(order.size, first => @reordered_row(order, first)) }
}

fn Weights.reordered_row(self, order: [Int], first: Size) -> List<Int> {
  claim result.size == order.size
  claim every second in first + 1..order.size {
    result[second] == @at(min(order[first], order[second]), max(order[first], order[second]))
  }

  var row = List.filled(order.size, 0)
  for second in first + 1..order.size { row[second] = @between(order[first], order[second]) }

  row
}

// The echoes of a passage, with their table of points.
pub type Grid { pub readonly echoes: List<Echo>, pub readonly weights: Weights }
  claim every echo in @echoes {
    echo.pair.first < echo.pair.second < @weights.points.size
      and @weights.points[echo.pair.first][echo.pair.second] == echo.points
  }
  claim every first, row in @weights.points {
    every second, points in row { points == 0 or joins(@echoes, first, second) }
  }
  claim in_order(@echoes)

pub fn Grid.new(line_count: Size, echoes: [Echo]) -> Grid {
  proved require in_order(echoes)
  proved require every echo in echoes { echo.pair.first < echo.pair.second < line_count }
  claim result.echoes == echoes and result.weights.points.size == line_count

  var points = List.filled(line_count, List.filled(line_count, 0))
  for echo in echoes { points[echo.pair.first][echo.pair.second] = echo.points }

  Grid { echoes, weights: Weights { points } }
}

// The rest of this file says what a table allows an arrangement to score, for the claims.

pub spec fn Weights.at(self, first: Int, second: Int) -> Int {
  if 0 <= first < @points.size and 0 <= second < @points[first].size {
    @points[first][second]
  } else {
    0
  }
}

pub spec fn Weights.total(self, pairs: [Pair]) -> Int {
  pairs.sum(pair => @at(pair.first, pair.second))
}

// Some arrangement in this shape scores `points`, and none scores more.
pub spec fn Weights.is_best(self, shape: Shape, points: Int) -> Bool {
  (any pairs: [Pair] {
    are_arranged(shape, pairs, @points.size) and @total(pairs) == points
  })
    and every rival: [Pair] {
      if are_arranged(shape, rival, @points.size) { @total(rival) <= points }
    }
}

pub spec fn Grid.allows(self, shape: Shape, brackets: [Echo]) -> Bool {
  forms(shape, brackets) and every bracket in brackets { @echoes.has(bracket) }
}

// No way to arrange the echoes in this shape scores more than `points`.
pub spec fn Grid.is_unbeaten(self, shape: Shape, points: Int) -> Bool {
  every rival: [Echo] {
    if @allows(shape, rival) { total(rival) <= points }
  }
}
