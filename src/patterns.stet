// Finds the heaviest mirrored or parallel arrangement of a passage's echoes.
//
// Both shapes split the passage in two, and match lines of the first half with lines of the second
// half in order. A mirror just reads its second half backward. So one search serves for both: a
// weighted longest common subsequence of the halves, tried at every split.
import ./echoes { Echo, Pair, in_order, joins }

pub type Shape = mirrored | parallel

// The brackets are in order of their first lines, so a mirror's outermost one is first.
pub data Arrangement { shape: Shape, brackets: List<Echo>, points: Int }

// Whether bracket `b` may come after `a`: inside it as in A B B′ A′, or in step as in A B A′ B′.
pub spec fn follows(shape: Shape, a: Pair, b: Pair) -> Bool {
  match shape {
    :mirrored => a.first < b.first < b.second < a.second
    :parallel => a.first < b.first < a.second < b.second
  }
}

pub spec fn forms(shape: Shape, brackets: [Echo]) -> Bool {
  every j in 0..brackets.size {
    every i in 0..j { follows(shape, brackets[i].pair, brackets[j].pair) }
  }
}

// The points of a passage's echoes, in a table by first and second line. It has 0 for two lines
// that don't echo. That's all it takes to find the best score, though not the brackets.
pub type Weights { pub readonly points: List<List<Int>> }
  claim every row in @points { row.size == @points.size }

// The echoes of a passage, with their table of points.
pub type Grid { pub readonly echoes: List<Echo>, pub readonly weights: Weights }
  claim every echo in @echoes {
    echo.pair.first < echo.pair.second < @weights.points.size
      and @weights.points[echo.pair.first][echo.pair.second] == echo.points
  }
  claim every first, row in @weights.points {
    every second, points in row { points == 0 or joins(@echoes, first, second) }
  }
  claim in_order(@echoes)

pub fn Grid.new(line_count: Size, echoes: [Echo]) -> Grid {
  proved require in_order(echoes)
  proved require every echo in echoes { echo.pair.first < echo.pair.second < line_count }
  claim result.echoes == echoes and result.weights.points.size == line_count

  var points = List.filled(line_count, List.filled(line_count, 0))
  for echo in echoes { points[echo.pair.first][echo.pair.second] = echo.points }

  Grid { echoes, weights: Weights { points } }
}

pub spec fn total(brackets: [Echo]) -> Int { brackets.sum(bracket => bracket.points) }

pub spec fn Grid.allows(self, shape: Shape, brackets: [Echo]) -> Bool {
  forms(shape, brackets) and every bracket in brackets { @echoes.has(bracket) }
}

// No way to arrange the echoes in this shape scores more than `points`.
pub spec fn Grid.is_unbeaten(self, shape: Shape, points: Int) -> Bool {
  every rival: [Echo] {
    if @allows(shape, rival) { total(rival) <= points }
  }
}

// The two halves of a split passage. The first half's lines are the rows of the search, and the
// second half's are its columns.
data Halves { shape: Shape, rows: Size, columns: Size }

fn Halves.line_at(self, column: Size) -> Int {
  match @shape {
    :mirrored => @rows + @columns - 1 - column
    :parallel => @rows + column
  }
}

spec fn Halves.column_of(self, line: Int) -> Int {
  match @shape {
    :mirrored => @rows + @columns - 1 - line
    :parallel => line - @rows
  }
}

pub fn Grid.best(self, shape: Shape) -> Arrangement {
  claim result.shape == shape and forms(shape, result.brackets)
  claim every bracket in result.brackets { @echoes.has(bracket) }
  claim result.points == total(result.brackets)
  claim @is_unbeaten(shape, result.points)

  halves = @weights.best_split(shape)
  prove @is_unbeaten(shape, @weights.most(halves, 0, 0)) by {
    prove every rival: [Echo] {
      if @allows(shape, rival) { total(rival) <= @weights.most(halves, 0, 0) }
    } by {
      some_split_bounds(@weights, shape, rival.map(echo => echo.pair), @weights.most(halves, 0, 0))
    }
  }

  @trace(halves)
}

// The pairs are among the first `line_count` lines, and make the shape.
pub spec fn are_arranged(shape: Shape, pairs: [Pair], line_count: Int) -> Bool {
  (every pair in pairs { pair.first < pair.second < line_count }) and every j in 0..pairs.size {
    every i in 0..j { follows(shape, pairs[i], pairs[j]) }
  }
}

pub spec fn Weights.at(self, first: Int, second: Int) -> Int {
  if 0 <= first < @points.size and 0 <= second < @points[first].size {
    @points[first][second]
  } else {
    0
  }
}

pub spec fn Weights.total(self, pairs: [Pair]) -> Int {
  pairs.sum(pair => @at(pair.first, pair.second))
}

// Some arrangement in this shape scores `points`, and none scores more.
pub spec fn Weights.is_best(self, shape: Shape, points: Int) -> Bool {
  (any pairs: [Pair] {
    are_arranged(shape, pairs, @points.size) and @total(pairs) == points
  })
    and every rival: [Pair] {
      if are_arranged(shape, rival, @points.size) { @total(rival) <= points }
    }
}

pub fn Weights.best_points(self, shape: Shape) -> Int {
  claim @is_best(shape, result)

  halves = @best_split(shape)
  spec best = @pairs_from(halves, 0, 0)
  prove are_arranged(shape, best, @points.size) and @total(best) == @most(halves, 0, 0)
  prove every rival: [Pair] {
    if are_arranged(shape, rival, @points.size) { @total(rival) <= @most(halves, 0, 0) }
  } by {
    some_split_bounds(self, shape, rival, @most(halves, 0, 0))
  }

  @scores(halves)[0][0]
}

// The points of two lines, whichever comes first.
pub fn Weights.between(self, a: Int, b: Int) -> Int {
  claim result == @at(min(a, b), max(a, b))

  @points[min(a, b)][max(a, b)]
}

// The table for the lines at these positions, written in this order.
pub fn Weights.reordered(self, order: [Int]) -> Weights {
  claim result.points.size == order.size
  claim every second in 0..order.size {
    every first in 0..second {
      result.at(first, second)
        == @at(min(order[first], order[second]), max(order[first], order[second]))
    }
  }

  Weights { points: List.filled_by(order.size, first => @reordered_row(order, first)) }
}

fn Weights.reordered_row(self, order: [Int], first: Size) -> List<Int> {
  claim result.size == order.size
  claim every second in first + 1..order.size {
    result[second] == @at(min(order[first], order[second]), max(order[first], order[second]))
  }

  var row = List.filled(order.size, 0)
  for second in first + 1..order.size { row[second] = @between(order[first], order[second]) }

  row
}

// Returns the heaviest echo as an arrangement by itself. A tie is settled as it is in `best`.
pub fn Grid.best_single(self, shape: Shape) -> Arrangement {
  claim result.shape == shape and result.brackets.size == min(@echoes.size, 1)
  claim every bracket in result.brackets { @echoes.has(bracket) }
  claim result.points == total(result.brackets)
  claim every echo in @echoes { echo.points <= result.points }

  most = @echoes.map(echo => echo.points).max() else 0
  heaviest = @echoes.filter(echo => echo.points == most)
  bracket = heaviest.min_by(echo => tie_order(shape, echo.pair, @weights.points.size))
    else return Arrangement { shape, brackets: [], points: 0 }
  Arrangement { shape, brackets: [bracket], points: bracket.points }
}

fn tie_order(shape: Shape, pair: Pair, line_count: Size) -> (Int, Int, Int, Int) {
  rows = (line_count / 2).clamp(pair.first + 1, pair.second)
  halves = Halves { shape, rows, columns: line_count - rows }
  (
    halves.imbalance(),
    rows,
    pair.first,
    if shape is :mirrored { -pair.second } else { pair.second },
  )
}

// Of the splits that score the most, returns the one nearest the middle of the passage.
fn Weights.best_split(self, shape: Shape) -> Halves {
  claim result.shape == shape and @is_split_by(result)
  claim @bounds_splits(shape, @points.size, @most(result, 0, 0))

  line_count = @points.size
  var best = Halves { shape, rows: 0, columns: line_count }, best_points = 0
  for rows in 1..line_count {
    invariant best.shape == shape and @is_split_by(best) and best_points == @most(best, 0, 0)

    // No split so far scores more.
    invariant @bounds_splits(shape, rows, best_points)

    halves = Halves { shape, rows, columns: line_count - rows }
    points = @scores(halves)[0][0]
    if points > best_points or (points == best_points and halves.imbalance() < best.imbalance()) {
      best = halves
      best_points = points
    }
  }

  best
}

fn Halves.imbalance(self) -> Int { (@rows - @columns).abs() }

// Returns the most points that can be had from each row and column onward. An extra row and column
// of zeros stand for a half that's used up.
fn Weights.scores(self, halves: Halves) -> List<List<Int>> {
  proved require @is_split_by(halves)
  claim result.size == halves.rows + 1
  claim every row in 0..=halves.rows { @is_score_row(halves, row, result[row]) }

  var scores = List.filled(halves.rows + 1, List<Int>())
  scores[halves.rows] = List.filled(halves.columns + 1, 0)
  for row in reverse 0..halves.rows { scores[row] = @score_row(halves, row, scores[row + 1]) }

  scores
}

fn Weights.score_row(self, halves: Halves, row: Size, below: [Int]) -> List<Int> {
  proved require @is_split_by(halves) and row < halves.rows
  proved require @is_score_row(halves, row + 1, below)
  claim @is_score_row(halves, row, result)

  var scores = List.filled(halves.columns + 1, 0)
  for column in reverse 0..halves.columns {
    paired = @points[row][halves.line_at(column)] + below[column + 1]
    scores[column] = max(paired, max(below[column], scores[column + 1]))
  }

  scores
}

// Reads the brackets off the scores. Where there's a choice, it takes the earliest row and then the
// earliest column, which gives a mirror its widest brackets.
fn Grid.trace(self, halves: Halves) -> Arrangement {
  proved require @weights.is_split_by(halves)
  claim result.points == @weights.most(halves, 0, 0) and result.points == total(result.brackets)
  claim result.shape == halves.shape and forms(halves.shape, result.brackets)
  claim every bracket in result.brackets { @echoes.has(bracket) }

  scores = @weights.scores(halves)
  var brackets = List<Echo>(), free_column = 0
  for row in 0..halves.rows {
    // No choice so far has lost points, and every bracket lies before the rows and columns left.
    invariant total(brackets) + @weights.most(halves, row, free_column)
      == @weights.most(halves, 0, 0)
    invariant every bracket in brackets {
      bracket.pair.first < row and 0 <= halves.column_of(bracket.pair.second) < free_column
    }

    target = scores[row][free_column]
    column = @weights.column_for(halves, row, free_column, target, scores[row + 1]) else continue
    brackets.push(@echo_at(Pair { first: row, second: halves.line_at(column) }))
    free_column = column + 1
  }

  Arrangement { shape: halves.shape, brackets, points: scores[0][0] }
}

// Returns the first column from `start` on that `row` can be paired with and still reach `target`.
fn Weights.column_for(
  self,
  halves: Halves,
  row: Size,
  start: Size,
  target: Int,
  below: [Int],
) -> Size? {
  proved require @is_split_by(halves) and row < halves.rows and start <= halves.columns
  proved require @is_score_row(halves, row + 1, below) and target == @most(halves, row, start)
  claim match result {
    some(column) =>
      start <= column < halves.columns and @cell(halves, row, column) + below[column + 1] == target
    none => below[start] == target
  }

  for column in start..halves.columns {
    invariant below[column] <= below[start] <= target
    invariant @most(halves, row, column) >= target or below[start] == target

    points = @points[row][halves.line_at(column)]
    if points > 0 and points + below[column + 1] == target { return column }
  }

  none
}

fn Grid.echo_at(self, pair: Pair) -> Echo {
  @echoes.first_where(echo => echo.pair == pair) else panic("only an echo puts points in the grid")
}

// The rest of this file is the proof that the search misses nothing.

spec fn Weights.is_split_by(self, halves: Halves) -> Bool {
  halves.rows + halves.columns == @points.size
}

spec fn Weights.cell(self, halves: Halves, row: Int, column: Int) -> Int {
  line = match halves.shape {
    :mirrored => halves.rows + halves.columns - 1 - column
    :parallel => halves.rows + column
  }

  if 0 <= row < @points.size and 0 <= line < @points[row].size { @points[row][line] } else { 0 }
}

// What the table of scores holds.
spec fn Weights.most(self, halves: Halves, row: Int, column: Int) -> Int {
  claim result >= 0
  decreases halves.rows - row + halves.columns - column

  if row >= halves.rows or column >= halves.columns { return 0 }
  paired = @cell(halves, row, column) + @most(halves, row + 1, column + 1)
  max(paired, max(@most(halves, row + 1, column), @most(halves, row, column + 1)))
}

spec fn Weights.is_score_row(self, halves: Halves, row: Int, scores: [Int]) -> Bool {
  scores.size == halves.columns + 1
    and every column in 0..=halves.columns { scores[column] == @most(halves, row, column) }
}

// No split with fewer than `limit` rows scores more than `points`.
spec fn Weights.bounds_splits(self, shape: Shape, limit: Int, points: Int) -> Bool {
  every rows in 1..min(limit, @points.size) {
    @most(Halves { shape, rows, columns: @points.size - rows }, 0, 0) <= points
  }
}

// Any arrangement fits the split that comes just after the first line of its last bracket.
proof fn some_split_bounds(weights: Weights, shape: Shape, rival: [Pair], points: Int) {
  require are_arranged(shape, rival, weights.points.size)
  require points >= 0 and weights.bounds_splits(shape, weights.points.size, points)
  claim weights.total(rival) <= points

  if rival.last() is some(last) {
    rows = last.first + 1
    halves = Halves { shape, rows, columns: weights.points.size - rows }
    scores_bound(weights, halves, rival, 0, 0)
  }
}

// The pairs make the shape, and lie at or after the row and the column.
spec fn Halves.holds(self, pairs: [Pair], row: Int, column: Int) -> Bool {
  are_arranged(@shape, pairs, @rows + @columns) and every pair in pairs {
    row <= pair.first < @rows and column <= @column_of(pair.second) < @columns
  }
}

// The score at a row and column is at least that of any brackets from there onward.
proof fn scores_bound(weights: Weights, halves: Halves, rival: [Pair], row: Int, column: Int) {
  require weights.is_split_by(halves) and halves.holds(rival, row, column)
  claim weights.total(rival) <= weights.most(halves, row, column)
  decreases halves.rows - row + halves.columns - column

  if rival.first() is some(head) {
    if row < head.first {
      scores_bound(weights, halves, rival, row + 1, column)
    } else if column < halves.column_of(head.second) {
      scores_bound(weights, halves, rival, row, column + 1)
    } else {
      scores_bound(weights, halves, rival[1..], row + 1, column + 1)
    }
  }
}

// Pairs that score what `most` says.
spec fn Weights.pairs_from(self, halves: Halves, row: Size, column: Size) -> [Pair] {
  claim if @is_split_by(halves) {
    halves.holds(result, row, column) and @total(result) == @most(halves, row, column)
  }

  claim result.size <= max(halves.rows - row, 0)
  decreases halves.rows - row + halves.columns - column

  if not @is_split_by(halves) or row >= halves.rows or column >= halves.columns { return [] }
  most = @most(halves, row, column)
  if most == @most(halves, row + 1, column) { return @pairs_from(halves, row + 1, column) }
  if most == @most(halves, row, column + 1) { return @pairs_from(halves, row, column + 1) }
  [Pair { first: row, second: halves.line_at(column) }] + @pairs_from(halves, row + 1, column + 1)
}
