// Finds the heaviest mirrored or parallel arrangement of a passage's echoes.
//
// Both shapes split the passage in two, and match lines of the first half with lines of the second
// half in order. A mirror just reads its second half backward. So one search serves for both: a
// weighted longest common subsequence of the halves, tried at every split.
import ./echoes { Echo, Pair }
import ./patterns { Arrangement, Shape, are_arranged, forms, total }
import ./weights { Grid, Weights }

// The two halves of a split passage. The first half's lines are the rows of the search, and the
// second half's are its columns.
data Halves { shape: Shape, rows: Size, columns: Size }

fn Halves.line_at(self, column: Size) -> Int {
  match @shape {
    :mirrored => @rows + @columns - 1 - column
    :parallel => @rows + column
  }
}

fn Halves.imbalance(self) -> Int { (@rows - @columns).abs() }

spec fn Halves.column_of(self, line: Int) -> Int {
  match @shape {
    :mirrored => @rows + @columns - 1 - line
    :parallel => line - @rows
  }
}

pub fn best(grid: Grid, shape: Shape) -> Arrangement {
  claim result.shape == shape and forms(shape, result.brackets)
  claim every bracket in result.brackets { grid.echoes.has(bracket) }
  claim result.points == total(result.brackets)
  claim grid.is_unbeaten(shape, result.points)

  halves = best_split(grid.weights, shape)
  prove grid.is_unbeaten(shape, most(grid.weights, halves, 0, 0)) by {
    prove every rival: [Echo] {
      if grid.allows(shape, rival) { total(rival) <= most(grid.weights, halves, 0, 0) }
    } by {
      some_split_bounds(
        grid.weights,
        shape,
        rival.map(echo => echo.pair),
        most(grid.weights, halves, 0, 0),
      )
    }
  }

  read_brackets(grid, halves)
}

// Returns just the best score, for a table that has no echoes behind it.
pub fn best_points(weights: Weights, shape: Shape) -> Int {
  claim weights.is_best(shape, result)

  halves = best_split(weights, shape)
  spec pairs = pairs_from(weights, halves, 0, 0)
  prove are_arranged(shape, pairs, weights.points.size)
    and weights.total(pairs) == most(weights, halves, 0, 0)
  prove every rival: [Pair] {
    if are_arranged(shape, rival, weights.points.size) {
      weights.total(rival) <= most(weights, halves, 0, 0)
    }
  } by {
    some_split_bounds(weights, shape, rival, most(weights, halves, 0, 0))
  }

  score_table(weights, halves)[0][0]
}

// Returns the heaviest echo as an arrangement by itself. A tie is settled as it is in `best`.
pub fn best_single(grid: Grid, shape: Shape) -> Arrangement {
  claim result.shape == shape and result.brackets.size == min(grid.echoes.size, 1)
  claim every bracket in result.brackets { grid.echoes.has(bracket) }
  claim result.points == total(result.brackets)
  claim every echo in grid.echoes { echo.points <= result.points }

  top_points = grid.echoes.map(echo => echo.points).max() else 0
  heaviest = grid.echoes.filter(echo => echo.points == top_points)
  bracket = heaviest.min_by(echo => tie_order(shape, echo.pair, grid.weights.points.size))
    else return Arrangement { shape, brackets: [], points: 0 }
  Arrangement { shape, brackets: [bracket], points: bracket.points }
}

fn tie_order(shape: Shape, pair: Pair, line_count: Size) -> (Int, Int, Int, Int) {
  rows = (line_count / 2).clamp(pair.first + 1, pair.second)
  halves = Halves { shape, rows, columns: line_count - rows }
  (
    halves.imbalance(),
    rows,
    pair.first,
    if shape is :mirrored { -pair.second } else { pair.second },
  )
}

// Of the splits that score the most, returns the one nearest the middle of the passage.
fn best_split(weights: Weights, shape: Shape) -> Halves {
  claim result.shape == shape and is_split_by(weights, result)
  claim bounds_splits(weights, shape, weights.points.size, most(weights, result, 0, 0))

  line_count = weights.points.size
  var chosen = Halves { shape, rows: 0, columns: line_count }, chosen_points = 0
  for rows in 1..line_count {
    invariant chosen.shape == shape
      and is_split_by(weights, chosen)
      and chosen_points == most(weights, chosen, 0, 0)

    // No split so far scores more.
    invariant bounds_splits(weights, shape, rows, chosen_points)

    halves = Halves { shape, rows, columns: line_count - rows }
    points = score_table(weights, halves)[0][0]
    if points > chosen_points
        or (points == chosen_points and halves.imbalance() < chosen.imbalance()) {
      chosen = halves
      chosen_points = points
    }
  }

  chosen
}

// Returns the most points that can be had from each row and column onward. An extra row and column
// of zeros stand for a half that's used up.
fn score_table(weights: Weights, halves: Halves) -> List<List<Int>> {
  proved require is_split_by(weights, halves)
  claim result.size == halves.rows + 1
  claim every row in 0..=halves.rows { is_score_row(weights, halves, row, result[row]) }

  var scores = List.filled(halves.rows + 1, List<Int>())
  scores[halves.rows] = List.filled(halves.columns + 1, 0)
  for row in reverse 0..halves.rows {
    scores[row] = score_row(weights, halves, row, scores[row + 1])
  }

  scores
}

fn score_row(weights: Weights, halves: Halves, row: Size, below: [Int]) -> List<Int> {
  proved require is_split_by(weights, halves) and row < halves.rows
  proved require is_score_row(weights, halves, row + 1, below)
  claim is_score_row(weights, halves, row, result)

  var scores = List.filled(halves.columns + 1, 0)
  for column in reverse 0..halves.columns {
    paired = weights.points[row][halves.line_at(column)] + below[column + 1]
    scores[column] = max(paired, max(below[column], scores[column + 1]))
  }

  scores
}

// Reads the brackets off the scores. Where there's a choice, it takes the earliest row and then the
// earliest column, which gives a mirror its widest brackets.
fn read_brackets(grid: Grid, halves: Halves) -> Arrangement {
  proved require is_split_by(grid.weights, halves)
  claim result.points == most(grid.weights, halves, 0, 0)
    and result.points == total(result.brackets)
  claim result.shape == halves.shape and forms(halves.shape, result.brackets)
  claim every bracket in result.brackets { grid.echoes.has(bracket) }

  scores = score_table(grid.weights, halves)
  var brackets = List<Echo>(), free_column = 0
  for row in 0..halves.rows {
    // No choice so far has lost points, and every bracket lies before the rows and columns left.
    invariant total(brackets) + most(grid.weights, halves, row, free_column)
      == most(grid.weights, halves, 0, 0)
    invariant every bracket in brackets {
      bracket.pair.first < row and 0 <= halves.column_of(bracket.pair.second) < free_column
    }

    target = scores[row][free_column]
    column =
      column_for(grid.weights, halves, row, free_column, target, scores[row + 1]) else continue
    brackets.push(echo_at(grid, Pair { first: row, second: halves.line_at(column) }))
    free_column = column + 1
  }

  Arrangement { shape: halves.shape, brackets, points: scores[0][0] }
}

// Returns the first column from `start` on that `row` can be paired with and still reach `target`.
fn column_for(
  weights: Weights,
  halves: Halves,
  row: Size,
  start: Size,
  target: Int,
  below: [Int],
) -> Size? {
  proved require is_split_by(weights, halves) and row < halves.rows and start <= halves.columns
  proved require is_score_row(weights, halves, row + 1, below)
    and target == most(weights, halves, row, start)
  claim match result {
    some(column) => start <= column < halves.columns
      and cell(weights, halves, row, column) + below[column + 1] == target
    none => below[start] == target
  }

  for column in start..halves.columns {
    invariant below[column] <= below[start] <= target
    invariant most(weights, halves, row, column) >= target or below[start] == target

    points = weights.points[row][halves.line_at(column)]
    if points > 0 and points + below[column + 1] == target { return column }
  }

  none
}

fn echo_at(grid: Grid, pair: Pair) -> Echo {
  grid.echoes.first_where(echo => echo.pair == pair)
    else panic("only an echo puts points in the grid")
}

// The rest of this file is the proof that the search misses nothing.

spec fn is_split_by(weights: Weights, halves: Halves) -> Bool {
  halves.rows + halves.columns == weights.points.size
}

spec fn cell(weights: Weights, halves: Halves, row: Int, column: Int) -> Int {
  line = match halves.shape {
    :mirrored => halves.rows + halves.columns - 1 - column
    :parallel => halves.rows + column
  }

  if 0 <= row < weights.points.size and 0 <= line < weights.points[row].size {
    weights.points[row][line]
  } else {
    0
  }
}

// What the table of scores holds.
spec fn most(weights: Weights, halves: Halves, row: Int, column: Int) -> Int {
  claim result >= 0
  decreases halves.rows - row + halves.columns - column

  if row >= halves.rows or column >= halves.columns { return 0 }
  paired = cell(weights, halves, row, column) + most(weights, halves, row + 1, column + 1)
  max(paired, max(most(weights, halves, row + 1, column), most(weights, halves, row, column + 1)))
}

spec fn is_score_row(weights: Weights, halves: Halves, row: Int, scores: [Int]) -> Bool {
  scores.size == halves.columns + 1
    and every column in 0..=halves.columns { scores[column] == most(weights, halves, row, column) }
}

// No split with fewer than `limit` rows scores more than `points`.
spec fn bounds_splits(weights: Weights, shape: Shape, limit: Int, points: Int) -> Bool {
  every rows in 1..min(limit, weights.points.size) {
    most(weights, Halves { shape, rows, columns: weights.points.size - rows }, 0, 0) <= points
  }
}

// Any arrangement fits the split that comes just after the first line of its last bracket.
proof fn some_split_bounds(weights: Weights, shape: Shape, rival: [Pair], points: Int) {
  require are_arranged(shape, rival, weights.points.size)
  require points >= 0 and bounds_splits(weights, shape, weights.points.size, points)
  claim weights.total(rival) <= points

  if rival.last() is some(last) {
    rows = last.first + 1
    halves = Halves { shape, rows, columns: weights.points.size - rows }
    scores_bound(weights, halves, rival, 0, 0)
  }
}

// The pairs make the shape, and lie at or after the row and the column.
spec fn Halves.holds(self, pairs: [Pair], row: Int, column: Int) -> Bool {
  are_arranged(@shape, pairs, @rows + @columns) and every pair in pairs {
    row <= pair.first < @rows and column <= @column_of(pair.second) < @columns
  }
}

// The score at a row and column is at least that of any brackets from there onward.
proof fn scores_bound(weights: Weights, halves: Halves, rival: [Pair], row: Int, column: Int) {
  require is_split_by(weights, halves) and halves.holds(rival, row, column)
  claim weights.total(rival) <= most(weights, halves, row, column)
  decreases halves.rows - row + halves.columns - column

  if rival.first() is some(head) {
    if row < head.first {
      scores_bound(weights, halves, rival, row + 1, column)
    } else if column < halves.column_of(head.second) {
      scores_bound(weights, halves, rival, row, column + 1)
    } else {
      scores_bound(weights, halves, rival[1..], row + 1, column + 1)
    }
  }
}

// Pairs that score what `most` says.
spec fn pairs_from(weights: Weights, halves: Halves, row: Size, column: Size) -> [Pair] {
  claim if is_split_by(weights, halves) {
    halves.holds(result, row, column)
      and weights.total(result) == most(weights, halves, row, column)
  }

  claim result.size <= max(halves.rows - row, 0)
  decreases halves.rows - row + halves.columns - column

  if not is_split_by(weights, halves) or row >= halves.rows or column >= halves.columns {
    return []
  }

  points = most(weights, halves, row, column)
  if points == most(weights, halves, row + 1, column) {
    return pairs_from(weights, halves, row + 1, column)
  }

  if points == most(weights, halves, row, column + 1) {
    return pairs_from(weights, halves, row, column + 1)
  }

  [Pair { first: row, second: halves.line_at(column) }]
    + pairs_from(weights, halves, row + 1, column + 1)
}
