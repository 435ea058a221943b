// Finds the heaviest mirrored or parallel arrangement of a passage's echoes.
//
// Both shapes split the passage in two, and match lines of the first half with lines of the second
// half in order. A mirror just reads its second half backward. So one search serves for both: a
// weighted longest common subsequence of the halves, tried at every split.
import ./echoes { Echo, Pair }

pub type Shape = mirrored | parallel

// The brackets are in order of their first lines, so a mirror's outermost one is first.
pub data Arrangement { shape: Shape, brackets: List<Echo>, points: Int }

// Whether bracket `b` may come after `a`: inside it as in A B B′ A′, or in step as in A B A′ B′.
pub spec fn follows(shape: Shape, a: Pair, b: Pair) -> Bool {
  match shape {
    :mirrored => a.first < b.first < b.second < a.second
    :parallel => a.first < b.first < a.second < b.second
  }
}

pub spec fn forms(shape: Shape, brackets: [Echo]) -> Bool {
  every j in 0..brackets.size {
    every i in 0..j { follows(shape, brackets[i].pair, brackets[j].pair) }
  }
}

// The echoes of a passage, with their points in a table by first and second line. The table has 0
// for two lines that don't echo.
pub type Grid { pub readonly echoes: List<Echo>, points: List<List<Int>> }

pub fn Grid.new(line_count: Size, echoes: [Echo]) -> Grid {
  claim result.echoes == echoes

  var points = List.filled(line_count, List.filled(line_count, 0))
  for echo in echoes { points[echo.pair.first][echo.pair.second] = echo.points }
  Grid { echoes, points }
}

// The two halves of a split passage. The first half's lines are the rows of the search, and the
// second half's are its columns.
data Halves { shape: Shape, rows: Size, columns: Size }

fn Halves.line_at(self, column: Size) -> Int {
  match @shape {
    :mirrored => @rows + @columns - 1 - column
    :parallel => @rows + column
  }
}

spec fn Halves.column_of(self, line: Int) -> Int {
  match @shape {
    :mirrored => @rows + @columns - 1 - line
    :parallel => line - @rows
  }
}

pub fn Grid.best(self, shape: Shape) -> Arrangement {
  claim result.shape == shape and forms(shape, result.brackets)
  claim every bracket in result.brackets { @echoes.has(bracket) }

  @trace(@best_split(shape))
}

// Of the splits that score the most, returns the one nearest the middle of the passage.
fn Grid.best_split(self, shape: Shape) -> Halves {
  claim result.shape == shape

  line_count = @points.size
  var best = Halves { shape, rows: 0, columns: line_count }, best_points = 0
  for rows in 1..line_count {
    halves = Halves { shape, rows, columns: line_count - rows }
    points = @scores(halves)[0][0]
    if points > best_points or (points == best_points and halves.imbalance() < best.imbalance()) {
      best = halves
      best_points = points
    }
  }

  best
}

fn Halves.imbalance(self) -> Int { (@rows - @columns).abs() }

// Returns the most points that can be had from each row and column onward. An extra row and column
// of zeros stand for a half that's used up.
fn Grid.scores(self, halves: Halves) -> List<List<Int>> {
  var scores = List.filled(halves.rows + 1, List<Int>())
  scores[halves.rows] = List.filled(halves.columns + 1, 0)
  for row in reverse 0..halves.rows { scores[row] = @score_row(halves, row, scores[row + 1]) }
  scores
}

fn Grid.score_row(self, halves: Halves, row: Size, below: [Int]) -> List<Int> {
  var scores = List.filled(halves.columns + 1, 0)
  for column in reverse 0..halves.columns {
    paired = @points[row][halves.line_at(column)] + below[column + 1]
    scores[column] = max(paired, max(below[column], scores[column + 1]))
  }

  scores
}

// Reads the brackets off the scores. Where there's a choice, it takes the earliest row and then the
// earliest column, which gives a mirror its widest brackets.
fn Grid.trace(self, halves: Halves) -> Arrangement {
  claim result.shape == halves.shape and forms(halves.shape, result.brackets)
  claim every bracket in result.brackets { @echoes.has(bracket) }

  scores = @scores(halves)
  var brackets = List<Echo>(), free_column = 0
  for row in 0..halves.rows {
    invariant 0 <= free_column <= halves.columns
    invariant forms(halves.shape, brackets)
    invariant every bracket in brackets {
      bracket.pair.first < row and 0 <= halves.column_of(bracket.pair.second) < free_column
    }

    target = scores[row][free_column]
    column = @column_for(halves, row, free_column, target, scores[row + 1]) else continue
    brackets.push(@echo_at(Pair { first: row, second: halves.line_at(column) }))
    free_column = column + 1
  }

  Arrangement { shape: halves.shape, brackets, points: scores[0][0] }
}

// Returns the first column from `start` on that `row` can be paired with and still reach `target`.
fn Grid.column_for(
  self,
  halves: Halves,
  row: Size,
  start: Size,
  target: Int,
  below: [Int],
) -> Size? {
  claim if result is some(column) { start <= column < halves.columns }

  for column in start..halves.columns {
    points = @points[row][halves.line_at(column)]
    if points > 0 and points + below[column + 1] == target { return column }
  }

  none
}

fn Grid.echo_at(self, pair: Pair) -> Echo {
  @echoes.first_where(echo => echo.pair == pair) else panic("only an echo puts points in the grid")
}
