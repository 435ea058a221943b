// Finds all the centers that a passage's best mirrors have, each by its innermost bracket.
import ./echoes { Echo, Pair, in_order }
import ./patterns { total }
import ./weights { Grid, Weights }

// The echo is the innermost bracket of some mirror that scores `points`.
pub spec fn is_center(grid: Grid, echo: Echo, points: Int) -> Bool {
  any mirror: [Echo] {
    grid.allows(:mirrored, mirror) and total(mirror) == points and mirror.last() == echo
  }
}

// Returns the innermost bracket of each mirror that scores `best`, the most that any mirror does.
// Such an echo makes up that score together with the best brackets around it.
pub fn find(grid: Grid, best: Int) -> List<Echo> {
  proved require grid.is_unbeaten(:mirrored, best)
  claim in_order(result)
  claim every echo: Echo { result.has(echo) == is_center(grid, echo, best) }

  var centers = List<Echo>(), first = 0, outer = List.filled(grid.weights.points.size, 0)
  for at, echo in grid.echoes {
    invariant is_outer_row(grid.weights, first, outer)
    invariant first == if at == 0 { 0 } else { grid.echoes[at - 1].pair.first }
    invariant centers == grid.echoes[..at].filter(done => most_with(grid, done) == best)

    while first < echo.pair.first {
      outer = outer_row(grid.weights, first, outer)
      first += 1
    }

    if echo.points + outer[echo.pair.second] == best { centers.push(echo) }
  }

  prove every echo: Echo { centers.has(echo) == is_center(grid, echo, best) } by {
    a_center_makes_up_the_best(grid, echo, best)
  }

  centers
}

// `above` has, for each later line, the most points that a mirror can have around that line and
// `first`. Returns the same for the line after `first`.
fn outer_row(weights: Weights, first: Size, above: [Int]) -> List<Int> {
  proved require first < weights.points.size and is_outer_row(weights, first, above)
  claim is_outer_row(weights, first + 1, result)

  var scores = List.filled(weights.points.size, 0)
  for second in reverse 0..weights.points.size - 1 {
    paired = weights.points[first][second + 1] + above[second + 1]
    scores[second] = max(paired, max(above[second], scores[second + 1]))
  }

  scores
}

// The rest of this file is the proof that the search misses no center, and makes none up.

// The most points that a mirror can have from lines before `first` and after `second`.
spec fn around(weights: Weights, first: Int, second: Int) -> Int {
  claim result >= 0
  decreases first + weights.points.size - second

  if not (0 < first <= weights.points.size and 0 <= second < weights.points.size - 1) { return 0 }
  paired = weights.points[first - 1][second + 1] + around(weights, first - 1, second + 1)
  max(paired, max(around(weights, first - 1, second), around(weights, first, second + 1)))
}

spec fn is_outer_row(weights: Weights, first: Int, scores: [Int]) -> Bool {
  scores.size == weights.points.size
    and every second in 0..weights.points.size { scores[second] == around(weights, first, second) }
}

// The most that a mirror can score with this as its innermost bracket.
spec fn most_with(grid: Grid, echo: Echo) -> Int {
  echo.points + around(grid.weights, echo.pair.first, echo.pair.second)
}

spec fn surrounds(grid: Grid, mirror: [Echo], first: Int, second: Int) -> Bool {
  grid.allows(:mirrored, mirror)
    and every bracket in mirror { bracket.pair.first < first and second < bracket.pair.second }
}

proof fn a_center_makes_up_the_best(grid: Grid, echo: Echo, best: Int) {
  require grid.is_unbeaten(:mirrored, best)
  claim is_center(grid, echo, best) == (grid.echoes.has(echo) and most_with(grid, echo) == best)

  if grid.echoes.has(echo) {
    Pair { first, second } = echo.pair
    best_mirror = mirror_around(grid, first, second) + [echo]
    prove grid.allows(:mirrored, best_mirror)
      and total(best_mirror) == most_with(grid, echo)
      and best_mirror.last() == echo
    prove every mirror: [Echo] {
      if grid.allows(:mirrored, mirror) and mirror.last() == echo {
        total(mirror) <= most_with(grid, echo)
      }
    } by {
      around_bounds(grid, mirror[..mirror.size - 1], first, second)
    }
  }
}

proof fn around_bounds(grid: Grid, mirror: [Echo], first: Int, second: Int) {
  require 0 <= first < second < grid.weights.points.size and surrounds(grid, mirror, first, second)
  claim total(mirror) <= around(grid.weights, first, second)
  decreases first + grid.weights.points.size - second

  if mirror.last() is some(inner) {
    if inner.pair.first < first - 1 {
      around_bounds(grid, mirror, first - 1, second)
    } else if second + 1 < inner.pair.second {
      around_bounds(grid, mirror, first, second + 1)
    } else {
      around_bounds(grid, mirror[..mirror.size - 1], first - 1, second + 1)
    }
  }
}

// Brackets that score what `around` says.
spec fn mirror_around(grid: Grid, first: Int, second: Int) -> [Echo] {
  claim if first < second { surrounds(grid, result, first, second) }
  claim total(result) == around(grid.weights, first, second) and result.size <= max(first, 0)
  decreases first + grid.weights.points.size - second

  if not (0 < first <= grid.weights.points.size and 0 <= second < grid.weights.points.size - 1) {
    return []
  }

  if around(grid.weights, first, second) == around(grid.weights, first - 1, second) {
    return mirror_around(grid, first - 1, second)
  }

  if around(grid.weights, first, second) == around(grid.weights, first, second + 1) {
    return mirror_around(grid, first, second + 1)
  }

  outer = mirror_around(grid, first - 1, second + 1)
  inner = grid.echoes.first_where(
    echo => echo.pair.first == first - 1 and echo.pair.second == second + 1
  ) else return outer
  outer + [inner]
}
