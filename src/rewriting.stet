// What a passage would score if it were written out in another order, and the proof that its table
// of points can be reordered instead. Only claims use this module.
import ./echoes { Pair, carriers, earned, shared_tags }
import ./passage { Line }
import ./patterns { Shape, are_arranged }
import ./weights { Weights }

pub spec fn earned_by(lines: [Line], pairs: [Pair]) -> Int {
  pairs.sum(pair => earned(lines, pair))
}

// Some arrangement of the lines in this shape earns `points`, and none earns more.
pub spec fn is_best(lines: [Line], shape: Shape, points: Int) -> Bool {
  is_reached(lines, shape, points) and every rival: [Pair] {
    if are_arranged(shape, rival, lines.size) { earned_by(lines, rival) <= points }
  }
}

spec fn is_reached(lines: [Line], shape: Shape, points: Int) -> Bool {
  any pairs: [Pair] {
    are_arranged(shape, pairs, lines.size) and earned_by(lines, pairs) == points
  }
}

// What the lines at two different positions earn.
spec fn between(lines: [Line], a: Int, b: Int) -> Int {
  (first, second) = (min(a, b), max(a, b))
  if 0 <= first < second < lines.size <= Size.max_items() {
    earned(lines, Pair { first, second })
  } else {
    0
  }
}

// `places` has the positions of just the lines that are in some echo, from top to bottom.
pub spec fn are_echoing(lines: [Line], places: [Int]) -> Bool {
  has_every_echo(lines, places) and every place in places { is_echoing(lines, place) }
}

pub spec fn is_echoing(lines: [Line], line: Int) -> Bool {
  any other in 0..lines.size { between(lines, line, other) != 0 }
}

spec fn has_every_echo(lines: [Line], places: [Int]) -> Bool {
  (every place in places { 0 <= place < lines.size })
    and (every j in 0..places.size {
      every i in 0..j { places[i] < places[j] }
    })
    and every a in 0..lines.size {
      every b in 0..lines.size { between(lines, a, b) == 0 or places.has(a) }
    }
}

// `rewritten` has the same lines. Those at `places` are in this order, and the others stay put.
pub spec fn is_rewriting(lines: [Line], places: [Int], order: [Int], rewritten: [Line]) -> Bool {
  is_permutation(rewritten, lines)
    and order.size == places.size
    and (every at, place in places {
      rewritten.get(place) == lines.get(places.get(order[at]) else -1)
    })
    and every at in 0..lines.size { places.has(at) or rewritten.get(at) == lines[at] }
}

// The table has a row and a column for every line, at the line's own position.
pub spec fn is_full_table(lines: [Line], weights: Weights) -> Bool {
  weights.points.size == lines.size and every second in 0..lines.size {
    every first in 0..second { weights.at(first, second) == between(lines, first, second) }
  }
}

// The table has a row and a column for just the lines at `places`, by their positions in that list.
// The lines that it leaves out are in no echo.
pub spec fn is_packed_table(lines: [Line], places: [Int], weights: Weights) -> Bool {
  has_every_echo(lines, places)
    and weights.points.size == places.size
    and every second in 0..places.size {
      every first in 0..second {
        weights.at(first, second) == between(lines, places[first], places[second])
      }
    }
}

pub proof fn the_table_is_reordered(
  lines: [Line],
  weights: Weights,
  places: [Int],
  order: [Int],
  rewritten: [Line],
  reordered: Weights,
) {
  require lines.size <= Size.max_items()
  require is_full_table(lines, weights) and are_echoing(lines, places)
  require is_permutation(order, range_list(0, places.size))
  require is_rewriting(lines, places, order, rewritten)
  require reordered.points.size == order.size and every second in 0..order.size {
    every first in 0..second {
      a = places.get(order[first]) else 0
      b = places.get(order[second]) else 0
      reordered.at(first, second) == weights.at(min(a, b), max(a, b))
    }
  }

  claim is_packed_table(rewritten, places, reordered)

  prove every second in 0..places.size {
    every first in 0..second {
      reordered.at(first, second) == between(rewritten, places[first], places[second])
    }
  } by {
    moved_lines_earn_the_same(
      lines,
      rewritten,
      places[order[first]],
      places[order[second]],
      places[first],
      places[second],
    )
  }

  prove every a in 0..lines.size {
    every b in 0..lines.size { between(rewritten, a, b) == 0 or places.has(a) }
  } by {
    if a != b and not places.has(a) {
      spec source = if places.find(b) is some(at) { places[order[at]] } else { b }
      moved_lines_earn_the_same(lines, rewritten, a, source, a, b)
    }
  }
}

// The lines at `a` and `b` have moved to `c` and `d`.
proof fn moved_lines_earn_the_same(
  lines: [Line],
  rewritten: [Line],
  a: Int,
  b: Int,
  c: Int,
  d: Int,
) {
  require is_permutation(rewritten, lines) and lines.size == rewritten.size <= Size.max_items()
  require 0 <= a < lines.size and 0 <= b < lines.size and a != b
  require 0 <= c < lines.size and 0 <= d < lines.size and c != d
  require rewritten[c] == lines[a] and rewritten[d] == lines[b]
  claim between(rewritten, c, d) == between(lines, a, b)

  prove every tag: Text { carriers(rewritten, tag) == carriers(lines, tag) }
  prove is_permutation(shared_tags(lines[a], lines[b]), shared_tags(lines[b], lines[a]))
}

pub proof fn other_lines_change_no_score(
  lines: [Line],
  places: [Int],
  weights: Weights,
  shape: Shape,
  points: Int,
) {
  require lines.size <= Size.max_items()
  require is_packed_table(lines, places, weights) and weights.is_best(shape, points)
  claim is_best(lines, shape, points)

  prove every pairs: [Pair] {
    if are_arranged(shape, pairs, places.size) { is_reached(lines, shape, weights.total(pairs)) }
  } by {
    spreading_keeps_the_score(lines, places, weights, shape, pairs)
  }

  prove every rival: [Pair] {
    if are_arranged(shape, rival, lines.size) { earned_by(lines, rival) <= points }
  } by {
    packing_keeps_the_score(lines, places, weights, shape, rival)
  }
}

proof fn spreading_keeps_the_score(
  lines: [Line],
  places: [Int],
  weights: Weights,
  shape: Shape,
  pairs: [Pair],
) {
  require lines.size <= Size.max_items() and pairs.size <= Size.max_items()
  require is_packed_table(lines, places, weights) and are_arranged(shape, pairs, places.size)
  claim is_reached(lines, shape, weights.total(pairs))

  spec spread = pairs.map(pair => Pair { first: places[pair.first], second: places[pair.second] })
  prove earned_by(lines, spread) == weights.total(pairs)
}

// The pairs whose lines are both at `places`, by their positions in that list.
spec fn packed(places: [Int], pairs: [Pair]) -> [Pair] {
  pairs.filter(pair => places.has(pair.first) and places.has(pair.second)).map(pair => Pair {
    first: position(places, pair.first),
    second: position(places, pair.second),
  })
}

spec fn position(places: [Int], line: Int) -> Size {
  claim if places.has(line) and places.size <= Size.max_items() {
    result < places.size and places[result] == line
  }

  Size.of(places.find(line) else 0) else 0
}

proof fn packing_keeps_the_score(
  lines: [Line],
  places: [Int],
  weights: Weights,
  shape: Shape,
  pairs: [Pair],
) {
  require lines.size <= Size.max_items()
  require is_packed_table(lines, places, weights) and are_arranged(shape, pairs, lines.size)
  claim are_arranged(shape, packed(places, pairs), places.size)
  claim weights.total(packed(places, pairs)) == earned_by(lines, pairs)
  decreases pairs.size

  if pairs.last() is some(last) {
    packing_keeps_the_score(lines, places, weights, shape, pairs[..pairs.size - 1])
    prove packed(places, pairs) == packed(places, pairs[..pairs.size - 1]) + packed(places, [last])
    prove earned(lines, last) == between(lines, last.first, last.second)
      and earned(lines, last) == between(lines, last.second, last.first)
    prove weights.total(packed(places, [last])) == earned(lines, last)
  }
}
