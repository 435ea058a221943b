import ./samples { Scheme, generated_lines, lines_of }

expect [2, 3, 4, 5, 8, 121, 5000].map(count => tag_points(count)) == [120, 60, 40, 30, 18, 1, 1]
expect find(lines_of("a b . c")).is_empty()

test "an echo adds up the points of the tags that its lines share" {
  expect find(lines_of("abc b . ba")) == [
    Echo { pair: Pair { first: 0, second: 1 }, tags: ["b"], points: 60 },
    Echo { pair: Pair { first: 0, second: 3 }, tags: ["a", "b"], points: 180 },
    Echo { pair: Pair { first: 1, second: 3 }, tags: ["b"], points: 60 },
  ]
}

test "the points agree with a tally made one tag at a time" (scheme: Scheme) {
  lines = generated_lines(scheme)
  var tally = Map<Pair, Int>()
  for tag in ["a", "b", "c", "d", "e"] {
    carriers = List.filled_by(lines.size, at => at).filter(at => lines[at].tags.has(tag))
    for index, first in carriers {
      for second in carriers[index + 1..] {
        others = carriers.size - 1
        tally.get_or_insert(Pair { first, second }, 0) += (120 + others - 1) / others
      }
    }
  }

  found = find(lines)
  expect found.size == tally.size
  expect Map.of(found, echo => (echo.pair, echo.points)) == tally
}
