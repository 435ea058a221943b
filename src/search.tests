import ./passage { Line }
import ./samples { Scheme, generated_lines, lines_of }

fn best_of(lines: [Line], shape: Shape) -> Arrangement {
  best(Grid.new(lines.size, echoes.find(lines)), shape)
}

fn summary(scheme: Str, shape: Shape) -> Text {
  found = best_of(lines_of(scheme), shape)
  pairs: List<Text> = found.brackets.map(echo => "{echo.pair.first + 1}-{echo.pair.second + 1}")
  "{found.points}: {pairs.join(" ")}"
}

expect summary("a b c . c b a", :mirrored) == "360: 1-7 2-6 3-5"
expect summary("a b c a b c", :parallel) == "360: 1-4 2-5 3-6"
expect summary("a b c a b c", :mirrored) == "120: 1-4"
expect summary("a b b a . . . . .", :mirrored) == "240: 1-4 2-3"
expect summary("a", each(Shape.all)) == "0: "
expect summary("a b c", each(Shape.all)) == "0: "

test "two halves are parallel, and two couplets are not" {
  expect summary("a a b b", :parallel) == "120: 1-2"
}

test "one rare echo outweighs several common ones" {
  expect summary("r c r c c c c c", :mirrored) == "120: 1-3"
}

test "a tie goes to the split nearest the middle, and then to the widest bracket" {
  expect summary("a a b b c c", :mirrored) == "120: 3-4"
  expect summary(". a a . . a", :mirrored) == "60: 2-6"
}

test "in breaking a tie, a parallel may turn in any gap between its halves" {
  expect summary("a b c a b c a b c", :parallel) == "180: 1-7 2-8 3-9"
  expect summary("a b c d e f d e f a b c", :parallel) == "360: 1-10 2-11 3-12"
}

// Whether the lines spell out the shape. The first lines of the brackets, followed by their second
// lines (backward for a mirror), have to be in the passage's order.
fn spells(shape: Shape, brackets: [Echo]) -> Bool {
  seconds = brackets.map(echo => echo.pair.second)
  order = brackets.map(echo => echo.pair.first)
    + if shape is :mirrored { seconds.reversed() } else { seconds }
  every i in 1..order.size { order[i - 1] < order[i] }
}

// Tries every way to extend `chosen` with some of `rest`.
fn most_by_brute_force(shape: Shape, chosen: List<Echo>, rest: [Echo]) -> Int {
  var most = chosen.sum(echo => echo.points)
  for at, echo in rest {
    longer = chosen + [echo]
    if spells(shape, longer) {
      most = max(most, most_by_brute_force(shape, longer, rest[at + 1..]))
    }
  }

  most
}

test "the search agrees with trying every arrangement" (scheme: Scheme, shape: Shape) {
  lines = generated_lines(scheme)
  found = best_of(lines, shape)
  expect spells(shape, found.brackets)
  expect found.points == found.brackets.sum(echo => echo.points)
  expect found.points == most_by_brute_force(shape, [], echoes.find(lines))
}
