// A slow model of the analysis, written from NOTES.md and README.md. It tries every arrangement,
// and calls none of the code that it checks.
import ./passage { Line }
import ./patterns { Shape }

// An echo. Its lines are counted from 0.
pub data Link { first: Int, second: Int, tags: List<Text>, points: Int }

pub data Outcome {
  headline: Text,
  shape: Shape,
  drawn: List<Link>,
  other: List<Link>,
  left_out: List<Link>,
  has_pattern: Bool,
  other_centers: List<Link>,
}

pub fn outcome(lines: [Line], wanted: Shape?) -> Outcome {
  links = links_of(lines)
  mirrored = score(best(:mirrored, arrangements(:mirrored, [], links), lines.size))
  parallel = score(best(:parallel, arrangements(:parallel, [], links), lines.size))
  has_pattern = not links.is_empty() and links.all(link => link.points < max(mirrored, parallel))
  stronger: Shape = if mirrored >= parallel { :mirrored } else { :parallel }
  shape = wanted else stronger
  other_shape: Shape = if shape is :mirrored { :parallel } else { :mirrored }
  headline: Text = if links.is_empty() {
    "No pattern: no two lines share a tag."
  } else if not has_pattern {
    "No pattern: no arrangement scores more than a single echo."
  } else if mirrored == parallel {
    "The two patterns tie. The {shape.name} one is drawn."
  } else if shape == stronger {
    "The {shape.name} pattern is stronger, and is drawn."
  } else {
    "The {stronger.name} pattern is stronger. The {shape.name} one is drawn by request."
  }

  [drawn, other] = [shape, other_shape].map(each_shape => {
    candidates = arrangements(each_shape, [], links).filter(found => has_pattern or found.size <= 1)
    best(each_shape, candidates, lines.size)
  }) else panic("there are two shapes")

  left_out = links.filter(link => not drawn.has(link))
  best_mirrors = arrangements(:mirrored, [], links).filter(found => score(found) == mirrored)
  innermost = best_mirrors.filter_map(found => found.last())
  other_centers = links.filter(
    link => has_pattern and shape == :mirrored and innermost.has(link) and drawn.last() != link
  )

  Outcome { headline, shape, drawn, other, left_out, has_pattern, other_centers }
}

// The best mirror and the best parallel of the passage, written out in some order.
pub data Rewriting { mirrored: Int, parallel: Int }

// The positions of the lines that are in some echo.
pub fn echoing(lines: [Line]) -> List<Int> {
  links = links_of(lines)
  List
    .filled_by(lines.size, at => at)
    .filter(at => links.any(link => link.first == at or link.second == at))
}

// `order` says which of the echoing lines goes in each of their places. The others stay put.
pub fn rewrite(lines: [Line], order: [Int]) -> Rewriting {
  places = echoing(lines)
  var rewritten = copy lines
  for at, place in places { rewritten[place] = lines[places[order[at]]] }

  links = links_of(rewritten)
  Rewriting {
    mirrored: arrangements(:mirrored, [], links).map(found => score(found)).max() else 0,
    parallel: arrangements(:parallel, [], links).map(found => score(found)).max() else 0,
  }
}

pub fn every_order(line_count: Size) -> List<List<Int>> {
  if line_count == 0 { return [[]] }
  every_order(line_count - 1).flat_map(shorter => List.filled_by(line_count, at => {
    var longer = copy shorter
    longer.insert(at, line_count - 1)
    longer
  }))
}

pub fn score(links: [Link]) -> Int { links.sum(link => link.points) }

fn links_of(lines: [Line]) -> List<Link> {
  var links = List<Link>()
  for first in 0..lines.size {
    for second in first + 1..lines.size {
      var link = Link { first, second, tags: [], points: 0 }
      for tag in lines[first].tags {
        if not lines[second].tags.has(tag) { continue }
        others = lines.count(line => line.tags.has(tag)) - 1
        link.tags.push(tag)
        link.points += 120 / others + if 120 % others > 0 { 1 } else { 0 }
      }

      if not link.tags.is_empty() { links.push(link) }
    }
  }

  links
}

// The lines that the brackets touch, as A B C C′ B′ A′ or as A B C A′ B′ C′.
fn spelling(shape: Shape, links: [Link]) -> List<Int> {
  seconds = links.map(link => link.second)
  links.map(link => link.first) + if shape is :mirrored { seconds.reversed() } else { seconds }
}

// Every way to extend `start` with some of `rest`.
fn arrangements(shape: Shape, start: List<Link>, rest: [Link]) -> List<List<Link>> {
  var found: List<List<Link>> = [start]
  for at, link in rest {
    longer = start + [link]
    order = spelling(shape, longer)
    if every i in 1..order.size { order[i - 1] < order[i] } {
      found.append(arrangements(shape, longer, rest[at + 1..]))
    }
  }

  found
}

fn best(shape: Shape, candidates: [List<Link>], line_count: Int) -> List<Link> {
  most = candidates.map(links => score(links)).max() else 0
  candidates
      .filter(links => score(links) == most)
      .min_by(links => tie_order(shape, links, line_count))
    else panic("no brackets is a candidate")
}

// The turn nearest the middle comes first, and then the earlier turn, earlier lines and a mirror's
// wider brackets. An arrangement can turn in any gap between its halves.
fn tie_order(shape: Shape, links: [Link], line_count: Int) -> List<Int> {
  if links.is_empty() { return [] }
  order = spelling(shape, links)
  var turns = List<List<Int>>()
  for gap in order[links.size - 1] + 1..=order[links.size] {
    turns.push([(2 * gap - line_count).abs(), gap])
  }

  var key = turns.sorted()[0]
  for link in links {
    key.extend([link.first, if shape is :mirrored { -link.second } else { link.second }])
  }

  key
}
