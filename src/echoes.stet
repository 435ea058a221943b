// Finds the pairs of lines that share a tag, and weighs them by how rare their tags are.
import ./passage { Line }

// Two lines, by their positions in the passage.
pub data Pair { first: Size, second: Size }

// Two lines, all the tags that they share, and the sum of those tags' points.
pub data Echo { pair: Pair, tags: List<Text>, points: Int }

// What a tag on just two lines is worth. It divides evenly for tags on up to seven lines.
pub const full_points = 120

// How many lines carry the tag.
pub spec fn carriers(lines: [Line], tag: Text) -> Int { lines.count(line => line.tags.has(tag)) }

// The README's formula: 120 points, divided by the number of other lines and rounded up.
spec fn worth(line_count: Int) -> Int {
  claim result >= 0

  others = line_count - 1
  if others < 1 { 0 } else { (120 + others - 1) / others }
}

pub spec fn shared_tags(a: Line, b: Line) -> [Text] { a.tags.filter(tag => b.tags.has(tag)) }

// What two lines of the passage earn, going only by their tags.
pub spec fn earned(lines: [Line], pair: Pair) -> Int {
  if pair.first >= lines.size or pair.second >= lines.size { return 0 }
  shared_tags(lines[pair.first], lines[pair.second]).sum(tag => worth(carriers(lines, tag)))
}

// A line's tag is shared out among the other lines that it could be paired with.
pub fn tag_points(line_count: Size) -> Int {
  require line_count >= 2
  claim 1 <= result <= full_points
  claim result == worth(line_count)

  full_points.ceil_div(line_count - 1)
}

pub proof fn rarer_tags_weigh_more(rare: Size, common: Size) {
  require 2 <= rare < common
  claim tag_points(rare) >= tag_points(common)
  claim if rare <= 12 { tag_points(rare) > tag_points(common) }
}

// In any passage, an echo on one tag never outscores an echo that has a tag as rare or rarer.
pub proof fn a_commoner_echo_never_wins(lines: [Line], rare: Echo, common: Echo, tag: Text) {
  require is_echo(lines, rare) and is_echo(lines, common)
  require rare.tags.has(tag) and common.tags.size == 1
  require carriers(lines, tag) <= carriers(lines, common.tags[0])
  claim rare.points >= common.points

  shared_tag_has_two_carriers(lines, rare.pair, tag)
  prove rare.points >= worth(carriers(lines, tag))
}

pub proof fn an_echo_earns_points(lines: [Line], echo: Echo) {
  require is_echo(lines, echo)
  claim echo.points >= 1

  shared_tag_has_two_carriers(lines, echo.pair, echo.tags[0])
}

proof fn shared_tag_has_two_carriers(lines: [Line], pair: Pair, tag: Text) {
  require pair.first < pair.second < lines.size
  require lines[pair.first].tags.has(tag) and lines[pair.second].tags.has(tag)
  claim carriers(lines, tag) >= 2
}

// Returns how many lines carry each tag, with the tags in order of first use.
pub fn count_tags(lines: [Line]) -> Map<Text, Int> {
  claim every tag: Text { (result.get(tag) else 0) == carriers(lines, tag) }

  var counts = Map<Text, Int>()
  for line in lines {
    for tag in line.tags { counts.increment(tag) }
  }

  counts
}

// The echo is between two lines of the passage, names the tags that both carry and no others, and
// has the points that they earn.
pub spec fn is_echo(lines: [Line], echo: Echo) -> Bool {
  Pair { first, second } = echo.pair
  first < second < lines.size
    and echo.tags.size > 0
    and echo.tags == shared_tags(lines[first], lines[second])
    and echo.points == earned(lines, echo.pair)
    and (every tag in echo.tags { lines[first].tags.has(tag) and lines[second].tags.has(tag) })
    and (every tag in lines[first].tags {
      if lines[second].tags.has(tag) { echo.tags.has(tag) }
    })
}

pub spec fn share_a_tag(a: Line, b: Line) -> Bool {
  any tag in a.tags { b.tags.has(tag) }
}

pub spec fn joins(echoes: [Echo], first: Int, second: Int) -> Bool {
  any echo in echoes { echo.pair.first == first and echo.pair.second == second }
}

// Any two lines that share a tag have an echo in the list.
pub spec fn covers(lines: [Line], echoes: [Echo]) -> Bool {
  every first in 0..lines.size {
    every second in first + 1..lines.size {
      if share_a_tag(lines[first], lines[second]) { joins(echoes, first, second) }
    }
  }
}

// The echoes are in order of their first lines and then their second, so no pair comes twice.
pub spec fn in_order(echoes: [Echo]) -> Bool {
  every j in 0..echoes.size {
    every i in 0..j { is_before(echoes[i].pair, echoes[j].pair) }
  }
}

spec fn is_before(a: Pair, b: Pair) -> Bool {
  a.first < b.first or (a.first == b.first and a.second < b.second)
}

// Returns every echo in the passage.
pub fn find(lines: [Line]) -> List<Echo> {
  claim in_order(result)
  claim every echo in result { is_echo(lines, echo) }
  claim covers(lines, result)

  counts = count_tags(lines)
  var echoes = List<Echo>()
  for first in 0..lines.size {
    invariant every echo in echoes { is_echo(lines, echo) }

    for second in first + 1..lines.size {
      tags = lines[first].tags.filter(tag => lines[second].tags.has(tag))
      if tags.is_empty() { continue }
      points = tags.sum(tag => tag_points(counts[tag]))
      prove tags == shared_tags(lines[first], lines[second])
      echoes.push(Echo { pair: Pair { first, second }, tags, points })
    }
  }

  echoes
}
