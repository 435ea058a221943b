// Finds the pairs of lines that share a tag, and weighs them by how rare their tags are.
import ./passage { Line }

// Two lines, by their positions in the passage.
pub data Pair { first: Size, second: Size }

// Two lines, all the tags that they share, and the sum of those tags' points.
pub data Echo { pair: Pair, tags: List<Text>, points: Int }

// What a tag on just two lines is worth. It divides evenly for tags on up to seven lines.
pub const full_points = 120

// A line's tag is shared out among the other lines that it could be paired with.
pub fn tag_points(line_count: Size) -> Int {
  require line_count >= 2
  claim 1 <= result <= full_points

  full_points.ceil_div(line_count - 1)
}

pub proof fn rarer_tags_weigh_more(rare: Size, common: Size) {
  require 2 <= rare < common
  claim tag_points(rare) >= tag_points(common)
  claim if rare <= 12 { tag_points(rare) > tag_points(common) }
}

// Returns how many lines carry each tag, with the tags in order of first use.
pub fn count_tags(lines: [Line]) -> Map<Text, Int> {
  var counts = Map<Text, Int>()
  for line in lines {
    for tag in line.tags { counts.increment(tag) }
  }

  counts
}

// The echo is between two lines of the passage, and names the tags that both carry and no others.
pub spec fn is_echo(lines: [Line], echo: Echo) -> Bool {
  Pair { first, second } = echo.pair
  first < second < lines.size
    and echo.tags.size > 0
    and (every tag in echo.tags { lines[first].tags.has(tag) and lines[second].tags.has(tag) })
    and (every tag in lines[first].tags {
      if lines[second].tags.has(tag) { echo.tags.has(tag) }
    })
}

pub spec fn share_a_tag(a: Line, b: Line) -> Bool {
  any tag in a.tags { b.tags.has(tag) }
}

pub spec fn joins(echoes: [Echo], first: Int, second: Int) -> Bool {
  any echo in echoes { echo.pair.first == first and echo.pair.second == second }
}

// The echoes are in order of their first lines and then their second, so no pair comes twice.
pub spec fn in_order(echoes: [Echo]) -> Bool {
  every j in 0..echoes.size {
    every i in 0..j { is_before(echoes[i].pair, echoes[j].pair) }
  }
}

spec fn is_before(a: Pair, b: Pair) -> Bool {
  a.first < b.first or (a.first == b.first and a.second < b.second)
}

// Returns every echo in the passage.
pub fn find(lines: [Line]) -> List<Echo> {
  claim in_order(result)
  claim every echo in result { is_echo(lines, echo) }
  claim every first in 0..lines.size {
    every second in first + 1..lines.size {
      if share_a_tag(lines[first], lines[second]) { joins(result, first, second) }
    }
  }

  counts = count_tags(lines)
  var echoes = List<Echo>()
  for first in 0..lines.size {
    for second in first + 1..lines.size {
      tags = lines[first].tags.filter(tag => lines[second].tags.has(tag))
      if tags.is_empty() { continue }
      points = tags.sum(tag => tag_points(counts[tag]))
      echoes.push(Echo { pair: Pair { first, second }, tags, points })
    }
  }

  echoes
}
