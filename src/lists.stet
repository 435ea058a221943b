// Words the sheet's lists of echoes.
import ./echoes { Echo, Pair }
import ./groups { Group, Lists }
import ./numbers { Numbers }
import ./study { Study }
import ./tags

// A group of echoes, as the sheet words it.
pub data Row { tags: Text, points: Text, pairs: List<Text> }

pub data Listing { heading: Text, rows: List<Row> }

pub fn left_out(listed: Lists, numbers: Numbers) -> Listing {
  claim result.heading.starts_with("Left out")

  Listing.new("Left out of it (dashed arcs)", listed.left_out, numbers)
}

pub proof fn every_left_out_echo_is_listed(study: Study, numbers: Numbers) {
  claim if Lists.new(study) returns listed and left_out(listed, numbers) returns listing {
    every echo in study.left_out { listing.shows(numbers, echo) }
  }
}

pub fn Listing.new(name: Str, listed: [Group], numbers: Numbers) -> Listing {
  claim result.heading.starts_with(name)
  claim every echo: Echo {
    if listed.any(group => group.holds(echo)) { result.shows(numbers, echo) }
  }

  echo_count = listed.sum(group => group.pairs.size)
  count = if echo_count == 0 { "none" } else { echo_count.with_noun("echo", "echoes") }
  Listing { heading: "{name}: {count}", rows: listed.map(group => Row.new(group, numbers)) }
}

fn Row.new(group: Group, numbers: Numbers) -> Row {
  Group { points, pairs, .. } = group
  Row {
    tags: tags.join(group.tags),
    points: points.with_noun("point", "points") + if pairs.size > 1 { " each" } else { "" },
    pairs: pairs.map(pair => pair_text(pair, numbers)),
  }
}

pub fn other_centers(listed: Lists, numbers: Numbers) -> Text {
  listed.other_centers.map(pair => pair_text(pair, numbers)).join(",  ")
}

// The spaces are no-break ones, to keep a pair on one row.
fn pair_text(pair: Pair, numbers: Numbers) -> Text {
  "{numbers.labels[pair.first]}\u{a0}&\u{a0}{numbers.labels[pair.second]}"
}

// The rest of this file says what a list shows, for the claims.

pub spec fn Listing.shows(self, numbers: Numbers, echo: Echo) -> Bool {
  any row in @rows { row.shows(numbers, echo) }
}

// The row has the echo's tags, its points and its two lines' labels.
spec fn Row.shows(self, numbers: Numbers, echo: Echo) -> Bool {
  first = numbers.labels.get(echo.pair.first) else return false
  second = numbers.labels.get(echo.pair.second) else return false
  @tags.bytes == echo.tags.join(", ")
    and (decimal_with_commas(echo.points) + " point").is_prefix_of(@points.bytes)
    and any pair in @pairs { pair.bytes == first.bytes + "\u{a0}&\u{a0}" + second.bytes }
}

// All of the list's text, in the order that it's read.
pub spec fn Listing.printed(self) -> [u8] { @heading.bytes + @rows.flat_map(row => row.printed()) }

pub spec fn Row.printed(self) -> [u8] { @tags.bytes + @points.bytes + @pairs.join(",  ") }
