// Words the sheet's lists of echoes.
import ./echoes { Echo }
import ./passage { Line }
import ./study { Study }

// Echoes with the same tags are worth the same, so they share a row.
pub data Row { tags: Text, points: Text, pairs: List<Text> }

pub data Listing { heading: Text, rows: List<Row> }

// The echoes that aren't brackets, from the heaviest down.
pub fn left_out(study: Study) -> Listing {
  claim result.heading.starts_with("Left out")
  claim every echo in study.left_out { result.shows(study.passage.lines, echo) }

  heaviest_first = study.left_out.sorted_by(echo => -echo.points)
  Listing.new("Left out of it (dashed arcs)", heaviest_first, study.passage.lines)
}

pub fn Listing.new(name: Str, listed: [Echo], lines: [Line]) -> Listing {
  claim result.heading.starts_with(name)
  claim every echo in listed { result.shows(lines, echo) }

  numbers = listed_numbers(lines)
  groups = listed.group_by(echo => (echo.tags, echo.points))
  var rows = List<Row>()
  for key, group in groups {
    invariant every echo in listed {
      _rest.has((echo.tags, echo.points)) or any row in rows { row.shows(lines, echo) }
    }

    row = Row.new(key.0, key.1, group, numbers)
    prove every echo in group { row.shows(lines, echo) }
    rows.push(row)
  }

  count = if listed.is_empty() { "none" } else { listed.size.with_noun("echo", "echoes") }
  Listing { heading: "{name}: {count}", rows }
}

fn Row.new(tags: [Text], points: Int, group: [Echo], numbers: [Text]) -> Row {
  Row {
    tags: tags.join(", "),
    points: points.with_noun("point", "points") + if group.size > 1 { " each" } else { "" },
    pairs: group.map(echo => pair_text(numbers[echo.pair.first], numbers[echo.pair.second])),
  }
}

// The other centers' line numbers. They aren't grouped by their tags, so that they stay in order.
pub fn other_centers(study: Study) -> Text {
  numbers = listed_numbers(study.passage.lines)
  study.other_centers()
    .map(echo => pair_text(numbers[echo.pair.first], numbers[echo.pair.second]))
    .join(",  ")
}

// Numbers such as 3a and 4ב would be shuffled with their neighbors in a list, unless each is put
// between Unicode's isolating marks.
fn listed_numbers(lines: [Line]) -> List<Text> {
  claim result.size == lines.size
  claim every at in 0..lines.size { result[at].bytes == label(lines, at) }

  is_plain = lines.all(line => line.number.is_ascii())
  lines.map(line => if is_plain { line.number } else { "\u{2068}{line.number}\u{2069}" })
}

// The spaces are no-break ones, to keep a pair on one row.
fn pair_text(first: Str, second: Str) -> Text { "{first}\u{a0}&\u{a0}{second}" }

// The rest of this file says what a list shows, for the claims.

pub spec fn Listing.shows(self, lines: [Line], echo: Echo) -> Bool {
  any row in @rows { row.shows(lines, echo) }
}

// The row has the echo's tags, its points and its two lines' numbers.
spec fn Row.shows(self, lines: [Line], echo: Echo) -> Bool {
  @tags.bytes == echo.tags.join(", ")
    and (decimal_with_commas(echo.points) + " point").is_prefix_of(@points.bytes)
    and any pair in @pairs {
      pair.bytes == label(lines, echo.pair.first) + "\u{a0}&\u{a0}" + label(lines, echo.pair.second)
    }
}

spec fn label(lines: [Line], at: Int) -> [u8] {
  line = lines.get(at) else return []
  if every other in lines { other.number.is_ascii() } { return line.number.bytes }
  "\u{2068}".bytes + line.number.bytes + "\u{2069}"
}

// All of the list's text, in the order that it's read.
pub spec fn Listing.printed(self) -> [u8] { @heading.bytes + @rows.flat_map(row => row.printed()) }

pub spec fn Row.printed(self) -> [u8] { @tags.bytes + @points.bytes + @pairs.join(",  ") }
