// Words the sheet's lists of echoes, and decides how the whole sheet shows its lines' numbers.
import ./directions { Direction }
import ./echoes { Echo, Pair }
import ./groups { Group, Lists }
import ./passage { Line }
import ./study { Study }

// A group of echoes, as the sheet words it.
pub data Row { tags: Text, points: Text, pairs: List<Text> }

pub data Listing { heading: Text, rows: List<Row> }

pub fn left_out(listed: Lists, lines: [Line], isolated: Set<Size>) -> Listing {
  claim result.heading.starts_with("Left out")

  Listing.new("Left out of it (dashed arcs)", listed.left_out, lines, isolated)
}

pub proof fn every_left_out_echo_is_listed(study: Study, isolated: Set<Size>) {
  spec lines = study.passage.lines
  claim if Lists.new(study) returns listed and left_out(listed, lines, isolated) returns listing {
    every echo in study.left_out { listing.shows(lines, isolated, echo) }
  }
}

pub fn Listing.new(name: Str, listed: [Group], lines: [Line], isolated: Set<Size>) -> Listing {
  claim result.heading.starts_with(name)
  claim every echo: Echo {
    if listed.any(group => group.holds(echo)) { result.shows(lines, isolated, echo) }
  }

  numbers = listed_numbers(lines, isolated)
  echo_count = listed.sum(group => group.pairs.size)
  count = if echo_count == 0 { "none" } else { echo_count.with_noun("echo", "echoes") }
  Listing { heading: "{name}: {count}", rows: listed.map(group => Row.new(group, numbers)) }
}

fn Row.new(group: Group, numbers: [Text]) -> Row {
  Group { tags, points, pairs } = group
  Row {
    tags: tags.join(", "),
    points: points.with_noun("point", "points") + if pairs.size > 1 { " each" } else { "" },
    pairs: pairs.map(pair => pair_text(numbers[pair.first], numbers[pair.second])),
  }
}

pub fn other_centers(listed: Lists, lines: [Line], isolated: Set<Size>) -> Text {
  numbers = listed_numbers(lines, isolated)
  listed.other_centers.map(pair => pair_text(numbers[pair.first], numbers[pair.second])).join(",  ")
}

// The lines whose numbers go between Unicode's isolating marks, wherever the sheet shows them.
pub fn isolated_lines(lines: [Line], listed: Lists, sheet: Direction) -> Set<Size> {
  spec is_plain = every line in lines { line.number.is_ascii() }
  claim if not is_plain {
    every at in 0..lines.size { result.has(at) }
  }

  claim if is_plain and sheet == :ltr { result.is_empty() }

  // Numbers such as 3a and 4ב would be shuffled with their neighbors in a list.
  if not lines.all(line => line.number.is_ascii()) {
    return Set.of(List.filled_by(lines.size, at => at))
  }

  // ASCII numbers follow the sheet, but one with a letter has its whole row read from the left. The
  // others in that row then have to be read that way in every other place too.
  var isolated = Set<Size>()
  if sheet is :ltr or not lines.any(line => turns_with_its_row(line.number)) { return isolated }
  for row in listed.rows() {
    named: List<Size> = row.flat_map(pair => [pair.first, pair.second])
    if named.any(at => has_letter(lines[at].number)) {
      isolated.extend(named.filter(at => turns_with_its_row(lines[at].number)))
    }
  }

  isolated
}

// In a row that's read from the right, the ASCII number 4. is shown as .4, while 9:6-7 stays whole.
fn turns_with_its_row(number: Str) -> Bool {
  not has_letter(number)
    and number.split_in(ascii_set("+,-./:"))
      .any(part => part.is_empty() or not part.bytes.all(byte => byte.is_digit()))
}

fn has_letter(number: Str) -> Bool { number.bytes.any(byte => byte.is_letter()) }

fn listed_numbers(lines: [Line], isolated: Set<Size>) -> List<Text> {
  claim result.size == lines.size
  claim every at in 0..lines.size { result[at].bytes == label(lines, isolated, at) }

  List.filled_by(lines.size, at => if isolated.has(at) {
    directions.isolate(lines[at].number)
  } else {
    lines[at].number
  })
}

// The spaces are no-break ones, to keep a pair on one row.
fn pair_text(first: Str, second: Str) -> Text { "{first}\u{a0}&\u{a0}{second}" }

// The rest of this file says what a list shows, for the claims.

pub spec fn Listing.shows(self, lines: [Line], isolated: Set<Size>, echo: Echo) -> Bool {
  any row in @rows { row.shows(lines, isolated, echo) }
}

// The row has the echo's tags, its points and its two lines' numbers.
spec fn Row.shows(self, lines: [Line], isolated: Set<Size>, echo: Echo) -> Bool {
  @tags.bytes == echo.tags.join(", ")
    and (decimal_with_commas(echo.points) + " point").is_prefix_of(@points.bytes)
    and any pair in @pairs {
      pair.bytes
        == label(lines, isolated, echo.pair.first)
          + "\u{a0}&\u{a0}"
          + label(lines, isolated, echo.pair.second)
    }
}

spec fn label(lines: [Line], isolated: Set<Size>, at: Size) -> [u8] {
  line = lines.get(at) else return []
  if not isolated.has(at) { return line.number.bytes }
  "\u{2068}".bytes + line.number.bytes + "\u{2069}"
}

// All of the list's text, in the order that it's read.
pub spec fn Listing.printed(self) -> [u8] { @heading.bytes + @rows.flat_map(row => row.printed()) }

pub spec fn Row.printed(self) -> [u8] { @tags.bytes + @points.bytes + @pairs.join(",  ") }
