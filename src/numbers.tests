import ./patterns { Shape }
import ./samples { Scheme, generated_lines, lines_of, study_of_lines, tagged_line }
import ./sheet { draw }

// The lines all share a tag, and are on a right-to-left sheet.
fn labels_of(numbers: [Str]) -> List<Text> {
  lines = numbers.map(number => tagged_line(number, "א", ["a"]))
  Numbers.new(lines, Lists.new(study_of_lines(lines)), :rtl).labels
}

expect labels_of(["2א"]) == ["\u{2068}2א\u{2069}"]
expect labels_of(["1", "2א"])[0] == "\u{2068}1\u{2069}"
expect labels_of(["9:6a"]) == ["9:6a"]
expect labels_of(["1.", "2."]) == ["1.", "2."]
expect labels_of(["9:5-6", "9:7a"]) == ["9:5-6", "9:7a"]
expect labels_of(["1.", "2a."]) == ["\u{2068}1.\u{2069}", "2a."]

// What may follow a number's first digits. `own` is how a viewer reads that number between
// isolating marks, and `can_turn` is whether it looks different when it's read the other way.
table Ending | text: Str    | own: Direction | can_turn: Bool {
  bare       | ""           | :ltr           | false
  verse      | ":6-7"       | :ltr           | false
  dot        | "."          | :ltr           | true
  dashes     | "--2"        | :ltr           | true
  bracketed  | "(2)"        | :ltr           | true
  letter     | "a"          | :ltr           | false
  letter_dot | "a."         | :ltr           | true
  range      | "–2"         | :ltr           | true
  hebrew     | "ב"          | :rtl           | true
  maqaf      | "־2"         | :rtl           | true
  marked     | "\u{200f}–2" | :rtl           | true
  mixed      | "a–4בּ"       | :ltr           | true
}

// A line's number somewhere on a sheet, and the direction of the text that it's in.
data Sighting { number: Text, is_isolated: Bool, row: Direction, is_listed: Bool }

fn sightings_in(svg: Str) -> List<Sighting> {
  var found = List<Sighting>()
  for element in svg.lines() {
    class = element.split('"').get(1) else continue
    if class is not "number" | "arc_end" | "listed_lines" { continue }
    row: Direction = if element.contains(`direction="ltr"`) { :ltr } else { :rtl }
    text = element.trim_suffix("</text>").cut('>').1 else panic("an element has text")
    for word in text.replace("\u{a0}&amp;\u{a0}", " ").replace(",", "").words() {
      number = word.trim_prefix("\u{2068}").trim_suffix("\u{2069}")
      is_isolated = word == "\u{2068}{number}\u{2069}"
      found.push(Sighting { number, is_isolated, row, is_listed: class == "listed_lines" })
    }
  }

  found
}

fn expect_numbers_alike(tagged: [Line], endings: [Ending], direction: Direction, wanted: Shape?) {
  lines = List.filled_by(tagged.size, at => {
    number = "{at + 1}{endings[at % endings.size].text}"
    tagged_line(number, "word", tagged[at].tags)
  })

  study = study_of_lines(lines, wanted)
  sightings = sightings_in(draw(study, direction).svg())
  expect sightings.all(seen => lines.any(line => line.number == seen.number))
  for at, line in lines {
    ending = endings[at % endings.size]
    places = sightings.filter(seen => seen.number == line.number)

    // NOTES.md's rule. A list's row is read from the left if it has a Latin letter.
    follows_sheet = lines.all(other => other.number.is_ascii())
      and not line.number.contains("a")
      and not places.any(seen => seen.is_listed and seen.row == :ltr)
    expected = if follows_sheet { direction } else { ending.own }
    ways = Set.of(places.map(seen => if seen.is_isolated { ending.own } else { seen.row }))
    expect (line.number, ways.keys()) == (line.number, [expected]) or not ending.can_turn
  }
}

type Endings = List<Ending> where 1 <= it.size <= 4

test "a line's number is read the same way all over its sheet" (
  scheme: Scheme,
  endings: Endings,
  direction: Direction,
  wanted: Shape?,
) {
  expect_numbers_alike(generated_lines(scheme), endings, direction, wanted)
}

test "no kind of number turns another around, in any of the lists" {
  direction = each(Direction.all)
  for scheme in ["ac a b bc", "a b b a", "a b c a b c", "x x a a . b b x", "x a . a b b c c x"] {
    for first in Ending.all {
      for second in Ending.all {
        for endings in [[first, second, first], [first, first, second]] {
          expect_numbers_alike(lines_of(scheme), endings, direction, none)
        }
      }
    }
  }
}
