import ./directions { Direction }
import ./drawing { Drawing }
import ./model { Link }
import ./passage { Line }
import ./patterns { Shape }
import ./samples {
  Scheme, generated_lines, lines_of, study_of, study_of_lines, with_long_tags, with_own_numbers,
}
import ./sheet
import ./views { View }

// The rows under the headline, up to the next blank one.
fn passage_rows(study: Study) -> List<Text> {
  text(study).split_text("\n\n").list()[1].lines().map(row => "{row}")
}

expect passage_rows(study_of("a b . b . a")) == [
  "A 1 line 1 [a]",
  "  B 2 line 2 [b]",
  "    (center)",
  "    3 line 3",
  "  B′ 4 line 4 [b]",
  "  5 line 5",
  "A′ 6 line 6 [a]",
]

expect passage_rows(study_of("ax b . xa b .")) == [
  "A 1 line 1 [a, x]",
  "  B 2 line 2 [b]",
  "  3 line 3",
  "(second half)",
  "A′ 4 line 4 [a, x]",
  "  B′ 5 line 5 [b]",
  "6 line 6",
]

test "a mirror of one bracket has a center if it's drawn by request, but not if it's no pattern" {
  expect passage_rows(study_of("a b a b", :mirrored))
    == ["A 1 line 1 [a]", "  (center)", "  2 line 2", "A′ 3 line 3 [a]", "4 line 4"]
  expect passage_rows(study_of("a b a", :mirrored))
    == ["A 1 line 1 [a]", "  2 line 2", "A′ 3 line 3 [a]"]
}

// Retypes a sheet as a reader would, going only by its captions and where they are. The rows are in
// the form that README.md shows for the outline, with two spaces for each step of a line's indent.
fn retyped(drawn: Drawing) -> List<Text> {
  view = View { drawing: drawn }
  wordings = view.captions(:wording)
  margin = wordings[0].at.x
  numbers = view.captions(:number)
  var rows = List<Text>(), above = 0, depth = 0
  for at, number in numbers {
    y = number.at.y
    if view.captions(:landmark).first_where(found => above < found.at.y <= y) is some(landmark) {
      steps = if landmark.text == "center" { depth + 1 } else { 0 }
      rows.push("{"  ".repeat(steps)}({landmark.text})")
    }

    below = numbers.get(at + 1)?.at.y else drawn.height
    wording = wordings.filter(row => y <= row.at.y < below)
    depth = (wording[0].at.x - margin) / 30
    var row = "{number.text} {wording.map(part => part.text).join("")}"
    if view.captions(:letter).first_where(found => found.at.y == y) is some(letter) {
      tags = view.captions(:tag).filter(label => above < label.at.y < y)
      row = "{letter.text} {row} [{tags.map(label => label.text).join("")}]"
    }

    rows.push("  ".repeat(depth) + row)
    above = y
  }

  rows
}

test "the outline has the sheet's letters, indents, tags and turn" (
  scheme: Scheme,
  wanted: Shape?,
  direction: Direction?,
) {
  lines = with_own_numbers(with_long_tags(generated_lines(scheme)))
  study = study_of_lines(lines, wanted)
  expect passage_rows(study) == retyped(sheet.draw(study, direction))
}

test "every small passage has its sheet's outline" {
  wanted: Shape = each(:mirrored, :parallel)
  for scheme in samples.small_schemes() {
    study = study_of(scheme, wanted)
    expect passage_rows(study) == retyped(sheet.draw(study))
  }
}

test "the letters go on past Z, and the indents with them" {
  wings = samples.distinct_tags(27)
  study = study_of((wings + wings.reversed()).join(" "))
  expect passage_rows(study)[26..29] == [
    "{" ".repeat(52)}AA 27 line 27 [{wings[26]}]",
    "{" ".repeat(54)}(center)",
    "{" ".repeat(52)}AA′ 28 line 28 [{wings[26]}]",
  ]
  expect passage_rows(study) == retyped(sheet.draw(study))
}

// All that comes after the passage's rows.
fn ending(study: Study) -> List<Text> {
  text(study).split_text("\n\n").list()[2..].map(part => "{part.trim_end()}")
}

expect ending(study_of("a b b a")).is_empty()
expect ending(study_of("a a b b")) == ["Left out: 1 echo\n[b] 3 & 4"]

expect ending(study_of("x x a a b b x")) == [
  "Left out: 3 echoes\n[b] 5 & 6\n[x] 1 & 2, 2 & 7",
  "This center is one of 2 that score equally.\nOther centers, by innermost bracket: 5 & 6",
]

fn pairs_of(links: [Link], lines: [Line]) -> Text {
  links.map(link => "{lines[link.first].number} & {lines[link.second].number}").join(", ")
}

fn expect_ending_as_modeled(lines: [Line], wanted: Shape?) {
  model.Outcome { left_out: links, other_centers: centers, .. } = model.outcome(lines, wanted)
  var expected = List<Text>()
  if not links.is_empty() {
    var list = "Left out: {links.size} {if links.size == 1 { "echo" } else { "echoes" }}"
    var done = Set<List<Text>>()
    for link in links.sorted_by(found => -found.points) {
      if not done.add(link.tags) { continue }
      alike = links.filter(found => found.tags == link.tags)
      list.add("\n[{link.tags.join(", ")}] {pairs_of(alike, lines)}")
    }

    expected.push(list)
  }

  if not centers.is_empty() {
    count = "This center is one of {centers.size + 1} that score equally."
    expected.push("{count}\nOther centers, by innermost bracket: {pairs_of(centers, lines)}")
  }

  expect ending(study_of_lines(lines, wanted)) == expected
}

test "it ends with the left-out echoes and the other centers, and no more" (
  scheme: Scheme,
  wanted: Shape?,
) {
  expect_ending_as_modeled(with_own_numbers(generated_lines(scheme)), wanted)
}

test "every small passage ends with the lists that the notes give" {
  wanted: Shape = each(:mirrored, :parallel)
  for scheme in samples.small_schemes() { expect_ending_as_modeled(lines_of(scheme), wanted) }
}

test "no invisible mark is added, even where the sheet has them, and none that was typed is lost" {
  file = "title: \u{200f}אור\n1א אור\u{200f} one\ntags: אור, light\n1ב two\ntags: אור, light\n"
    + "2א three\ntags: sea, ים\n2ב four\ntags: sea, ים\n"
  study = Study.new(passage.parse(file), none)
  expect sheet.draw(study).svg().contains("\u{2069}")
  expect text(study).lines() == [
    "\u{200f}אור",
    "No pattern: no arrangement scores more than a single echo.",
    "",
    "A 1א אור\u{200f} one [אור, light]",
    "A′ 1ב two [אור, light]",
    "2א three",
    "2ב four",
    "",
    "Left out: 1 echo",
    "[sea, ים] 2א & 2ב",
  ]
}
