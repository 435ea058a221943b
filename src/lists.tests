// These tests read the lists off a whole sheet.
import ./model { Link }
import ./passage { Line }
import ./patterns { Shape }
import ./samples { Scheme, generated_lines, lines_of, with_long_tags, with_own_numbers }
import ./views { View, sheet_of }

// The lists of echoes.

test "every echo without a bracket is listed once, with its tags" (scheme: Scheme, shape: Shape) {
  lines = generated_lines(scheme)
  sheet = sheet_of(lines, shape)
  bracketed = sheet.brackets()
    .map(bracket => (sheet.line_at(bracket.points[0].y), sheet.line_at(bracket.points[3].y)))
  var expected = List<Text>()
  for first in 0..lines.size {
    for second in first + 1..lines.size {
      shared = lines[first].tags.filter(tag => lines[second].tags.has(tag))
      if not shared.is_empty() and not bracketed.has((first, second)) {
        expected.push("{first + 1} & {second + 1}: {shared.join(", ")}")
      }
    }
  }

  listed: List<Text> =
    sheet.list("Left out").flat_map(row => row.pairs.map(pair => "{pair}: {row.tags}"))
  expect listed.sorted() == expected.sorted()
}

fn expect_listed(sheet: View, heading: Str, links: [Link]) {
  var shown = List<Text>()
  for row in sheet.list(heading) {
    expect row.points.ends_with(" each") == (row.pairs.size > 1)
    for pair in row.pairs {
      shown.push("{pair}: {row.tags}: {row.points.trim_suffix(" each")}")
    }
  }

  expected: List<Text> = links.map(
    link => "{link.first + 1} & {link.second + 1}: {link.tags.join(", ")}: {link.points} points"
  )
  expect shown.sorted() == expected.sorted()

  count: Text = match links.size {
    0 => "none"
    1 => "1 echo"
    else => "{links.size} echoes"
  }

  expect sheet.texts(:heading).has("{heading}: {count}")
}

test "the scores and all three lists show the model's pairs, tags and points" (
  scheme: Scheme,
  wanted: Shape?,
  are_tags_long: Bool,
) {
  lines = if are_tags_long {
    with_long_tags(generated_lines(scheme))
  } else {
    generated_lines(scheme)
  }

  sheet = sheet_of(lines, wanted)
  model.Outcome { shape, drawn, other, left_out, .. } = model.outcome(lines, wanted)
  if drawn.is_empty() {
    expect sheet.texts(:listed_lines).is_empty() and sheet.panels("bar").is_empty()
    return
  }

  other_name = if shape is :mirrored { "parallel" } else { "mirrored" }
  expect_listed(sheet, "In the {shape.name} pattern", drawn)
  expect_listed(sheet, "Left out of it (dashed arcs)", left_out)
  expect_listed(sheet, "For comparison, the best {other_name} pattern", other)

  all_points = model.score(drawn + left_out)
  echo_count = (drawn.size + left_out.size).with_noun("echo", "echoes")
  expect sheet.texts(:note)[..4] == [
    shape.name,
    "{model.score(drawn)} of {all_points} points, {drawn.size} of {echo_count}",
    other_name,
    "{model.score(other)} of {all_points} points, {other.size} of {echo_count}",
  ]
  expect sheet.panels("bar").map(bar => bar.width)
    == [300 * model.score(drawn) / all_points, 300 * model.score(other) / all_points]
}

test "left-out echoes are listed from the heaviest down" {
  sheet = sheet_of(lines_of("xa xb xc cy b a y"))
  expect sheet.list("Left out").map(row => (row.tags, row.points))
    == [("y", "120 points"), ("x", "60 points each")]
}

test "a list's row that wraps loses no pair, and splits none" {
  sheet = sheet_of(lines_of("a ".repeat(122)))
  [row] = sheet.list("Left out") else panic("one tag makes one row")
  expect row.points == "1 point each"
  expect Set.of(row.pairs).size == 122 * 121 / 2 - 61
  expect sheet.texts(:listed_lines).all(text => text.count("&") * 2 == text.count("\u{a0}"))
}

// The list of other centers.

const centers_heading = "Other centers, by innermost bracket"

test "a center that's one of two says so, and names the other" {
  sheet = sheet_of(lines_of("x x a a b b x"))
  expect sheet.texts(:landmark) == ["center"]
  expect sheet.brackets().map(bracket => sheet.line_at(bracket.points[0].y) + 1) == [1, 3]
  expect sheet.texts(:note)[4] == "This center is one of 2 that score equally."
  expect sheet.pairs(centers_heading) == ["5 & 6"]
}

test "couplets are no pattern, and have no center or second half" {
  sheet = sheet_of(lines_of("a a b b c c"), each(none, :mirrored, :parallel))
  expect sheet.texts(:heading)[0].starts_with("No pattern") and sheet.brackets().size == 1
  expect not sheet.svg().lower_ascii().contains("center") and sheet.texts(:landmark).is_empty()
}

fn expect_centers_as_modeled(lines: [Line], wanted: Shape?) {
  sheet = sheet_of(lines, wanted)
  others = model.outcome(lines, wanted).other_centers
  expected: List<Text> =
    others.map(link => "{lines[link.first].number} & {lines[link.second].number}")
  expect sheet.pairs(centers_heading) == expected

  notes = sheet.captions(:note)
  if others.is_empty() {
    expect not (sheet.texts(:note) + sheet.texts(:heading)).any(text => text.contains("center"))
    return
  }

  // The count is between the scores and the passage, and the list follows the left-out one.
  expect notes[4].text == "This center is one of {others.size + 1} that score equally."
  expect notes[3].at.y < notes[4].at.y < sheet.captions(:number)[0].at.y
  headings = sheet.texts(:heading)
  expect headings[2].starts_with("Left out") and headings[3] == centers_heading
}

test "a marked center comes with every other that scores as well, and no more" (
  scheme: Scheme,
  wanted: Shape?,
) {
  expect_centers_as_modeled(with_own_numbers(generated_lines(scheme)), wanted)
}

test "every small passage names the centers that the notes give" {
  for scheme in samples.small_schemes() { expect_centers_as_modeled(lines_of(scheme), :mirrored) }
}

test "a long list of centers wraps, and loses none" {
  // Any one of the 40 couplets can be the center.
  scheme = samples.distinct_tags(40).map(tag => "{tag} ".repeat(2)).join("")
  sheet = sheet_of(lines_of("x {scheme} x"))
  expect sheet.texts(:note)[4] == "This center is one of 40 that score equally."
  expected: List<Text> = List.filled_by(40, at => "{2 * at + 2} & {2 * at + 3}")
  expect sheet.pairs(centers_heading) == expected.filter(pair => pair != "40 & 41")
}
