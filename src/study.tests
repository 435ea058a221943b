import ./model { Link }
import ./passage { Line }
import ./samples { Scheme, generated_lines, lines_of, study_of, study_of_lines }

expect study_of("a b c b a").verdict() == :stronger(:mirrored)
expect study_of("a b c a b").verdict() == :stronger(:parallel)
expect study_of("a b c").verdict() == :no_echoes
expect study_of("a a b b").verdict() == :single_echo
expect study_of("ax b y a").lone_tags() == ["x", "b", "y"]

test "a tie is called a tie, and the mirror is drawn" {
  study = study_of("a a a a")
  expect study.verdict() == :tie and study.chosen.shape == :mirrored
}

test "an echo that crosses the mirror is left out, and still counted" {
  study = study_of("a b cx d c b a x")
  expect study.left_out.map(echo => echo.tags) == [["x"]]
  expect (study.chosen.points, study.all_points(), study.echo_count()) == (360, 480, 4)
}

test "asking for the weaker shape changes the brackets, and not the verdict" {
  study = study_of("a b c a b c", :mirrored)
  expect study.chosen.shape == :mirrored and study.left_out.size == 2
  expect study.verdict() == :stronger(:parallel)
}

test "brackets that only add up to a single echo are no pattern, and that echo is drawn" {
  study = study_of(each("a b ab ab", "a ab b ab", "a ab ab b"), each(Shape.all))
  expect study.verdict() == :single_echo
  expect study.chosen.brackets.map(echo => echo.tags) == [["a", "b"]]
  expect study.other.brackets == study.chosen.brackets
}

fn as_links(found: [Echo]) -> List<Link> {
  found.map(echo => Link {
    first: echo.pair.first,
    second: echo.pair.second,
    tags: echo.tags,
    points: echo.points,
  })
}

fn expect_as_modeled(lines: [Line], wanted: Shape?) {
  study = study_of_lines(lines, wanted)
  expected = model.outcome(lines, wanted)
  expect study.chosen.shape == expected.shape
  expect as_links(study.chosen.brackets) == expected.drawn
  expect as_links(study.other.brackets) == expected.other
  expect as_links(study.left_out) == expected.left_out
  expect as_links(study.other_centers()) == expected.other_centers
}

test "the brackets and the ties are as the notes say" (scheme: Scheme, wanted: Shape?) {
  expect_as_modeled(generated_lines(scheme), wanted)
}

test "every small passage is arranged as the notes say" {
  for scheme in samples.small_schemes() { expect_as_modeled(lines_of(scheme), none) }
}
