import ./samples { study_of }

expect study_of("a b c b a").verdict() == :stronger(:mirrored)
expect study_of("a b c a b").verdict() == :stronger(:parallel)
expect study_of("a b c").verdict() == :no_echoes
expect study_of("a a b b").verdict() == :single_echo
expect study_of("ax b y a").lone_tags() == ["x", "b", "y"]

test "a tie is called a tie, and the mirror is drawn" {
  study = study_of("a a a a")
  expect study.verdict() == :tie and study.chosen.shape == :mirrored
}

test "an echo that crosses the mirror is left out, and still counted" {
  study = study_of("a b cx d c b a x")
  expect study.left_out.map(echo => echo.tags) == [["x"]]
  expect (study.chosen.points, study.all_points(), study.echo_count()) == (360, 480, 4)
}

test "asking for the weaker shape changes the brackets, and not the verdict" {
  study = study_of("a b c a b c", :mirrored)
  expect study.chosen.shape == :mirrored and study.left_out.size == 2
  expect study.verdict() == :stronger(:parallel)
}
