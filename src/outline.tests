import ./samples { study_of }

// Each line's letter, or a dot, and then its depth.
fn outline_of(scheme: Str) -> Text {
  study = study_of(scheme)
  placed = places(study.chosen, study.passage.lines.size)
  placed.map(place => "{place.end?.letter() else "."}{place.depth}").join(" ")
}

expect outline_of(". a . b . b . a .") == ".0 A0 .1 B1 .2 B′1 .1 A′0 .0"
expect outline_of(". a b . a . b") == ".0 A0 B1 .1 A′0 .0 B′1"
expect outline_of("a b a b .") == "A0 B1 A′0 B′1 .0"
expect outline_of("a b") == ".0 .0"

expect [0, 25, 26, 701, 702].map(index => End { index, is_answer: false }.letter())
  == ["A", "Z", "AA", "ZZ", "AAA"]

expect turn(study_of("a b . . b a")) == :lines(2, 3)
expect turn(study_of("a b b a")) == :above(2)
expect turn(study_of("a b . a b")) == :above(3)
expect turn(study_of("a b")) is none
expect turn(study_of("a b a", each(none, :mirrored, :parallel))) is none
