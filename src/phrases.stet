// The words that the sheet has in common with the outline and the figures.
import ./chance { Trial }
import ./patterns { Shape }
import ./study { Study }

pub fn headline(study: Study, trial: Trial? = none) -> Text {
  // A reader who quotes the opening words quotes the verdict.
  spec verdict = study.verdict()
  claim result.starts_with("No pattern") == (verdict is :no_echoes | :single_echo)
  claim result.starts_with("The two patterns tie") == (verdict is :tie)
  claim result.starts_with("The mirrored pattern is stronger") == (verdict is :stronger(:mirrored))
  claim result.starts_with("The parallel pattern is stronger") == (verdict is :stronger(:parallel))

  drawn = study.chosen.shape
  ending: Text = if trial is some(:tested(tally)) { " {tally.finding().sentence}" } else { "" }
  match study.verdict() {
    :no_echoes => "No pattern: no two lines share a tag."
    :single_echo => "No pattern: no arrangement scores more than a single echo."
    :tie => "The two patterns tie. The {drawn.name} one is drawn.{ending}"
    :stronger(shape) if shape == drawn =>
      "The {shape.name} pattern is stronger, and is drawn.{ending}"
    :stronger(shape) =>
      "The {shape.name} pattern is stronger. The {drawn.name} one is drawn by request.{ending}"
  }
}

// What to call the place where a passage turns from its first half to its second.
pub table turn_name(shape: Shape) -> Str {
  :mirrored => "center"
  :parallel => "second half"
}

// Counts the marked center together with the others that score as well.
pub fn equal_centers(other_count: Size) -> Text {
  "This center is one of {other_count + 1} that score equally."
}

pub const other_centers_heading = "Other centers, by innermost bracket"
