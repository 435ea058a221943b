// Writes the figures of the test against chance as text.
import ./chance { Trial }
import ./phrases
import ./study { Study }

pub fn text(study: Study, trial: Trial) -> Text {
  var text = "{phrases.headline(study, trial)}\n{trial.sentence()}\n"
  if trial is :tested(tally) {
    text.add("points\tmirrored\tparallel\thigher\n")
    for row in tally.rows() {
      text.add("{row.points}\t{row.mirrored}\t{row.parallel}\t{row.higher}\n")
    }
  }

  text
}
