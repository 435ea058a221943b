import ./model
import ./samples { lines_of, study_of_lines }

test "every small passage gets the verdict that the notes give" {
  wanted: Shape? = each(none, :mirrored, :parallel)
  for scheme in samples.small_schemes() {
    lines = lines_of(scheme)
    study = study_of_lines(lines, wanted)
    expect headline(study) == model.outcome(lines, wanted).headline
  }
}
