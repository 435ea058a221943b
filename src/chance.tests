import ./model { Rewriting }
import ./patterns { Shape }
import ./samples {
  Scheme, generated_lines, lines_of, study_of, study_of_lines, tagged_line, with_long_tags,
  with_own_numbers,
}

fn trial_of(lines: [Line], limit: Limit, wanted: Shape? = none) -> Trial {
  Trial.new(study_of_lines(lines, wanted), limit)
}

fn tally_of(scheme: Str, limit: Limit = 10_000, wanted: Shape? = none) -> Tally {
  :tested(tally) = trial_of(lines_of(scheme), limit, wanted) else panic("there's a pattern")
  tally
}

expect Trial.new(study_of(each("a", "a b", "a b a", "a a b b")), 20) is :no_pattern

test "lines with the same tags are different lines, and those with no echo aren't reordered" {
  tally = tally_of("x a b . b a")
  expect (tally.as_well(), tally.tried(), tally.is_sample) == (16, 24, false)
}

test "an order has to match only the drawn pattern, even if that's the weaker" {
  expect tally_of("a b b a", wanted: :parallel).as_well() == 24
}

fn expect_as_modeled(lines: [Line], limit: Limit, wanted: Shape?) {
  outcome = model.outcome(lines, wanted)
  trial = trial_of(lines, limit, wanted)
  expect (trial is :tested(_)) == outcome.has_pattern
  :tested(tally) = trial else return

  // The model can't guess the draws, which have their own tests.
  line_count = model.echoing(lines).size
  is_sample = line_count > 6 or model.every_order(line_count).size > limit
  tried = if is_sample {
    List.filled_by(limit, index => Orders.new(line_count, limit).get(index))
  } else {
    model.every_order(line_count)
  }

  found: List<Rewriting> = tried.map(order => model.rewrite(lines, order))
  highers = found.map(order => max(order.mirrored, order.parallel))
  expect (tally.is_sample, tally.tried()) == (is_sample, tried.size)
  expect tally.as_well() == highers.count(points => points >= model.score(outcome.drawn))
  expect tally.as_well() >= 1

  seen = Set.of(found.flat_map(order => [order.mirrored, order.parallel]))
  expect tally.rows() == seen.keys().sorted().reversed().map(points => Row {
    points,
    mirrored: found.count(order => order.mirrored == points),
    parallel: found.count(order => order.parallel == points),
    higher: highers.count(higher => higher == points),
  })
}

type ShortScheme = List<samples.Tagging> where 1 <= it.size <= 6

test "every order scores as the passage would, written that way" (
  scheme: ShortScheme,
  wanted: Shape?,
) {
  expect_as_modeled(generated_lines(scheme), 720, wanted)
}

test "a sampled order scores as the passage would, written that way" (
  scheme: Scheme,
  wanted: Shape?,
) {
  expect_as_modeled(generated_lines(scheme), 20, wanted)
}

type Gaps = List<u8> where it.size <= 20

test "wording, numbers, tags' names and lines with no echo change no count" (
  scheme: Scheme,
  gaps: Gaps,
) {
  lines = generated_lines(scheme)
  var changed =
    with_long_tags(lines).map(line => tagged_line(line.number, "שלום", line.tags.reversed()))

  for index, gap in gaps {
    var extra = Line("0", "no echo")
    if gap % 2 == 0 { extra.add_tag("lone {index}") }
    changed.insert(Int(gap) % (changed.size + 1), extra)
  }

  expect trial_of(with_own_numbers(changed), 30) == trial_of(lines, 30)
}

test "asking for a pattern doesn't change which orders are tried" (scheme: Scheme, shape: Shape) {
  :tested(usual) = trial_of(generated_lines(scheme), 30) else return
  expect trial_of(generated_lines(scheme), 30, shape) is :tested(asked)
    and asked.scores == usual.scores
}

// A tally of `tried` orders. Of those that score as well, `at_highest` score more than the rest.
fn made_up(at_highest: Int, as_well: Int, tried: Int, is_sample: Bool = false) -> Tally {
  scores = List.filled_by(tried, at => Scores {
    mirrored: if at < as_well { 240 } else { 120 },
    parallel: if at < at_highest { 360 } else { 120 },
  })

  Tally { drawn_points: 240, is_sample, scores }
}

expect made_up(0, 1, 20, each(false, true)).finding() == :rare
expect made_up(0, 500, 10_000, true).finding() == :rare
expect made_up(0, 501, 10_000, true).finding() == :plausible
expect made_up(36, 96, 720).finding() == :plausible
expect made_up(37, 96, 720).finding() == :undecidable
expect made_up(37, 96, 720, true).finding() == :plausible
expect made_up(0, 37, 720).finding() == :undecidable

fn sentence_of(as_well: Int, tried: Int, is_sample: Bool = false) -> Text {
  Trial.tested(made_up(0, as_well, tried, is_sample)).sentence()
}

expect sentence_of(768, 40_320) == "Orders that score as well: 768 of 40,320 (2.0%)."
expect sentence_of(24, 24) == "Orders that score as well: 24 of 24 (100.0%)."
expect sentence_of(1, 20, true) == "Sampled orders that score as well: 1 of 20 (5.0%)."
expect sentence_of(1, 10_000, true) == "Sampled orders that score as well: 1 of 10,000 (0.1%)."
expect sentence_of(501, 10_000, true) == "Sampled orders that score as well: 501 of 10,000 (5.1%)."
