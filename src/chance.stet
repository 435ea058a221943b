// Tests the drawn pattern against chance, by scoring the passage's echoing lines in other orders.
import parallel
import ./echoes
import ./orders { Limit, Orders }
import ./passage { Line }
import ./rewriting { are_echoing, earned_by, is_best, is_echoing, is_rewriting, is_full_table }
import ./search
import ./study { Study }
import ./weights { Grid, Weights }

// The points of one order's best mirror and best parallel.
data Scores { mirrored: Int, parallel: Int }

// An order scores as the pattern that would have been drawn for it.
fn Scores.higher(self) -> Int { max(@mirrored, @parallel) }

pub type Tally {
  pub readonly drawn_points: Int,
  pub readonly is_sample: Bool,
  scores: List<Scores>,  // For each order that was tried.
}

pub type Trial = no_pattern | tested(Tally)

pub fn Trial.new(study: Study, limit: Limit) -> Trial {
  claim (result is :tested(_)) == study.has_pattern()
  claim if result is :tested(tally) { tally.drawn_points == study.chosen.points }

  // Each order scores what the whole passage would, if it were written that way.
  claim if result is :tested(tally) {
    real = study.passage.lines
    echoing = echoing_places(real, weights_of(real))
    tried = Orders.new(echoing.size, limit)
    tally.tried() == tried.count
      and tally.is_sample == tried.is_sample
      and every index in 0..tried.count {
        every rewritten: [Line] {
          if is_rewriting(real, echoing, tried.get(index), rewritten) {
            tally.scores[index].are_best_for(rewritten)
          }
        }
      }
  }

  // The real order is always counted.
  claim if result is :tested(tally) { tally.as_well() >= 1 }

  if not study.has_pattern() { return :no_pattern }

  lines = study.passage.lines
  weights = weights_of(lines)
  places = echoing_places(lines, weights)
  orders = Orders.new(places.size, limit)
  scores =
    parallel.filled_by(orders.count, index => score(lines, weights, places, orders.get(index)))
  proof the_real_order_scores_as_well(study, scores[0])
  :tested(Tally { drawn_points: study.chosen.points, is_sample: orders.is_sample, scores })
}

fn weights_of(lines: [Line]) -> Weights {
  claim is_full_table(lines, result)

  Grid.new(lines.size, echoes.find(lines)).weights
}

// The positions of the lines that are in some echo.
fn echoing_places(lines: [Line], weights: Weights) -> List<Int> {
  proved require is_full_table(lines, weights)
  claim are_echoing(lines, result)

  var places = List<Int>()
  for line in 0..lines.size {
    invariant every j in 0..places.size {
      0 <= places[j] < line and every i in 0..j { places[i] < places[j] }
    }

    invariant every done in 0..line { places.has(done) == is_echoing(lines, done) }

    if has_echo(lines, weights, line) { places.push(line) }
  }

  places
}

fn has_echo(lines: [Line], weights: Weights, line: Size) -> Bool {
  proved require is_full_table(lines, weights) and line < lines.size
  claim result == is_echoing(lines, line)

  any other in 0..lines.size { other != line and weights.between(line, other) != 0 }
}

// `order` says which of the echoing lines goes in each of their places.
fn score(lines: [Line], weights: Weights, places: [Int], order: [Int]) -> Scores {
  proved require is_full_table(lines, weights) and are_echoing(lines, places)
  proved require is_permutation(order, range_list(0, places.size))
  claim every rewritten: [Line] {
    if is_rewriting(lines, places, order, rewritten) { result.are_best_for(rewritten) }
  }

  reordered = weights.reordered(order.map(at => places[at]))
  scores = Scores {
    mirrored: search.best_points(reordered, :mirrored),
    parallel: search.best_points(reordered, :parallel),
  }

  prove every rewritten: [Line] {
    if is_rewriting(lines, places, order, rewritten) { scores.are_best_for(rewritten) }
  } by {
    rewriting.the_table_is_reordered(lines, weights, places, order, rewritten, reordered)
    rewriting.other_lines_change_no_score(rewritten, places, reordered, :mirrored, scores.mirrored)

    // The same goes for the other shape.
    rewriting.other_lines_change_no_score(rewritten, places, reordered, :parallel, scores.parallel)
  }

  scores
}

spec fn Scores.are_best_for(self, lines: [Line]) -> Bool {
  is_best(lines, :mirrored, @mirrored) and is_best(lines, :parallel, @parallel)
}

proof fn the_real_order_scores_as_well(study: Study, scores: Scores) {
  require scores.are_best_for(study.passage.lines)
  claim scores.higher() >= study.chosen.points

  spec pairs = study.chosen.brackets.map(echo => echo.pair)
  prove earned_by(study.passage.lines, pairs) == study.chosen.points
}

pub fn Tally.tried(self) -> Int { @scores.size }

// How many of the orders score as well as the drawn pattern.
pub fn Tally.as_well(self) -> Int {
  claim result
    == @scores.count(order => order.mirrored >= @drawn_points or order.parallel >= @drawn_points)

  @scores.count(order => order.higher() >= @drawn_points)
}

// How many orders have just these points as their best mirror, best parallel and higher score.
pub data Row { points: Int, mirrored: Int = 0, parallel: Int = 0, higher: Int = 0 }

// Returns a row for each score that's some order's best mirror or parallel, highest first.
pub fn Tally.rows(self) -> List<Row> {
  var rows = Map<Int, Row>()
  for order in @scores {
    rows.get_or_insert(order.mirrored, Row { points: order.mirrored }).mirrored += 1
    rows.get_or_insert(order.parallel, Row { points: order.parallel }).parallel += 1
    rows[order.higher()].higher += 1
  }

  rows.values().sorted_by(row => -row.points)
}

pub table Finding | sentence: Str {
  rare            | "Chance rarely matches it."
  undecidable     | "These tags cannot tell it from chance."
  plausible       | "It could be chance."
}

pub fn Tally.finding(self) -> Finding {
  claim (result == :rare) == (20 * @as_well() <= @tried())
  claim if result == :undecidable { not @is_sample }

  if @is_rare(@as_well()) { return :rare }

  // If even the best order isn't rare, then no way of writing these lines could have passed.
  if not @is_sample and not @is_rare(@at_highest()) { :undecidable } else { :plausible }
}

fn Tally.is_rare(self, count: Int) -> Bool { 20 * count <= @tried() }

// How many of the orders reach the very highest score.
fn Tally.at_highest(self) -> Int {
  highest = @scores.map(order => order.higher()).max()
  @scores.count(order => order.higher() == highest)
}

// It's rounded up, so that a pattern never looks rarer than it is.
fn Tally.tenths_of_percent(self) -> Int {
  claim (result - 1) * @tried() < 1000 * @as_well() <= result * @tried()

  // The figure and the headline never disagree.
  claim (result <= 50) == (@finding() == :rare)

  (1000 * @as_well()).ceil_div(@tried())
}

pub fn Trial.sentence(self) -> Text {
  :tested(tally) = self else return "There is no pattern to test."
  opening = if tally.is_sample { "Sampled orders" } else { "Orders" }
  count = "{tally.as_well().with_commas()} of {tally.tried().with_commas()}"
  tenths = tally.tenths_of_percent()
  "{opening} that score as well: {count} ({tenths / 10}.{tenths % 10}%)."
}
