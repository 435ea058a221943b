// Tests the drawn pattern against chance, by scoring the passage's echoing lines in other orders.
import parallel
import ./echoes
import ./orders { Limit, Orders }
import ./passage { Line }
import ./patterns { Grid, Weights }
import ./study { Study }

// The points of one order's best mirror and best parallel.
data Scores { mirrored: Int, parallel: Int }

// An order scores as the pattern that would have been drawn for it.
fn Scores.higher(self) -> Int { max(@mirrored, @parallel) }

pub type Tally {
  pub readonly drawn_points: Int,
  pub readonly is_sample: Bool,
  scores: List<Scores>,  // For each order that was tried.
}

pub type Trial = no_pattern | tested(Tally)

pub fn Trial.new(study: Study, limit: Limit) -> Trial {
  if not study.has_pattern() { return :no_pattern }

  lines = echoing_lines(study.passage.lines)
  weights = Grid.new(lines.size, echoes.find(lines)).weights
  orders = Orders.new(lines.size, limit)
  scores = parallel.filled_by(orders.count, index => score(weights, orders.get(index)))
  :tested(Tally { drawn_points: study.chosen.points, is_sample: orders.is_sample, scores })
}

fn echoing_lines(lines: [Line]) -> List<Line> {
  counts = echoes.count_tags(lines)
  lines.filter(line => line.tags.any(tag => counts[tag] >= 2))
}

fn score(weights: Weights, order: [Int]) -> Scores {
  reordered = weights.reordered(order)
  Scores { mirrored: reordered.best_points(:mirrored), parallel: reordered.best_points(:parallel) }
}

pub fn Tally.tried(self) -> Int { @scores.size }

// How many of the orders score as well as the drawn pattern.
pub fn Tally.as_well(self) -> Int { @scores.count(order => order.higher() >= @drawn_points) }

// How many orders have just these points as their best mirror, best parallel and higher score.
pub data Row { points: Int, mirrored: Int = 0, parallel: Int = 0, higher: Int = 0 }

// Returns a row for each score that's some order's best mirror or parallel, highest first.
pub fn Tally.rows(self) -> List<Row> {
  var rows = Map<Int, Row>()
  for order in @scores {
    rows.get_or_insert(order.mirrored, Row { points: order.mirrored }).mirrored += 1
    rows.get_or_insert(order.parallel, Row { points: order.parallel }).parallel += 1
    rows[order.higher()].higher += 1
  }

  rows.values().sorted_by(row => -row.points)
}

pub table Finding | sentence: Str {
  rare            | "Chance rarely matches it."
  undecidable     | "These tags cannot tell it from chance."
  plausible       | "It could be chance."
}

pub fn Tally.finding(self) -> Finding {
  claim (result == :rare) == (20 * @as_well() <= @tried())
  claim if result == :undecidable { not @is_sample }

  if @is_rare(@as_well()) { return :rare }

  // If even the best order isn't rare, then no way of writing these lines could have passed.
  if not @is_sample and not @is_rare(@at_highest()) { :undecidable } else { :plausible }
}

fn Tally.is_rare(self, count: Int) -> Bool { 20 * count <= @tried() }

// How many of the orders reach the very highest score.
fn Tally.at_highest(self) -> Int {
  highest = @scores.map(order => order.higher()).max()
  @scores.count(order => order.higher() == highest)
}

// It's rounded up, so that a pattern never looks rarer than it is.
fn Tally.tenths_of_percent(self) -> Int {
  claim (result - 1) * @tried() < 1000 * @as_well() <= result * @tried()

  // The figure and the headline never disagree.
  claim (result <= 50) == (@finding() == :rare)

  (1000 * @as_well()).ceil_div(@tried())
}

pub fn Trial.sentence(self) -> Text {
  :tested(tally) = self else return "There is no pattern to test."
  opening = if tally.is_sample { "Sampled orders" } else { "Orders" }
  count = "{tally.as_well().with_commas()} of {tally.tried().with_commas()}"
  tenths = tally.tenths_of_percent()
  "{opening} that score as well: {count} ({tenths / 10}.{tenths % 10}%)."
}
