// Compares the two arrangements of a passage, chooses one to draw, and keeps what it leaves out.
import ./echoes { Echo, covers, in_order, is_echo, joins, share_a_tag }
import ./equal_centers
import ./passage { Line, Passage }
import ./patterns { Arrangement, Shape, forms, total }
import ./search
import ./weights { Grid }

// Everything that the sheet reports.
pub type Study {
  pub readonly passage: Passage,
  pub readonly chosen: Arrangement,
  pub readonly other: Arrangement,  // The best arrangement of the other shape.
  pub readonly left_out: List<Echo>,
  // If a mirror is chosen, the innermost bracket of each mirror that scores as much.
  centers: List<Echo>,
}
  // A bracket names the tags that both of its lines carry, and so does an echo that's left out.
  claim every echo in @chosen.brackets { is_echo(@passage.lines, echo) }
  claim every echo in @other.brackets { is_echo(@passage.lines, echo) }
  claim every echo in @left_out {
    is_echo(@passage.lines, echo) and not @chosen.brackets.has(echo)
  }
  claim forms(@chosen.shape, @chosen.brackets) and forms(@other.shape, @other.brackets)
  claim @chosen.shape != @other.shape
  claim @chosen.points == total(@chosen.brackets) and @other.points == total(@other.brackets)
  // The comparison is fair.
  claim is_unbeaten(@passage.lines, @chosen.shape, @chosen.points)
  claim is_unbeaten(@passage.lines, @other.shape, @other.points)
  // Several brackets are only shown if one of the shapes beats every single echo.
  claim if max(@chosen.brackets.size, @other.brackets.size) > 1 {
    beats_every_echo(@passage.lines, max(@chosen.points, @other.points))
  }
  // No echo is hidden.
  claim every first in 0..@passage.lines.size {
    every second in first + 1..@passage.lines.size {
      if share_a_tag(@passage.lines[first], @passage.lines[second]) {
        joins(@chosen.brackets, first, second) or joins(@left_out, first, second)
      }
    }
  }
  // No center that scores as well is missed, and none is made up.
  claim in_order(@centers)
  claim every echo: Echo {
    @centers.has(echo)
      == (@chosen.shape == :mirrored and is_center(@passage.lines, echo, @chosen.points))
  }

// The echo is the innermost bracket of some mirror of the passage's echoes that scores `points`.
spec fn is_center(lines: [Line], echo: Echo, points: Int) -> Bool {
  any mirror: [Echo] {
    forms(:mirrored, mirror)
      and (every bracket in mirror { is_echo(lines, bracket) })
      and total(mirror) == points
      and mirror.last() == echo
  }
}

// No way to arrange the passage's echoes in this shape scores more than `points`.
spec fn is_unbeaten(lines: [Line], shape: Shape, points: Int) -> Bool {
  every rival: [Echo] {
    if forms(shape, rival) and (every echo in rival { is_echo(lines, echo) }) {
      total(rival) <= points
    }
  }
}

spec fn beats_every_echo(lines: [Line], points: Int) -> Bool {
  every echo: Echo {
    if is_echo(lines, echo) { echo.points < points }
  }
}

// Chooses the arrangement with more points, unless the scholar has asked for a shape.
pub fn Study.new(passage: Passage, wanted: Shape?) -> Study {
  claim result.passage == passage
  claim match wanted {
    some(shape) => result.chosen.shape == shape
    none => result.chosen.points > result.other.points
      or (result.chosen.points == result.other.points and result.chosen.shape == :mirrored)
  }

  grid = Grid.new(passage.lines.size, echoes.find(passage.lines))
  (mirrored, parallel) = best_of_each(grid)
  stronger: Shape = if parallel.points > mirrored.points { :parallel } else { :mirrored }
  (chosen, other) = match wanted else stronger {
    :mirrored => (mirrored, parallel)
    :parallel => (parallel, mirrored)
  }

  prove every echo: Echo {
    if is_echo(passage.lines, echo) { grid.echoes.has(echo) }
  }

  proof grid_is_fair(passage.lines, grid, chosen.shape, chosen.points)
  proof grid_is_fair(passage.lines, grid, other.shape, other.points)
  left_out = grid.echoes.filter(echo => not chosen.brackets.has(echo))
  centers: List<Echo> = if chosen.shape is :mirrored {
    equal_centers.find(grid, chosen.points)
  } else {
    []
  }

  Study { passage, chosen, other, left_out, centers }
}

// Returns the best mirrored and parallel arrangements. Several brackets that only add up to one
// echo would look like a pattern, so if neither shape beats that echo, it stands for both.
fn best_of_each(grid: Grid) -> (Arrangement, Arrangement) {
  mirrored = search.best(grid, :mirrored)
  parallel = search.best(grid, :parallel)
  single = search.best_single(grid, :mirrored)
  if max(mirrored.points, parallel.points) > single.points { return (mirrored, parallel) }
  (single, search.best_single(grid, :parallel))
}

// A grid that has all of the passage's echoes leaves no rival out of the search.
proof fn grid_is_fair(lines: [Line], grid: Grid, shape: Shape, points: Int) {
  require covers(lines, grid.echoes) and every echo in grid.echoes { is_echo(lines, echo) }
  require grid.is_unbeaten(shape, points)
  claim is_unbeaten(lines, shape, points)
}

// Whatever "nested" is taken to mean, a reader never sees two mirrored brackets cross or touch.
pub proof fn mirrored_brackets_never_cross(study: Study, i: Size, j: Size) {
  require study.chosen.shape == :mirrored
  require i != j and i < study.chosen.brackets.size and j < study.chosen.brackets.size

  spec a = study.chosen.brackets[i].pair
  spec b = study.chosen.brackets[j].pair
  claim not (a.first <= b.first <= a.second <= b.second)
}

pub type Verdict =
  | no_echoes
  | single_echo  // One bracket is both mirrored and parallel, so it's evidence for neither.
  | tie
  | stronger(Shape)

pub fn Study.verdict(self) -> Verdict {
  // At most one of these cases is true of a passage, and so they settle its verdict.
  spec lines = @passage.lines
  claim match result {
    :no_echoes => every first in 0..lines.size {
      every second in first + 1..lines.size { not share_a_tag(lines[first], lines[second]) }
    }
    :single_echo => @chosen.brackets.size == 1
      and is_unbeaten(lines, :mirrored, @chosen.brackets[0].points)
      and is_unbeaten(lines, :parallel, @chosen.brackets[0].points)
    :tie => @chosen.points == @other.points
      and @chosen.brackets.size > 0
      and beats_every_echo(lines, @chosen.points)
    :stronger(shape) => if shape == @chosen.shape {
      @chosen.points > @other.points
    } else {
      @other.points > @chosen.points
    }
  }

  if @chosen.points > @other.points { return :stronger(@chosen.shape) }
  if @other.points > @chosen.points { return :stronger(@other.shape) }
  prove every echo in @chosen.brackets + @other.brackets + @left_out {
    1 <= echo.points <= @chosen.points
  } by {
    one_echo_is_a_rival(lines, @chosen.shape, @chosen.points, echo)
  }

  match max(@chosen.brackets.size, @other.brackets.size) {
    0 => :no_echoes
    1 => :single_echo
    else => :tie
  }
}

pub fn Study.has_pattern(self) -> Bool { @verdict() is :tie | :stronger(_) }

// The centers that score as well as the one that's marked, by their innermost brackets.
pub fn Study.other_centers(self) -> List<Echo> {
  claim in_order(result)
  claim every echo: Echo {
    result.has(echo)
      == (@has_pattern()
        and @chosen.shape == :mirrored
        and is_center(@passage.lines, echo, @chosen.points)
        and @chosen.brackets.last() != echo)
  }

  if not @has_pattern() { return [] }
  @centers.filter(echo => @chosen.brackets.last() != echo)
}

// The sheet never finds a pattern, or calls a tie, on the strength of one bracket.
pub proof fn a_pattern_takes_two_brackets(study: Study) {
  claim if study.verdict() == :tie {
    study.chosen.brackets.size >= 2 and study.other.brackets.size >= 2
  }

  claim if study.verdict() == :stronger(study.chosen.shape) { study.chosen.brackets.size >= 2 }
  claim if study.verdict() == :stronger(study.other.shape) { study.other.brackets.size >= 2 }
}

// One echo by itself is an arrangement of either shape.
proof fn one_echo_is_a_rival(lines: [Line], shape: Shape, points: Int, echo: Echo) {
  require is_unbeaten(lines, shape, points) and is_echo(lines, echo)
  claim 1 <= echo.points <= points

  echoes.an_echo_earns_points(lines, echo)
  prove forms(shape, [echo]) and total([echo]) == echo.points
}

pub fn Study.echo_count(self) -> Int { @chosen.brackets.size + @left_out.size }

pub fn Study.all_points(self) -> Int { @chosen.points + @left_out.sum(echo => echo.points) }

// The tags that only one line carries. They echo nothing, and may be misspelled.
pub fn Study.lone_tags(self) -> List<Text> {
  echoes.count_tags(@passage.lines).filter_map((tag, count) => if count == 1 { tag } else { none })
}
