// Sorts echoes into the rows in which the sheet and the outline list them.
import ./echoes { Echo, Pair }
import ./study { Study }

// Echoes with the same tags are worth the same, so they share a row. `points` is for each of them.
pub data Group { tags: List<Text>, points: Int, pairs: List<Pair> }

// The groups are in the order of their first echoes.
pub fn of(listed: [Echo]) -> List<Group> {
  claim every echo in listed { result.any(group => group.holds(echo)) }

  listed
    .group_by(echo => (echo.tags, echo.points))
    .map((key, alike) => Group { tags: key.0, points: key.1, pairs: alike.map(echo => echo.pair) })
}

// The echoes that aren't brackets, from the heaviest down.
pub fn left_out(study: Study) -> List<Group> {
  claim every echo in study.left_out { result.any(group => group.holds(echo)) }

  of(study.left_out.sorted_by(echo => -echo.points))
}

// All of the sheet's lists that name lines. The page draws its lists from this, and the same value
// decides how the lines' numbers are shown, so the two can't disagree about what shares a row.
pub data Lists {
  chosen: List<Group>,
  left_out: List<Group>,
  other_centers: List<Pair>,  // These aren't grouped by their tags, so that they stay in order.
  other: List<Group>,
}

pub fn Lists.new(study: Study) -> Lists {
  claim every echo in study.left_out { result.left_out.any(group => group.holds(echo)) }

  Lists {
    chosen: of(study.chosen.brackets),
    left_out: left_out(study),
    other_centers: study.other_centers().map(echo => echo.pair),
    other: of(study.other.brackets),
  }
}

// The pairs of lines in each row of every list.
pub fn Lists.rows(self) -> List<List<Pair>> {
  // With no `..` in the pattern, a list that's added to the type has to be added here too.
  Lists { chosen, left_out: unbracketed, other_centers, other } = self
  (chosen + unbracketed + other).map(group => group.pairs) + [other_centers]
}

pub spec fn Group.holds(self, echo: Echo) -> Bool {
  @tags == echo.tags and @points == echo.points and @pairs.has(echo.pair)
}
