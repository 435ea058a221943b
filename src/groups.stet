// Sorts echoes into the rows in which the sheet and the outline list them.
import ./echoes { Echo, Pair }
import ./study { Study }

// Echoes with the same tags are worth the same, so they share a row. `points` is for each of them.
pub data Group { tags: List<Text>, points: Int, pairs: List<Pair> }

// The groups are in the order of their first echoes.
pub fn of(listed: [Echo]) -> List<Group> {
  claim every echo in listed { result.any(group => group.holds(echo)) }

  listed
    .group_by(echo => (echo.tags, echo.points))
    .map((key, alike) => Group { tags: key.0, points: key.1, pairs: alike.map(echo => echo.pair) })
}

// The echoes that aren't brackets, from the heaviest down.
pub fn left_out(study: Study) -> List<Group> {
  claim every echo in study.left_out { result.any(group => group.holds(echo)) }

  of(study.left_out.sorted_by(echo => -echo.points))
}

pub spec fn Group.holds(self, echo: Echo) -> Bool {
  @tags == echo.tags and @points == echo.points and @pairs.has(echo.pair)
}
