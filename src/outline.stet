// Turns an arrangement into an outline: each line's indent and letter, and where the passage turns.
import ./patterns { Arrangement }
import ./study { Study }

// A line's part in a bracket. `index` is the bracket's place in its arrangement.
pub data End { index: Size, is_answer: Bool }

pub data Place { depth: Size, end: End? }

// Returns a place for each line of the passage.
pub fn places(arrangement: Arrangement, line_count: Size) -> List<Place> {
  var ends = List<End?>.filled(line_count, none)
  for index, bracket in arrangement.brackets {
    ends[bracket.pair.first] = End { index, is_answer: false }
    ends[bracket.pair.second] = End { index, is_answer: true }
  }

  // In a mirror, an unpaired line is indented once for each bracket around it. In a parallel, it
  // stays under the last paired line, unless the pattern is over.
  var placed = List<Place>(), unpaired_depth = 0
  for end in ends {
    if end is some(End { index, is_answer }) {
      placed.push(Place { depth: index, end })
      unpaired_depth = match arrangement.shape {
        :mirrored => if is_answer { index } else { index + 1 }
        :parallel => if is_answer and index == arrangement.brackets.size - 1 { 0 } else { index }
      }
    } else {
      placed.push(Place { depth: unpaired_depth, end })
    }
  }

  placed
}

// A, B … Z, AA, AB and so on, with a prime on the line that answers.
pub fn End.letter(self) -> Text {
  var letters = "", rest = @index + 1
  while rest > 0 {
    letters.insert(0, "{Char(u8('A' + (rest - 1) % 26))}")
    rest = (rest - 1) / 26
  }

  if @is_answer { letters + "′" } else { letters }
}

// Where the passage turns from its first half to its second.
pub type Turn =
  | lines(first: Size, last: Size)  // The lines inside a mirror's innermost bracket.
  | above(line: Size)

pub fn turn(study: Study) -> Turn? {
  if not study.has_pattern() { return none }
  arrangement = study.chosen
  match arrangement.shape {
    :mirrored => {
      inner = (try arrangement.brackets.last()).pair
      if inner.second == inner.first + 1 { return :above(inner.second) }
      :lines(inner.first + 1, inner.second - 1)
    }
    :parallel => :above((try arrangement.brackets.first()).pair.second)
  }
}
