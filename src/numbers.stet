// Decides how a sheet shows its lines' numbers. A number has to look the same beside its line, at
// its arcs' ends and in the lists, so all of them print the label that's chosen here.
import ./directions { Direction }
import ./groups { Lists }
import ./passage { Line }
import ./reading { between_marks, is_label_of }

// A label for each line. It's the line's number, which may be between Unicode's isolating marks. A
// viewer shows such a number the same way in a row of either direction, whatever is beside it.
pub type Numbers { pub readonly labels: List<Text> }

pub fn Numbers.new(lines: [Line], listed: Lists, sheet: Direction) -> Numbers {
  claim result.labels.size == lines.size
  claim every at, line in lines { is_label_of(result.labels[at].bytes, line.number.bytes) }

  spec is_plain = every line in lines { line.number.is_ascii() }
  claim if not is_plain {
    every at, line in lines { result.labels[at].bytes == between_marks(line.number.bytes) }
  }

  claim if is_plain and sheet == :ltr {
    every at, line in lines { result.labels[at] == line.number }
  }

  isolated = isolated_lines(lines, listed, sheet)
  labels: List<Text> = List.filled_by(lines.size, at => if isolated.has(at) {
    "\u{2068}{lines[at].number}\u{2069}"
  } else {
    lines[at].number
  })

  Numbers { labels }
}

fn isolated_lines(lines: [Line], listed: Lists, sheet: Direction) -> Set<Size> {
  // Numbers such as 3a and 4ב would be shuffled with their neighbors in a list.
  if not lines.all(line => line.number.is_ascii()) {
    return Set.of(List.filled_by(lines.size, at => at))
  }

  // ASCII numbers follow the sheet, but one with a letter has its whole row read from the left. The
  // others in that row then have to be read that way in every other place too.
  var isolated = Set<Size>()
  if sheet is :ltr or not lines.any(line => turns_with_its_row(line.number)) { return isolated }
  for row in listed.rows() {
    named: List<Size> = row.flat_map(pair => [pair.first, pair.second])
    if named.any(at => has_letter(lines[at].number)) {
      isolated.extend(named.filter(at => turns_with_its_row(lines[at].number)))
    }
  }

  isolated
}

// These are ASCII's number separators in Unicode's bidirectional algorithm, whose rule W4 makes one
// of them part of a number if it has a digit on each side. Anywhere else, it goes with its row.
const separators = ascii_set("+,-./:")

// In a row that's read from the right, the ASCII number 4. is shown as .4, while 9:6-7 stays whole.
fn turns_with_its_row(number: Str) -> Bool {
  not has_letter(number)
    and number.split_in(separators)
      .any(part => part.is_empty() or not part.bytes.all(byte => byte.is_digit()))
}

fn has_letter(number: Str) -> Bool { number.bytes.any(byte => byte.is_letter()) }
