// What a reader finds in a drawing's marks. Only claims use this module.
import ./drawing { Caption, Mark }
import ./passage { Written }

// The captions that show the passage itself: its lines' numbers, and their rows of wording.
pub spec fn passage_rows(marks: [Mark]) -> [Caption] {
  marks.flat_map(mark => if mark is :caption(caption) and caption.style is :number | :wording {
    [caption]
  } else {
    []
  })
}

// The rows spell out the lines: a label for each number, and then all of that line's wording.
pub spec fn spell(rows: [Caption], lines: [Written]) -> Bool {
  any labels: [Text] {
    labels.size == lines.size
      and (every at, line in lines { is_label_of(labels[at].bytes, line.number) })
      and rows.flat_map(row => spoken(row)) == labeled(labels, lines)
  }
}

// A label has the whole number, and nothing else that a reader can see.
pub spec fn is_label_of(label: [u8], number: [u8]) -> Bool {
  label == number or label == between_marks(number)
}

pub spec fn between_marks(number: [u8]) -> [u8] { "\u{2068}".bytes + number + "\u{2069}" }

// Each line's label, and then its wording.
pub spec fn labeled(labels: [Text], lines: [Written]) -> [u8] {
  decreases lines.size

  last = lines.last() else return []
  label = labels.get(lines.size - 1) else return []
  labeled(labels, lines[..lines.size - 1]) + numbered(label.bytes) + last.wording
}

pub spec fn spoken(row: Caption) -> [u8] {
  if row.style is :number { numbered(row.text.bytes) } else { row.text.bytes }
}

// No line holds a line feed, so these mark where each number starts and ends.
pub spec fn numbered(number: [u8]) -> [u8] { ['\n'] + number + ['\n'] }

// A line's first row is level with its number, and everything else is lower than what came before.
pub spec fn go_down(rows: [Caption]) -> Bool {
  every i in 1..rows.size {
    if rows[i - 1].style is :number and rows[i].style is :wording {
      rows[i].at.y == rows[i - 1].at.y
    } else {
      rows[i].at.y > rows[i - 1].at.y
    }
  }
}

// The text of all the captions, in the order that they're drawn.
pub spec fn all_text(marks: [Mark]) -> [u8] {
  marks.flat_map(mark => if mark is :caption(caption) { caption.text.bytes } else { [] })
}

pub spec fn has_text(marks: [Mark], text: [u8]) -> Bool {
  any at in 0..=all_text(marks).size { appears_at(all_text(marks), text, at) }
}
