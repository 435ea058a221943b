// What a reader finds in a drawing's marks. Only claims use this module.
import ./drawing { Caption, Mark }
import ./passage { Written }

// The captions that show the passage itself: its lines' numbers, and their rows of wording.
pub spec fn passage_rows(marks: [Mark]) -> [Caption] {
  marks.flat_map(mark => if mark is :caption(caption) and caption.style is :number | :wording {
    [caption]
  } else {
    []
  })
}

// The rows spell out the lines: each number, and then all of that line's wording.
pub spec fn spell(rows: [Caption], lines: [Written]) -> Bool {
  rows.flat_map(row => spoken(row)) == lines.flat_map(line => numbered(line.number) + line.wording)
}

pub spec fn spoken(row: Caption) -> [u8] {
  if row.style is :number { numbered(row.text.bytes) } else { row.text.bytes }
}

// No line holds a line feed, so these mark where each number starts and ends.
pub spec fn numbered(number: [u8]) -> [u8] { ['\n'] + number + ['\n'] }

// A line's first row is level with its number, and everything else is lower than what came before.
pub spec fn go_down(rows: [Caption]) -> Bool {
  every i in 1..rows.size {
    if rows[i - 1].style is :number and rows[i].style is :wording {
      rows[i].at.y == rows[i - 1].at.y
    } else {
      rows[i].at.y > rows[i - 1].at.y
    }
  }
}

// The text of all the captions, in the order that they're drawn.
pub spec fn all_text(marks: [Mark]) -> [u8] {
  marks.flat_map(mark => if mark is :caption(caption) { caption.text.bytes } else { [] })
}

pub spec fn has_text(marks: [Mark], text: [u8]) -> Bool {
  any at in 0..=all_text(marks).size { appears_at(all_text(marks), text, at) }
}
