// Estimates how wide text is, and breaks it into rows. An SVG viewer does neither for us, and it
// chooses the font, so the estimates lean toward the wide side.
import unicode

// Returns the width in pixels of `text` at a font size in pixels.
pub fn width(text: Str, font_size: Int) -> Int {
  var hundredths = 0
  for c in text.chars { hundredths += advance(c) }
  (hundredths * font_size).ceil_div(100)
}

// A character's width, in hundredths of the font size.
fn advance(c: Char) -> Int {
  match c {
    ' ' | '\t' | 'i' | 'j' | 'l' | 'f' | 't' | '.' | ',' | ';' | ':' | '!' | '\'' => 34
    'm' | 'w' => 88
    'M' | 'W' | '@' | '%' | '\u{2014}' | '\u{2026}' => 102
    '\u{12000}'..='\u{143ff}' => 150  // Cuneiform and Egyptian hieroglyphs.
    else => match unicode.char_width(c) {
      0 => 0
      1 => if unicode.is_upper(c) { 76 } else if Int(c) < 0x80 { 57 } else { 64 }
      else => 105
    }
  }
}

// Breaks `text` into rows that fit in `max_width`. A row keeps the spaces at its end, which don't
// count toward its width.
pub fn wrap(text: Str, font_size: Int, max_width: Int) -> List<Text> {
  // Nothing is added, dropped or moved.
  claim result.flat_map(row => row.bytes) == text.bytes

  var rows = List<Text>(), start = 0
  while start < text.size {
    end = start + first_row_size(text[start..], max_width * 100 / font_size)
    rows.push(text[start..end])
    start = end
  }

  rows
}

// A row ends before the first word that doesn't fit in `room` hundredths of the font size. Text
// without spaces is broken between characters, but never between a letter and its marks.
fn first_row_size(text: Str, room: Int) -> Size {
  var size = 0, used = 0, word_start = 0, is_after_space = false
  for grapheme in unicode.graphemes(text) {
    is_space = grapheme is " " | "\t" | "\u{3000}"
    if is_after_space and not is_space { word_start = size }
    for c in grapheme.chars { used += advance(c) }
    if used > room and size > 0 and not is_space {
      return if word_start > 0 { word_start } else { size }
    }

    size += grapheme.size
    is_after_space = is_space
  }

  size
}
