// Decides which way a passage, or one piece of text on its sheet, is read.
import unicode

pub type Direction = ltr | rtl

// A passage is read the way that most of its letters are.
pub fn of_passage(wordings: [Text]) -> Direction {
  rtl_letters = wordings.sum(wording => count_letters(wording, :rtl))
  ltr_letters = wordings.sum(wording => count_letters(wording, :ltr))
  if rtl_letters > ltr_letters { :rtl } else { :ltr }
}

// Text follows its sheet, unless its first letter and most of its letters are read the other way.
// So a gloss doesn't turn a line around, and an English sentence on a Hebrew sheet keeps its words
// in order, even if it quotes some Hebrew.
pub fn of_text(text: Str, sheet: Direction) -> Direction {
  first = text.chars.first_where(c => unicode.is_letter(c)) else return sheet
  opening: Direction = if is_right_to_left(first) { :rtl } else { :ltr }
  if count_letters(text, opening) > count_letters(text, sheet) { opening } else { sheet }
}

// Puts `text` between Unicode's isolating marks if it has letters that run against its row. A
// viewer would otherwise shuffle its words with those of its neighbors.
pub fn keep_together(text: Str, row: Direction) -> Text {
  if count_letters(text, if row is :ltr { :rtl } else { :ltr }) == 0 { return text }
  opening = if of_text(text, row) is :ltr { "\u{2066}" } else { "\u{2067}" }
  "{opening}{text}\u{2069}"
}

fn count_letters(text: Str, direction: Direction) -> Int {
  var count = 0
  for c in text.chars {
    if unicode.is_letter(c) and is_right_to_left(c) == (direction is :rtl) { count += 1 }
  }

  count
}

// The ranges that Unicode sets aside for right-to-left scripts, from Hebrew, Arabic, Syriac and
// Samaritan to Phoenician and Avestan.
fn is_right_to_left(c: Char) -> Bool {
  Int(c) is 0x590..=0x8ff | 0xfb1d..=0xfdff | 0xfe70..=0xfeff | 0x10800..=0x10fff
    | 0x1e800..=0x1efff
}

expect of_passage([each("בְּרֵאשִׁית", "بسم الله", "ܒܪܫܝܬ", "𐤀𐤁𐤂", "𐬀𐬴𐬆𐬨")]) == :rtl
expect of_passage([each("In the beginning", "Ἐν ἀρχῇ", "道可道", "धर्म", "12 …")]) == :ltr
expect of_passage(["a", "שלום"]) == :rtl
expect of_text("דם (the blood)", :rtl) == :rtl
expect of_text("דם (the blood)", :ltr) == :ltr
expect of_text("No pattern.", :rtl) == :ltr
expect of_text("דם", :ltr) == :rtl
expect of_text("(a) בראשית ברא", :rtl) == :rtl
expect of_text("1 & 2", :rtl) == :rtl
