// These tests read the direction of text off a whole sheet.
import ./drawing { Style }
import ./passage { Line }
import ./samples { study_of_lines, tagged_line }
import ./sheet { draw }
import ./views { sheet_of }

test "most of the wording sets the sheet's direction, and a line in another script keeps its own" {
  sheet = sheet_of([Line("1", "שלום עליכם"), Line("2א", "Amen.")])
  expect sheet.drawing.direction == :rtl
  expect sheet.captions(:wording).map(row => row.direction) == [:rtl, :ltr]
}

test "a first line in another script doesn't turn the sheet around" {
  expect sheet_of([Line("1", "Amen."), Line("2", "שלום עליכם")]).drawing.direction == :rtl
  expect sheet_of([Line("1", "אמן"), Line("2", "Peace be on you")]).drawing.direction == :ltr
}

test "an English line that quotes a Hebrew word is read from the left on a Hebrew sheet" {
  sheet = sheet_of([Line("1", "שפך דם האדם באדם דמו ישפך"), Line("2", "Here דם is blood.")])
  expect sheet.drawing.direction == :rtl
  expect sheet.captions(:wording).map(row => row.direction) == [:rtl, :ltr]
}

test "a sentence is read its own way in every row, whatever it quotes and wherever it's shown" (
  own: Direction,
  sheet_direction: Direction,
  quotes: List<Bool>,
) {
  (word, quoted) = if own is :ltr { ("covenant", "ברית") } else { ("בראשית", "logos") }
  sentence =
    word + quotes.map(is_quote => if is_quote { " {quoted} {word}" } else { " {word}" }).join("")
  lines = [
    tagged_line("1", sentence, [sentence, "{sentence} {word}"]),
    tagged_line("2", sentence, [sentence]),
  ]

  svg = draw(study_of_lines(lines, title: sentence), sheet_direction).svg()
  rows = svg.lines()
    .filter(row => row.starts_with("<text") and (row.contains(word) or row.contains(quoted)))
  for style in [Style.title, :wording, :tag, :listed_tags] {
    expect rows.any(row => row.contains("class=\"{style.name}\""))
  }

  for row in rows { expect row.contains("direction=\"{own.name}\"") }
}

test "a Hebrew tag doesn't carry off the figure that starts the next tag" {
  lines = passage.parse("1 a\ntags: man, דם, 40 days\n2 b\ntags: man, דם, 40 days").lines
  expect not sheet_of(lines).svg().contains("דם, 40")
}

table Mixed | text: Str    | direction: Direction {
  english   | "manna"      | :ltr
  counted   | "40 days"    | :ltr
  glossed   | "manna (מן)" | :ltr
  hebrew    | "מן"         | :rtl
  dated     | "יום 40"     | :rtl
}

// By Unicode's rules, a viewer mixes up neighbors only around letters that run against their row,
// and never across the marks that isolate a piece of text.
test "no tag can be shuffled with its neighbors, wherever tags are listed" (
  tags: List<Mixed>,
  sheet_direction: Direction,
  are_shared: Bool,
) {
  line = tagged_line("1", "a", tags.map(tag => "{tag.text}"))
  lines = [line, if are_shared { line } else { Line("2", "b") }]
  for element in draw(study_of_lines(lines), sheet_direction).svg().lines() {
    (attributes, some(rest)) = element.cut('>') else continue
    text = rest.trim_suffix("</text>")
    if not ["manna", "days", "מן", "יום"].any(word => text.contains(word)) { continue }
    against = if attributes.contains(`direction="ltr"`) { ["מן", "יום"] } else { ["manna", "days"] }
    for piece in text.split_text(", ") {
      is_isolated = piece.ends_with("\u{2069}")
        and (piece.starts_with("\u{2066}") or piece.starts_with("\u{2067}"))
      expect is_isolated or not against.any(word => piece.contains(word))
      if is_isolated
          and Mixed.all.first_where(tag => tag.text == piece[3..piece.size - 3]) is some(tag) {
        expect piece.starts_with("\u{2066}") == (tag.direction is :ltr)
      }
    }
  }
}
