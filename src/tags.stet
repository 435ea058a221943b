// The rules for tags: how a row of them is read, and when two spellings are the same tag.
//
// A tag holds no comma. `read` is where every tag comes from, and it cuts a row at each comma.
// `split` and `key_of` depend on that, so they're kept here with it.
import unicode
import ./characters { as_seen }
import ./mistakes { Mistake }

// Two tags are the same just when their keys are.
pub data Tag { spelling: Text, key: Text }

// Reads what follows "tags:" on a row. A tag with nothing visible in it is dropped.
pub fn read(list: Str) -> List<Tag> {
  check(list)
  var found = List<Tag>()
  for part in unicode.split_where(list, c => is_comma(c)) {
    spelling = unicode.words(part).join(" ")
    key = key_of(spelling)
    if not key.is_empty() { found.push(Tag { spelling, key }) }
  }

  found
}

// Writes several tags as one text.
pub fn join(spellings: [Text]) -> Text { spellings.join(", ") }

// Finds the tags again in what `join` wrote, or in one row of it.
pub fn split(text: Str) -> List<Str> { text.split_text(", ").list() }

// The Latin comma, the Arabic one, and the two of Chinese and Japanese in all their forms: wide,
// half-width, small and vertical.
fn is_comma(c: Char) -> Bool {
  c is ',' | '\u{60c}' | '\u{3001}' | '\u{ff0c}' | '\u{ff64}' | '\u{fe50}' | '\u{fe51}' | '\u{fe10}'
    | '\u{fe11}'
}

// Refuses a list that would be read as other tags than the scholar meant. Only the first mistake
// that's found is reported, and NOTES.md promises the order of these checks, so each one goes
// through the whole list before the next begins.
fn check(list: Str) {
  seen = as_seen(list).char_list()
  for at, c in seen {
    if c == '#' and not has_digit_at(seen, at + 1) { fail Mistake.note_in_tags }
  }

  for at, c in seen {
    if is_comma(c) and has_digit_at(seen, at - 1) and has_digit_at(seen, at + 1) {
      fail Mistake.cut_number
    }
  }

  if encloses_comma(seen, '(', ')') or encloses_comma(seen, '[', ']') { fail Mistake.cut_brackets }
}

// A closing bracket's partner is the latest opening one that's still open, if there is one.
fn encloses_comma(chars: [Char], opening: Char, closing: Char) -> Bool {
  var openings = List<Int>(), latest_comma = -1
  for at, c in chars {
    if is_comma(c) { latest_comma = at }
    if c == opening { openings.push(at) }
    if c == closing and openings.pop() is some(start) and start < latest_comma { return true }
  }

  false
}

fn has_digit_at(chars: [Char], at: Int) -> Bool { chars.get(at) is some(c) and unicode.is_digit(c) }

// Two tags are the same if they look the same, but for case, the size of their spaces and whether
// an apostrophe is straight or curly.
fn key_of(tag: Str) -> Text {
  // Folding case would turn an iota subscript into the letter ι. No tag holds a comma, so one
  // stands in for it.
  spelled = unicode.nfd(as_seen(tag)).replace("\u{345}", ",").replace("\u{2019}", "'")
  unicode.name_key(unicode.words(spelled).join(" "))
}
