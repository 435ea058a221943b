// What can be wrong with a row of a passage, and what the scholar is told.

pub table Mistake | message: LogLine {
  not_utf8        | "this isn't UTF-8 text"
  unprintable     | "this has a control character, which an SVG file can't show"
  soft_break      | "this has a soft line break (U+2028 or U+2029), so retype it as an ordinary one"
  unknown_row     | "expected a numbered line, or a row that starts with tags:, title: or #"
  no_wording      | "expected a space and the line's wording after its number"
  joined_word     | "this number has two letters in a row, so put a space before the wording"
  repeated_number | "an earlier line has the same number"
  early_tags      | "tags: has to come after the numbered line that it describes"
  stray_tags      | "tags: follows a commented-out line, so comment it out too or move the comment"
  note_in_tags    | "a comment needs a row of its own, and a tag can hold # only straight before a digit"
  cut_number      | "a tag can't hold a comma, so take out the one between digits, or put a space after it to make two tags"
  cut_brackets    | "a tag can't hold a comma, even inside brackets"
  second_title    | "the passage already has a title"
}
