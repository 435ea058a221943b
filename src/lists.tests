import ./passage { Passage }

// The lines all share a tag, and their numbers are as a right-to-left sheet lists them.
fn listed(numbers: [Str]) -> List<Text> {
  var lines = numbers.map(number => Line(number, "א"))
  for edit line in lines { line.add_tag("a") }
  listed_numbers(lines, isolated_lines(Study.new(Passage { title: none, lines }, none), :rtl))
}

expect listed(["2א"]) == ["\u{2068}2א\u{2069}"]
expect listed(["1", "2א"])[0] == "\u{2068}1\u{2069}"
expect listed(["9:6a"]) == ["9:6a"]
expect listed(["1.", "2."]) == ["1.", "2."]
expect listed(["9:5-6", "9:7a"]) == ["9:5-6", "9:7a"]
expect listed(["1.", "2a."]) == ["\u{2068}1.\u{2069}", "2a."]
