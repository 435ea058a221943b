import ./samples { study_of_lines, tagged_line }

// The lines all share a tag, and their numbers are as a right-to-left sheet lists them.
fn listed(numbers: [Str]) -> List<Text> {
  lines = numbers.map(number => tagged_line(number, "א", ["a"]))
  listed_numbers(lines, isolated_lines(study_of_lines(lines), :rtl))
}

expect listed(["2א"]) == ["\u{2068}2א\u{2069}"]
expect listed(["1", "2א"])[0] == "\u{2068}1\u{2069}"
expect listed(["9:6a"]) == ["9:6a"]
expect listed(["1.", "2."]) == ["1.", "2."]
expect listed(["9:5-6", "9:7a"]) == ["9:5-6", "9:7a"]
expect listed(["1.", "2a."]) == ["\u{2068}1.\u{2069}", "2a."]
