expect listed_numbers([Line("2א", "a")]) == ["\u{2068}2א\u{2069}"]
expect listed_numbers([Line("1", "a"), Line("2א", "b")])[0] == "\u{2068}1\u{2069}"
expect listed_numbers([Line("9:6a", "א")]) == ["9:6a"]
