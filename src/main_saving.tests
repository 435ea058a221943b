// Runs the command with -o, to see what it saves and what it refuses to save over.
import file_details
import server/scenarios { CommandResult, check_all_or_nothing, read_file, run_command, write_file }
import ./main { isaiah_6, mark, picture, with_tool }
import ./samples { Scheme, file_of, generated_lines }

// The command refuses to save over the file at `path`, prints nothing, and leaves the file as it
// was.
fn expect_left_alone(path: Str, options: Str, input: Str = "") {
  held = read_file(path) else panic("the test has written the file")
  refusal = run_command(options, input: input)
  expect refusal.exit_code == 2 and refusal.stdout == "" and refusal.stderr.contains("overwrite")
  expect read_file(path) == held
}

// What is saved, and what it replaces.

test "saves the sheet that it would print" with scenarios {
  with_tool(() => {
    expect run_command("in -o out.svg") == CommandResult {}
    expect read_file("out.svg") == run_command("in").stdout
  })
}

test "an empty file or an SVG picture is replaced" with scenarios {
  with_tool(() => {
    write_file("out.svg", each("", "{picture} \t\r\n\n", run_command("in --direction rtl").stdout))
    expect run_command("in -o out.svg") == CommandResult {}
    expect read_file("out.svg") == run_command("in").stdout
  })
}

test "a sheet is replaced even if its passage quotes a picture's end" with scenarios {
  quoting = "title: </svg>\n1 a </svg> b\ntags: </svg>\n2 c\ntags: </svg>"
  with_tool(() => {
    expect run_command("-o out.svg", input: quoting) == CommandResult {}
    expect run_command("in -o out.svg") == CommandResult {}
    expect read_file("out.svg") == run_command("in").stdout
  })
}

// What is never replaced.

test "the sheet can't replace the passage" with scenarios {
  with_tool(() => expect_left_alone("in", "in -o ./in"))
}

test "the sheet can't replace a passage that came in on standard input" with scenarios {
  with_tool(() => expect_left_alone("in", "-o in", input: mark))
}

test "no passage is saved over, wherever the input comes from" (scheme: Scheme) with scenarios {
  kept = file_of(generated_lines(scheme))
  with_tool(() => {
    write_file("kept", kept)
    for source in ["kept", "in", "-", ""] {
      for input in [kept, mark] { expect_left_alone("kept", "-o kept {source}", input: input) }
    }
  })
}

test "the sheet can't replace a draft that has a mistake in it" with scenarios {
  draft = "1 Seek ye me,\n  tags: seek\n1 but seek not Bethel,\n  tags: seek\n"
  with_tool(() => {
    write_file("draft.txt", draft)
    expect_left_alone("draft.txt", "in -o draft.txt")

    reading = run_command("draft.txt")
    expect reading.exit_code == 1 and reading.stderr.contains("same number")
  })
}

test "a file that isn't empty and doesn't begin with <svg is left alone" with scenarios {
  kept = each("notes", "\n", "<", "<sv", "<SVG>", " <svg>", "\u{feff}<svg>", "<?xml?><svg>")
  with_tool(() => {
    write_file("out.svg", kept)
    expect_left_alone("out.svg", "in -o out.svg")
  })
}

test "an article that's written under a sheet, or between two, is left alone" with scenarios {
  article = each(
    "{picture}\n\nThe saying turns on its two words for man.\n",
    "{picture}\n\nCompare the sheet above with the one below.\n\n{picture}\n",
  )
  with_tool(() => {
    write_file("article.md", article)
    for options in ["-o article.md", "--outline -o article.md"] {
      expect_left_alone("article.md", options, input: mark)
    }
  })
}

// What a file may have after its opening <svg.
table Content | text: Str | is_blank: Bool {
  end_tag     | "</svg>"  | false
  cut_tag     | "</svg"   | false
  start_tag   | "<svg>"   | false
  note        | "note"    | false
  wide_space  | "\u{a0}"  | false
  page_break  | "\u{c}"   | false
  spaces      | " \t"     | true
  line_end    | "\r\n"    | true
}

test "a file is replaced just when nothing is written after its picture's end" (
  inside: List<Content>,
  after: List<Content>,
) with scenarios {
  with_tool(() => {
    for parts in [inside, inside + [Content.end_tag] + after] {
      write_file("out.svg", "<svg" + parts.map(part => part.text).join(""))
      if parts.find(:end_tag) is some(end) and parts[end + 1..].all(part => part.is_blank) {
        expect run_command("in -o out.svg") == CommandResult {}
        expect read_file("out.svg") == run_command("in").stdout
      } else {
        expect_left_alone("out.svg", "in -o out.svg")
      }
    }
  })
}

test "a file that can't be read is left alone" with scenarios {
  with_tool(() => {
    write_file("out.svg", "notes")
    file_details.chmod("out.svg", 0o200)
    expect_left_alone("out.svg", "-o out.svg", input: mark)
  })
}

// When something goes wrong.

test "a bad passage leaves an earlier sheet alone" with scenarios {
  with_tool(() => {
    expect run_command("in -o out.svg").exit_code == 0
    expect run_command("-o out.svg", input: "oops").exit_code == 1
    expect read_file("out.svg") == run_command("in").stdout
  })
}

test "whatever fails, the sheet is saved whole or not at all" with scenarios {
  with_tool(() => check_all_or_nothing("in -o out.svg"))
}

test "no figures are printed if the sheet can't be saved" with scenarios {
  with_tool(() => {
    write_file("notes.txt", "My notes on Isaiah.\n")
    expect_left_alone("notes.txt", "--counts -o notes.txt", input: isaiah_6)

    failure = run_command("--counts -o missing/out.svg", input: isaiah_6)
    expect failure.exit_code == 2 and failure.stdout == ""
  })
}

test "no outline is printed if the sheet can't be saved" with scenarios {
  with_tool(() => {
    write_file("notes.txt", "My notes on Mark.\n")
    expect_left_alone("notes.txt", "--outline -o notes.txt", input: mark)

    failure = run_command("--outline -o missing/out.svg", input: mark)
    expect failure.exit_code == 2 and failure.stdout == ""
  })
}
