// Runs the command on passages that it has to read or refuse.
import server/scenarios { CommandResult, read_file, run_command, write_file }
import ./main { mark, picture, with_tool }

test "reads a file or standard input" with scenarios {
  with_tool(() => {
    expect run_command("in").stdout.contains(">and not man</text>")
    expect run_command("", input: mark) == run_command("in")
    expect run_command("-", input: mark) == run_command("in")
  })
}

// What is refused.

// The passage is refused with this message. Whatever was asked for, nothing is printed or saved.
fn expect_refused(source: Str, message: Str) {
  with_tool(() => {
    for options in ["", "--outline", "--counts -o out.svg"] {
      expect run_command(options, input: source)
        == CommandResult { exit_code: 1, stderr: "chiasm: {message}\n" }
    }

    expect read_file("out.svg") is none
  })
}

test "a mistake in the passage exits with 1, and a missing file with 2" with scenarios {
  expect_refused("1 a\n\n1 b", "row 3: an earlier line has the same number")
  expect_refused("", "the passage has no numbered lines")
  expect_refused("title: Notes only\n# 1 Nothing yet.\n", "the passage has no numbered lines")
  with_tool(() => {
    expect run_command("x")
      == CommandResult { exit_code: 2, stderr: "chiasm: \"x\": no such file or folder\n" }
  })
}

test "the tags of a line that's commented out are refused, with advice" with scenarios {
  isaiah = """
    1 Make the heart of this people fat,
      tags: heart
    # 2 and make their ears heavy,
      tags: ears
    3 lest they hear with their ears,
      tags: ears
    4 and understand with their heart.
      tags: heart
    """
  advice = "tags: follows a commented-out line, so comment it out too or move the comment"
  expect_refused(isaiah, "row 4: {advice}")
}

test "a number that runs into its first word is refused, with advice" with scenarios {
  genesis = """
    title: Genesis 1
    1In the beginning God created the heaven and the earth.
      tags: earth
    2And the earth was without form.
      tags: earth
    """
  advice = "this number has two letters in a row, so put a space before the wording"
  expect_refused(genesis, "row 2: {advice}")
}

test "a note after a tag is refused, with advice" with scenarios {
  genesis = """
    1 Let there be light.
      tags: light # check, later
    2 Let the waters be gathered,
      tags: sea
    3 and he called them Seas.
      tags: sea
    4 Let the earth bring forth grass.
      tags: earth # unsure, later
    """
  advice = "a comment needs a row of its own, and a tag can hold # only straight before a digit"
  expect_refused(genesis, "row 2: {advice}")
}

test "a comma between digits is refused, with advice" with scenarios {
  revelation = """
    title: Revelation 7
    4 And there were sealed an hundred and forty and four thousand.
      tags: sealed, 144,000
    5 Of the tribe of Juda were sealed twelve thousand.
      tags: sealed, 12,000
    """
  advice = "a tag can't hold a comma, so take out the one between digits, or put a space after it"
  expect_refused(revelation, "row 3: {advice} to make two tags")
}

test "a comma inside brackets is refused" with scenarios {
  jonah = """
    1 Arise,
      tags: arise (qal)
    2 go to Nineveh,
      tags: go (qal, impv)
    3 and speak.
      tags: speak (piel, impv)
    """
  expect_refused(jonah, "row 4: a tag can't hold a comma, even inside brackets")
}

// What is accepted, and which tags match.

test "a #, a comma or a bracket that can't be misread is accepted" with scenarios {
  source = """
    title: Draft #two (1,2)
    # tags: 144,000 (a, b) # later
    1 God sealed 144,000 (all, he says) # so
      tags: Strong's #430, 12, 40
    2 Go, and hear.
      tags: go (qal),hear [piel]
    3 Hear, and go.
      tags: hear [piel], go (qal)
    4 God counted them.
      tags: 1) count, 40,Strong's #430, ]mlk, mlk[
    """
  printed = """
    Draft #two (1,2)
    The mirrored pattern is stronger, and is drawn.

    A 1 God sealed 144,000 (all, he says) # so [Strong's #430, 40]
      B 2 Go, and hear. [go (qal), hear [piel]]
        (center)
      B′ 3 Hear, and go. [go (qal), hear [piel]]
    A′ 4 God counted them. [Strong's #430, 40]

    """
  with_tool(() => {
    expect run_command("--outline", input: source) == CommandResult { stdout: printed }
  })
}

test "wide commas separate tags, and wide brackets are ordinary characters" with scenarios {
  source = "\u{feff}Title: 道德經 81\r\n\r\n"
    + "1 信言不美\r\n  tags: 信、Fine  Words\r\n"
    + "2 善者不辯\r\n  tags: 善（good，kind）\r\n"
    + "3 辯者不善\r\n  tags: kind）\r\n"
    + "4 美言不信\r\n  TAGS: fine words\r\n  tags: 信，信\r\n"
  printed = """
    道德經 81
    The mirrored pattern is stronger, and is drawn.

    A 1 信言不美 [信, Fine Words]
      B 2 善者不辯 [kind）]
        (center)
      B′ 3 辯者不善 [kind）]
    A′ 4 美言不信 [信, Fine Words]

    """
  with_tool(() => {
    expect run_command("--outline -", input: source) == CommandResult { stdout: printed }
  })
}

test "two forms of a Greek word are two tags, and make no bracket" with scenarios {
  greek = """
    4aα ὁ λόγος ἐν ἁμαρτίᾳ
    # Compare 2 Kings.
      tags: λόγος
      tags: ἁμαρτίᾳ
    # 4aβ καὶ ἐγένετο
    #  tags: ἐγένετο
    4b ὁ λόγος
      tags: ΛΌΓΟΣ
    5 αἱ ἁμαρτίαι
      tags: ἁμαρτίαι
    """
  with_tool(() => {
    write_file("old.svg", "<svg xmlns=\"http://www.w3.org/2000/svg\"></svg>\n")
    expect run_command("-o old.svg", input: greek) == CommandResult {}
    svg = read_file("old.svg") else panic("the sheet was saved")
    (_, some(lone_tags)) = svg.cut_text("Tags on only one line") else panic("no tag is alone")
    expect lone_tags.contains(">ἁμαρτίᾳ, ἁμαρτίαι</text>")
    expect svg.count(`class="bracket"`) == 1 and not svg.contains("center")
    expect svg.lines()
      .filter(row => row.contains(`class="tag"`))
      .all(row => row.contains(">λόγος<"))
    expect svg.contains(">\u{2068}4aα\u{2069}\u{a0}&amp;\u{a0}\u{2068}4b\u{2069}</text>")
  })
}

test "a typed apostrophe matches a pasted one, and a transliteration's marks don't" with scenarios {
  source = """
    1 On the Lord’s day
      tags: Lord’s day, ‘al
    2 he fell on his face,
      tags: ἐπ' αὐτόν, ʾal
    3 and a hand was laid on him,
      tags: ἐπ’ αὐτόν, ʿal
    4 on the Lord's day.
      tags: lord's day, 'al
    """
  printed = """
    The mirrored pattern is stronger, and is drawn.

    A 1 On the Lord’s day [Lord’s day]
      B 2 he fell on his face, [ἐπ' αὐτόν]
        (center)
      B′ 3 and a hand was laid on him, [ἐπ' αὐτόν]
    A′ 4 on the Lord's day. [Lord’s day]

    """
  with_tool(() => {
    write_file("old.svg", "{picture} \t\r\n\n")
    expect run_command("--outline -o old.svg", input: source) == CommandResult { stdout: printed }
    expect read_file("old.svg") == run_command("", input: source).stdout
  })
}
