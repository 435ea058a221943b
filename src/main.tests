// These tests run the real main on a simulated machine.
import server/scenarios { CommandResult, read_file, run_command, write_file }

// The machine starts with this passage in the file "in".
pub const mark = """
  title: Mark 2:27
  27a The sabbath was made
    tags: sabbath
  27b for man,
    tags: man
  27c and not man
    tags: man, denial
  27d for the sabbath.
    tags: sabbath
  """

pub const isaiah_6 = """
  title: Isaiah 6:9-10
  9 And he said, Go, and tell this people.
    tags: sending
  10a Make the heart of this people fat,
    tags: heart
  10b and make their ears heavy,
    tags: ears
  10c and shut their eyes;
    tags: eyes
  10d lest they see with their eyes,
    tags: eyes
  10e and hear with their ears,
    tags: ears
  10f and understand with their heart,
    tags: heart
  10g and convert, and be healed.
  """

pub const amos = """
  # King James Version.
  title: Amos 5:4–6

  4a For thus saith the LORD unto the house of Israel,
     tags: the LORD, house
  4b Seek ye me, and ye shall live:
     tags: seek, live
  5a But seek not Bethel,
     tags: seek, Bethel
  5b nor enter into Gilgal,
     tags: Gilgal
  5c and pass not to Beersheba:
  5d for Gilgal shall surely go into captivity,
     tags: Gilgal, ruin
  5e and Bethel shall come to nought.
     tags: Bethel, ruin
  6a Seek the LORD, and ye shall live;
     tags: seek, live, the LORD
  6b lest he break out like fire in the house of Joseph, and devour it, and there be none to quench it in Bethel.
     tags: house, ruin, Bethel, fire
  """

pub const picture = `<svg xmlns="http://www.w3.org/2000/svg"><text>Mark 2:27</text></svg>`

pub fn with_tool(scene: fn()) {
  scenarios.run(main, autostart: false, files: [("in", mark)], scene)
}

// The passage is refused with this message. Whatever was asked for, nothing is printed or saved.
fn expect_refused(source: Str, message: Str) {
  with_tool(() => {
    for options in ["", "--outline", "--counts -o out.svg"] {
      expect run_command(options, input: source)
        == CommandResult { exit_code: 1, stderr: "chiasm: {message}\n" }
    }

    expect read_file("out.svg") is none
  })
}

test "reads a file or standard input" with scenarios {
  with_tool(() => {
    expect run_command("in").stdout.contains(">and not man</text>")
    expect run_command("", input: mark) == run_command("in")
    expect run_command("-", input: mark) == run_command("in")
  })
}

test "a mistake in the passage exits with 1, and a missing file with 2" with scenarios {
  expect_refused("1 a\n\n1 b", "row 3: an earlier line has the same number")
  expect_refused("", "the passage has no numbered lines")
  with_tool(() => {
    expect run_command("x")
      == CommandResult { exit_code: 2, stderr: "chiasm: \"x\": no such file or folder\n" }
  })
}

test "the tags of a line that's commented out are refused, with advice" with scenarios {
  isaiah = """
    1 Make the heart of this people fat,
      tags: heart
    # 2 and make their ears heavy,
      tags: ears
    3 lest they hear with their ears,
      tags: ears
    4 and understand with their heart.
      tags: heart
    """
  advice = "tags: follows a commented-out line, so comment it out too or move the comment"
  expect_refused(isaiah, "row 4: {advice}")
}

test "a number that runs into its first word is refused, with advice" with scenarios {
  genesis = """
    title: Genesis 1
    1In the beginning God created the heaven and the earth.
      tags: earth
    2And the earth was without form.
      tags: earth
    """
  advice = "this number has two letters in a row, so put a space before the wording"
  expect_refused(genesis, "row 2: {advice}")
}

test "a note after a tag is refused, with advice" with scenarios {
  genesis = """
    1 Let there be light.
      tags: light # check, later
    2 Let the waters be gathered,
      tags: sea
    3 and he called them Seas.
      tags: sea
    4 Let the earth bring forth grass.
      tags: earth # unsure, later
    """
  advice = "a comment needs a row of its own, and a tag can hold # only straight before a digit"
  expect_refused(genesis, "row 2: {advice}")
}

test "a comma between digits is refused, with advice" with scenarios {
  revelation = """
    title: Revelation 7
    4 And there were sealed an hundred and forty and four thousand.
      tags: sealed, 144,000
    5 Of the tribe of Juda were sealed twelve thousand.
      tags: sealed, 12,000
    """
  advice = "a tag can't hold a comma, so take out the one between digits, or put a space after it"
  expect_refused(revelation, "row 3: {advice} to make two tags")
}

test "a comma inside brackets is refused" with scenarios {
  jonah = """
    1 Arise,
      tags: arise (qal)
    2 go to Nineveh,
      tags: go (qal, impv)
    3 and speak.
      tags: speak (piel, impv)
    """
  expect_refused(jonah, "row 4: a tag can't hold a comma, even inside brackets")
}

test "a #, a comma or a bracket that can't be misread is accepted" with scenarios {
  source = """
    title: Draft #two (1,2)
    # tags: 144,000 (a, b) # later
    1 God sealed 144,000 (all, he says) # so
      tags: Strong's #430, 12, 40
    2 Go, and hear.
      tags: go (qal),hear [piel]
    3 Hear, and go.
      tags: hear [piel], go (qal)
    4 God counted them.
      tags: 1) count, 40,Strong's #430, ]mlk, mlk[
    """
  printed = """
    Draft #two (1,2)
    The mirrored pattern is stronger, and is drawn.

    A 1 God sealed 144,000 (all, he says) # so [Strong's #430, 40]
      B 2 Go, and hear. [go (qal), hear [piel]]
        (center)
      B′ 3 Hear, and go. [go (qal), hear [piel]]
    A′ 4 God counted them. [Strong's #430, 40]

    """
  with_tool(() => {
    expect run_command("--outline", input: source) == CommandResult { stdout: printed }
  })
}

test "two forms of a Greek word are two tags, and make no bracket" with scenarios {
  greek = """
    4aα ὁ λόγος ἐν ἁμαρτίᾳ
    # Compare 2 Kings.
      tags: λόγος
      tags: ἁμαρτίᾳ
    # 4aβ καὶ ἐγένετο
    #  tags: ἐγένετο
    4b ὁ λόγος
      tags: ΛΌΓΟΣ
    5 αἱ ἁμαρτίαι
      tags: ἁμαρτίαι
    """
  with_tool(() => {
    write_file("old.svg", "<svg xmlns=\"http://www.w3.org/2000/svg\"></svg>\n")
    expect run_command("-o old.svg", input: greek) == CommandResult {}
    svg = read_file("old.svg") else panic("the sheet was saved")
    (_, some(lone_tags)) = svg.cut_text("Tags on only one line") else panic("no tag is alone")
    expect lone_tags.contains(">ἁμαρτίᾳ, ἁμαρτίαι</text>")
    expect svg.count(`class="bracket"`) == 1 and not svg.contains("center")
    expect svg.lines()
      .filter(row => row.contains(`class="tag"`))
      .all(row => row.contains(">λόγος<"))
    expect svg.contains(">\u{2068}4aα\u{2069}\u{a0}&amp;\u{a0}\u{2068}4b\u{2069}</text>")
  })
}

test "a typed apostrophe matches a pasted one, and a transliteration's marks don't" with scenarios {
  source = """
    1 On the Lord’s day
      tags: Lord’s day, ‘al
    2 he fell on his face,
      tags: ἐπ' αὐτόν, ʾal
    3 and a hand was laid on him,
      tags: ἐπ’ αὐτόν, ʿal
    4 on the Lord's day.
      tags: lord's day, 'al
    """
  printed = """
    The mirrored pattern is stronger, and is drawn.

    A 1 On the Lord’s day [Lord’s day]
      B 2 he fell on his face, [ἐπ' αὐτόν]
        (center)
      B′ 3 and a hand was laid on him, [ἐπ' αὐτόν]
    A′ 4 on the Lord's day. [Lord’s day]

    """
  with_tool(() => {
    write_file("old.svg", "{picture} \t\r\n\n")
    expect run_command("--outline -o old.svg", input: source) == CommandResult { stdout: printed }
    expect read_file("old.svg") == run_command("", input: source).stdout
  })
}

test "the options override the pattern and the direction" with scenarios {
  with_tool(() => {
    expect run_command("in --pattern parallel").stdout.contains("drawn by request")
    expect run_command("in --pattern spiral").exit_code == 2

    // English is read from the left on any sheet, but a number with no letter follows its sheet.
    source = "1 The sabbath was made"
    expect not run_command("in").stdout.contains(`direction="rtl"`)
    expect not run_command("", input: source).stdout.contains(`direction="rtl"`)
    expect run_command("--direction rtl", input: source).stdout.contains(`direction="rtl"`)
  })
}

test "a range is shown on a Hebrew sheet as its lists show it" with scenarios {
  source = "1–2 שלום\n  tags: אב\n3 שלום\n  tags: אב\n4–5 שלום\n  tags: אב\n"
  printed = """
    No pattern: no arrangement scores more than a single echo.

    A 1–2 שלום [אב]
      3 שלום
    A′ 4–5 שלום [אב]

    Left out: 2 echoes
    [אב] 1–2 & 3, 3 & 4–5

    """
  with_tool(() => {
    expect run_command("--outline -o ranges.svg", input: source)
      == CommandResult { stdout: printed }
    svg = read_file("ranges.svg") else panic("the sheet was saved")

    // Each is beside its line, at an arc's end and in two or three lists. Between isolating marks,
    // a range with no letter is read from the left.
    for (range, places) in [("1–2", 5), ("4–5", 4)] {
      expect svg.count(range) == places and svg.count("\u{2068}{range}\u{2069}") == places
    }
  })
}
