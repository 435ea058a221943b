// The command's tests run the real main on a simulated machine. This file has what they share, and
// the tests of the sheet. The rest are in main_input, main_saving, main_chance and main_outline.
import server/scenarios { CommandResult, read_file, run_command }

// The machine starts with this passage in the file "in".
pub const mark = """
  title: Mark 2:27
  27a The sabbath was made
    tags: sabbath
  27b for man,
    tags: man
  27c and not man
    tags: man, denial
  27d for the sabbath.
    tags: sabbath
  """

pub const isaiah_6 = """
  title: Isaiah 6:9-10
  9 And he said, Go, and tell this people.
    tags: sending
  10a Make the heart of this people fat,
    tags: heart
  10b and make their ears heavy,
    tags: ears
  10c and shut their eyes;
    tags: eyes
  10d lest they see with their eyes,
    tags: eyes
  10e and hear with their ears,
    tags: ears
  10f and understand with their heart,
    tags: heart
  10g and convert, and be healed.
  """

pub const amos = """
  # King James Version.
  title: Amos 5:4–6

  4a For thus saith the LORD unto the house of Israel,
     tags: the LORD, house
  4b Seek ye me, and ye shall live:
     tags: seek, live
  5a But seek not Bethel,
     tags: seek, Bethel
  5b nor enter into Gilgal,
     tags: Gilgal
  5c and pass not to Beersheba:
  5d for Gilgal shall surely go into captivity,
     tags: Gilgal, ruin
  5e and Bethel shall come to nought.
     tags: Bethel, ruin
  6a Seek the LORD, and ye shall live;
     tags: seek, live, the LORD
  6b lest he break out like fire in the house of Joseph, and devour it, and there be none to quench it in Bethel.
     tags: house, ruin, Bethel, fire
  """

pub const picture = `<svg xmlns="http://www.w3.org/2000/svg"><text>Mark 2:27</text></svg>`

pub fn with_tool(scene: fn()) {
  scenarios.run(main, autostart: false, files: [("in", mark)], scene)
}

test "the options override the pattern and the direction" with scenarios {
  with_tool(() => {
    expect run_command("in --pattern parallel").stdout.contains("drawn by request")
    expect run_command("in --pattern spiral").exit_code == 2

    // English is read from the left on any sheet, but a number with no letter follows its sheet.
    source = "1 The sabbath was made"
    expect not run_command("in").stdout.contains(`direction="rtl"`)
    expect not run_command("", input: source).stdout.contains(`direction="rtl"`)
    expect run_command("--direction rtl", input: source).stdout.contains(`direction="rtl"`)
  })
}

test "a range is shown on a Hebrew sheet as its lists show it" with scenarios {
  source = "1–2 שלום\n  tags: אב\n3 שלום\n  tags: אב\n4–5 שלום\n  tags: אב\n"
  printed = """
    No pattern: no arrangement scores more than a single echo.

    A 1–2 שלום [אב]
      3 שלום
    A′ 4–5 שלום [אב]

    Left out: 2 echoes
    [אב] 1–2 & 3, 3 & 4–5

    """
  with_tool(() => {
    expect run_command("--outline -o ranges.svg", input: source)
      == CommandResult { stdout: printed }
    svg = read_file("ranges.svg") else panic("the sheet was saved")

    // Each is beside its line, at an arc's end and in two or three lists. Between isolating marks,
    // a range with no letter is read from the left.
    for (range, places) in [("1–2", 5), ("4–5", 4)] {
      expect svg.count(range) == places and svg.count("\u{2068}{range}\u{2069}") == places
    }
  })
}

const dotted_numbers_sheet: [u8] = embed "golden/dotted-numbers.svg"

// Line 1. shares a list's row with 2a., so it's isolated. Lines 3. and 4. follow the sheet.
test "a whole Hebrew sheet is the same, byte for byte" with scenarios {
  source = "1. שלום\n  tags: אב\n2a. שלום\n  tags: אב\n3. שלום\n  tags: גד\n4. שלום\n  tags: גד\n"
  with_tool(() => {
    expect run_command("", input: source)
      == CommandResult { stdout: dotted_numbers_sheet.utf8_lossy() }
  })
}
