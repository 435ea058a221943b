// Runs the command's test against chance, with --chance, --orders and --counts.
import server/scenarios { CommandResult, read_file, run_command, write_file }
import ./main { amos, isaiah_6, with_tool }
import ./samples { file_of, lines_of }

test "the pattern is tested against chance only on request" with scenarios {
  with_tool(() => {
    tested = run_command("--chance", input: isaiah_6).stdout
    expect tested.contains(">Orders that score as well: 96 of 720 (13.4%).</text>")
    expect run_command("--orders 720", input: isaiah_6).stdout == tested
    expect run_command("--chance --orders 719", input: isaiah_6).stdout.contains(">Sampled orders")
    plain = run_command("", input: isaiah_6).stdout.lower_ascii()
    expect not plain.contains("chance") and not plain.contains("orders")
  })
}

test "the number of orders is a whole number from 20 to 1,000,000" with scenarios {
  with_tool(() => {
    for value in [
      "19", "1000001", "0", "-20", "20.5", "1e3", "0x20", "many", "99999999999999999999",
    ] {
      refusal = run_command("--chance --orders {value}", input: isaiah_6)
      expect refusal.exit_code == 2 and refusal.stdout == "" and refusal.stderr.contains("orders")
    }

    for value in ["20", "1000000"] { expect run_command("in --orders {value}").exit_code == 0 }
  })
}

test "a short, perfect mirror can't be told from chance" with scenarios {
  figures = """
    The mirrored pattern is stronger, and is drawn. These tags cannot tell it from chance.
    Orders that score as well: 96 of 720 (13.4%).
    points\tmirrored\tparallel\thigher
    360\t48\t48\t96
    240\t432\t432\t576
    120\t240\t240\t48

    """
  with_tool(() => {
    expect run_command("--counts", input: isaiah_6) == CommandResult { stdout: figures }
  })
}

const amos_table = """
  points\tmirrored\tparallel\thigher
  480\t384\t384\t768
  420\t4348\t4352\t8636
  360\t6636\t6336\t10952
  300\t19866\t19328\t18004
  240\t7378\t7552\t1872
  180\t1708\t2368\t88

  """

// The chart's texts, and the class of each of its bars.
fn chart_in(svg: Str) -> List<Text> {
  var found = List<Text>()
  for row in svg.lines() {
    class = row.split('"').get(1) else continue
    if class is "as-well" | "lower" { found.push(class) }
    if class == "chart" { found.push(row.trim_suffix("</text>").cut('>').1 else "") }
  }

  found
}

test "the figures are printed, and the sheet that's saved has the same" with scenarios {
  set_time_limit(120s)
  headline = "The mirrored pattern is stronger, and is drawn. Chance rarely matches it."
  count = "Orders that score as well: 768 of 40,320 (2.0%)."
  with_tool(() => {
    write_file("amos.txt", amos)
    expect run_command("amos.txt --counts --orders 40320 -o amos.svg")
      == CommandResult { stdout: "{headline}\n{count}\n{amos_table}" }
    svg = read_file("amos.svg") else panic("the sheet was saved")
    expect svg.contains(">{headline}</text>") and svg.contains(">{count}</text>")
    expect chart_in(svg) == [
      "480 points",
      "as-well",
      "768 orders",
      "The drawn pattern has 480 points. Orders above this line score as well.",
      "420 points",
      "lower",
      "8,636 orders",
      "360 points",
      "lower",
      "10,952 orders",
      "300 points",
      "lower",
      "18,004 orders",
      "240 points",
      "lower",
      "1,872 orders",
      "180 points",
      "lower",
      "88 orders",
    ]
  })
}

test "a weaker pattern that's drawn by request is tested against the same orders" with scenarios {
  set_time_limit(120s)
  verdict = "The mirrored pattern is stronger. The parallel one is drawn by request."
  count = "Orders that score as well: 38,360 of 40,320 (95.2%)."
  with_tool(() => {
    write_file("amos.txt", amos)
    expect run_command("amos.txt --counts --orders 1000000 --pattern parallel")
      == CommandResult { stdout: "{verdict} It could be chance.\n{count}\n{amos_table}" }
  })
}

// If this fails, counts that have been published can no longer be repeated.
test "a sample's counts never change" with scenarios {
  source = file_of(lines_of("a b c d e e d c b a"))
  figures = """
    The mirrored pattern is stronger, and is drawn. Chance rarely matches it.
    Sampled orders that score as well: 2 of 1,000 (0.2%).
    points\tmirrored\tparallel\thigher
    600\t1\t1\t2
    480\t41\t40\t81
    360\t337\t317\t588
    240\t579\t595\t328
    120\t42\t47\t1

    """
  with_tool(() => {
    expect run_command("--counts --orders 1000", input: source) == CommandResult { stdout: figures }
  })
}

test "a refrain scores the same in every order" with scenarios {
  set_time_limit(120s)
  refrain = List.filled_by(12, at => "{at + 1} Praise him.\n  tags: praise\n").join("")
  figures = """
    The two patterns tie. The mirrored one is drawn. It could be chance.
    Sampled orders that score as well: 10,000 of 10,000 (100.0%).
    points\tmirrored\tparallel\thigher
    66\t10000\t10000\t10000

    """
  with_tool(() => {
    expect run_command("--chance --counts", input: refrain) == CommandResult { stdout: figures }
  })
}

test "couplets have no pattern to test, and no table" with scenarios {
  couplets = "1 one\n  tags: a\n2 two\n  tags: a\n3 three\n  tags: b\n4 four\n  tags: b\n"
  headline = "No pattern: no arrangement scores more than a single echo."
  with_tool(() => {
    expect run_command("--counts -o couplets.svg", input: couplets)
      == CommandResult { stdout: "{headline}\nThere is no pattern to test.\n" }
    svg = read_file("couplets.svg") else panic("the sheet was saved")
    expect svg.contains(">There is no pattern to test.<") and not svg.contains("Against chance")
  })
}

test "1 order in 20 is rare, and a Hebrew sheet's chart is flipped" with scenarios {
  words = "אור מים ארץ שמים עץ פרי זרע כוכב עוף אדם".words().list()
  var deep = ""
  for at, word in words + words.reversed() { deep.add("{at + 1} {word}\n  tags: {word}\n") }

  with_tool(() => {
    expect run_command("--orders 20 -o deep.svg", input: deep) == CommandResult {}
    svg = read_file("deep.svg") else panic("the sheet was saved")
    expect svg.contains(" Chance rarely matches it.</text>")
    expect svg.contains(">Sampled orders that score as well: 1 of 20 (5.0%).</text>")

    // The longest bar starts near the right edge, and reaches past the middle.
    longest =
      svg.lines().first_where(row => row.contains(`class="lower"`) and row.contains(`width="360"`))
    expect svg.contains(`width="760"`)
      and longest?.split('"').get(3)?.to_int() is some(left)
      and 240 < left < 320
  })
}
