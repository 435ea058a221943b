// Runs the command with --outline.
import server/scenarios { CommandResult, read_file, run_command, write_file }
import ./main { amos, mark, with_tool }
import ./samples { file_of, lines_of }

const mark_outline = """
  Mark 2:27
  The mirrored pattern is stronger, and is drawn.

  A 27a The sabbath was made [sabbath]
    B 27b for man, [man]
      (center)
    B′ 27c and not man [man]
  A′ 27d for the sabbath. [sabbath]

  """

test "the outline is printed in place of the sheet" with scenarios {
  with_tool(() => {
    expect run_command("--outline", input: mark) == CommandResult { stdout: mark_outline }
  })
}

test "the outline is printed, and the sheet that's saved is the usual one" with scenarios {
  jonah = """
    title: Jonah 1:2-3
    2 Arise, go to Nineveh, that great city, and cry against it; for their wickedness is come up before me.
      tags: Nineveh
    3a But Jonah rose up to flee unto Tarshish from the presence of the LORD,
      tags: unto Tarshish, presence
    3b and went down to Joppa;
      tags: went down
    3c and he found a ship going to Tarshish:
      tags: ship
    3d so he paid the fare thereof,
    3e and went down into it,
      tags: went down
    3f to go with them
    3g unto Tarshish from the presence of the LORD.
      tags: presence, unto Tarshish
    """
  printed = """
    Jonah 1:2-3
    The mirrored pattern is stronger, and is drawn.

    2 Arise, go to Nineveh, that great city, and cry against it; for their wickedness is come up before me.
    A 3a But Jonah rose up to flee unto Tarshish from the presence of the LORD, [unto Tarshish, presence]
      B 3b and went down to Joppa; [went down]
        (center)
        3c and he found a ship going to Tarshish:
        3d so he paid the fare thereof,
      B′ 3e and went down into it, [went down]
      3f to go with them
    A′ 3g unto Tarshish from the presence of the LORD. [unto Tarshish, presence]

    """
  with_tool(() => {
    write_file("jonah.txt", jonah)
    expect run_command("jonah.txt --outline -o jonah.svg") == CommandResult { stdout: printed }
    expect read_file("jonah.svg") == run_command("jonah.txt").stdout

    options = "jonah.txt --direction rtl --chance --pattern parallel"
    expect run_command("{options} --outline -o jonah.svg").stdout.contains("drawn by request")
    expect read_file("jonah.svg") == run_command(options).stdout
  })
}

test "a parallel's outline marks its second half, and isn't flipped" with scenarios {
  source = """
    1a The heavens
      tags: sky
    1b declare
      tags: telling
    1c the glory
      tags: what is God's
    1d of God;
    1e and the firmament
      tags: sky
    1f sheweth
      tags: telling
    1g his handywork.
      tags: what is God's
    2 Day unto day uttereth speech, and night unto night sheweth knowledge.
      tags: time
    """
  printed = """
    The parallel pattern is stronger, and is drawn.

    A 1a The heavens [sky]
      B 1b declare [telling]
        C 1c the glory [what is God's]
        1d of God;
    (second half)
    A′ 1e and the firmament [sky]
      B′ 1f sheweth [telling]
        C′ 1g his handywork. [what is God's]
    2 Day unto day uttereth speech, and night unto night sheweth knowledge.

    """
  with_tool(() => {
    expect run_command("--outline --direction rtl", input: source)
      == CommandResult { stdout: printed }
  })
}

test "a Hebrew outline has the count of orders, and no direction marks" with scenarios {
  source = """
    title: בראשית ט, ו
    1 שֹׁפֵךְ
      tags: שפך
    2 דַּם
      tags: דם
    3 הָאָדָם
      tags: אדם
    4 בָּאָדָם
      tags: אדם
    5 דָּמוֹ
      tags: דם
    6 יִשָּׁפֵךְ
      tags: שפך
    """
  printed = """
    בראשית ט, ו
    The mirrored pattern is stronger, and is drawn. These tags cannot tell it from chance.
    Orders that score as well: 96 of 720 (13.4%).

    A 1 שֹׁפֵךְ [שפך]
      B 2 דַּם [דם]
        C 3 הָאָדָם [אדם]
          (center)
        C′ 4 בָּאָדָם [אדם]
      B′ 5 דָּמוֹ [דם]
    A′ 6 יִשָּׁפֵךְ [שפך]

    """
  with_tool(() => {
    expect run_command("--outline --chance", input: source) == CommandResult { stdout: printed }
  })
}

test "an outline with no pattern has no center, and its wording isn't escaped or wrapped"
    with scenarios {
  source = """
    title: Psalm 8
    1 O LORD our Lord,  how excellent is thy name in all the earth!
      tags: name
    2 Out of the mouth of <babes> & sucklings hast thou ordained strength [or: praise] because of thine enemies, that thou mightest still the enemy and the avenger.
    9 O LORD our Lord, how excellent is thy name in all the earth!
      tags: name
    """
  printed = """
    Psalm 8
    No pattern: no arrangement scores more than a single echo.

    A 1 O LORD our Lord,  how excellent is thy name in all the earth! [name]
      2 Out of the mouth of <babes> & sucklings hast thou ordained strength [or: praise] because of thine enemies, that thou mightest still the enemy and the avenger.
    A′ 9 O LORD our Lord, how excellent is thy name in all the earth! [name]

    """
  with_tool(() => {
    expect run_command("--outline", input: source) == CommandResult { stdout: printed }
  })
}

test "an outline with no echoes has no letters, and nothing to test" with scenarios {
  source = """
    1 In the beginning God created the heaven and the earth.
      tags: creation
    2 And the earth was without form, and void.
      tags: chaos
    """
  printed = """
    No pattern: no two lines share a tag.
    There is no pattern to test.

    1 In the beginning God created the heaven and the earth.
    2 And the earth was without form, and void.

    """
  with_tool(() => {
    expect run_command("--outline --orders 500", input: source) == CommandResult { stdout: printed }
  })
}

test "an outline lists the echoes that its pattern leaves out" with scenarios {
  ending = """
    A′ 6b lest he break out like fire in the house of Joseph, and devour it, and there be none to quench it in Bethel. [house]

    Left out: 7 echoes
    [the LORD] 4a & 6a
    [Bethel, ruin] 5e & 6b
    [seek] 4b & 5a, 5a & 6a
    [Bethel] 5a & 6b
    [ruin] 5d & 5e, 5d & 6b

    """
  with_tool(() => {
    expect run_command("--outline", input: amos).stdout.ends_with(ending)
  })
}

test "of two parallels that tie, the one with the earlier lines is drawn" with scenarios {
  source = file_of(lines_of("a b c d e f d e f a b c"))
  printed = """
    The parallel pattern is stronger, and is drawn.

    A 1 line 1 [a]
      B 2 line 2 [b]
        C 3 line 3 [c]
        4 line 4
        5 line 5
        6 line 6
        7 line 7
        8 line 8
        9 line 9
    (second half)
    A′ 10 line 10 [a]
      B′ 11 line 11 [b]
        C′ 12 line 12 [c]

    Left out: 3 echoes
    [d] 4 & 7
    [e] 5 & 8
    [f] 6 & 9

    """
  with_tool(() => {
    expect run_command("--outline", input: source) == CommandResult { stdout: printed }
  })
}

test "an outline names the other centers that score as well" with scenarios {
  source = file_of(lines_of("x x a a b b x"))
  printed = """
    The mirrored pattern is stronger, and is drawn.

    A 1 line 1 [x]
      2 line 2
      B 3 line 3 [a]
        (center)
      B′ 4 line 4 [a]
      5 line 5
      6 line 6
    A′ 7 line 7 [x]

    Left out: 3 echoes
    [b] 5 & 6
    [x] 1 & 2, 2 & 7

    This center is one of 2 that score equally.
    Other centers, by innermost bracket: 5 & 6

    """
  with_tool(() => {
    expect run_command("--outline", input: source) == CommandResult { stdout: printed }
  })
}

test "a mirror of one bracket that's drawn by request has other centers too" with scenarios {
  source = """
    1a The heavens
      tags: sky
    1b declare the glory of God;
      tags: telling
    1c and the firmament
      tags: sky
    1d sheweth his handywork.
      tags: telling
    """
  printed = """
    The parallel pattern is stronger. The mirrored one is drawn by request.

    A 1a The heavens [sky]
      (center)
      1b declare the glory of God;
    A′ 1c and the firmament [sky]
    1d sheweth his handywork.

    Left out: 1 echo
    [telling] 1b & 1d

    This center is one of 2 that score equally.
    Other centers, by innermost bracket: 1b & 1d

    """
  with_tool(() => {
    expect run_command("--outline --pattern mirrored", input: source)
      == CommandResult { stdout: printed }
  })
}

test "a refrain's parallel is drawn by request, and its other echoes share a row" with scenarios {
  source = List.filled_by(4, at => "{at + 1} Praise him.\n  tags: praise\n").join("")
  printed = """
    The two patterns tie. The parallel one is drawn.

    A 1 Praise him. [praise]
      B 2 Praise him. [praise]
    (second half)
    A′ 3 Praise him. [praise]
      B′ 4 Praise him. [praise]

    Left out: 4 echoes
    [praise] 1 & 2, 1 & 4, 2 & 3, 3 & 4

    """
  with_tool(() => {
    expect run_command("--outline --pattern parallel", input: source)
      == CommandResult { stdout: printed }
  })
}

test "--outline with --counts is refused, and nothing is saved" with scenarios {
  with_tool(() => {
    for options in ["--outline --counts", "--counts --outline -o mark.svg"] {
      refusal = run_command(options, input: mark)
      expect refusal.exit_code == 2 and refusal.stdout == ""
      expect refusal.stderr.contains("--outline and --counts can't be used together")
    }

    expect read_file("mark.svg") is none
  })
}
