// What's listed when translations are refused, or don't fit.
import server/scenarios { read_file_bytes, run_command, write_file }
import ../main { earlier_game, expect_shortfalls, small_letters, with_game, with_sample }

test "every shortfall is listed, and the last patched game is kept" with scenarios {
  faulty = """
    [elder.0]
    > Esna zaitez!
    [elder.2]
    > ¡Zorte on!
    [shop.1]
    > Itsasargizainarenarengandikoarekin
    [keeper.1]
    > {"su ".repeat(60)}
    [keeper.2]
    > \{name 0} {"ba ".repeat(20)}
    """
  listed = """
    elder.0: the translation loses \{name 0}, \{pause 30}
    elder.2: the font has no '¡' (U+00A1)
    shop.1: "Itsasargizainarenarengandikoarekin" is 148 pixels wide, but the box is 132
    bank lighthouse: needs 273 bytes and has 224, so it's 49 short
      keeper.1: no room for its 180 bytes

    """
  with_sample(() => {
    write_file("new", earlier_game())
    expect_shortfalls(faulty, listed, count: 4)
    expect read_file_bytes("new") == earlier_game()
  })
}

const long_word = "Itsasargizainarenarengandikoarekin"

test "every fault is listed in order, and a message is one shortfall" with scenarios {
  faulty = """
    [elder.0]
    > {long_word} ¿Zer? «bai» ¿ \{nme 0} \{name 2}\{pause 30}
    [shop.1]
    > ¿Olioa?
    """
  listed = """
    elder.0: the font has no '¿' (U+00BF)
    elder.0: the font has no '«' (U+00AB)
    elder.0: the font has no '»' (U+00BB)
    elder.0: \{nme 0} isn't a control code
    elder.0: the game has no \{name 2}
    elder.0: the translation loses \{name 0}
    elder.0: "{long_word}" is 148 pixels wide, but the box is 132
    shop.1: the font has no '¿' (U+00BF)

    """
  with_sample(() => expect_shortfalls(faulty, listed, count: 2))
}

test "a word isn't measured if it's unreadable, or follows an unclosed brace" with scenarios {
  faulty = """
    [elder.2]
    > {long_word}! ¡{long_word}ak {long_word} {long_word}!
    [shop.0]
    > é {long_word} \{pause 15 ¿ {long_word}ak
    """
  listed = """
    elder.2: the font has no '¡' (U+00A1)
    elder.2: "{long_word}!" is 150 pixels wide, but the box is 132
    elder.2: "{long_word}" is 148 pixels wide, but the box is 132
    shop.0: the font has no 'é' (U+00E9)
    shop.0: a \{ has no } to close it
    shop.0: the translation loses \{pause 15}
    shop.0: "{long_word}" is 148 pixels wide, but the box is 132

    """
  with_sample(() => expect_shortfalls(faulty, listed, count: 2))
}

test "a script can't send control characters to my terminal" with scenarios {
  (text, exit_code) = each(("[shop.3]\n> \u{1b}", 1), ("[\u{1b}]", 2))
  with_sample(() => {
    write_file("odd", text)
    outcome = run_command("insert game map odd -o new")
    expect outcome.exit_code == exit_code
      and not (outcome.stdout + outcome.stderr).contains("\u{1b}")
  })
}

test "a message can't be split, or moved to another bank's room" with scenarios {
  listed = """
    bank lighthouse: needs 195 bytes and has 224, but a message can't be split between regions
      keeper.1: no room for its 150 bytes

    """
  with_sample(() => expect_shortfalls("\u{feff}[keeper.1]\n> {"su ".repeat(50)}", listed))
}

test "a message may run into a region that touches its own, but not across a gap" with scenarios {
  map = small_letters + """
    bank inn 8..20 0
    table inn 0 2
    text 8..12
    spare 12..14
    spare 16..20
    bank dock 20..32 0
    table dock 4 2
    text 20..24
    spare 24..26
    spare 28..32
    """
  listed = """
    bank dock: needs 9 bytes and has 10, but a message can't be split between regions
      dock.0: no room for its 7 bytes

    """
  with_game("\0\0\0\0\0\0\0\0a\0..........a\0..........", map, () => {
    expect_shortfalls("[inn.0]\n> kaixo\n[dock.0]\n> itsaso\n", listed)
  })
}

test "two messages with the same overlong translation are both listed" with scenarios {
  listed = """
    bank village: needs 364 bytes and has 384, but a message can't be split between regions
      shop.3: no room for its 270 bytes, shared with shop.2

    """
  with_sample(
    () => expect_shortfalls(
      "[shop.2]\n> {"su ".repeat(90)}\n[shop.3]\n> {"su ".repeat(90)}",
      listed,
    )
  )
}

// In each game, the second pointer lands on the number of the first message's pause.
test "a bank whose message is only shortened isn't called short" with scenarios {
  (game, regions, text, sizes) = each(
    (
      "\0\0\u{2}\0\u{7}\0a\u{3}\u{4}\0 b\0cc\0",
      "names 1 9\nbank inn 6..16 0\ntable inn 0 3\ntext 6..16",
      "c",
      "needs 11 bytes and has 10",
    ),
    (
      "that\0\0\u{1}\0\u{5}\0\u{3}0e c1\0.",
      "bank inn 10..18 0\ntable inn 4 3\npairs 0x30 0 2\ntext 10..18",
      "t",
      "needs 9 bytes and has 8",
    ),
  )
  listed = """
    bank inn: {sizes}, but the search gave up before it found an arrangement
      inn.2: no room for its 2 bytes

    """
  with_game(game, small_letters + regions, () => expect_shortfalls("[inn.2]\n> {text}", listed))
}
