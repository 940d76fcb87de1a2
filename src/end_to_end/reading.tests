// How games, maps and scripts are read, and which are refused.
import server/scenarios { CommandResult, read_file_bytes, run_command, write_file }
import ../main { basque_summary, quotes, small_letters, with_game, with_sample }
import ../sample

test "a game or a map that can't be used is named" with scenarios {
  (command, complaint) = each(
    ("export lost map", "lost: no such file or folder"),
    ("export game lost", "lost: no such file or folder"),
    ("export short map", "map: line 37: this runs past the end of the game, at 0x0200"),
    (
      "export blank map",
      "blank: elder.0 (pointer 0x0000): it points outside its bank's text and spare regions",
    ),
  )
  with_sample(() => {
    write_file("short", sample.game()[..0x200])
    write_file("blank", List.filled(0x800, u8(0)))
    expect run_command(command) == CommandResult { exit_code: 2, stderr: "reinsert: {complaint}\n" }
  })
}

test "a script isn't inserted into a game that says something else" with scenarios {
  with_sample(() => {
    expect run_command("insert game map basque -o new").exit_code == 0
    expect run_command("insert new map basque -o newer") == CommandResult {
      exit_code: 2,
      stderr: "reinsert: basque: line 4: this isn't what elder.0 says in this game\n",
    }
  })
}

test "a lost heading is noticed, even between two messages that say the same" with scenarios {
  map = small_letters + "bank shop 4..20 0\ntable shop 0 2\ntext 4..20\n"
  with_game("\0\0\0\0no\0.............", map, () => {
    write_file("joined", "[shop.0]\n\n# Too poor to buy.\n< no\n>\n\n< no\n> ez\n")
    expect run_command("insert game map joined -o new") == CommandResult {
      exit_code: 2,
      stderr: "reinsert: joined: line 7: expected a heading before this < line\n",
    }

    expect read_file_bytes("new") is none
  })
}

test "a map or a script with bare CR line ends is read whole" with scenarios {
  (name, text) = each(("map", sample.map_text), ("basque", sample.basque_script))
  with_sample(() => {
    expect run_command("insert game map basque -o usual").exit_code == 0
    write_file(name, text.replace("\n", "\r"))
    expect run_command("insert game map basque -o new") == CommandResult { stderr: basque_summary }
    expect read_file_bytes("new") == read_file_bytes("usual")
  })
}

test "part of a script goes in and comes out again, with bare CR line ends" with scenarios {
  part = """
    # Part two.
    [elder.1]
    > Eraman ezazu \{name 1} zurekin.
    > Zorte on!

    [elder.2]
    < Good luck!
    > Zorte on!

    """
  exported = """
    # Write each translation after its >. A message with none stays as it is.
    # Keep every \{name N} and \{pause N}, in any order. Lines and boxes are wrapped for you,
    # and \{line} or \{box} forces a break.

    [elder.0]
    < Wake up, \{name 0}!\{pause 30}\{line}The lighthouse is dark.
    >

    [elder.1]
    < Eraman ezazu \{name 1}\{line}zurekin. Zorte on!
    >

    [elder.2]
    < Zorte on!
    >

    """
  village = sample.map_text.cut_text("bank lighthouse").0
  with_sample(() => {
    write_file("part2", part.replace("\n", "\r"))
    write_file("elder_map", village.replace("table shop", "# table shop").replace("\n", "\r"))
    expect run_command("insert game map part2 -o new") == CommandResult {
      stderr: "bank village: uses 121 of 384 bytes\nWrote new, with 2 of 10 messages translated.\n",
    }

    expect run_command("export new elder_map") == CommandResult { stdout: exported }
  })
}

test "an error's line number counts every kind of line end" with scenarios {
  with_sample(() => {
    write_file("mixed", "# A note.\r[elder.2]\r\n> Zorte on!\n\r[elder.9]\n")
    expect run_command("insert game map mixed -o new") == CommandResult {
      exit_code: 2,
      stderr: "reinsert: mixed: line 5: the map has no message elder.9\n",
    }
  })
}

// The game says "a❤" and "★". The map "bytes" shows the symbols' bytes as capitals.
fn with_hearts(symbols: Str, scene: fn()) {
  inn = "bank inn 4..24 0\ntable inn 0 2\ntext 4..24\n"
  map = "{small_letters}letters 0x41 8 {symbols}\n{inn}"
  with_game("\0\0\u{3}\0aA\0B\0...............", map, () => {
    write_file("bytes", "{small_letters}letters 0x41 8 ABC\n{inn}")
    write_file("script", "[inn.0]\n< a❤\u{fe0f}\n> a❤\u{fe0f} b★\n\n[inn.1]\n< ★\n> ❤ ★\u{fe0e}\n")
    scene()
  })
}

test "a heart is one letter, however it's typed" with scenarios {
  with_hearts(each("❤\u{fe0f}★", "❤★"), () => {
    expect run_command("insert game map script -o new") == CommandResult {
      stderr: "bank inn: uses 10 of 20 bytes\nWrote new, with 2 of 2 messages translated.\n",
    }

    expect quotes(run_command("export new bytes").stdout) == ["aA bB", "A B"]
  })
}

test "a flag can't be a letter" with scenarios {
  with_hearts("🇪🇸★", () => {
    expect run_command("export game map") == CommandResult {
      exit_code: 2,
      stderr: "reinsert: map: line 4: '🇪🇸' is an emoji of several characters, so it can't be a letter\n",
    }
  })
}

test "a letter with two accents is accepted however it's saved" with scenarios {
  accents = "letters 0x41 5 üê\nletters 0x43 0 \u{301}\nletters 0x44 0 \u{323}\n"
  map = small_letters + accents + "bank inn 8..14 0\ntable inn 0 4\ntext 8..14\n"
  with_game("\0\0\0\0\0\0\0\0a\0....", map, () => {
    write_file(
      "script",
      "[inn.0]\n> ǘ\n[inn.1]\n> u\u{308}\u{301}\n[inn.2]\n> ü\u{301}\n[inn.3]\n> ệ\n",
    )
    expect run_command("insert game map script -o new") == CommandResult {
      stderr: "bank inn: uses 6 of 6 bytes\nWrote new, with 4 of 4 messages translated.\n",
    }

    expect quotes(run_command("export new map").stdout)
      == ["ü\u{301}", "ü\u{301}", "ü\u{301}", "ê\u{323}"]
  })
}
