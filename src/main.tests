// These tests run the real main on a simulated machine.
import sim
import server/scenarios {
  CommandResult, check_all_or_nothing, check_concurrent, main_host, read_file, read_file_bytes,
  run_command, start_command, write_file,
}
import ./fixtures { inn_game, inn_map }

// Runs a test's commands on a machine that has the files "game" and "map".
fn with_game(game: [u8], map: Str, scene: fn()) {
  scenarios.run(main, autostart: false, () => {
    write_file("game", game)
    write_file("map", map)
    scene()
  })
}

// The machine has the sample's translation too, as "basque".
fn with_sample(scene: fn()) {
  with_game(sample.game(), sample.map_text, () => {
    write_file("basque", sample.basque_script)
    scene()
  })
}

// Inserts the script, and expects just this list, with the output left as it was.
fn expect_shortfalls(script_text: Str, listed: Str, count: Int = 1) {
  before = read_file_bytes("new")
  counted = if count == 1 { "1 shortfall" } else { "{count} shortfalls" }
  write_file("script", script_text)
  expect run_command("insert game map script -o new") == CommandResult {
    exit_code: 1,
    stdout: listed,
    stderr: "reinsert: {counted}, so nothing was written\n",
  }

  expect read_file_bytes("new") == before
}

const basque_summary = """
  bank village: uses 210 of 384 bytes
  bank lighthouse: uses 153 of 224 bytes
  Wrote new, with 10 of 10 messages translated.

  """

fn earlier_game() -> List<u8> { List.filled(sample.game().size, u8(7)) }

test "sample writes three files, and can be run again" with scenarios {
  with_sample(() => {
    for _ in 0..2 {
      expect run_command("sample demo")
        == CommandResult { stderr: "Wrote game.bin, game.map and basque.txt.\n" }
    }

    expect read_file_bytes("demo/game.bin") == sample.game()
    expect read_file("demo/game.map") == sample.map_text
    expect read_file("demo/basque.txt") == sample.basque_script
  })
}

test "sample doesn't replace a file of mine" with scenarios {
  name = each("game.bin", "game.map", "basque.txt")
  with_sample(() => {
    write_file("demo/{name}", "mine")
    expect run_command("sample demo")
      == CommandResult { exit_code: 3, stderr: "reinsert: demo/{name}: it already exists\n" }
    expect read_file("demo/{name}") == "mine"
  })
}

test "export prints a script, or saves it" with scenarios {
  with_sample(() => {
    printed = run_command("export game map")
    expect printed.exit_code == 0 and printed.stdout.count("\n[") == 10
    expect printed.stdout.ends_with("\n[keeper.2]\n< Thank you, \{name 0}.\n>\n")
    expect run_command("export game map -o script") == CommandResult {}
    expect read_file("script") == printed.stdout
  })
}

test "export doesn't replace my translations" with scenarios {
  with_sample(() => {
    expect run_command("export game map -o basque")
      == CommandResult { exit_code: 3, stderr: "reinsert: basque: it already exists\n" }
    expect read_file("basque") == sample.basque_script
  })
}

test "export doesn't replace a script that differs by one letter" with scenarios {
  with_sample(() => {
    edited = run_command("export game map").stdout.replace("Wake", "Woke")
    write_file("script", edited)
    expect run_command("export game map -o script")
      == CommandResult { exit_code: 3, stderr: "reinsert: script: it already exists\n" }
    expect read_file("script") == edited
  })
}

test "a game or a map that can't be used is named" with scenarios {
  (command, complaint) = each(
    ("export lost map", "lost: no such file or folder"),
    ("export game lost", "lost: no such file or folder"),
    ("export short map", "map: line 37: this runs past the end of the game, at 0x0200"),
    (
      "export blank map",
      "blank: elder.0 (pointer 0x0000): it points outside its bank's text and spare regions",
    ),
  )
  with_sample(() => {
    write_file("short", sample.game()[..0x200])
    write_file("blank", List.filled(0x800, u8(0)))
    expect run_command(command) == CommandResult { exit_code: 2, stderr: "reinsert: {complaint}\n" }
  })
}

test "the sample's Basque goes in, and comes out wrapped" with scenarios {
  with_sample(() => {
    expect run_command("insert game map basque -o new") == CommandResult { stderr: basque_summary }
    expect run_command("export new map").stdout.lines().filter_map(line => line.strip_prefix("< "))
      == [
        `{name 0}, esna zaitez!{pause 30}{line}Itsasargia ilunpean geratu da.`,
        `Eraman ezazu {name 1}{line}zurekin. Zorte on!`,
        `Zorte on!`,
        `Ongi etorri Begoñaren dendara!{pause 15}{line}Olio pixka bat behar duzu?`,
        `Olio gehiago behar al duzu?`,
        `Ez daukazu hori erosteko adina{line}diru.`,
        `Ez daukazu hori erosteko adina{line}diru.`,
        `Nor dabil hor?{pause 60}{box}A, {name 0} eta {name 1}{line}zarete.`,
        `Ekaitzak sugarra itzali du.{line}Piztu ezazue berriro,{line}arrantzaleen ontziak portura{box}itzuli baino lehen!`,
        `Mila esker, {name 0}.`,
      ]
  })
}

test "a half-translated script is counted, and replaces the last patched game" with scenarios {
  with_sample(() => {
    write_file("half", "[shop.3]\n> Ez.\n[shop.2]\n>")
    write_file("new", earlier_game())
    expect run_command("insert game map half -o new") == CommandResult {
      stderr: "bank village: uses 119 of 384 bytes\nWrote new, with 1 of 10 messages translated.\n",
    }

    expect run_command("export new map").stdout.contains("[shop.3]\n< Ez.\n")
  })
}

test "a map or a script with bare CR line ends is read whole" with scenarios {
  (name, text) = each(("map", sample.map_text), ("basque", sample.basque_script))
  with_sample(() => {
    expect run_command("insert game map basque -o usual").exit_code == 0
    write_file(name, text.replace("\n", "\r"))
    expect run_command("insert game map basque -o new") == CommandResult { stderr: basque_summary }
    expect read_file_bytes("new") == read_file_bytes("usual")
  })
}

test "part of a script goes in and comes out again, with bare CR line ends" with scenarios {
  part = """
    # Part two.
    [elder.1]
    > Eraman ezazu \{name 1} zurekin.
    > Zorte on!

    [elder.2]
    < Good luck!
    > Zorte on!

    """
  exported = """
    # Write each translation after its >. A message with none stays as it is.
    # Keep every \{name N} and \{pause N}, in any order. Lines and boxes are wrapped for you,
    # and \{line} or \{box} forces a break.

    [elder.0]
    < Wake up, \{name 0}!\{pause 30}\{line}The lighthouse is dark.
    >

    [elder.1]
    < Eraman ezazu \{name 1}\{line}zurekin. Zorte on!
    >

    [elder.2]
    < Zorte on!
    >

    """
  village = sample.map_text.cut_text("bank lighthouse").0
  with_sample(() => {
    write_file("part2", part.replace("\n", "\r"))
    write_file("elder_map", village.replace("table shop", "# table shop").replace("\n", "\r"))
    expect run_command("insert game map part2 -o new") == CommandResult {
      stderr: "bank village: uses 121 of 384 bytes\nWrote new, with 2 of 10 messages translated.\n",
    }

    expect run_command("export new elder_map") == CommandResult { stdout: exported }
  })
}

test "an error's line number counts every kind of line end" with scenarios {
  with_sample(() => {
    write_file("mixed", "# A note.\r[elder.2]\r\n> Zorte on!\n\r[elder.9]\n")
    expect run_command("insert game map mixed -o new") == CommandResult {
      exit_code: 2,
      stderr: "reinsert: mixed: line 5: the map has no message elder.9\n",
    }
  })
}

test "a patched game that can't be saved is reported" with scenarios {
  with_sample(() => {
    expect run_command("insert game map basque -o lost/new")
      == CommandResult { exit_code: 3, stderr: "reinsert: lost/new: no such file or folder\n" }
  })
}

test "an output that I may not use isn't blamed on the input" with scenarios {
  with_sample(() => {
    main_host().edit_disk(disk => disk.denied.push("new"))
    expect run_command("insert game map basque -o new")
      == CommandResult { exit_code: 3, stderr: "reinsert: new: access is denied\n" }
  })
}

test "whatever stops an output, the exit code is 3" with scenarios {
  command = each("insert game map basque -o", "export game map -o", "sample")
  out = each("forbidden", "game/new", "a".repeat(300), "no_room")
  with_sample(() => {
    main_host().edit_disk(disk => {
      disk.denied.push("forbidden")
      if out == "no_room" { disk.free_bytes = 0 }
    })

    outcome = run_command("{command} {out}")
    expect outcome.exit_code == 3 and outcome.stderr.starts_with("reinsert: {out}")
  })
}

test "whichever input can't be read, the exit code is 2" with scenarios {
  (name, out) = (each("game", "map", "basque"), each("new", "old"))
  with_sample(() => {
    write_file("old", "the last one")
    main_host().edit_disk(disk => disk.denied.push(name))
    expect run_command("insert game map basque -o {out}")
      == CommandResult { exit_code: 2, stderr: "reinsert: {name}: access is denied\n" }
  })
}

test "insert needs to be told where to write" with scenarios {
  with_sample(() => {
    outcome = run_command("insert game map basque")
    expect outcome.exit_code == 2 and outcome.stderr.contains("--out")
    expect read_file_bytes("game") == sample.game()
  })
}

test "a script can't send control characters to my terminal" with scenarios {
  (text, exit_code) = each(("[shop.3]\n> \u{1b}", 1), ("[\u{1b}]", 2))
  with_sample(() => {
    write_file("odd", text)
    outcome = run_command("insert game map odd -o new")
    expect outcome.exit_code == exit_code
      and not (outcome.stdout + outcome.stderr).contains("\u{1b}")
  })
}

test "every shortfall is listed, and the last patched game is kept" with scenarios {
  faulty = """
    [elder.0]
    > Esna zaitez!
    [elder.2]
    > ¡Zorte on!
    [shop.1]
    > Itsasargizainarenarengandikoarekin
    [keeper.1]
    > {"su ".repeat(60)}
    [keeper.2]
    > \{name 0} {"ba ".repeat(20)}
    """
  listed = """
    elder.0: the translation loses \{name 0}, \{pause 30}
    elder.2: the font has no '¡' (U+00A1)
    shop.1: "Itsasargizainarenarengandikoarekin" is 148 pixels wide, but the box is 132
    bank lighthouse: needs 273 bytes and has 224, so it's 49 short
      keeper.1: no room for its 180 bytes

    """
  with_sample(() => {
    write_file("new", earlier_game())
    expect_shortfalls(faulty, listed, count: 4)
    expect read_file_bytes("new") == earlier_game()
  })
}

const long_word = "Itsasargizainarenarengandikoarekin"

test "every fault is listed in order, and a message is one shortfall" with scenarios {
  faulty = """
    [elder.0]
    > {long_word} ¿Zer? «bai» ¿ \{nme 0} \{name 2}\{pause 30}
    [shop.1]
    > ¿Olioa?
    """
  listed = """
    elder.0: the font has no '¿' (U+00BF)
    elder.0: the font has no '«' (U+00AB)
    elder.0: the font has no '»' (U+00BB)
    elder.0: \{nme 0} isn't a control code
    elder.0: the game has no \{name 2}
    elder.0: the translation loses \{name 0}
    elder.0: "{long_word}" is 148 pixels wide, but the box is 132
    shop.1: the font has no '¿' (U+00BF)

    """
  with_sample(() => expect_shortfalls(faulty, listed, count: 2))
}

test "a word isn't measured if it's unreadable, or follows an unclosed brace" with scenarios {
  faulty = """
    [elder.2]
    > {long_word}! ¡{long_word}ak {long_word} {long_word}!
    [shop.0]
    > é {long_word} \{pause 15 ¿ {long_word}ak
    """
  listed = """
    elder.2: the font has no '¡' (U+00A1)
    elder.2: "{long_word}!" is 150 pixels wide, but the box is 132
    elder.2: "{long_word}" is 148 pixels wide, but the box is 132
    shop.0: the font has no 'é' (U+00E9)
    shop.0: a \{ has no } to close it
    shop.0: the translation loses \{pause 15}
    shop.0: "{long_word}" is 148 pixels wide, but the box is 132

    """
  with_sample(() => expect_shortfalls(faulty, listed, count: 2))
}

test "a message can't be split, or moved to another bank's room" with scenarios {
  listed = """
    bank lighthouse: needs 195 bytes and has 224, but a message can't be split between regions
      keeper.1: no room for its 150 bytes

    """
  with_sample(() => expect_shortfalls("\u{feff}[keeper.1]\n> {"su ".repeat(50)}", listed))
}

test "two messages with the same overlong translation are both listed" with scenarios {
  listed = """
    bank village: needs 364 bytes and has 384, but a message can't be split between regions
      shop.3: no room for its 270 bytes, shared with shop.2

    """
  with_sample(
    () => expect_shortfalls(
      "[shop.2]\n> {"su ".repeat(90)}\n[shop.3]\n> {"su ".repeat(90)}",
      listed,
    )
  )
}

test "insert doesn't overwrite what it reads" with scenarios {
  name = each("game", "map", "basque")
  with_sample(() => {
    before = read_file_bytes(name)
    expect run_command("insert game map basque -o ./{name}")
      == CommandResult { exit_code: 2, stderr: "reinsert: --out would overwrite {name}\n" }
    expect read_file_bytes(name) == before
  })
}

test "insert doesn't overwrite my other script" with scenarios {
  with_sample(() => {
    write_file("part2", "[elder.2]\n> Zorte on!\n")
    expect run_command("insert game map basque -o part2")
      == CommandResult { exit_code: 2, stderr: "reinsert: --out would overwrite part2\n" }
    expect read_file("part2") == "[elder.2]\n> Zorte on!\n"
  })
}

test "a file of another size is kept, and no shortfall is listed" with scenarios {
  (size, source) = (each(1, 2047, 2049), each("basque", "faulty"))
  with_sample(() => {
    write_file("faulty", "[elder.2]\n> ¡Zorte on!")
    write_file("mine", "x".repeat(size))
    expect run_command("insert game map {source} -o mine")
      == CommandResult { exit_code: 2, stderr: "reinsert: --out would overwrite mine\n" }
    expect read_file("mine") == "x".repeat(size)
  })
}

test "an empty file is replaced, and so is one of the game's size, even a copy" with scenarios {
  before: List<u8> = each([], earlier_game(), sample.game())
  with_sample(() => {
    write_file("old", before)
    for out in ["old", "new"] {
      expect run_command("insert game map basque -o {out}").exit_code == 0
    }

    expect read_file_bytes("old") == read_file_bytes("new")
  })
}

test "a script that's saved under the output's name while insert runs is kept" with scenarios {
  operation = each(1..=60)
  with_sample(() => {
    (_, saved) = sim.pause_at_file_operation(
      operation,
      1m,
      () => run_command("insert game map basque -o new"),
      _ => write_file("new", "mine"),
    )

    if operation == 60 { expect saved is none }  // So no operation was left out.
    if saved is not none { expect read_file("new") == "mine" }
  })
}

test "a script isn't inserted into a game that says something else" with scenarios {
  with_sample(() => {
    expect run_command("insert game map basque -o new").exit_code == 0
    expect run_command("insert new map basque -o newer") == CommandResult {
      exit_code: 2,
      stderr: "reinsert: basque: line 4: this isn't what elder.0 says in this game\n",
    }
  })
}

test "whatever fails, a file is written whole or not at all" with scenarios {
  command = each("insert game map basque -o new", "export game map -o script")
  with_sample(() => check_all_or_nothing(command))
}

test "two commands with one output act as if one ran after the other" with scenarios {
  other = each("insert game map basque -o new", "export game map -o new")
  with_sample(() => check_concurrent("insert game map basque -o new", other))
}

test "a reader that goes away ends an export quietly" with scenarios {
  with_sample(() => {
    process = start_command("export game map")
    process.close_output()
    expect process.wait_for_exit(1m) == 141
  })
}

fn quotes(script_text: Str) -> List<Text> {
  script_text.lines().filter_map(line => line.strip_prefix("< ")).map(quote => "{quote}")
}

test "a game with pairs is exported in plain letters, and goes back untouched" with scenarios {
  with_game(inn_game, inn_map, () => {
    exported = run_command("export game map").stdout
    expect quotes(exported) == [`the cat{pause 48} is on the mat`, "the mat", "then rest"]
    write_file("same", exported.replace("< the mat\n>", "< the mat\n> the mat"))
    expect run_command("insert game map same -o new")
      == CommandResult { stderr: "Wrote new, with 1 of 3 messages translated.\n" }
    expect read_file("new") == inn_game
  })
}

test "a game whose message uses a bad entry is refused" with scenarios {
  with_game(inn_game, inn_map, () => {
    write_file("bad", inn_game.replace("the HEADER", "the\u{1}HEADER"))
    expect run_command("export bad map") == CommandResult {
      exit_code: 2,
      stderr: "reinsert: bad: inn.0 (pointer 0x0010): its message has the pair 0x31, whose entry isn't two letters or spaces\n",
    }
  })
}

test "a translation that only fits with pairs goes in" with scenarios {
  with_game(inn_game, inn_map, () => {
    write_file("script", "[inn.0]\n> the the the the\{pause 48} the the the the mat")
    expect run_command("insert game map script -o new").exit_code == 0
    expect quotes(run_command("export new map").stdout)
      == [`the the the the{pause 48} the the the the mat`, "the mat", "then rest"]
  })
}

test "new entries make room for a translation, and the rest is stored with them" with scenarios {
  with_game(inn_game, inn_map, () => {
    write_file("fits", "[inn.0]\n> ez du ez da\{pause 48} ez dago eta ez daki\n[inn.1]\n> daki\n")
    expect run_command("insert game map fits -o new") == CommandResult {
      stderr: "bank inn: uses 37 of 38 bytes\nWrote new, with 2 of 3 messages translated.\n",
    }

    expect quotes(run_command("export new map").stdout)
      == [`ez du ez da{pause 48} ez dago eta ez daki`, "daki", "then rest"]
    expect read_file_bytes("new") is some(patched)
      and patched[10..16] == "HEADER"
      and patched[54..] == "END"
  })
}

test "a shortfall counts bytes after pairing" with scenarios {
  long = """
    [inn.0]
    > ez du ez da\{pause 48} ez dago eta ez daki ez dabil ez dator
    [inn.1]
    > dator
    """
  listed = """
    bank inn: needs 51 bytes and has 38, so it's 13 short
      inn.0: no room for its 41 bytes, shared with inn.1

    """
  with_game(inn_game, inn_map, () => expect_shortfalls(long, listed))
}

const village_bank = """
  bank village 0x0100..0x0600 0x8000
  table elder 0x0100 3
  table shop 0x0106 4
  pairs 0x90 0x0600 64
  text 0x0120..0x0200
  spare 0x0200..0x03D4
  """

// Without pairs, this takes 1,038 bytes.
const village_script = """
  [elder.0]
  > Egun on, \{name 0}!\{pause 30} Ondo egin al duzu lo bart gauean? Arrantzaleen ontziak ez
  > dira oraindik portura itzuli. Nire aita itsasargira joan zen bart, eta ez da etxera
  > itzuli.
  [elder.1]
  > Inork ez du itsasargiko zaindaria ikusi azken hiru egunetan. Basoa zeharkatzen duen bidea
  > oso arriskutsua da. Hartu giltza hau, eta ez ezazu galdu, mesedez. Eraman \{name 1}
  > zurekin. Eskerrik asko guztiagatik. Bidaia ona izan!
  [elder.2]
  > Bidaia ona izan!
  [shop.0]
  > Begira!\{pause 15} Argi bat ikusten da itsasoan! Gela batek hamar txanpon balio ditu gau
  > bakoitzeko. Olioa behar dugu lanpara berriro pizteko. Itzuli hona ekaitza amaitzen denean.
  [shop.1]
  > Ur-jauziaren atzean kobazulo zahar bat dago. Mendian sorgin bat bizi dela esaten dute
  > herrian. Ni ere marinela izan nintzen gaztea nintzenean. Atea giltzaz itxita dago beste
  > aldetik.
  [shop.2]
  > Ez daukazu hori ordaintzeko adina diru. Zubia ibaira erori zen aurtengo neguan. Nire
  > ahizpak arraina saltzen du azokan.
  [shop.3]
  > Zer ari zarete hemen, haurrak? Herri osoa zurekin zorretan dago, \{name 0}. Gaur gauean jai
  > handia egingo dugu herriko plazan. Galdetu errementariari.\{pause 30} Hark dena daki.
  """

const village_wrapped = """
  Egun on, \{name 0}!\{pause 30} Ondo egin\{line}al duzu lo bart gauean?\{line}Arrantzaleen ontziak ez dira\{box}oraindik portura itzuli. Nire aita\{line}itsasargira joan zen bart, eta\{line}ez da etxera itzuli.
  Inork ez du itsasargiko\{line}zaindaria ikusi azken hiru\{line}egunetan. Basoa zeharkatzen\{box}duen bidea oso arriskutsua da.\{line}Hartu giltza hau, eta ez ezazu\{line}galdu, mesedez. Eraman\{box}\{name 1} zurekin. Eskerrik\{line}asko guztiagatik. Bidaia ona\{line}izan!
  Bidaia ona izan!
  Begira!\{pause 15} Argi bat ikusten da\{line}itsasoan! Gela batek hamar\{line}txanpon balio ditu gau\{box}bakoitzeko. Olioa behar dugu\{line}lanpara berriro pizteko. Itzuli\{line}hona ekaitza amaitzen denean.
  Ur-jauziaren atzean kobazulo\{line}zahar bat dago. Mendian sorgin\{line}bat bizi dela esaten dute\{box}herrian. Ni ere marinela izan\{line}nintzen gaztea nintzenean.\{line}Atea giltzaz itxita dago beste\{box}aldetik.
  Ez daukazu hori ordaintzeko\{line}adina diru. Zubia ibaira erori\{line}zen aurtengo neguan. Nire\{box}ahizpak arraina saltzen du\{line}azokan.
  Zer ari zarete hemen,\{line}haurrak? Herri osoa zurekin\{line}zorretan dago, \{name 0}.\{box}Gaur gauean jai handia egingo\{line}dugu herriko plazan. Galdetu\{line}errementariari.\{pause 30} Hark dena daki.
  """

test "with 64 entries, ordinary Basque shrinks by more than a third" with scenarios {
  with_sample(() => {
    write_file("village", sample.map_text.cut_text("bank village").0 + village_bank)
    write_file("script", village_script)
    expect run_command("insert game village script -o new") == CommandResult {
      stderr: "bank village: uses 641 of 692 bytes\nWrote new, with 7 of 7 messages translated.\n",
    }

    expect quotes(run_command("export new village").stdout).join("\n") == village_wrapped
    patched = read_file_bytes("new") else panic("it was written")
    for (start, end) in [(0, 0x100), (0x10E, 0x120), (0x3D4, 0x600), (0x680, 0x800)] {
      expect patched[start..end] == sample.game()[start..end]
    }
  })
}

// The pairs 0 to 3 draw "th", "e ", "at" and "en" in both banks.
const port_game: Str =
  "the aten\0\0\u{5}\0\0\0\u{5}\001c2\003\0...........01m2\001net\0...........END"

const port_map = """
  box 200 2
  space 3
  letters 0x61 5 abcdefghijklmnopqrstuvwxyz
  bank inn 16..35 0
  table inn 8 2
  pairs 0x30 0 4
  text 16..35
  bank dock 35..57 0
  table dock 12 2
  pairs 48 0x0 4
  text 35..57
  """

test "banks that name one table are each read through it" with scenarios {
  with_game(port_game, port_map, () => {
    expect quotes(run_command("export game map").stdout)
      == ["the cat", "then", "the mat", "the net"]
  })
}

test "one table is refilled for both banks" with scenarios {
  with_game(port_game, port_map, () => {
    write_file("both", "[inn.0]\n> mara mara mara mara\n[dock.0]\n> kili kili kili kili\n")
    expect run_command("insert game map both -o new") == CommandResult {
      stderr: "bank inn: uses 17 of 19 bytes\nbank dock: uses 20 of 22 bytes\nWrote new, with 2 of 4 messages translated.\n",
    }

    expect quotes(run_command("export new map").stdout)
      == ["mara mara mara mara", "then", "kili kili kili kili", "the net"]
    expect read_file_bytes("new") is some(patched) and patched[57..] == "END"
  })
}

test "a bank that shares a table has its own shortfall" with scenarios {
  long = """
    [inn.0]
    > amama
    [dock.0]
    > kukukuku\{line}kukukuku\{line}kukukuku\{line}kukukuku\{line}kukukuku
    [dock.1]
    > kuku
    """
  listed = """
    bank dock: needs 25 bytes and has 22, so it's 3 short
      dock.0: no room for its 25 bytes, shared with dock.1

    """
  with_game(port_game, port_map, () => expect_shortfalls(long, listed))
}

test "a bank that doesn't change keeps its bytes and the entries that it uses" with scenarios {
  with_game(port_game, port_map, () => {
    write_file("inn", "[inn.0]\n> mamamama\n")
    expect run_command("insert game map inn -o new") == CommandResult {
      stderr: "bank inn: uses 9 of 19 bytes\nWrote new, with 1 of 4 messages translated.\n",
    }

    expect quotes(run_command("export new map").stdout)
      == ["mamamama", "then", "the mat", "the net"]
    expect read_file("new") is some(patched)
      and patched[..8] == "the atma"
      and patched[12..16] == port_game[12..16]
      and patched[35..] == port_game[35..]
  })
}

test "translating one line of a bank frees the entries that another needs" with scenarios {
  script_text = "[dock.0]\n> kili kili kili kili kili\n"
  with_game(port_game, port_map, () => {
    write_file("dock", script_text)
    expect run_command("insert game map dock -o new").exit_code == 1

    write_file("both", script_text + "[inn.1]\n> ez")
    expect run_command("insert game map both -o new").exit_code == 0
    expect quotes(run_command("export new map").stdout)
      == ["the cat", "ez", "kili kili kili kili kili", "the net"]
  })
}

test "a repeated pairs line that differs is refused" with scenarios {
  (line, complaint) = each(
    ("pairs 0x30 0 3", "the regions 0x0000..0x0008 and 0x0000..0x0006 overlap"),
    ("pairs 0x2F 0 4", "the regions 0x0000..0x0008 and 0x0000..0x0008 overlap"),
    (
      "pair 0x30 0 4",
      "line 10: expected box, space, names, letters, bank, table, pairs, text or spare",
    ),
  )
  with_game(port_game, port_map, () => {
    write_file("map", port_map.replace("pairs 48 0x0 4", line))
    expect run_command("export game map")
      == CommandResult { exit_code: 2, stderr: "reinsert: map: {complaint}\n" }
  })
}

test "a bank with a refused translation doesn't leave another short of entries" with scenarios {
  script_text = "[dock.0]\n> kili kili kili kili kili\n"
  with_game(port_game, port_map, () => {
    write_file("dock", script_text)
    expect run_command("insert game map dock -o new").stdout
      .starts_with("bank dock: needs 31 bytes")

    write_file("faulty", script_text + "[inn.0]\n> Kili")
    expect run_command("insert game map faulty -o new").stdout
      == "inn.0: the font has no 'K' (U+004B)\n"
  })
}

const small_letters = "box 200 2\nspace 3\nletters 0x61 5 abcdefghijklmnopqrstuvwxyz\n"

test "a lost heading is noticed, even between two messages that say the same" with scenarios {
  map = small_letters + "bank shop 4..20 0\ntable shop 0 2\ntext 4..20\n"
  with_game("\0\0\0\0no\0.............", map, () => {
    write_file("joined", "[shop.0]\n\n# Too poor to buy.\n< no\n>\n\n< no\n> ez\n")
    expect run_command("insert game map joined -o new") == CommandResult {
      exit_code: 2,
      stderr: "reinsert: joined: line 7: expected a heading before this < line\n",
    }

    expect read_file_bytes("new") is none
  })
}

test "a menu whose bank has no table keeps the pairs that it uses" with scenarios {
  map = small_letters + """
    bank inn 12..20 0
    table inn 8 1
    pairs 0x30 0 4
    text 12..20
    bank menu 20..25 0
    pairs 0x30 0 4
    text 20..25

    """
  with_game("the aten\0\0\0\001c2\0...013d\0", map, () => {
    write_file("check", map + "table menu 10 1")
    write_file("script", "[inn.0]\n> mara mara\n")
    expect run_command("insert game map script -o new") == CommandResult {
      stderr: "bank inn: uses 8 of 8 bytes\nWrote new, with 1 of 1 messages translated.\n",
    }

    expect quotes(run_command("export new check").stdout) == ["mara mara", "the end"]
  })
}

// The game says "a❤" and "★". The map "bytes" shows the symbols' bytes as capitals.
fn with_hearts(symbols: Str, scene: fn()) {
  inn = "bank inn 4..24 0\ntable inn 0 2\ntext 4..24\n"
  map = "{small_letters}letters 0x41 8 {symbols}\n{inn}"
  with_game("\0\0\u{3}\0aA\0B\0...............", map, () => {
    write_file("bytes", "{small_letters}letters 0x41 8 ABC\n{inn}")
    write_file("script", "[inn.0]\n< a❤\u{fe0f}\n> a❤\u{fe0f} b★\n\n[inn.1]\n< ★\n> ❤ ★\u{fe0e}\n")
    scene()
  })
}

test "a heart is one letter, however it's typed" with scenarios {
  with_hearts(each("❤\u{fe0f}★", "❤★"), () => {
    expect run_command("insert game map script -o new") == CommandResult {
      stderr: "bank inn: uses 10 of 20 bytes\nWrote new, with 2 of 2 messages translated.\n",
    }

    expect quotes(run_command("export new bytes").stdout) == ["aA bB", "A B"]
  })
}

test "a flag can't be a letter" with scenarios {
  with_hearts("🇪🇸★", () => {
    expect run_command("export game map") == CommandResult {
      exit_code: 2,
      stderr: "reinsert: map: line 4: '🇪🇸' is an emoji of several characters, so it can't be a letter\n",
    }
  })
}

// In each game, the second pointer lands on the number of the first message's pause.
test "a bank whose message is only shortened isn't called short" with scenarios {
  (game, regions, text, sizes) = each(
    (
      "\0\0\u{2}\0\u{7}\0a\u{3}\u{4}\0 b\0cc\0",
      "names 1 9\nbank inn 6..16 0\ntable inn 0 3\ntext 6..16",
      "c",
      "needs 11 bytes and has 10",
    ),
    (
      "that\0\0\u{1}\0\u{5}\0\u{3}0e c1\0.",
      "bank inn 10..18 0\ntable inn 4 3\npairs 0x30 0 2\ntext 10..18",
      "t",
      "needs 9 bytes and has 8",
    ),
  )
  listed = """
    bank inn: {sizes}, but the search gave up before it found an arrangement
      inn.2: no room for its 2 bytes

    """
  with_game(game, small_letters + regions, () => expect_shortfalls("[inn.2]\n> {text}", listed))
}

test "a letter with two accents is accepted however it's saved" with scenarios {
  accents = "letters 0x41 5 üê\nletters 0x43 0 \u{301}\nletters 0x44 0 \u{323}\n"
  map = small_letters + accents + "bank inn 8..14 0\ntable inn 0 4\ntext 8..14\n"
  with_game("\0\0\0\0\0\0\0\0a\0....", map, () => {
    write_file(
      "script",
      "[inn.0]\n> ǘ\n[inn.1]\n> u\u{308}\u{301}\n[inn.2]\n> ü\u{301}\n[inn.3]\n> ệ\n",
    )
    expect run_command("insert game map script -o new") == CommandResult {
      stderr: "bank inn: uses 6 of 6 bytes\nWrote new, with 4 of 4 messages translated.\n",
    }

    expect quotes(run_command("export new map").stdout)
      == ["ü\u{301}", "ü\u{301}", "ü\u{301}", "ê\u{323}"]
  })
}
