// These tests run the real main on a simulated machine. The main job of each command is here, and
// the rest are in end_to_end/, by subject.
import server/scenarios { CommandResult, read_file, read_file_bytes, run_command, write_file }

// Runs a test's commands on a machine that has the files "game" and "map".
pub fn with_game(game: [u8], map: Str, scene: fn()) {
  scenarios.run(main, autostart: false, () => {
    write_file("game", game)
    write_file("map", map)
    scene()
  })
}

// The machine has the sample's translation too, as "basque".
pub fn with_sample(scene: fn()) {
  with_game(sample.game(), sample.map_text, () => {
    write_file("basque", sample.basque_script)
    scene()
  })
}

// Inserts the script, and expects just this list, with the output left as it was.
pub fn expect_shortfalls(script_text: Str, listed: Str, count: Int = 1) {
  before = read_file_bytes("new")
  counted = if count == 1 { "1 shortfall" } else { "{count} shortfalls" }
  write_file("script", script_text)
  expect run_command("insert game map script -o new") == CommandResult {
    exit_code: 1,
    stdout: listed,
    stderr: "reinsert: {counted}, so nothing was written\n",
  }

  expect read_file_bytes("new") == before
}

pub fn quotes(script_text: Str) -> List<Text> {
  script_text.lines().filter_map(line => line.strip_prefix("< ")).map(quote => "{quote}")
}

pub fn earlier_game() -> List<u8> { List.filled(sample.game().size, u8(7)) }

pub const small_letters = "box 200 2\nspace 3\nletters 0x61 5 abcdefghijklmnopqrstuvwxyz\n"

pub const basque_summary = """
  bank village: uses 210 of 384 bytes
  bank lighthouse: uses 153 of 224 bytes
  Wrote new, with 10 of 10 messages translated.

  """

test "sample writes three files, and can be run again" with scenarios {
  with_sample(() => {
    for _ in 0..2 {
      expect run_command("sample demo")
        == CommandResult { stderr: "Wrote game.bin, game.map and basque.txt.\n" }
    }

    expect read_file_bytes("demo/game.bin") == sample.game()
    expect read_file("demo/game.map") == sample.map_text
    expect read_file("demo/basque.txt") == sample.basque_script
  })
}

test "export prints a script, or saves it" with scenarios {
  with_sample(() => {
    printed = run_command("export game map")
    expect printed.exit_code == 0 and printed.stdout.count("\n[") == 10
    expect printed.stdout.ends_with("\n[keeper.2]\n< Thank you, \{name 0}.\n>\n")
    expect run_command("export game map -o script") == CommandResult {}
    expect read_file("script") == printed.stdout
  })
}

test "the sample's Basque goes in, and comes out wrapped" with scenarios {
  with_sample(() => {
    expect run_command("insert game map basque -o new") == CommandResult { stderr: basque_summary }
    expect run_command("export new map").stdout.lines().filter_map(line => line.strip_prefix("< "))
      == [
        `{name 0}, esna zaitez!{pause 30}{line}Itsasargia ilunpean geratu da.`,
        `Eraman ezazu {name 1}{line}zurekin. Zorte on!`,
        `Zorte on!`,
        `Ongi etorri Begoñaren dendara!{pause 15}{line}Olio pixka bat behar duzu?`,
        `Olio gehiago behar al duzu?`,
        `Ez daukazu hori erosteko adina{line}diru.`,
        `Ez daukazu hori erosteko adina{line}diru.`,
        `Nor dabil hor?{pause 60}{box}A, {name 0} eta {name 1}{line}zarete.`,
        `Ekaitzak sugarra itzali du.{line}Piztu ezazue berriro,{line}arrantzaleen ontziak portura{box}itzuli baino lehen!`,
        `Mila esker, {name 0}.`,
      ]
  })
}

test "translations are tidied and wrapped for a narrow box, and may fill their bank"
    with scenarios {
  game = "\0\0\0\0\0\0\u{2}\0a\0abcdefghij  k\0{".".repeat(29)}"
  map = """
    box 40 2
    space 3
    names 1 20
    letters 0x61 5 abcdefghijklmnopqrstuvwxyz\{
    bank inn 8..53 0
    table inn 0 4
    text 8..24
    spare 24..53
    """
  script_text = """
    [inn.0]
    > abc   de \{pause 5} fg
    > h\{\{
    [inn.1]
    > a \{line} b\{line}\{box}c
    [inn.2]
    > \{name 0}abcd e
    [inn.3]
    >
    """
  with_game(game, map, () => {
    write_file("script", script_text)
    expect run_command("insert game map script -o new") == CommandResult {
      stderr: "bank inn: uses 45 of 45 bytes\nWrote new, with 3 of 4 messages translated.\n",
    }

    expect quotes(run_command("export new map").stdout) == [
      `abc de{pause 5}{line}fg h{{`,
      `a{line}b{box}{box}c`,
      `{name 0}abcd{line}e`,
      "abcdefghij  k",
    ]
  })
}

test "a half-translated script is counted, and replaces the last patched game" with scenarios {
  with_sample(() => {
    write_file("half", "[shop.3]\n> Ez.\n[shop.2]\n>")
    write_file("new", earlier_game())
    expect run_command("insert game map half -o new") == CommandResult {
      stderr: "bank village: uses 119 of 384 bytes\nWrote new, with 1 of 10 messages translated.\n",
    }

    expect run_command("export new map").stdout.contains("[shop.3]\n< Ez.\n")
  })
}

test "insert needs to be told where to write" with scenarios {
  with_sample(() => {
    outcome = run_command("insert game map basque")
    expect outcome.exit_code == 2 and outcome.stderr.contains("--out")
    expect read_file_bytes("game") == sample.game()
  })
}
