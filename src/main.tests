// These tests run the real main on a simulated machine.
import server/scenarios { CommandResult, read_file, read_file_bytes, run_command, write_file }

// Runs a test's commands on a machine that has the sample's files.
fn with_sample(scene: fn()) {
  scenarios.run(main, autostart: false, () => {
    write_file("game", sample.game())
    write_file("map", sample.map_text)
    write_file("basque", sample.basque_script)
    scene()
  })
}

test "sample writes three files, and can be run again" with scenarios {
  with_sample(() => {
    for _ in 0..2 {
      expect run_command("sample demo")
        == CommandResult { stdout: "Wrote game.bin, game.map and basque.txt.\n" }
    }

    expect read_file_bytes("demo/game.bin") == sample.game()
    expect read_file("demo/game.map") == sample.map_text
    expect read_file("demo/basque.txt") == sample.basque_script
  })
}

test "sample doesn't replace a file of mine" with scenarios {
  name = each("game.bin", "game.map", "basque.txt")
  with_sample(() => {
    write_file("demo/{name}", "mine")
    expect run_command("sample demo")
      == CommandResult { exit_code: 3, stderr: "reinsert: demo/{name}: it already exists\n" }
    expect read_file("demo/{name}") == "mine"
  })
}

test "export prints a script, or saves it" with scenarios {
  with_sample(() => {
    printed = run_command("export game map")
    expect printed.exit_code == 0 and printed.stdout.count("\n[") == 10
    expect printed.stdout.ends_with("\n[keeper.2]\n< Thank you, \{name 0}.\n>\n")
    expect run_command("export game map -o script") == CommandResult {}
    expect read_file("script") == printed.stdout
  })
}

test "export doesn't replace my translations" with scenarios {
  with_sample(() => {
    expect run_command("export game map -o basque")
      == CommandResult { exit_code: 3, stderr: "reinsert: basque: it already exists\n" }
    expect read_file("basque") == sample.basque_script
  })
}

test "a game or a map that can't be used is named" with scenarios {
  (command, complaint) = each(
    ("export lost map", "lost: no such file or folder"),
    ("export game lost", "lost: no such file or folder"),
    ("export short map", "map: line 37: this runs past the end of the game, at 0x0200"),
    (
      "export blank map",
      "blank: elder.0 (pointer 0x0000): it points outside its bank's text and spare regions",
    ),
  )
  with_sample(() => {
    write_file("short", sample.game()[..0x200])
    write_file("blank", List.filled(0x800, u8(0)))
    expect run_command(command) == CommandResult { exit_code: 2, stderr: "reinsert: {complaint}\n" }
  })
}
