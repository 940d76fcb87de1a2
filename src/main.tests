// These tests run the real main on a simulated machine.
import server/scenarios { CommandResult, read_file, read_file_bytes, run_command, write_file }

// Runs a test's commands on a machine that has the sample's files.
fn with_sample(scene: fn()) {
  scenarios.run(main, autostart: false, () => {
    write_file("game", sample.game())
    write_file("map", sample.map_text)
    write_file("basque", sample.basque_script)
    scene()
  })
}

test "sample writes three files, and can be run again" with scenarios {
  with_sample(() => {
    for _ in 0..2 {
      expect run_command("sample demo")
        == CommandResult { stdout: "Wrote game.bin, game.map and basque.txt.\n" }
    }

    expect read_file_bytes("demo/game.bin") == sample.game()
    expect read_file("demo/game.map") == sample.map_text
    expect read_file("demo/basque.txt") == sample.basque_script
  })
}

test "sample doesn't replace a file of mine" with scenarios {
  name = each("game.bin", "game.map", "basque.txt")
  with_sample(() => {
    write_file("demo/{name}", "mine")
    expect run_command("sample demo")
      == CommandResult { exit_code: 3, stderr: "reinsert: demo/{name}: it already exists\n" }
    expect read_file("demo/{name}") == "mine"
  })
}
