// Which files may be replaced, and what happens when one can't be read or written.
import sim
import server/scenarios {
  CommandResult, check_all_or_nothing, check_concurrent, main_host, read_file, read_file_bytes,
  run_command, start_command, write_file,
}
import ../main { earlier_game, with_sample }
import ../sample

test "sample doesn't replace a file of mine" with scenarios {
  name = each("game.bin", "game.map", "basque.txt")
  with_sample(() => {
    write_file("demo/{name}", "mine")
    expect run_command("sample demo")
      == CommandResult { exit_code: 3, stderr: "reinsert: demo/{name}: it already exists\n" }
    expect read_file("demo/{name}") == "mine"
  })
}

test "export doesn't replace my translations" with scenarios {
  with_sample(() => {
    expect run_command("export game map -o basque")
      == CommandResult { exit_code: 3, stderr: "reinsert: basque: it already exists\n" }
    expect read_file("basque") == sample.basque_script
  })
}

test "export doesn't replace a script that differs by one letter" with scenarios {
  with_sample(() => {
    edited = run_command("export game map").stdout.replace("Wake", "Woke")
    write_file("script", edited)
    expect run_command("export game map -o script")
      == CommandResult { exit_code: 3, stderr: "reinsert: script: it already exists\n" }
    expect read_file("script") == edited
  })
}

test "insert doesn't overwrite what it reads" with scenarios {
  name = each("game", "map", "basque")
  with_sample(() => {
    before = read_file_bytes(name)
    expect run_command("insert game map basque -o ./{name}")
      == CommandResult { exit_code: 2, stderr: "reinsert: --out would overwrite {name}\n" }
    expect read_file_bytes(name) == before
  })
}

test "insert doesn't overwrite my other script" with scenarios {
  with_sample(() => {
    write_file("part2", "[elder.2]\n> Zorte on!\n")
    expect run_command("insert game map basque -o part2")
      == CommandResult { exit_code: 2, stderr: "reinsert: --out would overwrite part2\n" }
    expect read_file("part2") == "[elder.2]\n> Zorte on!\n"
  })
}

test "a file of another size is kept, and no shortfall is listed" with scenarios {
  (size, source) = (each(1, 2047, 2049), each("basque", "faulty"))
  with_sample(() => {
    write_file("faulty", "[elder.2]\n> ¡Zorte on!")
    write_file("mine", "x".repeat(size))
    expect run_command("insert game map {source} -o mine")
      == CommandResult { exit_code: 2, stderr: "reinsert: --out would overwrite mine\n" }
    expect read_file("mine") == "x".repeat(size)
  })
}

test "an empty file is replaced, and so is one of the game's size, even a copy" with scenarios {
  before: List<u8> = each([], earlier_game(), sample.game())
  with_sample(() => {
    write_file("old", before)
    for out in ["old", "new"] {
      expect run_command("insert game map basque -o {out}").exit_code == 0
    }

    expect read_file_bytes("old") == read_file_bytes("new")
  })
}

test "a script that's saved under the output's name while insert runs is kept" with scenarios {
  operation = each(1..=60)
  with_sample(() => {
    (_, saved) = sim.pause_at_file_operation(
      operation,
      1m,
      () => run_command("insert game map basque -o new"),
      _ => write_file("new", "mine"),
    )

    if operation == 60 { expect saved is none }  // So no operation was left out.
    if saved is not none { expect read_file("new") == "mine" }
  })
}

test "two commands with one output act as if one ran after the other" with scenarios {
  other = each("insert game map basque -o new", "export game map -o new")
  with_sample(() => check_concurrent("insert game map basque -o new", other))
}

test "whatever fails, a file is written whole or not at all" with scenarios {
  command = each("insert game map basque -o new", "export game map -o script")
  with_sample(() => check_all_or_nothing(command))
}

test "whichever input can't be read, the exit code is 2" with scenarios {
  (name, out) = (each("game", "map", "basque"), each("new", "old"))
  with_sample(() => {
    write_file("old", "the last one")
    main_host().edit_disk(disk => disk.denied.push(name))
    expect run_command("insert game map basque -o {out}")
      == CommandResult { exit_code: 2, stderr: "reinsert: {name}: access is denied\n" }
  })
}

test "a patched game that can't be saved is reported" with scenarios {
  with_sample(() => {
    expect run_command("insert game map basque -o lost/new")
      == CommandResult { exit_code: 3, stderr: "reinsert: lost/new: no such file or folder\n" }
  })
}

test "an output that I may not use isn't blamed on the input" with scenarios {
  with_sample(() => {
    main_host().edit_disk(disk => disk.denied.push("new"))
    expect run_command("insert game map basque -o new")
      == CommandResult { exit_code: 3, stderr: "reinsert: new: access is denied\n" }
  })
}

test "whatever stops an output, the exit code is 3" with scenarios {
  command = each("insert game map basque -o", "export game map -o", "sample")
  out = each("forbidden", "game/new", "a".repeat(300), "no_room")
  with_sample(() => {
    main_host().edit_disk(disk => {
      disk.denied.push("forbidden")
      if out == "no_room" { disk.free_bytes = 0 }
    })

    outcome = run_command("{command} {out}")
    expect outcome.exit_code == 3 and outcome.stderr.starts_with("reinsert: {out}")
  })
}

test "a reader that goes away ends an export quietly" with scenarios {
  with_sample(() => {
    process = start_command("export game map")
    process.close_output()
    expect process.wait_for_exit(1m) == 141
  })
}
