// Banks that share a pair table.
import server/scenarios { CommandResult, read_file, read_file_bytes, run_command, write_file }
import ../main { expect_shortfalls, quotes, small_letters, with_game }

// The pairs 0 to 3 draw "th", "e ", "at" and "en" in both banks.
const port_game: Str =
  "the aten\0\0\u{5}\0\0\0\u{5}\001c2\003\0...........01m2\001net\0...........END"

const port_map = """
  box 200 2
  space 3
  letters 0x61 5 abcdefghijklmnopqrstuvwxyz
  bank inn 16..35 0
  table inn 8 2
  pairs 0x30 0 4
  text 16..35
  bank dock 35..57 0
  table dock 12 2
  pairs 48 0x0 4
  text 35..57
  """

test "banks that name one pair table are each read through it" with scenarios {
  with_game(port_game, port_map, () => {
    expect quotes(run_command("export game map").stdout)
      == ["the cat", "then", "the mat", "the net"]
  })
}

test "a repeated pairs line that differs is refused" with scenarios {
  (line, complaint) = each(
    ("pairs 0x30 0 3", "the regions 0x0000..0x0008 and 0x0000..0x0006 overlap"),
    ("pairs 0x2F 0 4", "the regions 0x0000..0x0008 and 0x0000..0x0008 overlap"),
    (
      "pair 0x30 0 4",
      "line 10: expected box, space, names, letters, bank, table, pairs, text or spare",
    ),
  )
  with_game(port_game, port_map, () => {
    write_file("map", port_map.replace("pairs 48 0x0 4", line))
    expect run_command("export game map")
      == CommandResult { exit_code: 2, stderr: "reinsert: map: {complaint}\n" }
  })
}

test "one pair table is refilled for both banks" with scenarios {
  with_game(port_game, port_map, () => {
    write_file("both", "[inn.0]\n> mara mara mara mara\n[dock.0]\n> kili kili kili kili\n")
    expect run_command("insert game map both -o new") == CommandResult {
      stderr: "bank inn: uses 17 of 19 bytes\nbank dock: uses 20 of 22 bytes\nWrote new, with 2 of 4 messages translated.\n",
    }

    expect quotes(run_command("export new map").stdout)
      == ["mara mara mara mara", "then", "kili kili kili kili", "the net"]
    expect read_file_bytes("new") is some(patched) and patched[57..] == "END"
  })
}

test "a bank that shares a pair table has its own shortfall" with scenarios {
  long = """
    [inn.0]
    > amama
    [dock.0]
    > kukukuku\{line}kukukuku\{line}kukukuku\{line}kukukuku\{line}kukukuku
    [dock.1]
    > kuku
    """
  listed = """
    bank dock: needs 25 bytes and has 22, so it's 3 short
      dock.0: no room for its 25 bytes, shared with dock.1

    """
  with_game(port_game, port_map, () => expect_shortfalls(long, listed))
}

test "a bank that doesn't change keeps its bytes and the entries that it uses" with scenarios {
  with_game(port_game, port_map, () => {
    write_file("inn", "[inn.0]\n> mamamama\n")
    expect run_command("insert game map inn -o new") == CommandResult {
      stderr: "bank inn: uses 9 of 19 bytes\nWrote new, with 1 of 4 messages translated.\n",
    }

    expect quotes(run_command("export new map").stdout)
      == ["mamamama", "then", "the mat", "the net"]
    expect read_file("new") is some(patched)
      and patched[..8] == "the atma"
      and patched[12..16] == port_game[12..16]
      and patched[35..] == port_game[35..]
  })
}

// The dock has no room for this while the inn holds all four entries.
const long_dock = "[dock.0]\n> kili kili kili kili kili\n"

const long_dock_listed = """
  bank dock: needs 31 bytes and has 22, so it's 9 short
    dock.0: no room for its 25 bytes

  """

test "translating one line of a bank frees the entries that another needs" with scenarios {
  with_game(port_game, port_map, () => {
    expect_shortfalls(long_dock, long_dock_listed)

    write_file("both", long_dock + "[inn.1]\n> ez")
    expect run_command("insert game map both -o new").exit_code == 0
    expect quotes(run_command("export new map").stdout)
      == ["the cat", "ez", "kili kili kili kili kili", "the net"]
  })
}

test "a bank with a refused translation doesn't leave another short of entries" with scenarios {
  with_game(port_game, port_map, () => {
    expect_shortfalls(long_dock, long_dock_listed)
    expect_shortfalls(long_dock + "[inn.0]\n> Kili", "inn.0: the font has no 'K' (U+004B)\n")
  })
}

test "a quote of a paired message matches the original game, but not the patched one"
    with scenarios {
  with_game(port_game, port_map, () => {
    write_file("both", long_dock + "[inn.1]\n< then\n> ez\n")
    outcome = run_command("insert game map both -o new")
    expect outcome.exit_code == 0 and outcome.stderr.contains("2 of 4 messages translated")
    expect run_command("insert new map both -o newer") == CommandResult {
      exit_code: 2,
      stderr: "reinsert: both: line 4: this isn't what inn.1 says in this game\n",
    }

    expect read_file_bytes("newer") is none
  })
}

test "a menu whose bank has no pointer table keeps the pairs that it uses" with scenarios {
  map = small_letters + """
    bank inn 12..20 0
    table inn 8 1
    pairs 0x30 0 4
    text 12..20
    bank menu 20..25 0
    pairs 0x30 0 4
    text 20..25

    """
  with_game("the aten\0\0\0\001c2\0...013d\0", map, () => {
    write_file("check", map + "table menu 10 1")
    write_file("script", "[inn.0]\n> mara mara\n")
    expect run_command("insert game map script -o new") == CommandResult {
      stderr: "bank inn: uses 8 of 8 bytes\nWrote new, with 1 of 1 messages translated.\n",
    }

    expect quotes(run_command("export new check").stdout) == ["mara mara", "the end"]
  })
}
