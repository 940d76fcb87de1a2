// The command line and the files. No other module reads or writes anything.
import cli
import io
import ./extract { Message }
import ./game_map { GameMap }
import ./map_file
import ./sample
import ./script

// Exports a game's dialogue, and fits translations back in.
type Command =
  | sample(folder: cli.File)  // write a sample game, its map and a Basque script
  // write the dialogue as a script to translate
  | export(game: cli.File, map: cli.File, ExportOptions)

data ExportOptions {
  out: cli.File?,  // a new file for the script, in place of standard output
}

Command is cli.Cli
ExportOptions is cli.Cli { out as "-o --out" }

type Failure = bad_input(Text) | cant_write(Text)

data Game { bytes: List<u8>, map: GameMap, messages: List<Message> }

fn read_text(file: cli.File) -> Text {
  text = io.read_text(file.path()) catch e { fail Failure.bad_input("{e.unquoted()}") }
  text.trim_prefix("\u{feff}")  // Some editors begin a file with a byte-order mark.
}

fn load_game(game_file: cli.File, map_source: cli.File) -> Game {
  bytes = io.read(game_file.path()) catch e { fail Failure.bad_input("{e.unquoted()}") }
  map_text = read_text(map_source)
  map = map_file.parse(map_text, bytes.size) catch bad {
    fail Failure.bad_input("{map_source.text()}: {bad}")
  }

  messages = extract.messages(bytes, map) catch bad {
    fail Failure.bad_input("{game_file.text()}: {bad}")
  }

  Game { bytes, map, messages }
}

// Saves a file that must not replace anyone's work. Finding the same bytes there is fine.
fn save_without_replacing(path: Path, contents: [u8]) {
  io.save_new(path, contents) catch e {
    if e.reason is not :exists or io.read(path) != contents { fail e }
    io.sync_parent(path)
  }
}

fn write_sample(folder: Path) {
  {
    io.make_folders(folder)
    save_without_replacing("{folder}/game.bin", sample.game())
    save_without_replacing("{folder}/game.map", sample.map_text)
    save_without_replacing("{folder}/basque.txt", sample.basque_script)
  } catch e {
    fail Failure.cant_write("{e.unquoted()}")
  }

  Console.print("Wrote game.bin, game.map and basque.txt.")
}

fn export_script(game: Game, out: cli.File?) {
  text = script.write(game.messages, game.map.font)
  {
    if out is some(file) {
      save_without_replacing(file.path(), text)
    } else {
      io.write_stdout(text)
    }
  } catch e {
    fail Failure.cant_write("{e.unquoted()}")
  }
}

fn run(command: Command) {
  match command {
    :sample(folder) => write_sample(folder.path())
    :export(game, map, options) => export_script(load_game(game, map), options.out)
  }
}

fn report(exit_code: u8, message: Str) -> u8 {
  io.print_error("reinsert: {message}")
  exit_code
}

fn main() -> u8 {
  command = cli.read<Command>("reinsert") catch e { return cli.report(e) }
  run(command) catch failure {
    return match failure {
      :bad_input(message) => report(2, message)
      :cant_write(message) => report(3, message)
    }
  }

  0
}
