// The command line and the files. No other module reads or writes anything.
import cli
import io
import ./sample

// Exports a game's dialogue, and fits translations back in.
type Command =
  | sample(folder: cli.File)  // write a sample game, its map and a Basque script

Command is cli.Cli

type Failure = cant_write(Text)

// Saves a file that must not replace anyone's work. Finding the same bytes there is fine.
fn save_without_replacing(path: Path, contents: [u8]) {
  io.save_new(path, contents) catch e {
    if e.reason is not :exists or io.read(path) != contents { fail e }
    io.sync_parent(path)
  }
}

fn write_sample(folder: Path) {
  {
    io.make_folders(folder)
    save_without_replacing("{folder}/game.bin", sample.game())
    save_without_replacing("{folder}/game.map", sample.map_text)
    save_without_replacing("{folder}/basque.txt", sample.basque_script)
  } catch e {
    fail Failure.cant_write("{e.unquoted()}")
  }

  Console.print("Wrote game.bin, game.map and basque.txt.")
}

fn run(command: Command) {
  match command {
    :sample(folder) => write_sample(folder.path())
  }
}

fn report(exit_code: u8, message: Str) -> u8 {
  io.print_error("reinsert: {message}")
  exit_code
}

fn main() -> u8 {
  command = cli.read<Command>("reinsert") catch e { return cli.report(e) }
  run(command) catch failure {
    return match failure {
      :cant_write(message) => report(3, message)
    }
  }

  0
}
