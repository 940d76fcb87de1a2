// The command line and the files. No other module reads or writes anything.
import cli
import io
import printf
import ./extract { Message, is_dialogue }
import ./game_map { GameMap }
import ./insert { has_every_pointer_right }
import ./map_file
import ./patch { changes_only_declared }
import ./report
import ./sample
import ./script

// Exports a game's dialogue, and fits translations back in.
type Command =
  | sample(folder: cli.File)  // write a sample game, its map and a Basque script
  // write the dialogue as a script to translate
  | export(game: cli.File, map: cli.File, ExportOptions)
  // fit a script's translations into a copy of the game, or list the shortfalls
  | insert(game: cli.File, map: cli.File, script: cli.File, InsertOptions)

data ExportOptions {
  out: cli.File?,  // a new file for the script, in place of standard output
}

data InsertOptions {
  out: cli.File,  // where to write the patched game
}

Command is cli.Cli
ExportOptions is cli.Cli { out as "-o --out" }
InsertOptions is cli.Cli { out as "-o --out" }

type Failure = falls_short(count: Size) | bad_input(Text) | cant_write(Text)

// The only thing that can replace a file is a game that was patched with no shortfall.
claim before io.save(_, contents) { last insert.insert returned patched and patched == contents }

// What's saved to --out is the named game, with only declared bytes changed, and with every pointer
// in the named map leading to its wording in the named script.
claim before io.save(out, contents) {
  last cli.read<Command> returned command
    and command is :insert(game_file, map_source, script_source, options)
    and out == options.out.path()
    and last io.read(game_path, _) returned game
    and game_path == game_file.path()
    and last map_file.parse(map_text, _) returned map
    and (any read_text(file) returned text { identical(file, map_source) and text == map_text })
    and last script.read_translations(script_text, messages, _) returned translations
    and (any read_text(file) returned text {
      identical(file, script_source) and text == script_text
    })
    and changes_only_declared(game, contents, map)
    and has_every_pointer_right(game, contents, map, messages, translations)
}

// A file isn't replaced until the system has said that it's none of those that were read.
claim before io.save(out, _) {
  (every io.read(input, _) returned _ { io.is_same_file(out, input) returned false })
    and every io.read_text(input, _) returned _ { io.is_same_file(out, input) returned false }
}

// A file that holds something is replaced only if it has the game's size, and can't be where an
// input was piped from.
claim before io.save(out, contents) {
  last io.stat(out) returned found
    and if found is some(stat) and stat.kind is :file and stat.size != 0 {
      stat.size == contents.size
        and (every io.read(input, _) returned bytes {
          input == out or is_not_piped_from(input, bytes, out, stat.size)
        })
        and every io.read_text(input, _) returned text {
          is_not_piped_from(input, text.bytes, out, stat.size)
        }
    }
}

// The input is a file of its own, or else its bytes aren't those of the output.
spec fn is_not_piped_from(input: Path, bytes: [u8], out: Path, out_size: Int) -> Bool {
  (any io.stat(path) returned some(stat) { path == input and stat.kind is :file })
    or bytes.size != out_size
    or (last io.read(out, _) returned held and held != bytes)
}

claim never uses files except [files.read, io.save, io.save_new, io.make_folders, io.sync_parent]

type Game { bytes: List<u8>, map: GameMap, messages: List<Message> }
  claim @map.is_sound(@bytes.size) and is_dialogue(@messages, @bytes, @map)

fn read_text(file: cli.File) -> Text {
  text = io.read_text(file.path()) catch e { fail Failure.bad_input("{e.unquoted()}") }
  text.trim_prefix("\u{feff}")  // Some editors begin a file with a byte-order mark.
}

fn load_game(game_file: cli.File, map_source: cli.File) -> Game {
  bytes = io.read(game_file.path()) catch e { fail Failure.bad_input("{e.unquoted()}") }
  map_text = read_text(map_source)
  map = map_file.parse(map_text, bytes.size) catch bad {
    fail Failure.bad_input("{map_source.text()}: {bad}")
  }

  messages = extract.messages(bytes, map) catch bad {
    fail Failure.bad_input("{game_file.text()}: {bad}")
  }

  Game { bytes, map, messages }
}

fn is_file_holding(path: Path, contents: [u8]) -> Bool {
  stat = io.stat(path) else return false
  stat.kind is :file and stat.size == contents.size and io.read(path) == contents
}

// Saves a file that must not replace anyone's work. Finding the same bytes there is fine.
fn save_without_replacing(path: Path, contents: [u8]) {
  // Reading a pipe or a device may never end, and a file of another size may be huge.
  claim before io.read(existing, _) {
    last io.stat(existing) returned some(stat) and stat.kind is :file and stat.size == contents.size
  }

  io.save_new(path, contents) catch e {
    if e.reason is not :exists or not is_file_holding(path, contents) { fail e }
    io.sync_parent(path)
  }
}

fn write_sample(folder: Path) {
  {
    io.make_folders(folder)
    save_without_replacing("{folder}/game.bin", sample.game())
    save_without_replacing("{folder}/game.map", sample.map_text)
    save_without_replacing("{folder}/basque.txt", sample.basque_script)
  } catch e {
    fail Failure.cant_write("{e.unquoted()}")
  }

  io.print_error("Wrote game.bin, game.map and basque.txt.")
}

fn print(text: Str) {
  io.with_stdout(add => add(text)) catch e { fail Failure.cant_write("{e.unquoted()}") }
}

fn export_script(game: Game, out: cli.File?) {
  text = script.write(game.messages, game.map.font)
  if out is some(file) {
    save_without_replacing(file.path(), text) catch e { fail Failure.cant_write("{e.unquoted()}") }
  } else {
    print(text)
  }
}

fn refuse_if_input(out: cli.File, inputs: [cli.File]) {
  // Looking at the output first leaves only the inputs to blame below.
  _ = io.stat(out.path()) catch e { fail Failure.cant_write("{e.unquoted()}") }
  for input in inputs {
    is_same = io.is_same_file(out.path(), input.path()) catch e {
      fail Failure.bad_input("{e.unquoted()}")
    }

    if is_same {
      fail Failure.bad_input("--out would overwrite {input.text()}")
    }
  }
}

fn insert_script(game: Game, source: cli.File, out: cli.File) {
  text = read_text(source)
  translations = script.read_translations(text, game.messages, game.map.font) catch bad {
    fail Failure.bad_input("{source.text()}: {bad}")
  }

  patched = insert.insert(game.bytes, game.map, game.messages, translations) catch shortfalls {
    for line in report.lines(shortfalls.list, game.map) {
      print("{printf.replace_control_chars(line)}\n")
    }

    fail Failure.falls_short(shortfalls.list.size)
  }

  io.save(out.path(), patched) catch e { fail Failure.cant_write("{e.unquoted()}") }
  done = translations.count(translation => translation is not none)
  io.print_error("Wrote {out.text()}, with {done} of {translations.size} messages translated.")
}

fn run(command: Command) {
  // This way of printing can't say that its output was lost.
  claim Console.print never called

  // --out may lead to standard output, where anything that's printed would become part of the game.
  claim io.save never called or (Stdout.write never called and Stdout.write_unbuffered never called)

  match command {
    :sample(folder) => write_sample(folder.path())
    :export(game, map, options) => export_script(load_game(game, map), options.out)
    :insert(game, map, source, options) => {
      refuse_if_input(options.out, [game, map, source])
      insert_script(load_game(game, map), source, options.out)
    }
  }
}

fn complain(exit_code: u8, message: Str) -> u8 {
  io.print_error("reinsert: {message}")
  exit_code
}

fn main() -> u8 {
  command = cli.read<Command>("reinsert") catch e { return cli.report(e) }
  run(command) catch failure {
    return match failure {
      :falls_short(count) =>
        complain(1, "{count.with_noun("shortfall", "shortfalls")}, so nothing was written")
      :bad_input(message) => complain(2, message)
      :cant_write(message) => complain(3, message)
    }
  }

  0
}
