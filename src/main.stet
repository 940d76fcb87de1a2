// The command line and the files. No other module reads or writes anything.
import cli
import io
import printf
import ./extract { Message, is_dialogue }
import ./game_map { GameMap }
import ./insert { has_every_pointer_right, keeps_menus }
import ./map_file
import ./patch { changes_only_declared }
import ./report
import ./sample
import ./script

// Exports a game's dialogue, and fits translations back in.
type Command =
  | sample(folder: cli.File)  // write a sample game, its map and a Basque script
  // write the dialogue as a script to translate
  | export(game: cli.File, map: cli.File, ExportOptions)
  // fit a script's translations into a copy of the game, or list the shortfalls
  | insert(game: cli.File, map: cli.File, script: cli.File, InsertOptions)

data ExportOptions {
  out: cli.File?,  // a new file for the script, in place of standard output
}

data InsertOptions {
  out: cli.File,  // where to write the patched game
}

Command is cli.Cli
ExportOptions is cli.Cli { out as "-o --out" }
InsertOptions is cli.Cli { out as "-o --out" }

type Failure = falls_short(count: Size) | bad_input(Text) | cant_write(Text)

// The only thing that can replace a file is a game that was patched with no shortfall.
claim never uses io.save except [save_game]

claim before save_game(_, contents, _) {
  last insert.insert returned patched and patched.bytes == contents
}

// What's saved to --out is the named game, with only declared bytes changed, with every pointer in
// the named map leading to its wording in the named script, and with the same text in each bank
// that has no pointers.
claim before save_game(out, contents, _) {
  last cli.read<Command> returned command
    and command is :insert(game_file, map_source, script_source, options)
    and identical(out, options.out)
    and last map_file.parse(map_text, _) returned map
    and (any read_text(file, _) returned text { identical(file, map_source) and text == map_text })
    and last script.read_translations(script_text, messages, _) returned translations
    and (any read_text(file, _) returned text {
      identical(file, script_source) and text == script_text
    })
    and any io.read(game_path, _) returned game {
      game_path == game_file.path()
        and changes_only_declared(game, contents, map)
        and has_every_pointer_right(game, contents, map, messages, translations)
        and keeps_menus(game, contents, map)
    }
}

// A file isn't replaced until the system has said that it's none of the inputs. The output itself
// may be read, to compare it with one.
claim before io.save(out, _) {
  (every load_game(game, _, _) returned _ { io.is_same_file(out, game.path()) returned false })
    and (every io.read(input, _) returned _ {
      input == out or io.is_same_file(out, input) returned false
    })
    and every io.read_text(input, _) returned _ { io.is_same_file(out, input) returned false }
}

// A file that holds something is replaced only if it has the game's size, and can't be where an
// input was piped from.
claim before io.save(out, contents) {
  last io.stat(out) returned found
    and if found is some(stat) and stat.kind is :file and stat.size != 0 {
      stat.size == contents.size
        and (every io.read(input, _) returned bytes {
          input == out or is_not_piped_from(input, bytes, out, stat.size)
        })
        and every io.read_text(input, _) returned text {
          is_not_piped_from(input, text.bytes, out, stat.size)
        }
    }
}

// The input is a file of its own, or else its bytes aren't those of the output.
spec fn is_not_piped_from(input: Path, bytes: [u8], out: Path, out_size: Int) -> Bool {
  (any io.stat(path) returned some(stat) { path == input and stat.kind is :file })
    or bytes.size != out_size
    or (last io.read(out, _) returned held and held != bytes)
}

claim never uses files except [files.read, io.save, io.save_new, io.make_folders, io.sync_parent]

type Game { bytes: List<u8>, map: GameMap, messages: List<Message> }
  claim @map.is_sound(@bytes.size) and is_dialogue(@messages, @bytes, @map)

// The bytes of each input that was piped in. Only they can show which file it came from.
type Piped = List<List<u8>>

fn keep_if_piped(input: cli.File, bytes: [u8], edit piped: Piped) {
  stat = io.stat(input.path()) catch e { fail Failure.bad_input("{e.unquoted()}") }
  if stat?.kind is not some(:file) { piped.push(bytes) }
}

fn read_text(file: cli.File, edit piped: Piped) -> Text {
  text = io.read_text(file.path()) catch e { fail Failure.bad_input("{e.unquoted()}") }
  keep_if_piped(file, text, edit piped)
  text.trim_prefix("\u{feff}")  // Some editors begin a file with a byte-order mark.
}

fn load_game(game_file: cli.File, map_source: cli.File, edit piped: Piped) -> Game {
  bytes = io.read(game_file.path()) catch e { fail Failure.bad_input("{e.unquoted()}") }
  keep_if_piped(game_file, bytes, edit piped)
  map_text = read_text(map_source, edit piped)
  map = map_file.parse(map_text, bytes.size) catch bad {
    fail Failure.bad_input("{map_source.text()}: {bad}")
  }

  messages = extract.messages(bytes, map) catch bad {
    fail Failure.bad_input("{game_file.text()}: {bad}")
  }

  Game { bytes, map, messages }
}

fn is_file_holding(path: Path, contents: [u8]) -> Bool {
  stat = io.stat(path) else return false
  stat.kind is :file and stat.size == contents.size and io.read(path) == contents
}

// Saves a file that must not replace anyone's work. Finding the same bytes there is fine.
fn save_without_replacing(path: Path, contents: [u8]) {
  // Reading a pipe or a device may never end, and a file of another size may be huge.
  claim before io.read(existing, _) {
    last io.stat(existing) returned some(stat) and stat.kind is :file and stat.size == contents.size
  }

  io.save_new(path, contents) catch e {
    if e.reason is not :exists or not is_file_holding(path, contents) { fail e }
    io.sync_parent(path)
  }
}

fn write_sample(folder: Path) {
  {
    io.make_folders(folder)
    save_without_replacing("{folder}/game.bin", sample.game())
    save_without_replacing("{folder}/game.map", sample.map_text)
    save_without_replacing("{folder}/basque.txt", sample.basque_script)
  } catch e {
    fail Failure.cant_write("{e.unquoted()}")
  }

  io.print_error("Wrote game.bin, game.map and basque.txt.")
}

fn print(text: Str) {
  io.with_stdout(add => add(text)) catch e { fail Failure.cant_write("{e.unquoted()}") }
}

fn export_script(game: Game, out: cli.File?) {
  text = script.write(game.messages, game.map.font)
  if out is some(file) {
    save_without_replacing(file.path(), text) catch e { fail Failure.cant_write("{e.unquoted()}") }
  } else {
    print(text)
  }
}

fn refuse_if_input(out: cli.File, inputs: [cli.File]) {
  // Looking at the output first leaves only the inputs to blame below.
  _ = io.stat(out.path()) catch e { fail Failure.cant_write("{e.unquoted()}") }
  for input in inputs {
    is_same = io.is_same_file(out.path(), input.path()) catch e {
      fail Failure.bad_input("{e.unquoted()}")
    }

    if is_same {
      fail Failure.bad_input("--out would overwrite {input.text()}")
    }
  }
}

// Any file of the game's size is taken for an earlier patched game, unless it was piped in.
fn holds_other_work(path: Path, game_size: Size, piped: Piped) -> Bool {
  stat = io.stat(path) else return false
  if stat.kind is not :file or stat.size == 0 { return false }
  if stat.size != game_size { return true }
  piped.any(bytes => bytes.size == game_size) and piped.has(io.read(path))
}

fn refuse_if_other_work(out: cli.File, game_size: Size, piped: Piped) {
  is_refused = holds_other_work(out.path(), game_size, piped) catch e {
    fail Failure.cant_write("{e.unquoted()}")
  }

  if is_refused { fail Failure.bad_input("--out would overwrite {out.text()}") }
}

// A file may have arrived since the output was last looked at, or may arrive during the save.
fn save_game(out: cli.File, patched: [u8], piped: Piped) {
  claim before io.save_new(path, contents) { path == out.path() and contents == patched }
  claim before io.save(path, contents) { path == out.path() and contents == patched }

  if save_if_new(out.path(), patched) { return }
  refuse_if_other_work(out, patched.size, piped)
  io.save(out.path(), patched)
}

// Returns false if the name is taken.
fn save_if_new(path: Path, contents: [u8]) -> Bool {
  if io.exists(path) { return false }
  io.save_new(path, contents) catch io.Error { reason: :exists, .. } { return false }
  true
}

fn insert_script(game: Game, source: cli.File, out: cli.File, edit piped: Piped) {
  claim never uses files except [files.read, save_game]

  text = read_text(source, edit piped)
  translations = script.read_translations(text, game.messages, game.map.font) catch bad {
    fail Failure.bad_input("{source.text()}: {bad}")
  }

  refuse_if_other_work(out, game.bytes.size, piped)
  patched = insert.insert(game.bytes, game.map, game.messages, translations) catch shortfalls {
    for line in report.lines(shortfalls.list, game.map) {
      print("{printf.replace_control_chars(line)}\n")
    }

    fail Failure.falls_short(shortfalls.list.size)
  }

  save_game(out, patched.bytes, piped) catch io.Error(e) {
    fail Failure.cant_write("{e.unquoted()}")
  }

  for usage in patched.usages { io.print_error(report.describe_usage(usage)) }
  done = translations.count(translation => translation is not none)
  io.print_error("Wrote {out.text()}, with {done} of {translations.size} messages translated.")
}

fn run(command: Command) {
  // This way of printing can't say that its output was lost.
  claim Console.print never called

  // --out may lead to standard output, where anything that's printed would become part of the game.
  claim save_game never called
    or (Stdout.write never called and Stdout.write_unbuffered never called)

  var piped: Piped = []
  match command {
    :sample(folder) => write_sample(folder.path())
    :export(game, map, options) => export_script(load_game(game, map, edit piped), options.out)
    :insert(game, map, source, options) => {
      refuse_if_input(options.out, [game, map, source])
      loaded = load_game(game, map, edit piped)
      insert_script(loaded, source, options.out, edit piped)
    }
  }
}

fn complain(exit_code: u8, message: Str) -> u8 {
  io.print_error("reinsert: {message}")
  exit_code
}

fn main() -> u8 {
  command = cli.read<Command>("reinsert") catch e { return cli.report(e) }
  run(command) catch failure {
    return match failure {
      :falls_short(count) =>
        complain(1, "{count.with_noun("shortfall", "shortfalls")}, so nothing was written")
      :bad_input(message) => complain(2, message)
      :cant_write(message) => complain(3, message)
    }
  }

  0
}
