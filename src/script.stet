// The text file that translators work in.
import unicode
import ./extract { Message }
import ./font { Font }
import ./notation
import ./text_file

const instructions = """
  # Write each translation after its >. A message with none stays as it is.
  # Keep every \{name N} and \{pause N}, in any order. Lines and boxes are wrapped for you,
  # and \{line} or \{box} forces a break.

  """

pub fn write(messages: [Message], font: Font) -> Text {
  var text = copy instructions
  for message in messages {
    text.add("\n[{message.id}]\n< {notation.show(message.tokens, font)}\n>\n")
  }

  text
}

pub data BadScript { line: Int, reason: Text }

pub BadScript is Shown {
  fn text(self) -> Text { "line {@line}: {@reason}" }
}

// A line that's neither blank nor a comment.
type Line = heading(id: Text) | quote(Text) | words(Text) | unmarked

// Returns none for a blank line or a comment.
fn parse_line(line: Str) -> Line? {
  if line.is_empty() or line.starts_with("#") { return none }
  if line.strip_prefix("[")?.strip_suffix("]") is some(id) { return :heading(id) }

  // A heading keeps its selectors, as the names in a map do.
  parse_dialogue(text_file.without_selectors(line))
}

fn parse_dialogue(line: Str) -> Line {
  if line.strip_prefix("<") is some(quote) { return :quote(quote) }
  if line.strip_prefix(">") is some(words) { return :words(words.trim()) }
  :unmarked
}

// An editor may trim a line's spaces, or spell its accents another way.
fn is_quote_of(quote: Str, message: Message, font: Font) -> Bool {
  unicode.nfc(quote.trim()) == unicode.nfc(notation.show(message.tokens, font).trim())
}

// A heading, and the lines up to the next one.
data Section {
  place: Size,  // its message's place in the list
  has_lines: Bool = false,
}

// The script so far.
type Reader {
  messages: [Message],
  font: read Font,
  places: Map<Text, Size>,  // by the messages' ids
  translations: List<Text?>,
  seen: Set<Size> = Set(),  // the places that have had a heading
  section: Section? = none,
}

data BadLine { reason: Text }

fn refuse(reason: Str) -> never { fail BadLine { reason } }

fn Reader.new(messages: [Message], font: Font) -> Reader {
  var places = Map<Text, Size>()
  for place, message in messages { places[message.id] = place }
  Reader { messages, font, places, translations: List.filled(messages.size, none) }
}

fn Reader.start_section(edit self, id: Str) {
  place = @places.get(id) else refuse("the map has no message {id}")
  if not @seen.add(place) { refuse("{id} is here twice") }
  @section = Section { place }
}

// Returns the section as it was before this line.
fn Reader.continue_section(edit self) -> Section {
  before = @section else refuse("expected a heading, such as [shop.0]")
  @section = Section { ..before, has_lines: true }
  before
}

fn Reader.check_quote(edit self, quote: Str) {
  section = @continue_section()
  if section.has_lines { refuse("expected a heading before this < line") }
  message = @messages[section.place]
  if not is_quote_of(quote, message, @font) {
    refuse("this isn't what {message.id} says in this game")
  }
}

fn Reader.add_words(edit self, take words: Text) {
  place = @continue_section().place
  if words.is_empty() { return }
  if edit @translations[place] is some(earlier) {
    earlier.add(" {words}")
  } else {
    @translations[place] = words
  }
}

fn Reader.add_line(edit self, take line: Line) {
  match take line {
    :heading(id) => @start_section(id)
    :quote(quote) => @check_quote(quote)
    :words(words) => @add_words(words)
    :unmarked => {
      _ = @continue_section()  // A missing heading is reported first.
      refuse("expected a [heading], or a line that starts with <, > or #")
    }
  }
}

// Returns each message's translation, or none if it has none yet.
pub fn read_translations(text: Str, messages: [Message], font: Font) -> List<Text?> {
  var reader = Reader(messages, font)
  for index, written in text_file.lines(text) {
    line = parse_line(written.trim()) else continue
    reader.add_line(line) catch bad { fail BadScript { line: index + 1, reason: bad.reason } }
  }

  reader.translations
}
