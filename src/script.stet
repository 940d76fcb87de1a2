// The text file that translators work in.
import unicode
import ./extract { Message }
import ./font { Font }
import ./notation
import ./text_file

const instructions = """
  # Write each translation after its >. A message with none stays as it is.
  # Keep every \{name N} and \{pause N}, in any order. Lines and boxes are wrapped for you,
  # and \{line} or \{box} forces a break.

  """

pub fn write(messages: [Message], font: Font) -> Text {
  var text = copy instructions
  for message in messages {
    text.add("\n[{message.id}]\n< {notation.show(message.tokens, font)}\n>\n")
  }

  text
}

pub data BadScript { line: Int, reason: Text }

pub BadScript is Shown {
  fn text(self) -> Text { "line {@line}: {@reason}" }
}

// An editor may trim a line's spaces, or spell its accents another way.
fn is_quote_of(quote: Str, message: Message, font: Font) -> Bool {
  unicode.nfc(quote.trim()) == unicode.nfc(notation.show(message.tokens, font).trim())
}

fn add_words(edit translation: Text?, words: Str) {
  if edit translation is some(earlier) { earlier.add(" {words}") } else { translation = words }
}

// Returns each message's translation, or none if it has none yet.
pub fn read_translations(text: Str, messages: [Message], font: Font) -> List<Text?> {
  var places = Map<Text, Size>()
  for place, message in messages { places[message.id] = place }

  var translations: List<Text?> = List.filled(messages.size, none)
  var seen = Set<Size>(), current: Size? = none, is_after_heading = false
  for index, untrimmed in text_file.lines(text) {
    (line, content) = (index + 1, untrimmed.trim())
    if content.is_empty() or content.starts_with("#") { continue }

    if content.strip_prefix("[")?.strip_suffix("]") is some(id) {
      place = places.get(id) else fail BadScript { line, reason: "the map has no message {id}" }
      if seen.has(place) { fail BadScript { line, reason: "{id} is here twice" } }
      seen.add(place)
      (current, is_after_heading) = (place, true)
      continue
    }

    place = current else fail BadScript { line, reason: "expected a heading, such as [shop.0]" }
    shown = text_file.without_selectors(content)
    if shown.strip_prefix("<") is some(quote) {
      if not is_after_heading {
        fail BadScript { line, reason: "expected a heading before this < line" }
      }

      if not is_quote_of(quote, messages[place], font) {
        fail BadScript { line, reason: "this isn't what {messages[place].id} says in this game" }
      }
    } else if shown.strip_prefix(">")?.trim() is some(words) {
      if not words.is_empty() { add_words(edit translations[place], words) }
    } else {
      fail BadScript { line, reason: "expected a [heading], or a line that starts with <, > or #" }
    }

    is_after_heading = false
  }

  translations
}
