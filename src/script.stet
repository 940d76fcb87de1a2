// The text file that translators work in.
import ./extract { Message }
import ./font { Font }
import ./notation

const instructions = """
  # Write each translation after its >. A message with none stays as it is.
  # Keep every \{name N} and \{pause N}, in any order. Lines and boxes are wrapped for you,
  # and \{line} or \{box} forces a break.

  """

pub fn write(messages: [Message], font: Font) -> Text {
  var text = copy instructions
  for message in messages {
    text.add("\n[{message.id}]\n< {notation.show(message.tokens, font)}\n>\n")
  }

  text
}
