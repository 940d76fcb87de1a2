// What scripts and maps have in common as text files.

// LF, CRLF and a bare CR each end one line. `Str.lines` alone knows only the first two.
pub fn lines(text: Str) -> List<Text> {
  text.replace("\r\n", "\n").replace("\r", "\n").lines().map(line => copy line)
}

// An emoji picker may put U+FE0E or U+FE0F after a symbol. They're invisible, and only ask for it
// to be shown plain or in color.
pub fn without_selectors(text: Str) -> Text { text.replace("\u{fe0e}", "").replace("\u{fe0f}", "") }
