// What scripts and maps have in common as text files.

// LF, CRLF and a bare CR each end one line. `Str.lines` alone knows only the first two.
pub fn lines(text: Str) -> List<Text> {
  text.replace("\r\n", "\n").replace("\r", "\n").lines().map(line => copy line)
}
