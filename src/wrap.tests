import ./fixtures { Piece, small_font, tokens_of }
import ./notation

// In the small font, i is 1 pixel wide, a space 2, a 3, m 5 and a name 9.
fn wrapped(text: Str, width: font.Width = 12, lines: game_map.LineCount = 2) -> Text {
  (tokens, box) = (notation.parse(text, small_font()), TextBox { width, lines })
  if wide_words(tokens, small_font(), box).first() is some(wide) { fail wide }
  notation.show(wrap(tokens, small_font(), box), small_font())
}

test "lines break by width, and not by count" {
  expect wrapped("iiiii iiiii") == "iiiii iiiii"
  expect wrapped("m m") == "m m"
  expect wrapped("m mi") == `m{line}mi`
}

test "a full box starts another" {
  expect wrapped("mm mm mm mm mm") == `mm{line}mm{box}mm{line}mm{box}mm`
}

test "a name has room for the widest one" {
  expect wrapped(`i {name 0}`) == `i {name 0}`
  expect wrapped(`i {name 0}i`) == `i{line}{name 0}i`
}

test "forced breaks are kept, but can't run off the bottom" {
  expect wrapped(`a{box}a{line}a{line}a`) == `a{box}a{line}a{box}a`
}

test "forced breaks are kept at the ends, and side by side" {
  expect wrapped(`{line}a {box}{box} {line}{line}a{line}`) == `{line}a{box}{box}{line}{box}a{line}`
  expect wrapped("") == "" and wrapped("  ") == ""
}

test "wrapping an exported translation again changes nothing" (
  pieces: List<Piece>,
  height: FewLines,
) {
  once = wrapped(notation.show(tokens_of(pieces), small_font()), 30, height) catch TooWide(wide) {
    expect wide.width > 30
    return
  }

  expect wrapped(once, 30, height) == once
}

test "extra spaces are dropped" { expect wrapped(`  a   a {line} a `) == `a a{line}a` }

test "a lone pause takes no room, and opens no box" {
  expect wrapped(`mm mm {pause 9}`) == `mm{line}mm{pause 9}`
  expect wrapped(`{pause 9} m {pause 9} m`) == `{pause 9}m{pause 9} m`
}

test "a word that's wider than the box is refused" {
  expect wrapped("a mmii") == `a{line}mmii`
  expect wrapped("a mmiii a") fails TooWide { width: 13, .. }
}

table Word | text: Str     | width: Int {
  tiny     | "i"           | 1
  short    | "ai"          | 4
  long     | "mam"         | 13
  paused   | `a{pause 0}a` | 6
  named    | `{name 1}i`   | 10
}

type SmallWidth = Int where 1 <= it <= 40
type FewLines = Int where 1 <= it <= 3

test "wrapping matches a model that works a word at a time" (
  words: List<Word>,
  width: SmallWidth,
  height: FewLines,
) {
  text = words.map(word => word.text).join(" ")
  if words.any(word => word.width > width) {
    expect wrapped(text, width, height) fails TooWide { .. }
    return
  }

  var lines = List<List<Word>>()
  for word in words {
    if lines.last() is some(line) and line.sum(other => other.width + 2) + word.width <= width {
      lines[lines.size - 1].push(word)
    } else {
      lines.push([word])
    }
  }

  texts = lines.map(line => line.map(word => word.text).join(" "))
  expect wrapped(text, width, height)
    == texts.chunks(height).map(box => box.join(`{line}`)).join(`{box}`)
}
