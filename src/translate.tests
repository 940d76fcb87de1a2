import ./fixtures { Piece, small_font, tokens_of }

fn translated(original: Str, text: Str, width: font.Width = 10_000) -> Text {
  tokens = translate(notation.parse(original, small_font()), text, small_font(), TextBox {
    width,
    lines: 2,
  })

  notation.show(tokens, small_font())
}

fn refusal(original: Str, text: Str, width: font.Width = 10_000) -> Refusal? {
  _ = translated(original, text, width) catch Refusal(reason) { return reason }
  none
}

test "codes may move or be added, and breaks may go" {
  expect translated(`{name 0}{line}a{box}{name 1}`, `{name 1} m{pause 5} {name 0}`)
    == `{name 1} m{pause 5} {name 0}`
}

test "each lost code is named" {
  expect refusal(`{name 0}{pause 9}{name 1}{pause 9}`, `{name 1}`)
    == :lost_codes([:name(0), :pause(9)])
}

test "a code with another number doesn't stand in" {
  expect refusal(`{name 0}`, `{name 1}{pause 0}`) == :lost_codes([:name(0)])
}

test "dropping any one pause or name is refused" (pieces: List<Piece>) {
  original = notation.show(tokens_of(pieces), small_font())
  for at, piece in pieces {
    shorter = notation.show(tokens_of(pieces[..at] + pieces[at + 1..]), small_font())
    if piece is :pause | :no_pause | :hero | :friend {
      expect refusal(original, shorter) == :lost_codes([piece.token])
    } else {
      expect refusal(original, shorter) is none
    }
  }
}

test "a translation that can't be drawn is refused" {
  expect refusal("a", "z") == :unreadable(:not_in_font('z'))
  expect refusal("a", "mm", 9)
    == :too_wide(TooWide { word: [:letter('m'), :letter('m')], width: 10 })
}
