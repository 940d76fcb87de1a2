import ./fixtures { Piece, small_font, tokens_of }

fn translated(original: Str, text: Str, width: font.Width = 10_000) -> Text {
  tokens = translate(notation.parse(original, small_font()), text, small_font(), TextBox {
    width,
    lines: 2,
  })

  notation.show(tokens, small_font())
}

fn faults(original: Str, text: Str, width: font.Width = 10_000) -> List<Fault> {
  _ = translated(original, text, width) catch Refusal(refusal) {
    expect not refusal.faults.is_empty()
    return refusal.faults
  }

  []
}

test "codes may move or be added, and breaks may go" {
  expect translated(`{name 0}{line}a{box}{name 1}`, `{name 1} m{pause 5} {name 0}`)
    == `{name 1} m{pause 5} {name 0}`
}

test "each lost code is named" {
  expect faults(`{name 0}{pause 9}{name 1}{pause 9}`, `{name 1}`)
    == [:lost_codes([:name(0), :pause(9)])]
}

test "a code with another number doesn't stand in" {
  expect faults(`{name 0}`, `{name 1}{pause 0}`) == [:lost_codes([:name(0)])]
}

test "dropping any one pause or name is refused" (pieces: List<Piece>) {
  original = notation.show(tokens_of(pieces), small_font())
  for at, piece in pieces {
    shorter = notation.show(tokens_of(pieces[..at] + pieces[at + 1..]), small_font())
    if piece is :pause | :no_pause | :hero | :friend {
      expect faults(original, shorter) == [:lost_codes([piece.token])]
    } else {
      expect faults(original, shorter).is_empty()
    }
  }
}

test "a translation that can't be drawn is refused" {
  expect faults("a", "z") == [:unreadable(:not_in_font('z'))]
  expect faults("a", "mm", 9)
    == [:too_wide(TooWide { word: [:letter('m'), :letter('m')], width: 10 })]
}

test "a code that can't be read stands for no code" {
  expect faults(`{name 0}{pause 9}`, `{nme 0}{pause 9}`)
    == [:unreadable(:unknown_code("nme 0")), :lost_codes([:name(0)])]
}
