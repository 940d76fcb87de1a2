# Notes

## Open questions
- **Which control codes are required?** SPEC.md doesn't say. Here every pause and player name is,
  with the same number and at least as often as in the original. They may move, since Basque orders
  its words differently. Line and box breaks aren't required, since wrapping makes them again.
- **May a half-finished translation be inserted?** Here it may. A message with no translation keeps
  its original bytes, and the summary counts them. That count is also the only sign of a script that
  was cut short, or of one whose lines end in a bare CR, which reads as one long comment.
- **May `insert` replace a file that isn't a patched game?** Here it may, unless it's one of the three
  inputs, so a mistyped `-o` can destroy another script, or one that's piped in. It could refuse any
  file whose size isn't the game's.
- **How hard should it search a tight bank?** Here it gives up within about a second, and says so. That
  can refuse a translation that fits, as when twenty small regions hold two messages each and are 98%
  full. An option could let it search longer.
- **Should a shortfall give every fault of a translation?** Here it gives the first: a character or a
  code that can't be read, then the lost codes, then a wide word. Mending one can reveal the next.
- **Should `{line}{box}` on a box's last line show an empty box?** Here it does, since every forced
  break is kept. The two could become one `{box}`.

## Rules that must always hold
1. Bytes outside the declared text, pointer and spare regions never change.
2. Each pointer reaches its own complete message within its bank, even if it originally pointed into
   the middle of another.
3. A translation that loses a required control code is refused.
4. A translation never spills out of its box, and wrapping never loses or reorders a letter or a code,
   joins or splits a word, or drops a forced break.
5. I get a whole patched file or a list of shortfalls, and never a half-patched game.
6. My only copy of the game, my map and my translations are never overwritten by a command that reads
   them, nor by an export or a sample.

## Other rules
- Regions that touch count as one. Otherwise a message has to lie in a single text or spare region.
- A message that equals another in its bank, or the end of another, shares that one's bytes. If
  there's no room for them, the shortfall names them all.
- A bank whose messages are all unchanged isn't touched. In other banks any message may move, and
  bytes that no message needs keep their old values.
- A message with no translation isn't rewrapped.
- A run of spaces becomes one, and spaces at the ends of a line are dropped. A `{line}` on a box's
  last line starts a new box. Words are never hyphenated.
- A pause between two words goes before the space, or the break that replaces it, even if it was
  written after the space.
- An accented letter is drawn whole if the font has it, and otherwise as a letter and its accents. In a
  map, a letter and the accent after it take one byte if Unicode has one character for the two.
- A translation may add pauses, and the names of any players that the map declares.
- A refused translation isn't counted in its bank's bytes, so mending it can reveal a lack of room.
- A script's `<` lines may be left out, but one that differs from the game stops the insertion, as
  does an unknown or repeated heading.
- A map is refused if banks overlap, or if any tables or regions do.
- A game is refused if a pointer doesn't lead to a whole message, in the map's font, inside its bank's
  text and spare regions. To skip a null pointer, declare a table on each side of it.
- `insert` replaces an existing output, unless it's one of its three inputs. `export` and `sample`
  refuse to replace a file that holds anything else, and refuse a pipe or a device.
- Standard output holds only an exported script or a list of shortfalls. Summaries go to standard error.
