# Notes

## Rules that must always hold
1. Bytes outside the declared text, pointer, spare and pair regions never change.
2. Each pointer reaches its own complete message within its bank, even if it originally pointed into
   the middle of another.
3. A translation that loses a required control code is refused. Any translation is refused exactly
   when a fault is listed for it, and every listed fault is real.
4. A translation never spills out of its box, and wrapping never loses or reorders a letter or a code,
   joins or splits a word, or drops a forced break.
5. A letter is saved as the bytes that my map shows for it, and is refused only if the font can't
   draw it.
6. I get a whole patched file or a list of shortfalls, and never a half-patched game.
7. No command replaces the game, map or script that I gave it to read, even through a pipe. `insert`
   replaces no file that holds something and isn't the game's size, and `export` and `sample` replace
   none at all.
8. A script or a map means the same whichever line ends it has.
9. A map is refused if two banks overlap, or if any pointer tables, pair tables or regions do, unless
   they're the very same pair table.
10. Whatever happens to a pair table, it never changes what any text in the map says or where it
    breaks. That goes for translations, untranslated messages and banks with no pointer table.
11. A bank that would fit with no pairs, with the old entries, or with its unchanged messages left in
    place still fits, unless the search gives up and says so. That holds whatever the banks that share
    its pair table need. Room that only a new overlap on a code's number would save isn't counted.

## Other rules

### Maps, games and scripts
- A map is refused if one bank has two `pairs` lines, even the same one twice.
- In a map, a letter and the accent after it take one byte if Unicode has one character for the two.
- A `letters` line whose only characters are U+FE0E and U+FE0F is refused. Any other invisible
  character there takes a byte, unless it's part of an emoji.
- A game is refused if a pointer doesn't lead to a whole message, in the map's font, inside its bank's
  text and spare regions. To skip a null pointer, declare a pointer table on each side of it.
- An unknown or repeated heading stops the insertion.
- A `>` line that holds only U+FE0E, U+FE0F and spaces is empty.

### Translations
- Each pause and name has to keep its number, and appear at least as often as in the original. A
  translation may add pauses, and the names of any players that the map declares.
- An accented letter is drawn whole if the font has it, and otherwise as it's written, or as a letter
  and its accents. Other spellings, such as ü and an acute for ǘ, are tried only if those fail.
- A run of spaces becomes one, and spaces at the ends of a line are dropped.
- A pause between two words goes before the space, or the break that replaces it, even if it was
  written after the space.
- `{line}{box}` on a box's last line shows an empty box.

### Placing messages
- Regions that touch count as one. Otherwise a message has to lie in a single text or spare region.
- In a bank that changes, any message may move, and bytes that no message needs keep their old values.
- Sharing a tail can split a pair, and so make the longer message too big for its region. If the bank
  then fits with the old entries only when that tail is stored apart, it is, since rule 11 comes first.
- If new entries don't fit and a bank has more than 64 ways to share its tails, the old entries are
  tried with the usual sharing, and then with each unchanged message stored as it was. If another way
  might still fit, the shortfall says that the search gave up, even if it needs more than the bank has.
- The search of a tight bank gives up within about a second, or a few if the bank has pairs.

### Choosing entries
- New entries fill the pair table's free places from its start. An entry that isn't kept for a bank may
  move, even if its letters stay the same.
- When entries are chosen for several banks, a tight bank counts for no more than a roomy one.
- When one bank keeps its old entries, the rest are chosen again for the other banks. If one of those
  then needs old entries that were replaced, the whole pair table is kept.
- A bank with a refused translation is going to change, so it doesn't keep entries as an unchanged
  bank does.

### Shortfalls
- The count of shortfalls has one for each refused message or short bank.
- Each fault of a refused translation has a line: first each character or code that can't be read, as
  they're written, then the one line of lost codes, then each word that's too wide, as they're written.
  A line that would repeat within a message is given once.
- A code that can't be read stands for no code, so `{nme 0}` may also lose `{name 0}`. A `{` with no
  `}` after it is one fault, and what follows it isn't examined. A word that holds anything unreadable
  isn't measured.
- Of a letter with several accents, only the parts that can't be drawn are listed as faults.
- A refused translation isn't counted in its bank's bytes, so mending it can reveal a lack of room.
  Its message is also left out when looking for pointers that land on a code's number.
- If there's no room for a message, the shortfall also names its copies and tails.
- A bank's shortfall gives the sizes of whichever pairing needed the fewest bytes, with the new entries
  or the old ones. If entries were chosen twice, the new ones are the last that were tried.

### Files
- An input that isn't a plain file counts as piped in. An output is judged by what it leads to, so
  `-o /dev/stdout >> notes.txt` is refused like `-o notes.txt`.
- An output that is one of the three inputs is refused first, and any other once the inputs have been
  found usable. If it has to be compared with a piped input and can't be read, the exit code is 3.
- `export` and `sample` succeed if a file already holds just what they'd write, and refuse a pipe or a
  device.
