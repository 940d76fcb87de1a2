# Notes

## Open questions
- Should rule 15 count overlaps that the original game doesn't have? A new `{name 0} b` could start on
  the number of an old `a{pause 4}`, and save two bytes. It doesn't count them, since a bank with no
  pointer on a code's number is to keep its exact shortfall.

## Rules that must always hold
1. Bytes outside the declared text, pointer, spare and pair regions never change.
2. Each pointer reaches its own complete message within its bank, even if it originally pointed into
   the middle of another.
3. A translation that loses a required control code is refused.
4. A translation never spills out of its box, and wrapping never loses or reorders a letter or a code,
   joins or splits a word, or drops a forced break.
5. I get a whole patched file or a list of shortfalls, and never a half-patched game.
6. My only copy of the game, my map and my translations are never overwritten by a command that reads
   them, nor by an export or a sample.
7. A translation is refused exactly when a fault is listed for it, and every listed fault is real.
8. `insert` never replaces what I gave it to read, even through a pipe, nor any file that holds
   something and isn't the game's size.
9. A script or a map means the same whichever line ends it has.
10. Pairs never change what a message says or where it breaks, translated or not, whatever happens to
    the table.
11. What would fit with no pairs, or with the old entries, still fits, unless the search gives up and
    says so. That goes for each bank, whatever the others that share its table need.
12. A map is refused if any tables or regions overlap, unless they're the very same pair table.
13. A bank with no table still says the same, whatever happens to the pairs that it names.
14. A letter is saved as the bytes that my map shows for it, and is refused only if the font can't
    draw it.
15. A bank that would fit with its unchanged messages left in place isn't called short, unless the
    search gives up and says so.

## Other rules
- Every pause and player name is required, with the same number and at least as often as in the
  original, in any order. Line and box breaks aren't required.
- A half-finished script may be inserted, and the summary counts the messages that it translates.
- The search of a tight bank may give up, within about a second, or a few if it has pairs, and says so.
- A bank where a pointer lands on a code's number has "gave up" in any shortfall, however much it lacks.
  A message whose translation is refused is left out of that, as it's left out of the bank's bytes.
- `{line}{box}` on a box's last line shows an empty box.
- Each fault of a refused translation has a line: first each character or code that can't be read, as
  they're written, then the one line of lost codes, then each word that's too wide, as they're written.
  A line that would repeat within a message is given once.
- A code that can't be read stands for no code, so `{nme 0}` may also lose `{name 0}`. A `{` with no
  `}` after it is one fault, and what follows it isn't examined. A word that holds anything unreadable
  isn't measured.
- The count of shortfalls has one for each refused message or short bank.
- Regions that touch count as one. Otherwise a message has to lie in a single text or spare region.
- A message that equals another in its bank, or the end of another, shares that one's bytes. If
  there's no room for them, the shortfall names them all.
- Sharing a tail can split a pair, and so make the longer message too big for its region. If the bank
  then fits with the old entries only when that tail is stored apart, it is, since rule 11 comes first.
- If new entries don't fit and a bank has more than 64 ways to share its tails, the old entries are
  tried with the usual sharing, and then with each unchanged message stored as it was. If another way
  might still fit, the shortfall says that the search gave up, even if it needs more than the bank has.
- A bank's shortfall gives the sizes of whichever pairing needed the fewest bytes, with the new entries
  or the old ones. If entries were chosen twice, the new ones are the last that were tried.
- New entries fill the table's free places from its start. An entry that isn't kept for a bank may
  move, even if its letters stay the same.
- A bank whose messages are all unchanged isn't touched, nor is any entry that it uses, even if that
  leaves another bank short. In other banks any message may move, and bytes that no message needs keep
  their old values.
- A shared table's entries are chosen to save the most bytes in all of its changed banks together. A
  tight bank counts for no more than a roomy one.
- A bank that fits only with the old entries keeps those that it uses, and the rest are chosen again
  for the other banks. If one of those then needs old entries that were replaced, the whole table is kept.
- A message with no translation isn't rewrapped.
- A run of spaces becomes one, and spaces at the ends of a line are dropped. A `{line}` on a box's
  last line starts a new box. Words are never hyphenated.
- A pause between two words goes before the space, or the break that replaces it, even if it was
  written after the space.
- An accented letter is drawn whole if the font has it, and otherwise as it's written, or as a letter
  and its accents. Other spellings, such as ü and an acute for ǘ, are tried only if those fail. In a
  map, a letter and the accent after it take one byte if Unicode has one character for the two.
  Of a letter with several accents, only the parts that can't be drawn are listed as faults.
- A `>` line that holds only U+FE0E, U+FE0F and spaces is empty. A `letters` line with nothing else for
  its characters is refused. Any other invisible character there takes a byte, unless it's part of an emoji.
- A translation may add pauses, and the names of any players that the map declares.
- A refused translation isn't counted in its bank's bytes, so mending it can reveal a lack of room.
  Its bank is going to change, so it doesn't keep entries as an unchanged bank does.
- A script's `<` lines may be left out, but one that differs from the game stops the insertion, as
  does an unknown or repeated heading.
- A map is refused if banks overlap, or if one bank has two `pairs` lines, even the same one twice.
- A game is refused if a pointer doesn't lead to a whole message, in the map's font, inside its bank's
  text and spare regions. To skip a null pointer, declare a table on each side of it.
- An input that isn't a plain file counts as piped in. An output is judged by what it leads to, so
  `-o /dev/stdout >> notes.txt` is refused like `-o notes.txt`.
- An output that is one of the three inputs is refused first, and any other once the inputs have been
  found usable. If it has to be compared with a piped input and can't be read, the exit code is 3.
- `export` and `sample` refuse to replace a file that holds anything else, and refuse a pipe or a device.
- Standard output holds only an exported script or a list of shortfalls. Summaries go to standard error.
