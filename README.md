# Game Dialogue Reinserter

This command is for translating an old game when only its finished data file survives. It exports the
game's dialogue as a text file, and fits your translations back in, even if they're longer. It wraps
them by letter width, moves messages into spare room and repairs every pointer. If anything doesn't
fit, it writes nothing and tells you what to change.

## Translate a line

Build the command, have it write a small sample game with its map, and export the dialogue:

    stet build -o tmp/reinsert
    cd tmp
    ./reinsert sample demo
    ./reinsert export demo/game.bin demo/game.map -o demo/script.txt

The script, demo/script.txt, has a section like this for each message:

    [keeper.2]
    < Thank you, {name 0}.
    >

You'd normally write each translation after its `>` in an editor. A script needs only the sections that
you translate, so this example writes a script of one section, and inserts it:

    printf '%s\n' '[keeper.2]' '< Thank you, {name 0}.' \
      '> Mila esker zure laguntzagatik, {name 0}.' > demo/mine.txt
    ./reinsert insert demo/game.bin demo/game.map demo/mine.txt -o demo/patched.bin

It says how much room is used, and how many messages were translated:

    bank lighthouse: uses 128 of 224 bytes
    Wrote demo/patched.bin, with 1 of 10 messages translated.

To see how the line was wrapped, export the patched game:

    ./reinsert export demo/patched.bin demo/game.map | tail -n 3

That prints:

    [keeper.2]
    < Mila esker zure laguntzagatik,{line}{name 0}.
    >

Always insert into the original game, and not into a patched one. The sample also comes with a finished
translation, demo/basque.txt. For a real game, you have to write [the map](#the-map) yourself.

## The words used here

- A **message** is one piece of dialogue, and a **pointer** is the 16-bit number by which the game finds
  it. Pointers are listed in **pointer tables**.
- A **bank** is a part of the file that one set of pointers can reach. Its messages can move within its
  **text** and **spare regions**, but never to another bank.
- A **copy** is a message that equals another in its bank, and a **tail** is one that equals the end of
  another, as `Good luck!` ends `Take care. Good luck!`. Each is translated by itself, and shares the
  other message's bytes if they still match.
- A **pair** is one byte that draws two letters. Those letters are its **entry** in a **pair table**.
- The **map** is a text file that says where all of these are, and how wide each letter is.
- A **shortfall** is a translation that's refused, or a bank that has no room for its messages.

## The script

Each pointer has a section, whose heading names its pointer table and its place there. A `<` line quotes
the original, and the translation goes on one or more `>` lines. A message with no translation keeps its
original text, and isn't rewrapped.

A `<` line may be left out, but otherwise it has to match the game, and come first in its section. One
that follows a `<` or `>` line, even an empty one, stops `insert` with
`line N: expected a heading before this < line`. **A lost heading with no `<` line after it can't be
noticed,** and its translation is joined to the one before.

| In a script | In the game | Meaning |
|-|-|-|
| | `00` | the end of the message |
| `{line}` | `01` | a new line. Wrapping adds these, so write one only to force a break |
| `{box}` | `02` | a new box, likewise |
| `{pause N}` | `03 N` | a wait of N frames. A translation has to keep it, but may move it |
| `{name N}` | `04 N` | player N's name, likewise |
| a space | `20` | where a line may break |
| a letter | `21` to `FF` | as the map's font says. Write `{{` for the letter `{` |

A translation needn't keep the original's breaks, and words are never hyphenated.

Scripts and maps are UTF-8. Blank lines may stand anywhere, and so may comments, which are lines that
start with `#`.

## When something doesn't fit

If there's any shortfall, `insert` writes no file. It lists them all, with every fault of each
translation that's refused:

    elder.0: {nme 0} isn't a control code
    elder.0: the translation loses {name 0}, {pause 30}
    elder.2: the font has no '¡' (U+00A1)
    shop.1: "Itsasargizainarenarengandikoarekin" is 148 pixels wide, but the box is 132
    bank lighthouse: needs 273 bytes and has 224, so it's 49 short
      keeper.1: no room for its 180 bytes

The command exits with 1 for shortfalls, 2 for input that it can't use, and 3 if a file can't be
written. Shortfalls and exported scripts go to standard output, and summaries to standard error.

## Which files are replaced

`export` and `sample` never replace a file.

`insert` replaces a file that holds something only if it has exactly the game's size, is none of the
three inputs, and doesn't hold the same bytes as an input that was piped in. Otherwise it exits with 2
and `--out would overwrite NAME`, and lists no shortfalls. That's the limit of what it can tell: any
other file of the game's size is taken for an earlier patched game, even a backup of the original.

## The map

[sample/game.map](sample/game.map) is a whole map. Numbers are decimal, or hex after `0x`. Widths
are in pixels. START and END are offsets in the file, and END isn't included.

| Line | Meaning |
|-|-|
| `box WIDTH LINES` | the size of a dialogue box |
| `space WIDTH` | the width of a space |
| `names COUNT WIDTH` | how many players there are, and the widest name that one can enter |
| `letters FIRST_BYTE WIDTH CHARACTERS` | letters of one width, with consecutive bytes |
| `bank NAME START..END FIRST_POINTER` | a bank, and the pointer that reaches its first byte |
| `table NAME START COUNT` | 16-bit little-endian pointers into the bank above. They may be anywhere in the file |
| `pairs FIRST_BYTE START COUNT` | two-byte entries for the bank above, with consecutive bytes. They may be anywhere in the file, and other banks may name them too |
| `text START..END` | dialogue in the bank above |
| `spare START..END` | unused room in the bank above |

Text and spare regions may be overwritten, so list every pointer table that points into them.

## Letter pairs

Many games keep a pair table, so that one byte draws two letters. A bank may have one:

    bank inn 0..57 0
      table inn 0 3
      pairs 0x30 6 2
      text 16..54

If the four bytes at 6 are `the `, then in this bank `30` draws `th` and `31` draws `e `, so
`30 31 63 61 74 00` says `the cat`. A pair's byte is from `21` to `FF`, and can't be a letter's too.
Each entry that a message uses has to hold two letters of the font or spaces, or the game is refused.

Scripts show plain letters. Translations are checked and wrapped first, and only then paired. In a
bank that changes, `insert` chooses new entries and stores every message with them, translated or not.
With 64 entries, ordinary Basque shrinks by a little over a third. If only the old entries fit, they're
kept, and an entry that no message uses keeps its old bytes. The sizes in reports count bytes after
pairing, and leave out the pair table, where no message is ever placed.

Many games keep one pair table for all of their dialogue. Repeat the line under each bank that uses it:

    bank inn 16..35 0
      table inn 8 2
      pairs 0x30 0 4
      text 16..35
    bank dock 35..57 0
      table dock 12 2
      pairs 0x30 0 4
      text 35..57

Banks name the same pair table when FIRST_BYTE, START and COUNT are the same, wherever they are in the
map. Pair tables that overlap in any other way are refused. The entries are chosen to save bytes in all
the banks that change, taken together, but banks share no messages or room, and each has its own line
in reports.

A bank that doesn't change isn't touched, so the entries that it uses stay as they are, and only the
rest are refilled. The same goes for a bank that fits only with the old entries. So a bank that's short
while others are still untranslated may fit once they're done. An unchanged bank stays untouched even
if others need its entries, but translating any one of its lines frees them.

**Text that the map doesn't list will be garbled if it uses a pair table that was refilled.** That goes
for menus, item names and any other text that the game draws with the same pairs. To protect such text,
give it a bank with the same `pairs` line and no `table`:

    bank menu 57..62 0
      pairs 0x30 0 4
      text 57..62

Every entry whose byte appears anywhere in that bank's text or spare regions is then kept, whatever it
holds, and only the rest are refilled. So list just the menu's own bytes, since filler can hold entries
too. They aren't checked, exported or changed.

## Rare cases

LF, CRLF and a bare CR each end one line of a script or a map, in any mix, and line numbers in errors
count them so.

A letter is accepted whenever the font can draw some spelling that Unicode counts as the same text. So
with `ü` and a separate acute accent in the font, `ǘ` is accepted however your editor saves it.

An emoji picker may type an invisible U+FE0E or U+FE0F after a symbol. Those two are ignored among a
map's letters, in translations and in `<` lines, so a heart is one letter however it's typed. **No other
emoji of several characters can be a letter.** A `letters` line with a flag, a keycap, a skin tone as in
👍🏽, or emoji that are joined is refused. Use a single character to stand for such a picture.

A pointer may land on the number of another message's pause or name. Such messages can overlap in ways
that `insert` doesn't search. So if it finds no room in a bank with such a pointer, it doesn't call the
bank short, however much it lacks, but says that `the search gave up before it found an arrangement`.
The search can also give up in a very tight bank, or in one with pairs and many tails.

## What's proved, and what's tested

`stet prove --thorough` checks the proofs, which hold for every input. `stet test --thorough --scripts`
runs the tests, which try some inputs.

These are proved of the patched game that `insert` saves, for the game, map and script on its command
line:
- The game keeps its size, and bytes outside the declared regions don't change.
- Every pointer in the map reaches a complete message within its bank. That's its own translation,
  wrapped as below, or what it said before if it has none.
- Each of those messages reads correctly with the saved game's pairs, even if its pair table was refilled
  for another bank.
- A bank with no `table` keeps each byte of its text and spare regions, and each of those bytes keeps
  its entry in the bank's pairs.
- Each translation has all of its original's pauses and names.
- It's saved only if there's no shortfall. Nothing else that the command writes ever replaces a file.
- A file that it replaces is none of the three inputs. That file is either empty, or has the game's
  size and differs from each input that was piped in. This is checked before the save, so what another
  program writes there in between can still be lost.
- A run that saves it prints nothing to standard output, so `-o /dev/stdout` gives just the game.

These are proved of each step on the way, taken by itself:
- In a map that's accepted, banks, pointer tables and pair tables are inside the file, regions are
  inside their bank, and 16-bit pointers reach the whole of each bank. No two banks overlap, nor any two
  pointer tables, pair tables or regions, unless they're the very same pair table. No byte is both a
  pair's and a letter's.
- In a game that's accepted, each pointer gives just one message, which is read exactly, with its
  bank's pairs, and holds only what the font can draw.
- Wrapped text stays inside its box, and keeps every letter, pause and name in order. No words are
  joined or split. Each forced break stays where it was written, though a `{line}` on a box's last
  line becomes a `{box}`, and a new break only takes the place of a space.
- A translation is refused only if it can't be read, loses a code or has a word wider than the box.
  A refusal has at least one fault. Each code that it calls lost is lost, and each word that it calls
  too wide has the width given, which is more than the box's.
- Each placed message lies in its bank's text and spare regions, and damages no other.
- A bank that's called short names at least one message. It isn't proved that the bank really is
  short, or that the right messages are named.
- When entries are chosen, one that no rewritten message uses keeps its old bytes. That the saved game
  has those bytes too is only tested.
- Following pointers, and pairing, placing and writing messages, can't panic, unless a bank's messages
  add up to 2^63 bytes. Each write is still checked and each pointer read back, and those checks can't
  fail.

The proofs take Stet's libraries on trust, and don't cover running out of memory or time. They start
from the map and the translations as they were parsed, and stop at the call that saves the file.

The rest is only tested. The tests check:
- That maps and scripts are parsed as they're written: no line is overlooked, each translation goes
  to its heading's message, and letters, widths and codes in braces mean what they say.
  That holds whichever line ends they have, and wherever U+FE0E or U+FE0F stands among the letters.
- That a `<` line which isn't first in its section is refused, as is a `letters` line with an emoji of
  several characters, and that a letter is accepted just when the font has some spelling of it.
- That every fault is listed, once and in order, that what's called unreadable is, and that the words
  which are measured beside an unreadable one are whole.
- That an empty file or an earlier patched game is replaced, that a refused output lists no
  shortfalls, and that a file which takes a free output name while `insert` runs is kept.
- That good maps and games are accepted, text in the font's letters can be read, lines are as full as
  they can be, and messages that can fit do. In a very tight bank the search can give up, and the
  shortfall then says so.
- That a bank which would fit with no pairs, or with the old entries, still fits, even if it shares its
  pairs. If that turns on where tails lie, and there are more than 64 ways to share them, the search
  can give up, and says so.
- That a bank which would fit with its unchanged messages left in place isn't called short, unless the
  search gives up and says so. A translation is never made to overlap another message, except as a copy
  or a tail, so room that only such an overlap would save isn't counted.
- That each new entry saves the most that one more could, in the banks that it's chosen for. The entries
  as a whole may not be the best, so a bank can be called short when others would have fitted.
- That in a bank with no pairs, the messages which its shortfall doesn't name would fit.
- That copies and tails share their bytes, and that an unchanged bank isn't touched, nor the entries
  that it uses. That a bank with no `table` keeps only the entries whose bytes it has.
- The text and order of exported scripts, shortfalls and banks' sizes, the exit codes, and that the
  other steps don't panic.
- That a crash or a power cut leaves no half-written file.
