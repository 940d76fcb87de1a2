# Game Dialogue Reinserter

Exports the dialogue from an old game's data file, and fits longer translations back in. It rewraps
the boxes by letter width, moves messages into their bank's spare room and repairs every pointer.

    stet build -o tmp/reinsert
    cd tmp
    ./reinsert sample demo
    ./reinsert export demo/game.bin demo/game.map -o demo/script.txt
    ./reinsert insert demo/game.bin demo/game.map demo/basque.txt -o demo/basque.bin
    ./reinsert export demo/basque.bin demo/game.map

The sample's basque.txt is a script that's already filled in, and the last command shows how it was
wrapped. Always insert into the original game. If anything doesn't fit, `insert` writes no file, and
lists the shortfalls:

    elder.0: the translation loses {name 0}, {pause 30}
    elder.2: the font has no '¡' (U+00A1)
    shop.1: "Itsasargizainarenarengandikoarekin" is 148 pixels wide, but the box is 132
    bank lighthouse: needs 273 bytes and has 224, so it's 49 short
      keeper.1: no room for its 180 bytes

It exits with 1 for shortfalls, 2 for input that it can't use, and 3 if a file can't be written.

## The script

    [elder.0]
    < Wake up, {name 0}!{pause 30}{line}The lighthouse is dark.
    > {name 0}, esna zaitez!{pause 30} Itsasargia ilunpean geratu da.

Each pointer has an entry, named by its table and its place there. `<` quotes the original, and the
translation goes on one or more `>` lines. A message with no translation keeps its original text.
Scripts and maps are UTF-8, and a line that starts with `#` is a comment.

| In a script | In the game | Meaning |
|-|-|-|
| | `00` | the end of the message |
| `{line}` | `01` | a new line. Wrapping adds these, so write one only to force a break |
| `{box}` | `02` | a new box, likewise |
| `{pause N}` | `03 N` | a wait of N frames. A translation has to keep it, but may move it |
| `{name N}` | `04 N` | player N's name, likewise |
| a space | `20` | where a line may break |
| a letter | `21` to `FF` | as the map's font says. Write `{{` for the letter `{` |

## The map

[sample/game.map](sample/game.map) is a whole one. Numbers are decimal, or hex after `0x`. Widths
are in pixels. START and END are offsets in the file, and END isn't included.

| Line | Meaning |
|-|-|
| `box WIDTH LINES` | the size of a dialogue box |
| `space WIDTH` | the width of a space |
| `names COUNT WIDTH` | how many players there are, and the widest name that one can enter |
| `letters FIRST_BYTE WIDTH CHARACTERS` | letters of one width, with consecutive bytes |
| `bank NAME START..END FIRST_POINTER` | a bank, and the pointer that reaches its first byte |
| `table NAME START COUNT` | 16-bit little-endian pointers into the bank above. They may be anywhere in the file |
| `text START..END` | dialogue in the bank above |
| `spare START..END` | unused room in the bank above |

Text and spare regions may be overwritten, so list every table that points into them.

## What's proved, and what's tested

Proved:
- Each pointer in the map's tables is found, and its message is read exactly. A message that's
  stored reads back whole, whatever follows it.
- No patched game is made from a translation that has lost one of its original's pauses or names.
- Wrapped text stays inside its box, going by the font's widths, and keeps every letter, pause and
  name in order.
- Nothing replaces a file except a game that was patched with no shortfall.

Checked on every run before the file is saved, with a proof that the checks are enough:
- The file keeps its size, and bytes outside the declared regions don't change.
- Each pointer reaches its own complete message within its bank.

Only tested:
- Reading maps and scripts (codes in braces included), looking up widths, writing scripts and
  shortfalls, and that the command hands the right game and messages to the proved parts.
- That good translations are accepted, lines are as full as they can be, and messages that can fit
  do. In a very tight bank the search can give up, and the shortfall then says so.
- That inputs aren't overwritten, and that a crash or a power cut leaves no half-written file.
