# Reviews

## 2027-01-08, at 29f4d37
One small bug. No run lost data, panicked, or saved a game with a wrong message behind a pointer.

### What was tried
- 32,000 drawn games of up to five banks, with shared, own or no pair tables, tails and split regions.
  A separate reader checked each saved game, and a brute-force search checked the short banks, where
  they were small enough. In 12,000 of them pointers also landed on a pause's number, which found the bug.
- 3,000 drawn games that name no table twice, against the build from before tables could be shared.
  The output and the files were the same.
- 4 MB games with one table of 96 entries: 384,000 short messages, a region for each message, and
  tight banks. They took 2 to 3.5 s, apart from those in point 5 below.
- Outputs that are links, hard links, folders or standard output. Piped inputs, an export piped into
  `insert`, and inserting twice. Files that are cut short, doubled, UTF-16 or Latin-1. Odd codes,
  no-break spaces and combining accents.

### Bugs
**1. A bank that fits with its old entries is called short, if a pointer lands on a pause's number
and that number is also a pair's byte.** It's rare, and nothing is written.

    printf 'that\x00\x00\x01\x00\x05\x00\x030e c1\x00\xff' > g.bin
    printf '%s\n' 'box 200 2' 'space 3' 'letters 0x61 5 abcdefghijklmnopqrstuvwxyz' \
      'bank inn 10..18 0' 'table inn 4 3' 'pairs 0x30 0 2' 'text 10..18' > g.map
    printf '[inn.2]\n> t\n' > s.txt
    reinsert insert g.bin g.map s.txt -o o.bin

The game says `{pause 48}e cat`, `the cat` and `at`, and the script changes the last to `t`.

- Right answer: a patched game, or at least a shortfall which says that the search gave up (rule 11 in
  NOTES.md). With the table as it is, the 8 bytes `03 30 65 20 63 61 74 00` and the pointers 0, 1 and 6
  hold all three messages. `export` reads that file, made by hand, as wanted.
- What it did: exit 1, with `bank inn: needs 9 bytes and has 8, so it's 1 short`.

Five of the 12,000 drawn games failed like this, two with `a message can't be split between regions`.

### For the owner to decide
README.md or NOTES.md allows each of these, but each could hurt a user. All were seen.

1. **Text with no pointer in the map is garbled without a warning.** That's so even if the map gives it
   a bank with the same `pairs` line and a `text` line, but no `table`. A menu that said `the end` said
   `maraend` once another bank was translated. Should such a bank keep its entries, or be refused?
2. **A backup of the original is replaced without a warning.** After `cp game.bin backup.bin`,
   `insert game.bin … -o backup.bin` patches the backup. Should a copy of the input game be refused?
3. **One untranslated bank can block all the others** (the open question in NOTES.md). A 64-bank game
   whose English used the whole table fitted when it was all translated. With the last bank left in
   English, the other 63 were short, by about 18,000 bytes each. The report doesn't say why, so a
   translator would cut text that needs no cutting. Should it say that entries are held, and by whom?
4. **A bank can be called short, with no "gave up", when other entries would fit every bank.**
   - A roomy bank can take a tight one's entry. With one entry, `mamamama` in 99 bytes and `kiki` in 3
     give `2 short`, though `ki` would fit both.
   - Keeping the whole table can waste entries. Take banks of 99, 3, 2 and 4 bytes, translated as
     `iiiiiiii oooooooo uuuuuuuu`, `amam`, `mm` and `iiii`. They fit if the old table is `mmamxy`. With
     one more entry, `mmamxyxy`, the last is `1 short`, though no message uses either `xy`.
5. **The time spent giving up is bounded for each bank, but not for the game.** The ticket asks for a few
   seconds on 4 MB. With one table, a region for every two messages and nearly every byte needed, 256
   banks took 7 s, and 512 took 23 s, of which 189 gave up. With a region for each message, the search
   also gave up on a bank that was only 92% full.

## 2027-01-08, second review, at cde859a
Three bugs, all on unusual input. The first saves a wrong game without warning, and the others write
nothing. The code hasn't changed since the review above, so its bug and its five points still stand.

### What was tried
- 59,000 drawn translations against a model written from README.md and NOTES.md, with letters of no
  width, wide spaces, one-line boxes, pauses inside words, braces and several `>` lines. Every break
  and every fault's line matched, with pairs and without.
- 12,000 damaged copies of the sample's game, map and script. None panicked, or left a file after a
  refusal. Each saved game could be exported, and that export went back in without changing a byte.
- 3,000 small banks against a brute-force choice of each next entry. Every size matched.
- Games of 3 to 4 MB with 16,000 banks, a table for each pointer, every message refused or every bank
  short. They took 1.3 to 6.1 s.
- 80 inserts racing for one output, a limit on file size, closed or full standard streams, a pipe that
  stalls, swapped arguments and odd file names. No file was left half written.
- Fonts with symbols and stacked accents, messages that overlap without being tails, and slips in
  editing a script or a map. These gave what follows.

### Bugs
The commands are for bash.

**1. A symbol like ❤️ on a `letters` line takes two bytes, and shifts the letters after it.** An emoji
picker types that heart as U+2764 and an invisible U+FE0F, so nothing shows in the map.

    printf '\x02\x00a\x00......' > g.bin
    heart=$'\xe2\x9d\xa4\xef\xb8\x8f'
    printf '%s\n' 'box 200 2' 'space 3' 'letters 0x61 5 abc' "letters 0x80 8 $heart★" \
      'bank inn 0..10 0' 'table inn 0 1' 'text 2..10' > g.map
    printf '%s\n' '[inn.0]' "> a$heart b★" > s.txt
    reinsert insert g.bin g.map s.txt -o o.bin

- Right answer: the message `61 80 20 62 81 00`, or a refusal of the map. The line shows two letters,
  which README.md gives consecutive bytes. NOTES.md lets an accent take a byte, but this isn't one.
- What it did: exit 0, with `61 80 81 20 62 82 00`. The game would draw a star after the heart, and
  whatever `82` is in place of the star. Exporting o.bin shows `a❤️ b★`, so checking doesn't reveal it.
  A game's own `81` is exported as the invisible character, and not as a star.

**2. A letter that the font can draw is refused, depending on how the editor saved it.** The font has
`ü` and a separate acute accent, and the translation has both on one letter.

    printf '\x02\x00\x80\x81\x00.....' > g.bin
    printf '%s\n' 'box 200 2' 'space 3' 'letters 0x80 5 ü' $'letters 0x81 0 \xcc\x81' \
      'bank inn 0..10 0' 'table inn 0 1' 'text 2..10' > g.map
    printf '[inn.0]\n> \xc7\x98\n' > s.txt
    reinsert insert g.bin g.map s.txt -o o.bin

- Right answer: the message `80 81 00`, which is just what the game has already. NOTES.md says that a
  letter which the font lacks whole is drawn as a letter and its accents, and that every fault is real
  (rule 7).
- What it did: exit 1, with `inn.0: the font has no 'ǘ' (U+01D8)`. So it does for `u` and two combining
  accents. Only `ü` and a combining acute is accepted, though Unicode counts all three as the same text.

**3. A bank with no pairs is called short, though its only change makes a message shorter.** It takes
two messages that overlap without either being the other's tail. As in the first review's bug, a
pointer lands on a pause's number, but no pair is involved.

    printf '\x06\x00\x08\x00\x0d\x00a\x03\x04\x00 b\x00cc\x00' > g.bin
    printf '%s\n' 'box 200 2' 'space 3' 'names 1 9' 'letters 0x61 5 abc' \
      'bank inn 0..16 0' 'table inn 0 3' 'text 6..16' > g.map
    printf '[inn.2]\n> c\n' > s.txt
    reinsert insert g.bin g.map s.txt -o o.bin

The game says `a{pause 4}`, `{name 0} b` and `cc`, and the script changes the last to `c`.

- Right answer: a patched game, since README.md says that messages which can fit do, unless the search
  gives up. Setting byte 14 to `00` is enough, and `export` reads that file as wanted.
- What it did: exit 1, with `bank inn: needs 11 bytes and has 10, so it's 1 short`.

### For the owner to decide
README.md or NOTES.md allows each of these, but each could hurt a user. All were seen with the sample,
and all exit with 0.

1. **A lost heading joins two translations.** Without the line `[shop.3]`, shop.2 says its sentence
   twice and shop.3 stays in English. A `<` line catches that only if it's there and the originals
   differ. Commenting out a heading and its `<` line, but not its `>`, joins any two. Should a `<` line
   that follows a `>` line be refused, at least?
2. **A table that's left out of the map has its messages overwritten.** Without `table shop`, shop.0
   said `rekin. Zorte on!`, and the summary was `6 of 6 messages translated`. Should `insert` warn when
   a `text` region holds messages that no pointer reaches?
3. **The original is replaced if it's swapped with a patched game.** `insert basque.bin … -o game.bin`
   overwrites game.bin if the script has no `<` lines. This is the first review's point 2, but here it
   can cost the only copy.
4. **A script that's cut short is inserted as far as it goes.** One cut inside a `>` line put half a
   sentence into the game. An empty one, from a pipe whose command failed, replaced the last patched
   game with the English. Only the summary's count shows it. Should a script with no heading be refused?
