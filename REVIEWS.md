# Reviews

## 2027-01-08, at 29f4d37
One small bug. No run lost data, panicked, or saved a game with a wrong message behind a pointer.

### What was tried
- 32,000 drawn games of up to five banks, with shared, own or no pair tables, tails and split regions.
  A separate reader checked each saved game, and a brute-force search checked the short banks, where
  they were small enough. In 12,000 of them pointers also landed on a pause's number, which found the bug.
- 3,000 drawn games that name no table twice, against the build from before tables could be shared.
  The output and the files were the same.
- 4 MB games with one table of 96 entries: 384,000 short messages, a region for each message, and
  tight banks. They took 2 to 3.5 s, apart from those in point 5 below.
- Outputs that are links, hard links, folders or standard output. Piped inputs, an export piped into
  `insert`, and inserting twice. Files that are cut short, doubled, UTF-16 or Latin-1. Odd codes,
  no-break spaces and combining accents.

### Bugs
**1. A bank that fits with its old entries is called short, if a pointer lands on a pause's number
and that number is also a pair's byte.** It's rare, and nothing is written.

    printf 'that\x00\x00\x01\x00\x05\x00\x030e c1\x00\xff' > g.bin
    printf '%s\n' 'box 200 2' 'space 3' 'letters 0x61 5 abcdefghijklmnopqrstuvwxyz' \
      'bank inn 10..18 0' 'table inn 4 3' 'pairs 0x30 0 2' 'text 10..18' > g.map
    printf '[inn.2]\n> t\n' > s.txt
    reinsert insert g.bin g.map s.txt -o o.bin

The game says `{pause 48}e cat`, `the cat` and `at`, and the script changes the last to `t`.

- Right answer: a patched game, or at least a shortfall which says that the search gave up (rule 11 in
  NOTES.md). With the table as it is, the 8 bytes `03 30 65 20 63 61 74 00` and the pointers 0, 1 and 6
  hold all three messages. `export` reads that file, made by hand, as wanted.
- What it did: exit 1, with `bank inn: needs 9 bytes and has 8, so it's 1 short`.

Five of the 12,000 drawn games failed like this, two with `a message can't be split between regions`.

### For the owner to decide
README.md or NOTES.md allows each of these, but each could hurt a user. All were seen.

1. **Text with no pointer in the map is garbled without a warning.** That's so even if the map gives it
   a bank with the same `pairs` line and a `text` line, but no `table`. A menu that said `the end` said
   `maraend` once another bank was translated. Should such a bank keep its entries, or be refused?
2. **A backup of the original is replaced without a warning.** After `cp game.bin backup.bin`,
   `insert game.bin … -o backup.bin` patches the backup. Should a copy of the input game be refused?
3. **One untranslated bank can block all the others** (the open question in NOTES.md). A 64-bank game
   whose English used the whole table fitted when it was all translated. With the last bank left in
   English, the other 63 were short, by about 18,000 bytes each. The report doesn't say why, so a
   translator would cut text that needs no cutting. Should it say that entries are held, and by whom?
4. **A bank can be called short, with no "gave up", when other entries would fit every bank.**
   - A roomy bank can take a tight one's entry. With one entry, `mamamama` in 99 bytes and `kiki` in 3
     give `2 short`, though `ki` would fit both.
   - Keeping the whole table can waste entries. Take banks of 99, 3, 2 and 4 bytes, translated as
     `iiiiiiii oooooooo uuuuuuuu`, `amam`, `mm` and `iiii`. They fit if the old table is `mmamxy`. With
     one more entry, `mmamxyxy`, the last is `1 short`, though no message uses either `xy`.
5. **The time spent giving up is bounded for each bank, but not for the game.** The ticket asks for a few
   seconds on 4 MB. With one table, a region for every two messages and nearly every byte needed, 256
   banks took 7 s, and 512 took 23 s, of which 189 gave up. With a region for each message, the search
   also gave up on a bank that was only 92% full.
