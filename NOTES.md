# Notes

## Open questions
- **Which control codes are required?** SPEC.md doesn't say. Here every pause and player name is,
  with the same number and at least as often as in the original. They may move, since Basque orders
  its words differently. Line and box breaks aren't required, since wrapping makes them again.
- **May a half-finished translation be inserted?** Here it may. A message with no translation keeps
  its original bytes, and the summary counts them.

## Rules that must always hold
1. Bytes outside the declared text, pointer and spare regions never change.
2. Each pointer reaches its own complete message within its bank, even if it originally pointed into
   the middle of another.
3. A translation that loses a required control code is refused.
4. A translation never spills out of its box, and wrapping never loses or reorders a letter or a code.
5. I get a whole patched file or a list of shortfalls, and never a half-patched game.
6. My only copy of the game, my map and my translations are never overwritten by a command that reads
   them, nor by an export or a sample.
