#!/bin/sh
# Tests the output and exit codes of the built program, $PROGRAM. It runs in an empty folder.
set -eu

# Runs a command, saves what it prints in the files out and err, and checks its exit code.
expect_exit() {
  expected_code=$1
  shift
  code=0
  "$@" > out 2> err || code=$?
  if [ "$code" != "$expected_code" ]; then
    echo "$*: expected exit code $expected_code, but got $code: $(cat err)"
    exit 1
  fi
}

expect_text() {
  grep -qF -- "$2" "$1" || { echo "expected '$2' in $1, but got: $(cat "$1")"; exit 1; }
}

expect_exit 0 "$PROGRAM" --help
expect_text out usage

expect_exit 0 "$PROGRAM" sample demo
expect_text demo/game.bin 'The lighthouse is dark.'

expect_exit 0 "$PROGRAM" export demo/game.bin demo/game.map -o script.txt
expect_exit 0 "$PROGRAM" insert demo/game.bin demo/game.map script.txt -o same.bin
cmp demo/game.bin same.bin

expect_exit 0 "$PROGRAM" insert demo/game.bin demo/game.map demo/basque.txt -o basque.bin
expect_exit 0 "$PROGRAM" export basque.bin demo/game.map
expect_text out 'Begoñaren dendara!{pause 15}{line}Olio'

# This is the example in README.md.
printf '%s\n' '[keeper.2]' '< Thank you, {name 0}.' \
  '> Mila esker zure laguntzagatik, {name 0}.' > demo/mine.txt
expect_exit 0 "$PROGRAM" insert demo/game.bin demo/game.map demo/mine.txt -o demo/patched.bin
expect_text err 'bank lighthouse: uses 128 of 224 bytes'
expect_text err 'Wrote demo/patched.bin, with 1 of 10 messages translated.'
expect_exit 0 "$PROGRAM" export demo/patched.bin demo/game.map
expect_text out '< Mila esker zure laguntzagatik,{line}{name 0}.'

printf '[keeper.2]\n> Mila esker.\n' > faulty.txt
expect_exit 1 "$PROGRAM" insert demo/game.bin demo/game.map faulty.txt -o faulty.bin
expect_text out 'keeper.2: the translation loses {name 0}'
test ! -e faulty.bin

ln -s demo/game.bin link.bin
expect_exit 2 "$PROGRAM" insert demo/game.bin demo/game.map demo/basque.txt -o link.bin
cmp demo/game.bin same.bin

# The system can't say which file a pipe was filled from.
cat demo/game.bin |
  expect_exit 2 "$PROGRAM" insert /dev/stdin demo/game.map demo/basque.txt -o demo/game.bin
expect_text err '--out would overwrite demo/game.bin'
cmp demo/game.bin same.bin

# A map or a script may have the game's size too. Its byte-order mark is one of its bytes.
padded() {
  printf '\357\273\277'
  cat "$1"
  printf "%$((2045 - $(wc -c < "$1")))s" ''
}

padded demo/game.map > padded.map
cat padded.map |
  expect_exit 2 "$PROGRAM" insert demo/game.bin /dev/stdin demo/basque.txt -o padded.map
expect_text err '--out would overwrite padded.map'
padded demo/game.map | cmp - padded.map

padded demo/basque.txt > padded.txt
cat padded.txt | expect_exit 2 "$PROGRAM" insert demo/game.bin demo/game.map /dev/stdin -o padded.txt
expect_text err '--out would overwrite padded.txt'
padded demo/basque.txt | cmp - padded.txt

# A file of that size that isn't the one piped in is taken for an earlier patched game.
for name in padded.map padded.txt; do
  cat demo/game.bin | expect_exit 0 "$PROGRAM" insert /dev/stdin demo/game.map demo/basque.txt -o $name
  cmp $name basque.bin
done

expect_exit 0 "$PROGRAM" insert demo/game.bin demo/game.map demo/basque.txt -o /dev/null

ln -s linked.bin dangling.bin
expect_exit 0 "$PROGRAM" insert demo/game.bin demo/game.map demo/basque.txt -o dangling.bin
cmp linked.bin basque.bin

# A game that's written to standard output is the game and nothing else.
"$PROGRAM" insert demo/game.bin demo/game.map demo/basque.txt -o /dev/stdout | cmp - basque.bin

# A pipe isn't a new file. Waiting to see what it holds would never end.
mkfifo pipe
expect_exit 3 timeout 20 "$PROGRAM" export demo/game.bin demo/game.map -o pipe
expect_text err 'pipe: it already exists'

# A list of shortfalls that was lost isn't passed off as one that was printed.
if [ -c /dev/full ]; then
  expect_exit 3 sh -c '"$PROGRAM" insert demo/game.bin demo/game.map faulty.txt -o new > /dev/full'
  expect_text err 'standard output: the disk is full'
fi
