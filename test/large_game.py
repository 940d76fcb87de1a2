#!/usr/bin/env python3
"""Translates a 4 MB game of full-size banks, and reads the result back with a reader of its own."""
import os
import random
import subprocess
from pathlib import Path

BANKS, BANK_SIZE, POINTERS = 64, 0x10000, 600
TEXT = (0x800, 0x8000)
SPARE = [(start + 0x100, start + 0x1000) for start in range(0x8000, BANK_SIZE, 0x1000)]
BOX_WIDTH, BOX_LINES = 120, 3
NAME = b"\4\0"
WIDTHS = {"a": 5, "i": 2, "k": 4, "m": 7, " ": 3, "@": 42}  # @ stands for the name.

rng = random.Random(1)


def sentence(word_count, has_name):
    words = ["".join(rng.choices("aikm", k=rng.randint(2, 9))) for _ in range(word_count)]
    if has_name:
        words.insert(rng.randrange(word_count), "@")
    return " ".join(words)


def stored(text):
    return text.encode().replace(b"@", NAME) + b"\0"


def read_message(bank, at):
    text = ""
    while bank[at] != 0:
        is_name = bank[at:at + 2] == NAME
        text += "@" if is_name else chr(bank[at])
        at += 2 if is_name else 1
    return text


def make_bank():
    """Returns a bank and what each pointer says. Every fifth lands inside the message before."""
    bank, originals, end = bytearray(rng.randbytes(BANK_SIZE)), [], TEXT[0]
    for index in range(POINTERS):
        if index % 5 == 4:
            text = originals[-1][rng.randrange(len(originals[-1])):]
        else:
            text = sentence(rng.randint(2, 14), rng.random() < 0.3)
            end += len(stored(text))
        start = end - len(stored(text))
        bank[start:end] = stored(text)
        bank[2 * index:2 * index + 2] = start.to_bytes(2, "little")
        originals.append(text)
    return bank, originals


game, script, expected = bytearray(), [], {}
game_map = [f"box {BOX_WIDTH} {BOX_LINES}", f"space {WIDTHS[' ']}", f"names 1 {WIDTHS['@']}"]
game_map += [f"letters {ord(letter)} {WIDTHS[letter]} {letter}" for letter in "aikm"]
for number in range(BANKS):
    bank, originals = make_bank()
    at = len(game)
    game += bank
    game_map += [f"bank b{number} {at}..{at + BANK_SIZE} 0", f"table t{number} {at} {POINTERS}"]
    game_map += [f"text {at + TEXT[0]}..{at + TEXT[1]}"]
    game_map += [f"spare {at + start}..{at + end}" for start, end in SPARE]
    for index, text in enumerate(originals):
        if rng.random() < 0.9:
            text = sentence(rng.randint(2, 28), "@" in text)
            script.append(f"[t{number}.{index}]\n> {text.replace('@', '{name 0}')}")
        expected[number, index] = (text, text != originals[index])

Path("game").write_bytes(game)
Path("map").write_text("\n".join(game_map))
Path("script").write_text("\n".join(script))
subprocess.run([os.environ["PROGRAM"], "insert", "game", "map", "script", "-o", "new"], check=True)
patched = Path("new").read_bytes()

assert len(patched) == len(game)
for number in range(BANKS):
    span = slice(number * BANK_SIZE, (number + 1) * BANK_SIZE)
    old, new = game[span], bytearray(patched[span])
    for index in range(POINTERS):
        said = read_message(new, int.from_bytes(new[2 * index:2 * index + 2], "little"))
        text, is_translated = expected[number, index]
        assert said.replace("\1", " ").replace("\2", " ") == text, (number, index)
        if is_translated:
            for box in said.split("\2"):
                widths = [sum(WIDTHS[char] for char in line) for line in box.split("\1")]
                assert len(widths) <= BOX_LINES and max(widths) <= BOX_WIDTH, (number, index)
    for start, end in [(0, 2 * POINTERS), TEXT, *SPARE]:
        new[start:end] = old[start:end]
    assert new == old, f"bank {number} changed outside its declared regions"
