#!/usr/bin/env python3
"""Translates a 4 MB game whose banks have 96 pairs each, and only fit with new ones."""
import os
import random
import re
import subprocess
import time
from pathlib import Path

BANKS, BANK_SIZE, POINTERS = 64, 0x10000, 800
PAIRS, FIRST_PAIR, PAIR_COUNT, TEXT = 0x700, 0x80, 96, 0x800
ENGLISH = "the storm took the flame light it before the boats come home thank you".split()
BASQUE = """egun on ondo egin al duzu lo bart gauean arrantzaleen ontziak ez dira oraindik portura
itzuli nire aita itsasargira joan zen eta da etxera inork du itsasargiko zaindaria ikusi azken hiru
egunetan basoa zeharkatzen duen bidea oso arriskutsua hartu giltza hau ezazu galdu mesedez eraman
zurekin eskerrik asko guztiagatik bidaia ona izan begira argi bat ikusten itsasoan gela batek hamar
txanpon balio ditu gau bakoitzeko olioa behar dugu lanpara berriro pizteko ekaitza amaitzen""".split()

rng = random.Random(1)


def sentence(words, count):
    return " ".join(rng.choices(words, k=count))


def read_message(bank, index):
    """Returns the stored bytes, and what they draw."""
    start = int.from_bytes(bank[2 * index:2 * index + 2], "little")
    stored = bank[start:bank.index(0, start)]
    entries = bank[PAIRS:PAIRS + 2 * PAIR_COUNT]
    drawn = (entries[2 * (byte - FIRST_PAIR):][:2] if byte >= FIRST_PAIR else [byte]
             for byte in stored)
    return stored, b"".join(map(bytes, drawn)).decode()


def make_bank():
    """Every fifth pointer lands inside the message before. Most of the entries are noise."""
    bank, end = bytearray(rng.randbytes(BANK_SIZE)), TEXT
    bank[PAIRS:PAIRS + 4] = b"the "
    for index in range(POINTERS):
        if index % 5 == 4:
            start = rng.randrange(start, end)
        else:
            text = sentence(ENGLISH, rng.randint(2, 20)).encode()
            stored = text.replace(b"th", b"\x80").replace(b"e ", b"\x81") + b"\0"
            start, end = end, end + len(stored)
            bank[start:end] = stored
        bank[2 * index:2 * index + 2] = start.to_bytes(2, "little")
    return bytes(bank)


banks, script, translations = [make_bank() for _ in range(BANKS)], [], {}
game_map = ["box 200 3", "space 3", "letters 0x61 5 abcdefghijklmnopqrstuvwxyz"]
for number in range(BANKS):
    at = number * BANK_SIZE
    game_map += [f"bank b{number} {at}..{at + BANK_SIZE} 0", f"table t{number} {at} {POINTERS}"]
    game_map += [f"pairs {FIRST_PAIR} {at + PAIRS} {PAIR_COUNT}", f"text {at + TEXT}..{at + BANK_SIZE}"]
    for index in range(POINTERS):
        if rng.random() < 0.9:
            translations[number, index] = sentence(BASQUE, rng.randint(2, 35))
            script.append(f"[t{number}.{index}]\n> {translations[number, index]}")

Path("game").write_bytes(b"".join(banks))
Path("map").write_text("\n".join(game_map))
Path("script").write_text("\n".join(script))
started = time.monotonic()
run = subprocess.run([os.environ["PROGRAM"], "insert", "game", "map", "script", "-o", "new"],
                     capture_output=True, text=True)
print(f"insert took {time.monotonic() - started:.1f} s")
assert run.returncode == 0, run.stdout + run.stderr
patched = Path("new").read_bytes()
usages = re.findall(rf"bank b(\d+): uses (\d+) of {BANK_SIZE - TEXT} bytes", run.stderr)

assert len(patched) == BANKS * BANK_SIZE and len(usages) == BANKS
for number, old in enumerate(banks):
    new, longest = patched[number * BANK_SIZE:(number + 1) * BANK_SIZE], {}
    for index in range(POINTERS):
        stored, said = read_message(new, index)
        if (number, index) in translations:
            assert re.sub("[\1\2]", " ", said) == translations[number, index], (number, index)
        else:
            assert said == read_message(old, index)[1], (number, index)
        end = int.from_bytes(new[2 * index:2 * index + 2], "little") + len(stored)
        longest[end] = max(longest.get(end, (0, 0)), (len(stored) + 1, len(said) + 1))
    used, plain_size = map(sum, zip(*longest.values()))
    assert usages[number] == (str(number), str(used))
    assert used <= plain_size * 2 / 3 and plain_size > BANK_SIZE, (number, used, plain_size)
    for start, end in [(2 * POINTERS, PAIRS), (PAIRS + 2 * PAIR_COUNT, TEXT)]:
        assert new[start:end] == old[start:end], f"bank {number} changed outside its regions"
