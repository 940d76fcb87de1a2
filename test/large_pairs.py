#!/usr/bin/env python3
"""Translates a 4 MB game whose banks only fit with 96 new pairs, in tables of their own or in one."""
import os
import random
import re
import subprocess
import time
from pathlib import Path

BANKS, BANK_SIZE, POINTERS = 64, 0x10000, 800
PAIRS, FIRST_PAIR, PAIR_COUNT, TEXT = 0x700, 0x80, 96, 0x800
ENGLISH = "the storm took the flame light it before the boats come home thank you".split()
BASQUE = """egun on ondo egin al duzu lo bart gauean arrantzaleen ontziak ez dira oraindik portura
itzuli nire aita itsasargira joan zen eta da etxera inork du itsasargiko zaindaria ikusi azken hiru
egunetan basoa zeharkatzen duen bidea oso arriskutsua hartu giltza hau ezazu galdu mesedez eraman
zurekin eskerrik asko guztiagatik bidaia ona izan begira argi bat ikusten itsasoan gela batek hamar
txanpon balio ditu gau bakoitzeko olioa behar dugu lanpara berriro pizteko ekaitza amaitzen""".split()

rng = random.Random(1)


def sentence(words, count):
    return " ".join(rng.choices(words, k=count))


def read_message(bank, index, holder):
    """Returns the stored bytes, and what they draw with the pairs in the bank `holder`."""
    start = int.from_bytes(bank[2 * index:2 * index + 2], "little")
    stored = bank[start:bank.index(0, start)]
    entries = holder[PAIRS:PAIRS + 2 * PAIR_COUNT]
    drawn = (entries[2 * (byte - FIRST_PAIR):][:2] if byte >= FIRST_PAIR else [byte]
             for byte in stored)
    return stored, b"".join(map(bytes, drawn)).decode()


def make_bank():
    """Every fifth pointer lands inside the message before. Most of the entries are noise."""
    bank, end = bytearray(rng.randbytes(BANK_SIZE)), TEXT
    bank[PAIRS:PAIRS + 4] = b"the "
    for index in range(POINTERS):
        if index % 5 == 4:
            start = rng.randrange(start, end)
        else:
            text = sentence(ENGLISH, rng.randint(2, 20)).encode()
            stored = text.replace(b"th", b"\x80").replace(b"e ", b"\x81") + b"\0"
            start, end = end, end + len(stored)
            bank[start:end] = stored
        bank[2 * index:2 * index + 2] = start.to_bytes(2, "little")
    return bytes(bank)


def check_insert(label, holder_of, numbers):
    """Translates the banks with these numbers. Bank N's pairs lie in bank holder_of(N)."""
    game_map = ["box 200 3", "space 3", "letters 0x61 5 abcdefghijklmnopqrstuvwxyz"]
    for number in range(BANKS):
        at, pairs_at = number * BANK_SIZE, holder_of(number) * BANK_SIZE + PAIRS
        game_map += [f"bank b{number} {at}..{at + BANK_SIZE} 0", f"table t{number} {at} {POINTERS}"]
        game_map += [f"pairs {FIRST_PAIR} {pairs_at} {PAIR_COUNT}", f"text {at + TEXT}..{at + BANK_SIZE}"]
    script = [f"[t{n}.{index}]\n> {text}" for (n, index), text in translations.items() if n in numbers]

    Path("map").write_text("\n".join(game_map))
    Path("script").write_text("\n".join(script))
    started = time.monotonic()
    run = subprocess.run([os.environ["PROGRAM"], "insert", "game", "map", "script", "-o", "new"],
                         capture_output=True, text=True)
    print(f"insert took {time.monotonic() - started:.1f} s with {label}")
    assert run.returncode == 0, run.stdout + run.stderr
    patched = Path("new").read_bytes()
    assert len(patched) == BANKS * BANK_SIZE
    new_banks = [patched[at:at + BANK_SIZE] for at in range(0, len(patched), BANK_SIZE)]

    usages = []
    for number, (old, new) in enumerate(zip(banks, new_banks)):
        holder, longest = holder_of(number), {}
        for index in range(POINTERS):
            stored, said = read_message(new, index, new_banks[holder])
            if number in numbers and (number, index) in translations:
                assert re.sub("[\1\2]", " ", said) == translations[number, index], (number, index)
            else:
                assert said == read_message(old, index, banks[holder])[1], (number, index)
            end = int.from_bytes(new[2 * index:2 * index + 2], "little") + len(stored)
            longest[end] = max(longest.get(end, (0, 0)), (len(stored) + 1, len(said) + 1))
        table_size = 2 * PAIR_COUNT if holder == number else 0
        for start, end in [(2 * POINTERS, PAIRS), (PAIRS + table_size, TEXT)]:
            assert new[start:end] == old[start:end], f"bank {number} changed outside its regions"
        if number not in numbers:
            assert new == old, f"bank {number} was touched"
            continue
        used, plain_size = map(sum, zip(*longest.values()))
        usages.append((str(number), str(used)))
        assert used <= plain_size * 2 / 3 and plain_size > BANK_SIZE, (number, used, plain_size)
    assert re.findall(rf"bank b(\d+): uses (\d+) of {BANK_SIZE - TEXT} bytes", run.stderr) == usages


banks = [make_bank() for _ in range(BANKS)]
translations = {(number, index): sentence(BASQUE, rng.randint(2, 35))
                for number in range(BANKS) for index in range(POINTERS) if rng.random() < 0.9}
Path("game").write_bytes(b"".join(banks))
check_insert("a table for each bank", lambda number: number, range(BANKS))
check_insert("one table, and the last bank unchanged", lambda _: 0, range(BANKS - 1))
check_insert("one table", lambda _: 0, range(BANKS))
