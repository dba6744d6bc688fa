"""Prints an instrument run to time readtrim on: 100,000 different reads of 150 letters, repeated.

usage: python3 bench/make_run.py WIDTH REPEATS > FILE

A width of 150 leaves the reads unwrapped, and 160 repeats make 16 million reads, or 5.7 GB.
"""
import random
import sys

SIZE = 150
ADAPTER = "AGATCGGAAGAGCACACGTCTGAACTCCAGTCA"


def drawn_read():
    letters = random.choices("ACGT", k=SIZE)
    if random.random() < 1 / 3:
        start = random.randrange(SIZE)
        letters = (letters[:start] + list(ADAPTER) + letters[start:])[:SIZE]

    qualities = [random.randint(28, 40) for _ in range(SIZE)]
    if random.random() < 1 / 4:
        start = random.randrange(SIZE // 2, SIZE - 5)
        for at in range(start, SIZE):
            qualities[at] = max(2, qualities[at] - 32 * (at - start + 1) // (SIZE - start))

    for at, quality in enumerate(qualities):
        if random.random() < (0.35 if quality < 20 else 0.008):
            letters[at] = random.choice("ACGTN")

    return "".join(letters), "".join(chr(33 + quality) for quality in qualities)


def drawn_record(width):
    place = [(1, 4), (1101, 2678), (1000, 32000), (1000, 37000)]
    name = ":".join(str(random.randint(low, high)) for low, high in place)
    letters, marks = (
        "\n".join(text[at : at + width] for at in range(0, SIZE, width)) for text in drawn_read()
    )
    return f"@A00123:45:HXXXXDSXX:{name} 1:N:0:ACGT\n{letters}\n+\n{marks}\n"


width, repeats = map(int, sys.argv[1:])
random.seed(1)
records = "".join(drawn_record(width) for _ in range(100_000)).encode()
for _ in range(repeats):
    sys.stdout.buffer.write(records)
