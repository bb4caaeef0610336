#!/usr/bin/env python3
# Checks README.md's figures for memory against the built assembler. Run it by hand from the
# project's top, on Linux. It isn't in the gate, since the figures depend on the machine.
import re, subprocess, sys, tempfile

SIZE = 10_000_000
PROGRAM = "tmp/memory"


def figure(pattern):
    return int(re.search(pattern, open("README.md").read())[1].replace(",", ""))


def peak_megabytes(text, *args):
    with tempfile.TemporaryFile() as file:
        file.write(text.encode())
        file.seek(0)
        run = subprocess.run(["time", "-f", "%M", PROGRAM, *args], stdin=file, check=True,
                             stdout=subprocess.DEVNULL, stderr=subprocess.PIPE)
    return int(run.stderr) * 1024 / 1e6


def check(title, texts, limit, *args):
    peak, start = max((peak_megabytes(text, *args), text[:8]) for text in texts)
    print(f"{title}: {peak:.0f} MB for {start!r}..., and README.md says {limit} MB")
    return peak <= limit


# Memory goes on each line and its reason, so the shortest lines cost the most. This tries each line
# of up to two kinds of character, and then texts that are large in other ways.
def texts():
    kinds = ["", "x", "r", "1", ":", ",", ";", " ", "\r", "\x1b", "\xe9"]
    for line in {first + second + "\n" for first in kinds for second in kinds}:
        yield line * (SIZE // len(line.encode()))
    yield "".join(f"l{i}:\n" for i in range(SIZE // 8))[:SIZE]
    yield "word 1" + ",1" * (SIZE // 2)
    yield "add " + "," * SIZE
    yield "\x1b" * SIZE


subprocess.run(["stet", "build", "slow/memory.stet", "-o", PROGRAM], check=True)
results = [
    check("assembling", texts(), figure(r"10 MB took at most .*? and ([\d,]+) MB")),
    check("printing too", texts(), figure(r"took up to ([\d,]+) MB in all"), "show"),
]
sys.exit(0 if all(results) else 1)
