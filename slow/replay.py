#!/usr/bin/env python3
"""Replays long shows of 10,000 comments a minute, and prints the time and memory for README.md.

Run it from the package's folder. It fails if a replay takes a minute, or drops below the pace.
"""

import os
import random
import subprocess
import tempfile
import time

rng = random.Random(1)


def han(size):
    return "".join(chr(0x6000 + rng.randrange(2000)) for _ in range(size))


def ordinary_comment():
    kind = rng.randrange(10)
    if kind < 2:
        return f"身高{rng.randrange(150, 190)}体重{rng.randrange(80, 180)}斤穿什么码"
    if kind < 4:
        return han(rng.randrange(2, 10)) + "吗"
    if kind < 5:
        return rng.choice(["多少钱", "包邮吗", "主播什么时候发货", "啥时候发货", "啥时候发货捏"])
    if kind < 6:
        about = rng.choice(["红色", "黑色", "iphone15promax", "第2件", "2件", "39码"])
        return (about + rng.choice(["还有货吗", "多少钱"])) * rng.choice([1, 1, 2, 6])
    return "666"


def different_question():
    return han(8) + "是多少钱"


def replay(program, minutes, write):
    with tempfile.TemporaryFile("w+", encoding="utf-8") as log:
        for second in range(minutes * 60):
            if second % 300 == 0:
                print(second, "product", second // 300, file=log)
            for _ in range(167):
                print(second, "say", rng.randrange(50_000), write(), file=log)
        log.seek(0)

        began = time.monotonic()
        child = subprocess.Popen([program], stdin=log, stdout=subprocess.PIPE)
        shown = len(child.stdout.readlines())
        _, status, usage = os.wait4(child.pid, 0)
        seconds = time.monotonic() - began

    print(f"{write.__name__}, {minutes} minutes: {seconds:.0f} s, {usage.ru_maxrss // 1024} MB")
    assert status == 0 and shown >= 6 * minutes and seconds < 60


with tempfile.TemporaryDirectory() as folder:
    program = os.path.join(folder, "replay")
    subprocess.run("stet build --lib c digest.stet -o hosts/go/digest/lib".split(), check=True)
    subprocess.run(["go", "build", "-o", program, "./replay"], cwd="hosts/go", check=True)
    replay(program, 240, ordinary_comment)
    replay(program, 60, different_question)
