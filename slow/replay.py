#!/usr/bin/env python3
"""Replays long shows of 10,000 comments a minute, and prints the time and memory for README.md.

Run it from the package's folder. It fails if a replay takes too long, or drops below the pace.
"""

import os
import random
import subprocess
import tempfile
import time

rng = random.Random(1)


def han(size):
    return "".join(chr(0x6000 + rng.randrange(2000)) for _ in range(size))


def ordinary_comment():
    kind = rng.randrange(10)
    if kind < 2:
        return f"身高{rng.randrange(150, 190)}体重{rng.randrange(80, 180)}斤穿什么码"
    if kind < 4:
        return han(rng.randrange(2, 10)) + "吗"
    if kind < 5:
        return rng.choice(["多少钱", "包邮吗", "主播什么时候发货", "啥时候发货", "啥时候发货捏"])
    if kind < 6:
        about = rng.choice(["红色", "黑色", "iphone15promax", "第2件", "2件", "39码"])
        return (about + rng.choice(["还有货吗", "多少钱"])) * rng.choice([1, 1, 2, 6])
    return "666"


def different_question():
    return han(8) + "是多少钱"


def comment_with_synonyms():
    """An ordinary comment, but each question has a word that the replay's synonyms replace."""
    return ordinary_comment().replace("什么", "啥").replace("吗", "么").replace("多少钱", "怎么卖")


EVERYDAY_WORDS = [
    "主播 请问 宝宝 姐 老板 想问下 亲 刚才那个 家人们 你好".split(),
    "外套 裤子 裙子 毛衣 围巾 帽子 面料 里衬 拉链 领子 袖子 口袋 腰带 赠品 鞋子 衬衫 卫衣 马甲".split(),
    "夏天 冬天 今天 明天 过年 上班 孕妇 妈妈 学生 新疆 现在 平时".split(),
    "多少钱 怎么卖 包邮吗 啥时候发货 会起球吗 会掉色吗 能机洗吗 有货吗 能退吗 怎么洗 什么材质 显瘦吗".split(),
    "急 谢谢 快说 在线等 啊 呀".split(),
]


def everyday_words():
    """Many different questions with much in common, so that each is compared with many others."""
    return "".join(map(rng.choice, EVERYDAY_WORDS)) if rng.random() < 0.6 else "666"


def no_answers():
    return []


def ordinary_answers():
    """40 wordings for each of 48 products, and 80 for the whole show."""
    for product in range(48):
        yield f"[{product}] 多少钱|什么价|红色还有货吗|2件多少钱|第2件多少钱"
        for _ in range(7):
            heights = rng.sample(range(150, 190), 5)
            weight = rng.randrange(80, 180)
            yield f"[{product}] " + "|".join(f"身高{h}体重{weight}斤穿什么码" for h in heights)
    yield "[] 包邮吗|什么时候发货"
    for _ in range(78):
        yield f"[] {han(rng.randrange(2, 10))}吗"


def answers_for_regions():
    """2,000 wordings with two stems. Half of them match a bare 什么时候发货."""
    return [f"[] {han(2)}{stem}" for stem in ["包邮吗", "什么时候发货"] for _ in range(1000)]


def replay(program, minutes, write, answers=no_answers, max_seconds=60):
    with tempfile.TemporaryFile("w+", encoding="utf-8") as log:
        for answer in answers():
            print(0, "answer", answer, "=> 请看详情页", file=log)
        for second in range(minutes * 60):
            if second % 300 == 0:
                print(second, "product", second // 300, file=log)
            for _ in range(167):
                print(second, "say", rng.randrange(50_000), write(), file=log)
        log.seek(0)

        began = time.monotonic()
        child = subprocess.Popen([program], stdin=log, stdout=subprocess.PIPE)
        shown = sum("×".encode() in line for line in child.stdout)
        _, status, usage = os.wait4(child.pid, 0)
        seconds = time.monotonic() - began

    name = f"{write.__name__}, {answers.__name__}"
    print(f"{name}, {minutes} minutes: {seconds:.0f} s, {usage.ru_maxrss // 1024} MB")
    assert status == 0 and shown >= 6 * minutes and seconds < max_seconds


with tempfile.TemporaryDirectory() as folder:
    program = os.path.join(folder, "replay")
    subprocess.run("stet build --lib c digest.stet -o hosts/go/digest/lib".split(), check=True)
    subprocess.run(["go", "build", "-o", program, "./replay"], cwd="hosts/go", check=True)
    replay(program, 240, ordinary_comment)
    replay(program, 60, different_question)
    replay(program, 240, ordinary_comment, ordinary_answers)
    replay(program, 240, ordinary_comment, answers_for_regions)
    replay(program, 240, comment_with_synonyms, ordinary_answers)
    replay(program, 240, everyday_words, max_seconds=300)  # README.md gives this as a limit.
