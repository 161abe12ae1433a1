# Reviews
Bugs 1, 2, 4, 5 and 6 have since been fixed. Bug 3 and the other findings still stand.

## 2027-01-08, at 960f756
I tried the Go package and the replay, with the replay's cues, fillers, size words and synonyms:
- about 100 pairs of near questions, both as comments and as an answer with a comment
- 100,000 generated questions, each against itself tripled, with synonyms swapped, with invisible
  characters, and with a filler put in
- known counts with 15 tied groups, a microsecond either side of the lag, cooldown and patience, and
  the largest durations and pace
- 16 callers at once while an answer is given, 5,000 open digests, 600,000 answers given and
  withdrawn, buffers overwritten after each call, and comments of 700,000 characters or more
- four-hour logs, including those of slow/replay.py, which met README.md's times

I found three bugs. Each input below is a log for `go run ./replay`.

### Bugs
**1. Two separate numbers are merged with one longer number.** Ann's child is 1.4 m tall. Bo's is 1 m
tall, and he asks about size 4.

    0 product coat
    0 say ann 孩子身高1米4能穿吗
    0 say bo 孩子身高1米，4码能穿吗

- Right: two questions, each ×1. SPEC.md and rule 2 of NOTES.md say that different sizes or numbers
  are never merged, and NOTES.md calls 一米六 one number.
- Seen: only `×2 孩子身高1米4能穿吗`. If Ann sends both, her second is dropped, against rule 4. With an
  answer for the first, Bo is sent the advice for 1.4 m and the host never sees him, against rule 7.
- Words between the numbers don't help. 我家孩子身高1米6可以穿吗 merges with 我家孩子身高1米可以穿6码吗,
  and 1岁半的宝宝能不能穿 (18 months old) with 1岁的宝宝能不能穿半袖 (a year old, short sleeves).

**2. Different sizes are merged, though their words are in the library's lists.** Ann asks about the
mid-length style, and Bo about the long style in medium.

    0 product coat
    0 say ann 中长款什么时候发货
    0 say bo 中码长款什么时候发货

- Right: two questions, each ×1, by SPEC.md and rule 2.
- Seen: only `×2 中长款什么时候发货`. An answer for the first is sent to Bo.
- A question about a size is also lost in one that names no size. 大码什么时候补货 (size large) is
  counted under 大衣什么时候补货 (the coat), and 小码什么时候补货 under 小孩什么时候补货.
  大码今天下单什么时候发货 gets the answer to 大衣今天下单什么时候发货.

**3. Four hours of chat in everyday words take over two minutes to replay.** This writes the log:

```python
import random
r = random.Random(1)
parts = [p.split() for p in [
    "主播 请问 宝宝 姐 老板 想问下 亲 刚才那个 家人们 你好",
    "外套 裤子 裙子 毛衣 围巾 帽子 面料 里衬 拉链 领子 袖子 口袋 腰带 赠品 鞋子 衬衫 卫衣 马甲",
    "夏天 冬天 今天 明天 过年 上班 孕妇 妈妈 学生 新疆 现在 平时",
    "多少钱 怎么卖 包邮吗 啥时候发货 会起球吗 会掉色吗 能机洗吗 有货吗 能退吗 怎么洗 什么材质 显瘦吗",
    "急 谢谢 快说 在线等 啊 呀"]]
for s in range(14400):
    if s % 300 == 0: print(s, "product", s)
    for _ in range(167):
        text = "".join(r.choice(p) for p in parts) if r.random() < 0.6 else "666"
        print(s, "say", r.randrange(50000), text)
```

- Right: under a minute, which the ticket asks of four hours at 10,000 comments a minute. README.md
  gives 19 to 23 s, and only warns of questions made of "the same dozen characters". These use over 100.
- Seen: 161 s, on a machine where slow/replay.py's four hours took 18 s. It took 166 s with no
  synonyms, so they aren't the cause. A log with a wider choice of words took 136 s. A live show
  would still keep up.

### For the owner to decide
README.md, NOTES.md or a ticket allows each of these. I saw each, and it could hurt a user.

- **A near wording gets the wrong answer, and the host never sees it.** 不可以机洗吗 gets the answer to
  可以机洗吗, so a bare "yes" is ambiguous. 新疆可以包邮吗 gets the one to 可以包邮吗, and
  160cm55kg贵吗 the one to 160cm55kg有吗.
- **The suggested synonyms give the price to questions about length and quantity.** 一卷多少米,
  一盒多少块 and 剩多少块 get the answers to 一卷多少钱, 一盒多少钱 and 多少钱. 怎么卖完了 (why is it sold
  out?) is counted under 多少钱. Should README.md still suggest 钱, 米, 块 to every shop?
- **Some sets are accepted, and then merge nothing.** That's so if their words differ in letters, or in
  a character such as 长 or 小, even where no size is meant. Listing them doesn't merge 多少RMB with
  多少钱, 多长时间发货？ with 多久发货？, or 小哥哥包邮吗 with 主播包邮吗. The ticket's "whatever their
  case" suggests that words in letters were meant to work. Should they, or should the set be refused?
- **Synonyms can split a question.** 这件羊毛大衣现在什么价格 and 这件羊毛大衣现在啥价格 merge with no
  sets. With the four sets, one viewer who sends both is shown twice. The set 宝子, 主播 parts 主播贵吗
  from 贵吗.
- **Different colors share a count, and an answer.** Before 还有货吗, that's 浅蓝色 and 蓝色, 黑白色 and
  红白色, 酒红色 and 玫红色, and 红颜色 and 黑颜色.
- **Unlisted words for sizes merge.** 胸90穿什么码 gets the answer to 腰90穿什么码, and 欧38还有货吗 the
  one to 美38还有货吗. So it is with 大码 and 超级大码, 🇱 and 🇲, and 5度 and —5度. These share a count:
  120斤往上 and 120斤往下, 3岁以前 and 3岁以后, 最多买2件 and 最少买2件, and 孕妇款 and 老人款.
- **A different question can be lost without a word.** 运费多少钱 (the shipping) is counted under 多少钱.
  An answer for 多少钱 then closes the group, so its viewer gets no reply and the host sees nothing.
  And three hours after Ann's 多少钱 was shown, her 运费多少钱 is still a repeat.
- **One viewer can still take several slots.** 有39吗。有39吗 and 有39吗～有39吗 each start a group
  beside 有39吗.
- **A server's slip is silent, and can't be undone.** `AddComment` uses up a viewer's only reply without
  returning it. One tick far in the future drops every waiting question, and later ticks are refused.

## 2027-01-08, at 8d3080a
This is a second review of the same code, so the bugs above still stand. With the replay's settings,
I tried what the first one didn't:
- about 100 more pairs, as comments and as an answer with a comment: signs beside units, fillers
  after a size, doubled comments that start with a number, and emoji that are sent as text
- the Go package from another module, with 20,000 threads that exit, `Close` racing other calls,
  Go's profiler, a recovered nil pointer, a partly filled `Tuning` and a real `time.Ticker`
- `stet release`, which passes the Go tests, and prints what `stet build` does for two four-hour logs
- four-hour logs with one product throughout, with long advertisements, and with up to 2,000 wordings
  that answer most questions. They took 9 to 57 s and up to 228 MB. One made mostly of the same few
  characters took 68 s, as README.md warns.

I found three more bugs. Each input below is a log for `go run ./replay`.

### Bugs
**4. Different amounts merge when a sign comes after a unit, or after the number.** Ann asks if it's
two bags of 5 jin each. Bo asks if it's 5 jin in all, which is half as much.

    0 product rice
    0 say ann 这个是5斤×2袋吗
    0 say bo 这个是5斤/2袋吗

- Right: two questions, each ×1, by SPEC.md and rule 2 of NOTES.md. README.md says that numbers stay
  apart "with their signs", and without the 斤 these two do.
- Seen: only `×2 这个是5斤×2袋吗`. With the answer 是的 for the first, Bo is told "yes", against rule 7.
- 是20元/2件吗 (20 for two) and 是20元×2件吗 (20 each) also share a count and an answer. So do
  500ml\*2瓶多少钱 and 500ml/2瓶多少钱, and 价格是100$吗 and 价格是100￥吗, though $100 is apart from ￥100.

**5. One viewer takes a slot for each number of copies of an everyday question.** Bo is 1.6 m tall
and weighs 100 jin.

    0 product coat
    0 say bo 1米6穿什么码100斤
    0 say bo 1米6穿什么码100斤 1米6穿什么码100斤
    0 say bo 1米6穿什么码100斤 1米6穿什么码100斤 1米6穿什么码100斤

- Right: one question ×1, by rule 4. README.md lets spaces come between copies, and 100斤 1米6 is a
  weight and a height, not one number. NOTES.md says that "a unit or a side that only meets a number
  there doesn't count", and with 160 in place of 1米6 Bo is shown once.
- Seen: all three are shown. With up to six copies he's shown six times, which is the host's whole
  minute. The doubled comment also misses an answer for the single one.
- It's the same with 一米六 and 1.6米, and for copies of 39码还有吗……, though copies of 有39码吗…… count
  once. NOTES.md makes an exception for a dot that could be a decimal point, which …… can't be.

**6. A filler or an ellipsis makes one size into two.** Bo asks twice whether size 39 has come in.

    0 product coat
    0 say bo 39码到货了吗
    0 say bo 39码的到货了吗

- Right: one question ×1, by rule 4. They name the same size and only differ by the filler 的, which
  README.md says is left out. 39码还有货吗 and 39码的还有货吗 do merge.
- Seen: both are shown. With an answer for the first, the second gets no reply and goes to the host.
- It's the same for XL到货了吗, 大码到货了吗, 39码几天能发货 and 39码包退吗, each with 的 after its size.
  主播……39码还有货吗 is also apart from 39码还有货吗, though 主播。。。39码还有货吗 isn't.

### For the owner to decide
README.md, NOTES.md or the Go package's comments allow each of these, or don't rule it out. I saw
each, and it could hurt a user.

- **A partly filled `Tuning` can silence the whole show.** `&digest.Tuning{MinLikeness: 70}` is
  accepted, with a patience of 0. Ten minutes with a question and a tick each second then released
  nothing, and gave no error. Only a Go comment says to start from `UsualTuning`. Should a patience of
  0 be refused?
- **The suggested fillers mix up the host and the product.** 主播多大 (how old are you?) and 这个多大
  (how big is this?) share a count and an answer, at a likeness of 100%. So do 主播多高？ and 这个多高？,
  and 主播穿的多大码 (what size are you wearing?) and 这件穿多大码.
- **The suggested cheers swallow complaints.** 怎么这么久还不发货 and 怎么这么久还没退款 (why haven't I
  been refunded yet?) are cheers, so the host never sees them.
- **What two questions have in common can outweigh what they ask.** 有货吗[捂脸][比心][玫瑰][鼓掌] and
  包邮吗 with the same four emoji share a count and an answer. So do 身高160体重120斤穿什么码 and
  身高160体重120斤穿什么颜色. 订单号202701081234能退款吗 is counted under 订单号202701081234发货了吗, and
  iphone-15-pro-max有货吗 under iphone-15-pro-max多少钱.
- **More unlisted words and signs merge.** Within a question, these share a count and an answer: 1克拉
  (a carat) and 1克 (a gram), 加小码 (XS) and 小码, 早上8点 and 晚上8点, >XL and <XL, and 120斤↑ and 120斤↓.
  These share a count: 不到XL and 超过XL, and 男孩140斤 and 男士140斤.
- **A space doesn't part 美 from 女.** 好美 女款还有货吗 (women's) merges with 好美 同款还有货吗.
- **A tick each second, as README.md suggests, falls short of a fast pace.** With a real `time.Ticker`
  and questions always waiting, paces of 30, 45 and 60 gave 24, 30 and 44 a minute. A pace of 6 gave 6.
- **A server that vendors its modules can't build.** After `go mod vendor`, `go build` stops with
  `digest.h: No such file or directory`.
