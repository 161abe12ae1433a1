# Notes

## Open questions about the spec
- **May a viewer who asks again much later count again?** The spec says that a repeat counts once, and
  gives no time. We chose never: once a viewer was counted in a question that was shown, their repeats
  about that product are ignored for the rest of the show.
- **When does a number run from one copy into the next?** We chose: whenever the copies meet inside
  what could be one number, with its signs, as in 1.5, 1/2, -5 and 一米六. So 39码有吗.39码有吗. is
  compared whole, since it has .39, even with a space after the dot. A unit or a side that only meets
  a number there doesn't count, so two copies of 39码怎么抢不到 or of 160穿什么码100斤 are doubled.
- **Should shades of one color stay apart?** The ticket says that different colors written with 色 are
  never merged, and also that a color is the one character before 色. We followed the second, so
  酒红色 merges with 玫红色, and 红颜色 with 黑颜色, unless the shop lists them.
- **Is any character before 色 a color?** We chose yes, as the ticket says, even punctuation. So
  有色差吗 is apart from 会不会色差, and 主播，色差大吗 from 色差大吗. That only splits a count.
- **How far should the lists of words around a number go?** These pairs still merge: 5美元 and 5欧元, 胸90 and 腰90, 120斤不到 and 120斤, 超过了120斤 and 120斤. An everyday word can also
  hide a size, so 大家庭装 merges with 家庭装, and 周一下单 with 周日下单. A shop can list size words
  for these.
- **Should questions about a product that has left the screen still be shown?** We chose yes, with
  their own product's id, since viewers who watch behind are still asking about it.
- **Are 120 and 一百二十 the same number?** We chose no. Numbers are compared as written, because a
  wrong merge breaks a rule, and a missed one only splits a count.
- **Are 超过120 and 超過120 the same number?** We chose yes, since they're one word in two spellings.
- **Is 不到 or 超过 part of a number that starts with a sign, as in 不到-5度 and 超过¥100?** We chose
  yes, since the sign is part of the number.
- **Does the 女 of 欧美女装 or 完美女款 count?** We chose no: it never does straight after 美. Such a
  question stays apart from one about men's sizes, but can merge with one that names nobody. A shop
  can list 女装 or 女款 as a size word.

## Rules that must always hold
1. Every question that I'm shown is something a viewer really wrote, word for word.
2. Questions with different sizes, numbers or colors written with 色 are never merged.
3. I'm never shown questions faster than the pace that I chose.
4. One viewer repeating a question counts once, even if they double it or send something like their
   own counted comment. Their question about another size is no repeat.
5. A question is tied to the product that its viewer was looking at, and is never merged with one
   about another product.
6. When my pace allows a question and one is waiting, I get one: the one with the best mix of
   popularity and waiting time.

## Other rules
- Of several groups that a question matches, it joins the most alike, and of equals the oldest.
- Of groups with equal priority, the oldest is released first.
- 、 is a comma between copies. Whether a doubled comment is a question or a cheer goes by all of it.
- A repeat doesn't keep a question from going stale. If it's dropped unshown, its viewers may ask again.
- A viewer who asks during the cooldown isn't counted, and may ask again after it. The cooldown runs
  by their own video, so it ends later for someone who is further behind.
- A viewer whose lag reaches back before the digest started is taken to see the product of time 0.
- Comments with an empty viewer id are all taken to be from one viewer.
- A question that's asked with no product on show is released with none.
- A new pace counts from the last release.
- A tick that's earlier than the last, a negative lag and text that isn't UTF-8 are refused, and
  change nothing. A tick far in the future is believed, so pass a monotonic time.
- Times are rounded down to whole microseconds before they're compared.
- Sizes and numbers have to come in the same order, with the same units and labels, so 120斤 isn't
  merged with a bare 120. The exception is 码: 39码 is the same as 39.
- Words for a side of a number are compared as written, so 不超过120 isn't merged with 没超过120, nor
  超过120 with 大于120 or 有没有超过120.
- 男, 女, 童, 成人 and colors have their place in that order, so 男码42 isn't merged with 42男码. They
  take no unit of their own, so 男款, 男码 and 男士 are the same size, and 黑色款 is 黑色.
- Common words that only look like a number or a size, such as 一下 and 大家, don't count as one.
  Where the 一 could also end a number, the whole word counts, so 一米七一般 is merged with neither
  一米七 nor 一米七一. Before 下单 it does end the number.
- A number inside a cheer or a filler still counts as one, so 666多少钱 isn't merged with 多少钱.
- The digits inside a squared character don't join those beside it, so 2㏠ isn't 21日.
- Traditional and simplified characters are different characters, so cues should list both if needed.
  The exception is 超過 before a number. The library's own words for sizes and numbers are known in
  both spellings, so 美碼8 is apart from 英碼8, but also from 美码8.
