# Notes

## Open questions about the spec
- **Is 39码 still 39 before what could be a unit?** We chose no, since rule 2 comes first. A filler after
  码 changes nothing, so 6码的月底能到吗 (size 6) would otherwise get the answer to 6月底能到吗 (June).
  The cost is that 39码周末到吗 is apart from 39周末到吗.

## Rules that must always hold
1. Every question that I'm shown is something a viewer really wrote, word for word.
2. Questions with different sizes, numbers or colors are never merged. A color is just the one
   character before 色. No synonym changes that.
3. I'm never shown questions faster than the pace that I chose.
4. One viewer repeating a question counts once, even if they double it or send something like their
   own counted comment. Their question about another size is no repeat.
5. A question is tied to the product that its viewer was looking at, and is never merged with one
   about another product.
6. When my pace allows a question and one is waiting, I get one: the one with the best mix of
   popularity and waiting time.
7. A viewer is only given an answer that's in force, and that matches their own question, with its
   product, sizes, numbers and colors.
8. No viewer is given the same answer twice.
9. I'm never shown a question that matches an answer in force.

## Other rules
- For groups, repeats, the cooldown and answers, each word in a set of synonyms is read as the first
  of its set. Words are found from left to right, the longest at each place, and fillers are left out
  afterward. What's put in isn't searched again.
- Fillers are looked for as they're listed. So with the set 宝子, 主播, the filler 主播 is no longer left
  out, unless 宝子 is a filler too.
- Whether a comment is a question, and whether it's doubled, goes by what was typed.
- Sizes, numbers, colors and words in letters have to be the same both as typed and as read. So with
  the set 家庭装, 全家装, where only the first is a size word, 全家装 is apart from it and from no size.
- A question that its synonyms would leave with only punctuation and emoji is compared as typed.
- Punctuation that ends every copy of a doubled comment can be a synonym, or part of one.
- Settings are refused if a set of synonyms has fewer than two words, or if a word is blank, isn't
  UTF-8 or is listed twice. Two words that only differ in case, width or spaces are the same word, but
  a space that parts two numbers or words in letters counts, as it does in a cue.
- Likeness goes by whole percentages, rounded down, for answers as for groups. So 85.7% ties with 85.1%.
- Answers are numbered from 1 in the order they're given. One that's refused takes no number.
- An answer's text is blank if it has only spaces, of any width, and invisible characters.
- A viewer who has been given the winning answer is a repeat, and doesn't get the next best. Two
  answers with the same text are still two answers, so a viewer may get both.
- A viewer of a closed group gets the answer that closed it, even if an older one is more alike.
- A viewer whose counted comment matches a new answer gets nothing if their group's first comment
  doesn't. They stay in its count, and are answered if they ask again.
- Once a viewer was counted in a question that was shown, their repeats of it about that product are
  ignored for the rest of the show, unless an answer matches them.
- A question about a product that has left the screen is still shown, with its own product's id.
- Of several groups that a question matches, it joins the most alike, and of equals the oldest.
- Of groups with equal priority, the oldest is released first.
- 、 is a comma between copies. Whether a doubled comment is a question or a cheer goes by all of it.
- A number runs from one copy into the next whenever they meet inside what could be one number, with
  its signs, as in 1.5, 1/2, -5 and 一米六. So 39码有吗.39码有吗. is compared whole, even with a space
  after the dot. A unit or a side that only meets a number there doesn't count, so two copies of
  39码怎么抢不到 or of 1米6穿什么码100斤 are doubled. A space after a unit always parts two copies,
  and a number only runs on after 米, 尺, 寸, 斤, 元, 块, 毛, 角 or 点.
- A repeat doesn't keep a question from going stale. If it's dropped unshown, or closed by an answer,
  its viewers may ask again.
- A viewer who asks during the cooldown isn't counted, and may ask again after it. The cooldown runs
  by their own video, so it ends later for someone who is further behind.
- A viewer whose lag reaches back before the digest started is taken to see the product of time 0.
- Comments with an empty viewer id are all taken to be from one viewer.
- A question that's asked with no product on show is released with none.
- A new pace counts from the last release.
- A tick that's earlier than the last, a negative lag and text that isn't UTF-8 are refused, and
  change nothing. A tick far in the future is believed, so pass a monotonic time.
- Times are rounded down to whole microseconds before they're compared.
- Sizes and numbers have to come in the same order, with the same units and labels, so 120斤 isn't
  merged with a bare 120. The exception is 码: 39码 is the same as 39, unless a unit follows.
  Words for a side or a range, as in 39码以上 and 39码到41, aren't such units, and nor are 包退 and 包换.
- Only a filler that was typed as it's listed is passed over after 码 or letters, and not its synonyms.
  One that starts with a unit is still read as that unit.
- 码 does count straight after a size of one character, so 均码 is apart from 平均, and 大码 from 大的.
  大碼 is the same size. It doesn't count after 多 and a size, even in 很多大码.
- Two digits before 码 are a new number, so 120斤29码 is 120斤，29码. After 点 only three digits are,
  since 1点5米 is one number. 个月, 双人, 包退 and a few more aren't a new number's unit, so 1岁3个月
  is apart from 1岁，3个月.
- 半 goes on from any unit, as in 两瓶半 and 37码半. But after 件, 码 and other units that only count,
  半价, 半袖, 半身, 半个, 半天 and 半年 are words of their own.
- Numbers are compared as written, so 120 isn't 一百二十.
- A currency has its place, so 100$ is apart from $100. 5度-3度 is a range, and apart from 5度，-3度.
- A sign belongs to its number, and so does 第, so a side counts in 不到-5度, 超过¥100 and 超过第2.
- Unlisted words around a number are the shop's to list. Until it does, 5美元 merges with 5欧元, 胸90
  with 腰90, and 120斤不到 or 超过了120斤 with 120斤. An everyday word can also hide a size, so 大家庭装
  merges with 家庭装, and 周一下单 with 周日下单.
- Words for a side of a number are compared as written, so 不超过120 isn't merged with 没超过120, nor
  超过120 with 大于120 or 有没有超过120.
- 男, 女, 童, 成人 and colors have their place in that order, so 男码42 isn't merged with 42男码. They
  take no unit of their own, so 男款, 男码 and 男士 are the same size, and 黑色款 is 黑色.
- 酒红色 merges with 玫红色, and 红颜色 with 黑颜色, unless the shop lists them.
- Any character before 色 is a color, even punctuation. So 有色差吗 is apart from 会不会色差, and
  主播，色差大吗 from 色差大吗.
- 女 never counts straight after 美, even in 欧美女装, unless the shop lists a word such as 女装.
- Common words that only look like a number or a size, such as 一下 and 大家, don't count as one.
  Where the 一 could also end a number, the whole word counts, so 一米七一般 is merged with neither
  一米七 nor 一米七一. Before 下单 it does end the number.
- A number inside a cheer or a filler still counts as one, so 666多少钱 isn't merged with 多少钱.
- The digits inside a squared character don't join those beside it, so 2㏠ isn't 21日.
- Traditional and simplified characters are different characters, so cues should list both if needed.
  The exceptions are 超過 before a number, and the 碼 of sizes such as 大碼. The library's own words for
  sizes and numbers are known in both spellings, so 美碼8 is apart from 英碼8, but also from 美码8.
