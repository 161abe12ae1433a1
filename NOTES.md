# Notes

## Rules that must always hold
1. Every question that I'm shown is something a viewer really wrote, word for word.
2. Questions with different sizes, numbers or colors are never merged. A color is just the one
   character before 色. No synonym changes that.
3. I'm never shown questions faster than the pace that I chose.
4. One viewer repeating a question counts once, even if they double it or send something like their
   own counted comment. Their question about another size is no repeat.
5. A question is tied to the product that its viewer was looking at, and is never merged with one
   about another product.
6. When my pace allows a question and one is waiting, I get one: the one with the best mix of
   popularity and waiting time.
7. A viewer is only given an answer that's in force, and that matches their own question, with its
   product, sizes, numbers and colors.
8. No viewer is given the same answer twice.
9. I'm never shown a question that matches an answer in force.

## Other rules
These are the ones that neither SPEC.md nor README.md gives.

### Time, products and viewers
- A tick that's earlier than the last, a negative lag and text that isn't UTF-8 are refused, and
  change nothing. A tick far in the future is believed, so pass a monotonic time.
- Times are rounded down to whole microseconds before they're compared.
- A new pace counts from the last release.
- A question is released with the product that its viewers saw, even if that has left the screen, or
  with none if none was on show. A lag that reaches back before the start sees the product of time 0.
- A viewer who asks during the cooldown isn't counted, and may ask again after it. The cooldown runs
  by their own video, so it ends later for someone who is further behind.
- Comments with an empty viewer id are all taken to be from one viewer.

### Groups and answers
- Of several groups that a question matches, it joins the most alike, and of equals the oldest.
- Likeness goes by whole percentages, rounded down, for answers as for groups. So 85.7% ties with 85.1%.
- Answers are numbered from 1 in the order they're given. One that's refused takes no number.
- An answer's text is blank if it has only spaces, of any width, and invisible characters.
- A viewer who has been given the winning answer doesn't get the next best. Two answers with the same
  text are still two answers, so a viewer may get both.
- A waiting viewer only gets a new answer if it closes their group, and then gets it even if an older
  one is more alike. Otherwise they stay in the count, and are answered if they ask again.

### Synonyms and doubled comments
- Two synonyms that only differ in case, width or spaces are the same word, but a space that parts two
  numbers or words in letters counts, as it does in a cue.
- A question that its synonyms would leave with only punctuation and emoji is compared as typed.
- 、 is a comma between copies. Whether a doubled comment is a question or a cheer goes by all of it.
- A number runs from one copy into the next if they meet inside what could be one number, with its
  signs, as in 1.5, 1/2 and -5. So 39码有吗.39码有吗. is compared whole, even with a space after the
  dot. A word for a side doesn't run on, so two copies of 39码怎么抢不到 are doubled.
- After a unit, a number only runs into the next copy if that unit is 米, 尺, 寸, 斤, 元, 块, 毛, 角 or
  点, no space follows it, and the next number isn't a new one. So two copies of 6可以吗1米 are compared
  whole, while those of 6可以吗3岁 and of 1米6穿什么码100斤 are doubled.

### Sizes, numbers and colors
- They have to come in the same order, with the same units, so 120斤 is apart from 120, 男码42 from
  42男码, and 100$ from $100.
- They're compared as written, so 120 isn't 一百二十, and 超过120 is neither 大于120 nor 有没有超过120.
  Traditional and simplified characters differ too, so 美碼8 is apart from 美码8, and cues should list
  both if needed. The exceptions are 超過 before a number, and the 碼 of sizes such as 大碼.
- 男, 女, 童, 成人 and colors take no unit of their own, so 男款, 男码 and 男士 are the same size, and
  黑色款 is 黑色.
- Any character before 色 is a color, even punctuation. So 有色差吗 is apart from 会不会色差, and
  主播，色差大吗 from 色差大吗.
- 码 doesn't part a number from a word for a side or a range, as in 39码以上 and 39码到41, nor from
  包退 or 包换. It doesn't count after 多 and a size, even in 很多大码.
- Only a filler that was typed as it's listed is passed over after 码 or letters, and not its synonyms.
  One that starts with a unit is still read as that unit.
- After a unit, two digits before 码 are a new number, so 120斤29码 is 120斤，29码. After 点 only three
  digits are, since 1点5米 is one number. 个月, 双人, 包退 and a few more aren't a new number's unit, so
  1岁3个月 is apart from 1岁，3个月.
- 半 goes on from any unit, as in 两瓶半 and 37码半. But after 件, 码 and other units that only count,
  半价, 半袖, 半身, 半个, 半天 and 半年 are words of their own.
- A sign belongs to its number, and so does 第, so a side counts in 不到-5度, 超过¥100 and 超过第2. A
  dash straight after an amount makes a range, so 5度-3度 is apart from 5度，-3度.
- Where the 一 of an everyday word could also end a number, the whole word counts, so 一米七一般 is
  merged with neither 一米七 nor 一米七一. That's after a numeral, 第, or a number and one of the units
  that run into a next copy, so 一般 counts in 一米一般 and not in 一岁一般. Before 下单 the 一 does end
  the number.
- A number inside a cheer or a filler still counts as one, so 666多少钱 isn't merged with 多少钱.
- The digits inside a squared character don't join those beside it, so 2㏠ isn't 21日.
