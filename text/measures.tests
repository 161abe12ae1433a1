import ./helpers { no_phrases, phrases_of, text_of }

fn measures(text: Str) -> Text {
  shop_size_words = phrases_of(["家庭装", "旅行装"])
  text_of(measures_in(folding.fold(text), shop_size_words, no_phrases))
}

test "numbers are found with their units and labels" {
  expect measures("身高160，体重 120 斤穿什么") == "高160体重120斤"
  expect measures("一米六五能穿XL吗") == "一米＿六五 xl"
  expect measures("1.5米的床，200*230行吗") == "1.5米200*230"
  expect measures("有家庭装吗") == "家庭装"
}

test "everyday words aren't taken for numbers or sizes" {
  expect measures("小姐姐看一下，大概多久发货，和图片一样吗") == ""
  expect measures("3号多少钱") == "3号"
  expect measures("双十一下单有优惠吗") == "双十一"
  expect measures("两件包邮吗") == "两件"
}

test "who a size is for is found anywhere but in 美女" {
  expect measures("女") == "女"
  expect measures("男女同款吗，有儿童的还是成人的") == "男女童成人"
  expect measures(each("美女", "美 女包邮吗")) == ""
  expect measures(each("美女，女码有吗", "美女女码有吗", "好美，女码有吗")) == "女"
}

test "不到 and 超过 are part of a number that comes straight after them" {
  size = each("不到120斤", "超过三岁", "不到半斤", "超过¥100", "不到-5度", "体重不到120")
  expect measures("请问{size}可以吗") == size
  expect measures("超 過 120 斤") == "超过120斤"
}

test "不到 and 超过 are ordinary wording anywhere else" {
  expect measures(each("抢不到", "抢不到.", "会超过预算吗", "找不到一样的")) == ""
  expect measures(each("抢不到，39码还有吗", "39码抢不到")) == "39"
  expect measures("买不到XL") == "xl"
}

test "the same size is found however it's typed" {
  (a, b) = each(
    ("有XL码吗", "ｘｌ有吗"),
    ("39码有吗", "有３９的吗"),
    ("120公斤", "120（公斤）"),
    ("身高160", "你好。身高：160"),
    ("120斤", "主播～120斤"),
    ("160 120斤", "160，120 斤"),
    ("身高160体重120", "身高160, 体重120."),
  )

  expect measures(a) == measures(b)
}

test "no two of these sizes are the same" {
  sizes = [
    "没 S M L XL XXL XXXL 2XL 3XL 🅼 🅻 75B 75C pro max",
    "大码 中码 小码 均码 加大码 加加大码 特大码 超大码 大杯 大瓶 长款 短款 中长款 单人 双人",
    "37 37.5 375 37码半 38 38码以上 38码以下 欧码38 美码38 身高160 体重160 胸围90 腰围90 家庭装 旅行装",
    "15 1.5 1,5 1-5 1/5 1:5 1,-5 -15 .15 15% $15 ¥15 102 10² ① ② ½ ¼ 🔟 Ⅲ Ⅳ ٧",
    "120斤 120公斤 120多斤 120多公斤 120斤以上 120斤以下 120kg 120cm 500克 500千克 500毫升 500升",
    "3岁 3个月 3个 3号 3件 3段 一件 两件 三件 十件 十一件 二十件 半斤 一斤 一斤半 一米六 一米七 贰号 叁号",
  ].join(" ")
    .words()
    .map(size => measures("请问{size}有吗"))

  for at, size in sizes { expect not sizes[..at].has(size) }
}

test "different numbers are told apart in any sentence" (
  a: u32,
  b: u32,
  before: Text,
  after: Text,
) {
  if a == b { return }
  expect measures("{before}{a}{after}") != measures("{before}{b}{after}")
}

test "who a size is for, and which side of a number, are told apart in any sentence" (
  before: Text,
  after: Text,
) {
  sizes = "男 女 童 成人 不到120 超过120 不到三 超過三".words()
    .map(size => measures("{before}{size}{after}"))

  for at, size in sizes { expect not sizes[..at].has(size) }
}

// The lists below are written out again, so that a word can't leave the library's unnoticed.

const listed_sizes = "大 中 小 均 长 長 短 宽 寬 窄 高 厚 薄 深 双 雙 加大 加加 加肥 特大 特特 特小 特长 超大 超超 超小 超长 "
  + "加长 最大 最小 迷你 标准 单人 欧码 美码 英码 日码 国码 体重 胸围 腰围 臀围 头围 肩宽 衣长 袖长 裤长 "
  + "裙长 脚长 直径 容量"

const listed_units = "公市毫厘分英平立方米寸吋尺斤克吨磅盎司升度瓦安伏匹核号號段代款版档层人个個件只支条條对套包袋盒箱瓶罐"
  + "桶杯碗份片粒颗张卷提抽岁歲年月周天日时点點秒期元块塊毛角折倍成多来几以之上下内到至%‰°+$¥€£"

test "each word for a size is found with any label, and no everyday word hides it" {
  for size in listed_sizes.words() {
    for label in "号 號 款 版 杯 瓶 包 份 盒 袋".words() {
      expect measures("有{size}{label}吗") == "{size}{label}"
    }

    expect measures("有{size}的吗") == size
    expect measures("有{size}码吗") == if size.char_count() == 1 { "{size}码" } else { size }
  }
}

test "each unit is found after a number, even past 码, and nowhere else" {
  label = each("码", "碼")
  for unit in listed_units.chars {
    expect measures("3{unit}吗") == "3{unit}" and measures("3的{unit}吗") == "3"
    gap = if "多来几以之上下内到至+".contains("{unit}") { "" } else { " " }
    expect measures("3{label}{unit}吗") == "3{gap}{unit}"
  }
}

test "each sign is found before a number, and each joiner only between two" {
  for sign in ".-−+<>≤≥≦≧$¥€£负几".chars { expect measures("是{sign}5吗") == "{sign}5" }
  for joiner in "。·–—~〜/\u{2044}:*×".chars {
    expect measures("1{joiner}5") == "1{joiner}5" and measures("是{joiner}5{joiner}吗") == "5"
  }
}

test "a size word that starts inside a shop's longer one doesn't cut it short" {
  found = measures_in(folding.fold("有新标准礼盒吗"), phrases_of(["新标准礼盒"]), no_phrases)
  expect found == "新标准礼盒".char_list()
}

fn in_traditional(text: Str) -> Text {
  spellings = "长長 宽寬 双雙 标標 准準 单單 欧歐 码碼 国國 体體 围圍 头頭 裤褲 脚腳 径徑 厘釐 吨噸 号號 档檔 层層 "
    + "个個 只隻 条條 对對 颗顆 张張 卷捲 岁歲 周週 时時 点點 块塊 来來 几幾 内內 负負 过過 满滿 于於 没沒 别別 "
    + "会會 样樣 约約 黄黃 车車 邮郵 万萬 亿億 两兩 俩倆 贰貳 叁叄 陆陸"
  var written = "{text}"
  for spelling in spellings.words() {
    written = written.replace(spelling.first_bytes(3), spelling.last_bytes(3))
  }

  written
}

test "traditional characters are read as the simplified ones are" {
  bounds = "不到 不足 不满 未满 超过 大于 小于 高于 低于 多于 少于 负 几"
  denials = "不 没 没有 未 别 不能 不要 不会 不可 不可以 不得 有没有 能不能 会不会 可不可以"
  everyday =
    "一下 一样 一起 一直 一般 一定 一共 一些 大家 大概 大约 小姐 小黄车 多少 多久 包邮 下单"
  texts = listed_sizes.words().map(size => "有{size}吗")
    + "{listed_units}万亿两俩贰叁陆".chars.map(unit => "3{unit}一般")
    + bounds.words().map(bound => "{bound}5")
    + denials.words().map(denial => "{denial}超过5")
    + everyday.words().map(word => "5{word}，看{word}")

  for text in texts {
    // The 過 of 超過 is found as 过.
    expect (text, in_traditional(measures(in_traditional(text))))
      == (text, in_traditional(measures(text)))
  }
}
