// Checks that no way of writing a number lets it merge with another. It takes what a number is
// from Unicode and from lists of its own, and not from the library's.

import unicode
import /text/folding
import /text/helpers { no_phrases, text_of }
import /text/measures { measures_in }

fn measures(text: Str) -> Text {
  text_of(measures_in(folding.fold(text), no_phrases, no_phrases))
}

fn digit_runs(text: Str) -> List<Text> {
  text.chars.map(c => if c.is_digit() { "{c}" } else { " " }).join("").words().map(run => "{run}")
}

test "every character of Unicode is a digit, can't be seen, or parts the digits around it" {
  for code in 0..=0x10ffff {
    c = Char.of(u32(code)) else continue
    category = unicode.category(c)
    if category is :unassigned | :private_use { continue }

    found = measures("7{c}8")
    if unicode.digit_value(c) is some(digit) {
      expect (c, found) == (c, "7{digit}8")
    } else if category is :letter_number | :other_number {
      expect (c, found) == (c, "7{c}8")
    } else if unicode.is_default_ignorable(c) or category is :enclosing_mark {
      expect (c, found) == (c, "78")
    } else {
      runs = digit_runs(found)
      expect (c, runs.first(), runs.last()) == (c, "7", "8")
    }
  }
}

test "every Chinese numeral and every letter is kept, and isn't run into a neighbor" {
  gap = each(" ", "，", "和", "😀")
  numerals = "〇零一二三四五六七八九十百千万亿两俩仨半幺廿卅壹贰叁肆伍陆柒捌玖拾佰仟萬億兩倆貳參陸"
  for c in "{numerals}abcdefghijklmnopqrstuvwxyzéαд".chars {
    expect measures("有{c}吗") == "{c}" and measures("{c}{c}") == "{c}{c}"
    expect measures("{c}{gap}{c}") == "{c} {c}"
  }
}

test "the 一 of an everyday word is only left out if it doesn't end a number" {
  word = each("一下", "一样", "一起", "一直", "一般", "一定", "一共", "一些")
  expect measures("看{word}") == "" and measures("看{word}一米六") == "一米＿六"
  expect measures("二十{word}").starts_with("二十一")
}

// Reads each dot that's next to another as a comma.
fn without_ellipses(text: [Char]) -> List<Char> {
  List.filled_by(text.size, at => {
    before = text[..at].last_where(other => other != ' ') else ','
    after = text[at + 1..].first_where(other => other != ' ') else ','
    if text[at] == '.' and (before == '.' or after == '.') { ',' } else { text[at] }
  })
}

// Splits a text into its numbers and codes, each with any point and sign that come before a
// numeral. After a number, x is a unit, so 1x-5 is a range as 1-5 is.
fn read_numbers(text: Str) -> List<Text> {
  var numbers: List<Text> = [""]
  chars = without_ellipses(text.char_list())
  for at, c in chars {
    before = chars[..at].last_where(other => other != ' ') else ','
    following = chars[at + 1..].filter(other => other != ' ') + [',', ',']
    after = following[0]
    has_both = (c, after) is ('-', '.') | ('.', '-')
    is_sign = c is '.' | '-' and following[if has_both { 1 } else { 0 }] is '1' | '5' | '一' | '十'
    is_idle_space = c == ' ' and (before is '.' | '-' or after is '.' | '-')
    is_range =
      (before, c) == ('x', '-') and chars[..at].any(other => other is '1' | '5' | '一' | '十')
    if is_sign and not is_range and before is not '1' | '5' | '一' | '十' | '.' | '-' {
      numbers.push("")
    }

    if is_sign or c is '1' | '5' | '一' | '十' | 'x' {
      numbers[numbers.size - 1].push_char(c)
    } else if not is_idle_space {
      numbers.push("")
    }
  }

  numbers.filter(number => not number.is_empty())
}

test "short texts have the same measures exactly when they have the same numbers" {
  var texts: List<Text> = [""]
  for _ in 0..5 {
    texts = texts.flat_map(text => "15一十x.-, 好".chars.map(c => "{text}{c}"))
  }

  var numbers_by_measures = Map<Text, List<Text>>(), measures_by_numbers = Map<List<Text>, Text>()
  for text in texts {
    (found, numbers) = (measures(text), read_numbers(text))
    expect (text, numbers_by_measures.get_or_insert(found, numbers)) == (text, numbers)
    expect (text, measures_by_numbers.get_or_insert(numbers, found)) == (text, found)
  }
}
