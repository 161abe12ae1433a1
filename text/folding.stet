// Folds away the differences in how viewers type, so that comments can be compared. Folded text is
// only ever compared, and never shown.

import unicode

const han_numerals = Set.of(
  "零一二三四五六七八九十百千万亿两俩仨半幺廿卅壹贰叁肆伍陆柒捌玖拾佰仟萬億兩倆貳參陸🔟".char_list()
)

// Returns the text in lower case and ordinary width, without invisible characters or spaces. One
// space is kept where two numbers or spelled words would run together, so "1 5" isn't read as 15.
pub fn fold(text: Str) -> List<Char> {
  var folded = List<Char>(), is_after_space = false
  for c in plain_chars(text) {
    if c.is_space() {
      is_after_space = true
      continue
    }

    if is_after_space and folded.last() is some(last) and run_together(last, c) { folded.push(' ') }
    folded.push(c)
    is_after_space = false
  }

  folded
}

fn plain_chars(text: Str) -> List<Char> {
  var chars = List<Char>()
  for c in text.chars {
    if Int(c) < 128 or is_common_han(c) {
      chars.push(c.lower_ascii())
    } else if unicode.digit_value(c) is some(digit) {
      chars.push(Char(u8(digit) + '0'))
    } else if is_numeral(c) {
      chars.push(c)  // Normalizing these would turn 10² into 102.
    } else if not is_invisible(c) {
      chars.append(spelled_out(c))
    }
  }

  chars
}

// Returns the ordinary characters that a wide or a squared one stands for. A space keeps their
// digits from joining a neighbor's, which would turn 2㏠ into 21日 and ㎡3 into m23.
fn spelled_out(c: Char) -> List<Char> {
  var chars = unicode.nfkc("{c}").chars.map(unicode.lower_char)
  if chars.first() is some('0'..='9') { chars.insert(0, ' ') }
  if chars.last() is some('0'..='9') { chars.push(' ') }
  chars
}

// Whether two characters would read as one number or one code, such as 2XL, with no gap between.
pub fn run_together(left: Char, right: Char) -> Bool {
  (is_numeral(left) or is_alphabetic(left)) and (is_numeral(right) or is_alphabetic(right))
}

// Whether the character can be part of a number, as 7, ⑦, ½ and 七 can.
pub fn is_numeral(c: Char) -> Bool {
  han_numerals.has(c) or unicode.category(c) is :decimal_number | :letter_number | :other_number
}

// Whether the character is a letter of an alphabet such as Latin, or an emoji of one, such as 🅼.
pub fn is_alphabetic(c: Char) -> Bool {
  unicode.is_lower(c) or unicode.is_upper(c) or c is '🅐'..='🆉'
}

// Whether the character carries wording, as punctuation and most emoji don't.
pub fn is_wording(c: Char) -> Bool {
  is_common_han(c) or unicode.is_letter(c) or is_numeral(c) or is_alphabetic(c)
}

fn is_common_han(c: Char) -> Bool { c is '\u{4e00}'..='\u{9fff}' }

// An enclosing mark is what makes a digit into a keycap emoji.
fn is_invisible(c: Char) -> Bool {
  unicode.is_default_ignorable(c) or unicode.category(c) is :enclosing_mark
}
