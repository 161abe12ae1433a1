// Folds away the differences in how viewers type, so that comments can be compared. Folded text is
// only ever compared, and never shown.

import unicode
import ./number_proofs { keeps_numbers, next_char, numbers_in }
import ./units { may_go_on }

const han_numerals = Set.of(
  "零一二三四五六七八九十百千万亿两俩仨半幺廿卅壹贰叁肆伍陆柒捌玖拾佰仟萬億兩倆貳參叄陸🔟".char_list()
)

// Returns the text in lower case and ordinary width, without invisible characters or spaces. One
// space is kept where two numbers or spelled words would run together, so "1 5" isn't read as 15,
// nor "1米 4" as 1米4.
pub fn fold(text: Str) -> List<Char> {
  // Dropping the spaces neither loses a number nor joins two.
  claim numbers_in(result, :without_one) == numbers_in(as_read(text), :without_one)
  claim numbers_in(result, :with_one) == numbers_in(as_read(text), :with_one)

  plain = plain_chars(text)
  var folded = List<Char>(), is_after_space = false
  for at, c in plain {
    invariant keeps_numbers(folded, plain[..at], not is_after_space, :without_one)
    invariant keeps_numbers(folded, plain[..at], not is_after_space, :with_one)

    proof next_char(folded, plain, at, not is_after_space, :without_one)
    proof next_char(folded, plain, at, not is_after_space, :with_one)
    proof space_is_no_number(c)
    if c.is_space() {
      is_after_space = true
      continue
    }

    if is_after_space and folded.last() is some(last) {
      if run_together(last, c) or may_go_on(folded, c) { folded.push(' ') }
    }

    folded.push(c)
    is_after_space = false
  }

  folded
}

proof fn space_is_no_number(c: Char) {
  claim if c.is_space() { not is_numeral(c) and not is_alphabetic(c) }

  prove if c.is_space() { not han_numerals.has(c) }
  prove if c.is_space() {
    unicode.category(c) is not :decimal_number | :letter_number | :other_number
  }

  prove if c.is_space() { not unicode.is_lower(c) }
  prove if c.is_space() { not unicode.is_upper(c) }
}

// What a character stands for. A digit of any script is that digit, and any other numeral is
// itself.
spec fn reading(c: Char) -> [Char] {
  if unicode.digit_value(c) is some(digit) { return [Char(u8(digit) + '0')] }
  if is_numeral(c) or is_common_han(c) { return [c] }
  if Int(c) < 128 { return [c.lower_ascii()] }
  if is_invisible(c) { [] } else { spelled_out(c) }
}

pub spec fn as_read(text: Str) -> [Char] { text.chars.remaining().flat_map(reading) }

fn plain_chars(text: Str) -> List<Char> {
  claim result == as_read(text)

  var chars = List<Char>()
  for c in text.chars {
    invariant chars + as_read(_rest) == as_read(text)

    prove if Int(c) < 128 { reading(c) == [c.lower_ascii()] }
    prove if is_common_han(c) { reading(c) == [c] }
    if Int(c) < 128 or is_common_han(c) {
      chars.push(c.lower_ascii())
    } else if unicode.digit_value(c) is some(digit) {
      chars.push(Char(u8(digit) + '0'))
    } else if is_numeral(c) {
      chars.push(c)  // Normalizing these would turn 10² into 102.
    } else if not is_invisible(c) {
      chars.append(spelled_out(c))
    }
  }

  chars
}

// Returns the ordinary characters that a wide or a squared one stands for. A space keeps their
// digits from joining a neighbor's, which would turn 2㏠ into 21日 and ㎡3 into m23.
fn spelled_out(c: Char) -> List<Char> {
  var chars = unicode.nfkc("{c}").chars.map(unicode.lower_char)
  if chars.first() is some('0'..='9') { chars.insert(0, ' ') }
  if chars.last() is some('0'..='9') { chars.push(' ') }
  chars
}

// Whether two characters would read as one number or one code, such as 2XL, with no gap between.
pub fn run_together(left: Char, right: Char) -> Bool {
  (is_numeral(left) or is_alphabetic(left)) and (is_numeral(right) or is_alphabetic(right))
}

// Whether the character can be part of a number, as 7, ⑦, ½ and 七 can.
pub fn is_numeral(c: Char) -> Bool {
  han_numerals.has(c) or unicode.category(c) is :decimal_number | :letter_number | :other_number
}

// Whether the character is a letter of an alphabet such as Latin, or an emoji of one, such as 🅼.
pub fn is_alphabetic(c: Char) -> Bool {
  unicode.is_lower(c) or unicode.is_upper(c) or c is '🅐'..='🆉'
}

// Whether the character carries wording, as punctuation and most emoji don't.
pub fn is_wording(c: Char) -> Bool {
  is_common_han(c) or unicode.is_letter(c) or is_numeral(c) or is_alphabetic(c)
}

fn is_common_han(c: Char) -> Bool { c is '\u{4e00}'..='\u{9fff}' }

// An enclosing mark is what makes a digit into a keycap emoji.
fn is_invisible(c: Char) -> Bool {
  unicode.is_default_ignorable(c) or unicode.category(c) is :enclosing_mark
}
