// Checks that no way of writing a number lets it merge with another. It takes what a number is
// from Unicode and from lists of its own, and not from the library's.

import unicode
import /text/folding
import /text/measures { measures_in }
import /text/phrases { Phrases }

const no_size_words = Phrases.of([]) else panic("none is blank")

fn measures(text: Str) -> Text {
  measures_in(folding.fold(text), no_size_words).map(c => "{c}").join("")
}

fn digit_runs(text: Str) -> List<Text> {
  text.chars.map(c => if c.is_digit() { "{c}" } else { " " }).join("").words().map(run => "{run}")
}

test "every character of Unicode is a digit, can't be seen, or parts the digits around it" {
  for code in 0..=0x10ffff {
    c = Char.of(u32(code)) else continue
    category = unicode.category(c)
    if category is :unassigned | :private_use { continue }

    found = measures("7{c}8")
    if unicode.digit_value(c) is some(digit) {
      expect (c, found) == (c, "7{digit}8")
    } else if category is :letter_number | :other_number {
      expect (c, found) == (c, "7{c}8")
    } else if unicode.is_default_ignorable(c) or category is :enclosing_mark {
      expect (c, found) == (c, "78")
    } else {
      runs = digit_runs(found)
      expect (c, runs.first(), runs.last()) == (c, "7", "8")
    }
  }
}
