// Finds the sizes, numbers and colors in a question, which are called its measures. Questions only
// merge if these are the same.
//
// Finding too much only splits a count, while finding too little could merge a question about one
// size into another. So whatever is in doubt is kept, including every word that's spelled in
// letters, since in Chinese chat those are mostly sizes, units and models.
//
// Each list has its words in both simplified and traditional characters.

import ./everyday { has_everyday_one, starts_with_everyday_word }
import ./folding { is_alphabetic, is_numeral, is_wording, run_together }
import ./number_proofs {
  is_in_number, keeps_numbers, next_char, next_char_marked, numbers_after_adding, numbers_in,
}
import ./numbers {
  follows_amount, is_dash, is_joiner_at, is_number_at, is_numeral_at, is_one_in_doubt, is_sign_at,
}
import ./phrases { Phrases }
import ./qualifiers { qualifier_size_at, respelled }
import ./units { ends_in_amount, is_rest_of_number, is_size_label, is_unit, makes_amount }

// These tell sizes apart wherever they stand, as in 大码, 均码 and 加长.
const size_chars = Set.of("大中小均长長短宽寬窄高厚薄深双雙".char_list())

const size_words = Phrases.listed(
  "加大 加加 加肥 特大 特特 特小 特长 超大 超超 超小 超长 加长 最大 最小 迷你 标准 单人 "
    + "欧码 美码 英码 日码 国码 体重 胸围 腰围 臀围 头围 肩宽 衣长 袖长 裤长 裙长 脚长 直径 容量 "
    + "特長 超長 加長 標準 單人 歐碼 美碼 英碼 日碼 國碼 體重 胸圍 腰圍 臀圍 頭圍 肩寬 衣長 袖長 "
    + "褲長 裙長 腳長 直徑"
)

// This is put where a number goes on after its unit, so that 1米4 isn't the same as 1米，4. Folded
// text never has it.
const goes_on_mark = '＿'

// What one character of a question is.
type Role =
  | measure     // It's part of a number, a unit, a size or a word in letters.
  | qualifier   // It's part of a color, or of a word such as 男 or 不到.
  | filler      // It's part of a filler that comes after a label.
  | size_label  // It's 码.
  | wording
  | punctuation

// What the last character was, leaving out punctuation. A label is 码 after a measure, or a letter.
// It shows that a size is whole, so a filler after it changes nothing. After a bare number, a
// filler is wording, and shows that there's no unit, as in 20的包.
table Context   | may_be_unit: Bool | is_labeled: Bool {
  after_wording | false             | false
  after_measure | true              | false
  after_label   | true              | true
  in_filler     | false             | true  // The 个 of 这个 is no unit.
}

// What's known so far, on the way through a question. Words may overlap, so each end is the
// furthest of those that have begun.
type Scan {
  context: Context = :after_wording,
  size_word_end: Int = 0,
  long_size_word_end: Int = 0,  // This leaves out a shop's words of one character.
  qualifier_end: Int = 0,
  filler_end: Int = 0,
}

// Returns the numbers, units, sizes and qualifiers in folded text, in the order they were written.
pub fn measures_in(text: [Char], shop_size_words: Phrases, fillers: Phrases) -> List<Char> {
  // Whatever the lists of words hold, no digit is lost, added or moved.
  claim result.filter(Char.is_digit) == text.filter(Char.is_digit)

  // Nor is any other numeral or letter, and none are run together or parted. That leaves out 一
  // only in a text where it starts an everyday word.
  claim numbers_in(result, :without_one) == numbers_in(text, :without_one)
  claim if not has_everyday_one(text) {
    numbers_in(result, :with_one) == numbers_in(text, :with_one)
  }

  var found = List<Char>(), measure_end = 0, scan = Scan {}
  for at, c in text {
    invariant found.filter(Char.is_digit) == text[..at].filter(Char.is_digit)
    invariant measure_end <= at
    invariant keeps_numbers(found, text[..at], at == measure_end, :without_one)
    invariant has_everyday_one(text)
      or keeps_numbers(found, text[..at], at == measure_end, :with_one)

    proof next_char(found, text, at, at == measure_end, :without_one)
    proof next_char(found, text, at, at == measure_end, :with_one)
    scan.note_words_at(text, at, shop_size_words, fillers)
    role = scan.role_at(text, at, found)
    match role {
      :measure => {
        if scan.context.may_be_unit and is_rest_of_number(text, at) {
          proof next_char_marked(found, goes_on_mark, text, at, at == measure_end)
          found.push(goes_on_mark)
        } else if at > measure_end and scan.needs_gap_at(text, at, found) {
          found.push(' ')
        }

        found.push(c)
        measure_end = at + 1
      }
      :qualifier => {
        prove not is_in_number('过', :with_one)
        proof numbers_after_adding(found, respelled(c, found))
        found.push(respelled(c, found))
      }
      :size_label if scan.is_after_short_size(text, at) => {
        prove not is_in_number('码', :with_one)
        proof numbers_after_adding(found, '码')
        found.push('码')
      }
      :size_label | :filler | :wording | :punctuation => {}
    }

    scan.context = scan.context_after(role, c, at)
  }

  found
}

pub fn without_goes_on_marks(measures: [Char]) -> List<Char> {
  measures.filter(c => c != goes_on_mark)
}

fn Scan.note_words_at(
  edit self,
  text: [Char],
  at: Int,
  shop_size_words: Phrases,
  fillers: Phrases,
) {
  require 0 <= at < text.size

  rest = text[at..]
  size = max(size_words.longest_prefix(rest), shop_size_words.longest_prefix(rest))
  @size_word_end = max(@size_word_end, at + size)
  if size > 1 { @long_size_word_end = max(@long_size_word_end, at + size) }
  @qualifier_end = max(@qualifier_end, at + qualifier_size_at(text, at))
  if @context.is_labeled {
    @filler_end = max(@filler_end, at + fillers.longest_prefix(rest))
  }
}

// The first role that fits wins, so no filler can hide a measure or a qualifier.
fn Scan.role_at(self, text: [Char], at: Int, found: [Char]) -> Role {
  require 0 <= at < text.size

  // Every numeral and letter is a measure, apart from the 一 of an everyday word.
  claim if is_in_number(text[at], :without_one) or text[at].is_digit() { result == :measure }
  claim if is_in_number(text[at], :with_one) and not has_everyday_one(text) { result == :measure }

  c = text[at]
  if at < @size_word_end or is_measure_at(text, at, found, @context.may_be_unit) { return :measure }
  if at < @qualifier_end { return :qualifier }
  if @context.is_labeled and at < @filler_end { return :filler }
  if is_size_label(c) { return :size_label }
  if is_wording(c) { :wording } else { :punctuation }
}

fn is_measure_at(text: [Char], at: Int, found: [Char], may_be_unit: Bool) -> Bool {
  require 0 <= at < text.size

  c = text[at]
  if c.is_digit() or is_alphabetic(c) or is_numeral_at(text, at) { return true }
  if starts_with_everyday_word(text[at..]) { return false }

  // A word whose 一 is in doubt is kept whole, so 一米七一般 is merged with neither 一米七 nor
  // 一米七一.
  size_chars.has(c)
    or (at > 0 and is_one_in_doubt(text, at - 1))
    or (may_be_unit and is_unit(c))
    or is_sign_at(text, at)
    or is_joiner_at(text, at, found, may_be_unit)
}

// A unit may follow punctuation or 码, as in 120(公斤) and 38码以上.
fn Scan.context_after(self, role: Role, c: Char, at: Size) -> Context {
  match role {
    :measure => if is_alphabetic(c) or is_size_label(c) { :after_label } else { :after_measure }
    :qualifier => :after_wording  // It has no unit, so 男款 is the same size as 男码.
    :filler => if at + 1 == @filler_end { :after_label } else { :in_filler }
    :size_label => if @context.may_be_unit { :after_label } else { :after_wording }
    :wording => :after_wording
    :punctuation => @context
  }
}

// Whether a size of one character ends here. That could be part of any word, so it takes a 码 to
// tell 大码 from 大衣. 加大 needs none, and 多大 only asks for a size.
fn Scan.is_after_short_size(self, text: [Char], at: Int) -> Bool {
  require 0 <= at < text.size

  before = text[..at]
  before.last() is some(last)
    and size_chars.has(last)
    and @long_size_word_end < at
    and before is not [.., '多', _]
}

// Whether a measure would change the number before it, if the text between them were left out.
fn Scan.needs_gap_at(self, text: [Char], at: Int, found: [Char]) -> Bool {
  require 0 <= at < text.size

  last = found.last() else return false
  run_together(last, text[at])
    or @is_unit_after_label(text, at, found)
    or is_second_number(text, at, found, @context.may_be_unit)
}

// Whether only a label parts a number from what could be its unit. 6码的月底 mustn't be read as
// 6月底.
fn Scan.is_unit_after_label(self, text: [Char], at: Int, found: [Char]) -> Bool {
  require 0 <= at < text.size

  @context.is_labeled
    and at >= max(@size_word_end, @qualifier_end)
    and makes_amount(found, text[at..])
}

// Whether a number starts here whose signs would join it to the last one that was found.
fn is_second_number(text: [Char], at: Int, found: [Char], may_be_unit: Bool) -> Bool {
  require 0 <= at < text.size

  last = found.last() else return false
  if text[at] == '第' or not is_number_at(text, at) { return false }
  if not is_dash(text[at]) { return is_numeral(last) }

  // 39码-40 is a range, as 39-40 is, but 5度，-3度 is two numbers.
  is_range = may_be_unit and follows_amount(text, at, found)
  not is_range and (is_numeral(last) or ends_in_amount(found))
}
