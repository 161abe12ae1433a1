// Finds the one question in a comment that's typed several times over, such as 有39吗有39吗.

import ./cues { Cues }
import ./everyday { has_everyday_one }
import ./folding { as_read, fold }
import ./measures { measures_in }
import ./number_proofs { is_copies_of, is_in_number, numbers_in, numbers_join, Numerals }
import ./numbers { is_inside_number }
import ./phrases { Phrases }

// If folded text is just two or more copies of a question, with or without gaps after them, returns
// the shortest such question. Otherwise returns all of the text.
pub fn single_copy(text: [Char], cues: Cues) -> [Char] {
  claim result == text or (text.starts_with(result) and cues.kind_of(result) == :question)

  // It has all of the text's numbers, and no others.
  claim has_numbers_of(text, result, :without_one) and has_numbers_of(text, result, :with_one)

  // Each copy has an equal share of what isn't a gap, so even a huge text has few sizes to try.
  total = text.count(c => not is_gap(c))
  var share = 0
  for at, c in text {
    if is_gap(c) { continue }
    share += 1
    if share > total / 2 { break }
    if total % share != 0 { continue }

    piece = text[..at + 1]
    ending = ending_of_copies(text, piece.size) else continue
    if cues.kind_of(piece) == :question { return piece }

    // Its cue may be in the gap, as in 有39?有39?.
    with_ending = text[..piece.size + ending]
    proof gap_adds_nothing(text, piece.size, with_ending.size, :without_one)
    proof gap_adds_nothing(text, piece.size, with_ending.size, :with_one)
    if cues.kind_of(with_ending) == :question { return with_ending }
  }

  text
}

// Given the size of a text's single copy, returns that copy with the gap that all the copies end
// with. So 怎么卖?怎么卖? gives 怎么卖?, where its single copy is 怎么卖.
pub fn copy_with_ending(text: [Char], size: Size) -> [Char] {
  if not (0 < size < text.size) { return text }
  text[..size + (ending_of_copies(text, size) else 0)]
}

// Two comments that could be merged have the same numbers, as their viewers typed them, though each
// may have them several times over.
pub proof fn numbers_stay_apart(
  a: Str,
  b: Str,
  cues: Cues,
  shop_size_words: Phrases,
  fillers: Phrases,
) {
  spec one_a = single_copy(fold(a), cues)
  spec one_b = single_copy(fold(b), cues)
  spec has_one = has_everyday_one(one_a) or has_everyday_one(one_b)
  spec numerals = if has_one { Numerals.without_one } else { Numerals.with_one }
  claim if measures_in(one_a, shop_size_words, fillers)
      == measures_in(one_b, shop_size_words, fillers) {
    has_numbers_of(as_read(a), one_a, numerals) and has_numbers_of(as_read(b), one_a, numerals)
  }
}

// Whether a text's numbers are just those of a piece, once or several times over.
spec fn has_numbers_of(text: [Char], piece: [Char], numerals: Numerals) -> Bool {
  is_copies_of(numbers_in(text, numerals), numbers_in(piece, numerals))
}

// If the text is just copies of its first `size` characters, returns how much of the gap after the
// first copy follows all the others too.
fn ending_of_copies(text: [Char], size: Int) -> Size? {
  require 0 < size <= text.size
  claim if result is some(ending) {
    size + ending <= text.size and text[size..size + ending].all(is_gap)
  }

  claim if result is not none {
    has_numbers_of(text, text[..size], :without_one)
      and has_numbers_of(text, text[..size], :with_one)
  }

  opening = gap_size(text)  // Every copy has this, as in ?有39吗?有39吗.
  var start = 0, ending = gap_size(text[size..])
  while start < text.size {
    // All before `start` is copies and gaps, so it has the piece's numbers, with or without 一.
    invariant start == 0
      or (has_numbers_of(text[..start], text[..size], :without_one)
        and has_numbers_of(text[..start], text[..size], :with_one))

    if not text[start..].starts_with(text[..size]) or is_inside_number(text, start) { return none }
    end = start + size
    gap_end = end + gap_size(text[end..])
    next = if gap_end == text.size { gap_end } else { gap_end - opening }
    if next < end { return none }
    proof next_copy(text, size, start, next, :without_one)
    proof next_copy(text, size, start, next, :with_one)
    ending = text[size..size + ending].common_prefix(text[end..next]).size
    start = next
  }

  ending
}

// One more copy at `start`, and a gap up to `next`, add the piece's numbers once more.
proof fn next_copy(text: [Char], size: Int, start: Int, next: Int, numerals: Numerals) {
  require 0 <= start and 0 < size and start + size <= next <= text.size
  require text[start..start + size] == text[..size]
  require every at in start + size..next { is_gap(text[at]) }
  require start == 0 or has_numbers_of(text[..start], text[..size], numerals)
  require start == 0
    or not (is_in_number(text[start - 1], numerals) and is_in_number(text[start], numerals))
  claim has_numbers_of(text[..next], text[..size], numerals)

  gap_adds_nothing(text, start + size, next, numerals)
  numbers_join(text[..start], text[..size], numerals)
}

proof fn gap_adds_nothing(text: [Char], start: Int, end: Int, numerals: Numerals) {
  require 0 <= start <= end <= text.size, every at in start..end { is_gap(text[at]) }
  claim numbers_in(text[..end], numerals) == numbers_in(text[..start], numerals)

  if start < end {
    prove not is_in_number(text[end - 1], numerals)
    gap_adds_nothing(text, start, end - 1, numerals)
  }
}

// Returns the size of the gap that the text starts with.
fn gap_size(text: [Char]) -> Size { text.find_where(c => not is_gap(c)) else text.size }

// Folding has already made the wide forms of these narrow.
fn is_gap(c: Char) -> Bool { c is ' ' | ',' | '、' | '?' | '!' }
