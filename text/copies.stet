// Finds the one question in a comment that's typed several times over, such as 有39吗有39吗.

import ./cues { Cues }
import ./measures { is_inside_number }

// If folded text is just two or more copies of a question, with or without gaps after them, returns
// the shortest such question. Otherwise returns all of the text.
pub fn single_copy(text: [Char], cues: Cues) -> [Char] {
  claim result == text or (text.starts_with(result) and cues.kind_of(result) == :question)

  // Each copy has an equal share of what isn't a gap, so even a huge text has few sizes to try.
  total = text.count(c => not is_gap(c))
  var share = 0
  for at, c in text {
    if is_gap(c) { continue }
    share += 1
    if share > total / 2 { break }
    if total % share != 0 { continue }

    piece = text[..at + 1]
    ending = ending_of_copies(text, piece.size) else continue
    if cues.kind_of(piece) == :question { return piece }

    // Its cue may be in the gap, as in 有39?有39?.
    with_ending = text[..piece.size + ending]
    if cues.kind_of(with_ending) == :question { return with_ending }
  }

  text
}

// If the text is just copies of its first `size` characters, returns how much of the gap after the
// first copy follows all the others too.
fn ending_of_copies(text: [Char], size: Int) -> Size? {
  require 0 < size <= text.size
  claim if result is some(ending) { size + ending <= text.size }

  opening = gap_size(text)  // Every copy has this, as in ?有39吗?有39吗.
  var start = 0, ending = text[size..]
  while start < text.size {
    if not text[start..].starts_with(text[..size]) or is_inside_number(text, start) { return none }
    end = start + size
    gap_end = end + gap_size(text[end..])
    start = if gap_end == text.size { gap_end } else { gap_end - opening }
    if start < end { return none }
    ending = ending.common_prefix(text[end..start])
  }

  ending.size
}

// Returns the size of the gap that the text starts with.
fn gap_size(text: [Char]) -> Size { text.find_where(c => not is_gap(c)) else text.size }

// Folding has already made the wide forms of these narrow.
fn is_gap(c: Char) -> Bool { c is ' ' | ',' | '、' | '?' | '!' }
