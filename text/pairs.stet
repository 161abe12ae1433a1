// Compares two wordings by the pairs of neighboring characters that they share, which needs no
// spaces and no dictionary. 包邮吗 has the pairs 包邮 and 邮吗.

import ./folding
import ./phrases { Phrases }

pub type Pair = Int

// The different pairs in a wording, in rising order.
pub type Pairs { pub readonly sorted: List<Pair> }

// Punctuation, emoji and filler words are left out. If that leaves one character, it's paired with
// itself, and if it would leave none, the fillers stay.
pub fn Pairs.of(text: [Char], fillers: Phrases) -> Pairs {
  is_filler = fillers.cover(text)
  var wording = List<Char>()
  for at, c in text {
    if folding.is_wording(c) and not is_filler[at] { wording.push(c) }
  }

  if wording.is_empty() { wording = text.filter(folding.is_wording) }
  if wording is [only] { wording.push(only) }

  var sorted = List<Pair>()
  for at in 1..wording.size { sorted.push((Int(wording[at - 1]) << 21) + Int(wording[at])) }
  sorted.sort()
  sorted.dedup()
  Pairs { sorted }
}

// Returns how many of the two wordings' pairs are in both, as a percentage that's rounded down.
// This is the Dice coefficient.
pub fn Pairs.likeness(self, other: Pairs) -> Int {
  var mine = 0, theirs = 0, in_both = 0
  while mine < @sorted.size and theirs < other.sorted.size {
    a = @sorted[mine]
    b = other.sorted[theirs]
    if a <= b { mine += 1 }
    if b <= a { theirs += 1 }
    if a == b { in_both += 1 }
  }

  if in_both == 0 { 0 } else { 200 * in_both / (@sorted.size + other.sorted.size) }
}

// Returns the fewest of these pairs that any other wording must have, to reach a likeness. The best
// that it can do is to have no others.
pub fn Pairs.fewest_shared(self, likeness: Int) -> Int {
  require 1 <= likeness <= 100

  max((@sorted.size * likeness).ceil_div(200 - likeness), 1)
}
