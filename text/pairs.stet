// Compares two wordings by the pairs of neighboring characters that they share, which needs no
// spaces and no dictionary. 包邮吗 has the pairs 包邮 and 邮吗.

import ./folding
import ./phrases { Phrases }

pub type Pair = Int

// A name with this many letters, such as a model's, would outweigh the question that it's in.
const long_name_letters = 5

// The different pairs in a wording, in rising order.
pub type Pairs { pub readonly sorted: List<Pair> }
  claim every late in 0..@sorted.size {
    every early in 0..late { @sorted[early] < @sorted[late] }
  }

// How many of these pairs the other wording has too.
pub spec fn Pairs.shared_with(self, other: Pairs) -> Int {
  @sorted.count(pair => other.sorted.has(pair))
}

// Whether the pairs that both have are at least this percentage of the two wordings' pairs.
pub spec fn Pairs.is_like(self, other: Pairs, percent: Int) -> Bool {
  @shared_with(other) > 0
    and 200 * @shared_with(other) >= percent * (@sorted.size + other.sorted.size)
}

// That percentage, rounded down.
pub spec fn Pairs.percent_like(self, other: Pairs) -> Int {
  200 * @shared_with(other) / max(@sorted.size + other.sorted.size, 1)
}

// Punctuation, emoji, filler words and long names are left out. If that leaves one character, it's
// paired with itself, and if it would leave none, the fillers and names stay.
pub fn Pairs.of(text: [Char], fillers: Phrases) -> Pairs {
  claim if text.any(folding.is_wording) { result.sorted.size > 0 }

  is_filler = fillers.cover(text)
  is_name = cover_long_names(text)
  var wording = List<Char>()
  for at, c in text {
    if folding.is_wording(c) and not is_filler[at] and not is_name[at] { wording.push(c) }
  }

  if wording.is_empty() { wording = text.filter(folding.is_wording) }
  if wording is [only] { wording.push(only) }

  var sorted = List<Pair>()
  for at in 1..wording.size { sorted.push((Int(wording[at - 1]) << 21) + Int(wording[at])) }
  sorted.sort()
  sorted.dedup()
  Pairs { sorted }
}

// Says of each character whether it's in a long name, which is a run of letters, digits and spaces.
fn cover_long_names(text: [Char]) -> List<Bool> {
  claim result.size == text.size

  var covered = List<Bool>(), letters = 0
  for at, c in text {
    if folding.is_alphabetic(c) {
      letters += 1
    } else if not c.is_digit() and c != ' ' {
      covered.grow_to(at, letters >= long_name_letters)
      covered.push(false)
      letters = 0
    }
  }

  covered.grow_to(text.size, letters >= long_name_letters)
  covered
}

// Returns how many of the two wordings' pairs are in both, as a percentage that's rounded down.
// This is the Dice coefficient.
pub fn Pairs.likeness(self, other: Pairs) -> Int {
  claim every percent in 1..=100 { (result >= percent) == other.is_like(self, percent) }
  claim result == other.percent_like(self)

  var mine = 0, theirs = 0, in_both = 0
  while mine < @sorted.size and theirs < other.sorted.size {
    invariant in_both == other.sorted[..theirs].count(pair => @sorted.has(pair))
    invariant every i in 0..mine {
      every j in theirs..other.sorted.size { @sorted[i] < other.sorted[j] }
    }

    a = @sorted[mine]
    b = other.sorted[theirs]
    if a <= b { mine += 1 }
    if b <= a { theirs += 1 }
    if a == b { in_both += 1 }
  }

  if in_both == 0 { 0 } else { 200 * in_both / (@sorted.size + other.sorted.size) }
}

// Returns the fewest of these pairs that any other wording must have, to reach a likeness. The best
// that it can do is to have no others.
pub fn Pairs.fewest_shared(self, likeness: Int) -> Int {
  require 1 <= likeness <= 100
  claim result >= 1
  claim every other: Pairs {
    if @is_like(other, likeness) { @shared_with(other) >= result }
  } by {
    shares_at_most_all(self, other)
  }

  max((@sorted.size * likeness).ceil_div(200 - likeness), 1)
}

// The same, for another wording that's known to have `size` pairs.
pub fn Pairs.fewest_shared_with(self, size: Size, likeness: Int) -> Int {
  require 1 <= likeness <= 100
  claim result >= 1
  claim every other: Pairs {
    if other.sorted.size == size and @is_like(other, likeness) {
      result <= @shared_with(other) <= min(size, @sorted.size)
    }
  } by {
    shares_at_most_all(self, other)
  }

  max(((@sorted.size + size) * likeness).ceil_div(200), 1)
}

// So a question is always like an exact repeat of itself.
pub proof fn is_like_itself(pairs: Pairs, percent: Int) {
  require pairs.sorted.size > 0, percent <= 100
  claim pairs.is_like(pairs, percent)
}

proof fn shares_at_most_all(pairs: Pairs, other: Pairs) {
  claim pairs.shared_with(other) <= other.sorted.size

  pigeonhole(pairs.sorted.filter(pair => other.sorted.has(pair)), pair => pair, other.sorted)
}
