// Finds the few groups that a question could match, so that it needn't be compared with them all.

// Stands for one character pair within one topic. Two that collide only cost a wasted comparison.
pub type Clue = (u64, Int)

pub type Lookup { ids_by_clue: Map<Clue, Set<Int>> = Map() }

pub fn Lookup.new() -> Lookup { Lookup {} }

pub fn Lookup.add(edit self, id: Int, clues: [Clue]) {
  for clue in clues { @ids_by_clue.get_or_insert(clue, Set()).add(id) }
}

pub fn Lookup.remove(edit self, id: Int, clues: [Clue]) {
  for clue in clues {
    edit ids =
      @ids_by_clue.get(clue) else panic("an id is removed with the clues that it was added with")
    ids.swap_remove(id)
    if ids.is_empty() { @ids_by_clue.swap_remove(clue) }
  }
}

// Returns every id that has at least `needed` of the clues, and perhaps some others.
//
// Such an id can't miss all of any `clues.size - needed + 1` of them, so only that many are looked
// up. Choosing the rarest skips the pairs that half the chat has in common, such as 多少.
pub fn Lookup.candidates(self, clues: [Clue], needed: Int) -> Set<Int> {
  require needed >= 1

  by_rarity = clues.sorted_by(clue => @ids_by_clue.get(clue)?.size else 0)
  var found = Set<Int>()
  for clue in by_rarity.first_items(max(clues.size - needed + 1, 0)) {
    if @ids_by_clue.get(clue) is some(ids) { found.add_all(ids) }
  }

  found
}
