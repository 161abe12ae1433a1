// Finds the few groups or wordings that a question could match, so that it needn't be compared with
// them all.

// Stands for one character pair within one topic. Two that collide only cost a wasted comparison.
pub type Clue = (u64, Int)

pub type Lookup<Id: Key + Plain> { ids_by_clue: Map<Clue, Set<Id>> = Map() }

// Whether the id is filed under this clue.
pub spec fn Lookup.has(self, id: Id, clue: Clue) -> Bool {
  @ids_by_clue.get(clue) is some(ids) and ids.has(id)
}

pub fn Lookup.new() -> Lookup<Id> { Lookup {} }

pub fn Lookup.add(edit self, id: Id, clues: [Clue]) {
  claim every other: Id, sought: Clue {
    @has(other, sought) == ((old self).has(other, sought) or (other == id and clues.has(sought)))
  }

  for at, clue in clues {
    invariant every other: Id, sought: Clue {
      @has(other, sought)
        == ((old self).has(other, sought) or (other == id and clues[..at].has(sought)))
    }

    @ids_by_clue.get_or_insert(clue, Set()).add(id)
  }
}

pub fn Lookup.remove(edit self, id: Id, clues: [Clue]) {
  proved require clues.all_distinct(clue => clue), every clue in clues { @has(id, clue) }
  claim every other: Id, sought: Clue {
    @has(other, sought)
      == ((old self).has(other, sought) and not (other == id and clues.has(sought)))
  }

  for at, clue in clues {
    invariant every other: Id, sought: Clue {
      @has(other, sought)
        == ((old self).has(other, sought) and not (other == id and clues[..at].has(sought)))
    }

    prove @has(id, clue)
    edit ids = @ids_by_clue[clue]
    ids.swap_remove(id)
    if ids.is_empty() { @ids_by_clue.swap_remove(clue) }
  }
}

// Returns every id that has at least `needed` of the clues, and perhaps some others.
//
// Such an id can't miss all of any `clues.size - needed + 1` of them, so only that many are looked
// up. Choosing the rarest skips the pairs that half the chat has in common, such as 多少.
pub fn Lookup.candidates(self, clues: [Clue], needed: Int) -> Set<Id> {
  require needed >= 1
  claim every id: Id {
    if clues.count(clue => @has(id, clue)) >= needed { result.has(id) }
  }

  claim every id in result {
    any clue in clues { @has(id, clue) }
  }

  by_rarity = clues.sorted_by(clue => @ids_by_clue.get(clue)?.size else 0)
  rarest = by_rarity.first_items(max(clues.size - needed + 1, 0))
  var found = Set<Id>()
  for at, clue in rarest {
    invariant every id: Id { found.has(id) == rarest[..at].any(done => @has(id, done)) }

    if @ids_by_clue.get(clue) is some(ids) { found.add_all(ids) }
  }

  prove every id: Id {
    if not found.has(id) { clues.count(clue => @has(id, clue)) < needed }
  } by {
    prove rarest.count(clue => @has(id, clue)) == 0
    prove by_rarity == rarest + by_rarity[rarest.size..]
    count_join(rarest, by_rarity[rarest.size..], clue => @has(id, clue))
    prove by_rarity.count(clue => @has(id, clue)) < needed
  }

  found
}
