type Few = Int where 0 <= it < 6

fn clues_of(pairs: Set<Few>) -> List<Clue> { pairs.map(pair => (u64(0), Int(pair))) }

test "an id with enough of the clues is found" (
  stored: List<Set<Few>>,
  sought: Set<Few>,
  more: Few,
) {
  var lookup = Lookup<Int>.new()
  for id, pairs in stored { lookup.add(id, clues_of(pairs)) }
  found = lookup.candidates(clues_of(sought), more + 1)
  for id, pairs in stored {
    expect found.has(id) or pairs.count(pair => sought.has(pair)) <= more
  }
}

test "a clue that's everywhere doesn't make everything a candidate" {
  var lookup = Lookup<Int>.new()
  for id in 1..100 { lookup.add(id, [(0, 0), (0, id)]) }
  expect lookup.candidates([(0, 0), (0, 7)], 2).keys() == [7]
}

test "removing every id leaves nothing behind" (stored: List<Set<Few>>) {
  var lookup = Lookup<Int>.new()
  for id, pairs in stored { lookup.add(id, clues_of(pairs)) }
  for id, pairs in stored { lookup.remove(id, clues_of(pairs)) }
  expect lookup.ids_by_clue.is_empty()
}
