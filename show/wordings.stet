// Keeps the wordings of the answers that are in force, and finds which answer a question should
// get.

import ./grouping { Percent, Topic }
import ./lookup { Clue, Lookup }
import /text/pairs { Pairs }

// A search that compares more wordings than this is worth remembering. Shorter ones would only fill
// the memory.
const long_search = 16

pub type AnswerId = Int

// An answer's id, and the position of one of its wordings.
pub type Place = (AnswerId, Int)

// One way to ask an answer's question. If its topic has no product, it's for the whole show.
pub data Wording { topic: Topic, pairs: Pairs }

pub type Wordings {
  pub readonly min_likeness: Percent,
  pub readonly all: Map<Place, Wording> = Map(),
  lookup: Lookup<Place> = Lookup.new(),

  // How many pairs the wordings of each topic have, including any that were removed.
  sizes: Map<Topic, Set<Size>> = Map(),

  // What the long searches found since the wordings last changed. A popular question such as
  // 什么时候发货 can match the wording for every region.
  winners: Map<(Topic, Pairs), AnswerId?> = Map(),
}
  // The lookup has every wording under each of its clues, and has nothing else.
  claim every place: Place, clue: Clue {
    @lookup.has(place, clue) == (@all.get(place) is some(wording) and wording.has_clue(clue))
  }

  claim every _, wording in @all {
    @sizes.get(wording.topic) is some(sizes) and sizes.has(wording.pairs.sorted.size)
  }

  // What's remembered is never stale.
  claim every asked, winner in @winners { is_choice(winner, @all, asked.0, asked.1, @min_likeness) }

// Whether a wording is for a question's product or the whole show, has its sizes, numbers and
// colors, and is enough like it.
pub spec fn Wording.fits(self, topic: Topic, pairs: Pairs, percent: Int) -> Bool {
  (@topic.product is none or @topic.product == topic.product)
    and @topic.measures == topic.measures
    and pairs.is_like(@pairs, percent)
}

// Whether this answer has a wording that fits, and that no other which fits beats. With none, it's
// whether no wording fits.
pub spec fn is_choice(
  winner: AnswerId?,
  all: Map<Place, Wording>,
  topic: Topic,
  pairs: Pairs,
  percent: Int,
) -> Bool {
  id = winner else return every _, wording in all { not wording.fits(topic, pairs, percent) }
  any place, best in all {
    place.0 == id and best.fits(topic, pairs, percent) and every other, rival in all {
      not (rival.fits(topic, pairs, percent) and beats(rival, other.0, best, id, pairs))
    }
  }
}

spec fn beats(a: Wording, a_id: AnswerId, b: Wording, b_id: AnswerId, pairs: Pairs) -> Bool {
  if pairs.percent_like(a.pairs) != pairs.percent_like(b.pairs) {
    pairs.percent_like(a.pairs) > pairs.percent_like(b.pairs)
  } else if (a.topic.product is none) != (b.topic.product is none) {
    b.topic.product is none
  } else {
    a_id > b_id
  }
}

pub fn Wordings.new(min_likeness: Percent) -> Wordings { Wordings { min_likeness } }

pub fn Wording.matches(self, topic: Topic, pairs: Pairs, min_likeness: Percent) -> Bool {
  claim result == @fits(topic, pairs, min_likeness)

  (@topic.product is none or @topic.product == topic.product)
    and @topic.measures == topic.measures
    and @pairs.likeness(pairs) >= min_likeness
}

// The most alike wording wins, then one for a product over one for the whole show, then the newest.
fn Wording.rank(self, pairs: Pairs, id: AnswerId) -> (Int, Bool, AnswerId) {
  (@pairs.likeness(pairs), @topic.product is not none, id)
}

// Wordings of each size are filed apart, since the size says just how many pairs a match must
// share. Otherwise 包邮吗 would be compared with the wordings for 新疆包邮吗 and every other
// region.
fn clues_of(topic: Topic, size: Size, pairs: Pairs) -> List<Clue> {
  hash = topic.hash() +% u64(size)
  pairs.sorted.map(pair => (hash, pair))
}

spec fn Wording.has_clue(self, clue: Clue) -> Bool {
  clue.0 == @topic.hash() +% u64(@pairs.sorted.size) and @pairs.sorted.has(clue.1)
}

fn Wording.clues(self) -> List<Clue> {
  claim every clue: Clue { result.has(clue) == @has_clue(clue) }
  claim result.all_distinct(clue => clue)

  clues_of(@topic, @pairs.sorted.size, @pairs)
}

pub fn Wordings.add(edit self, place: Place, take wording: Wording) {
  proved require not @all.has(place)
  claim @all.get(place) == old wording
  claim every other: Place { other == place or @all.get(other) == (old @all).get(other) }

  @lookup.add(place, wording.clues())
  @sizes.get_or_insert(wording.topic, Set()).add(wording.pairs.sorted.size)
  @all[place] = wording
  @winners.clear()
}

// Removes all of an answer's wordings.
pub fn Wordings.remove(edit self, id: AnswerId) {
  claim every place: Place {
    if place.0 == id { not @all.has(place) } else { @all.get(place) == (old @all).get(place) }
  }

  for place, wording in @all {
    invariant every other: Place, clue: Clue {
      @lookup.has(other, clue)
        == ((old @lookup).has(other, clue) and (_rest.has(other) or other.0 != id))
    }

    if place.0 == id { @lookup.remove(place, wording.clues()) }
  }

  @all.retain((place, _) => place.0 != id)
  @winners.clear()
}

// Returns the answer whose matching wording has the highest rank.
pub fn Wordings.best_for(edit self, topic: Topic, pairs: Pairs) -> AnswerId? {
  claim is_choice(result, @all, topic, pairs, @min_likeness)
  claim identical(@all, old @all)

  if not @winners.is_empty() and @winners.get((topic, pairs)) is some(winner) { return winner }

  places = @candidates(topic, pairs)
  winner = @best_of(places, topic, pairs)
  if places.size > long_search { @winners[(topic, pairs)] = winner }
  winner
}

fn Wordings.best_of(self, places: [Place], topic: Topic, pairs: Pairs) -> AnswerId? {
  proved require every place in places { @all.has(place) }
  proved require every place, wording in @all {
    if wording.fits(topic, pairs, @min_likeness) { places.has(place) }
  }

  claim is_choice(result, @all, topic, pairs, @min_likeness)

  matching = places.filter(place => @all[place].matches(topic, pairs, @min_likeness))
  (try matching.max_by(place => @all[place].rank(pairs, place.0))).0
}

// Returns every wording that matches, and perhaps some others.
fn Wordings.candidates(self, topic: Topic, pairs: Pairs) -> List<Place> {
  claim every place in result { @all.has(place) }
  claim every place, wording in @all {
    if wording.fits(topic, pairs, @min_likeness) { result.has(place) }
  }

  for_show = @candidates_in(Topic { ..topic, product: none }, pairs)
  if topic.product is none { for_show } else { for_show + @candidates_in(topic, pairs) }
}

// The same, of the wordings that have exactly this topic.
fn Wordings.candidates_in(self, topic: Topic, pairs: Pairs) -> List<Place> {
  claim every place in result { @all.has(place) }
  claim every place, wording in @all {
    if wording.topic == topic and pairs.is_like(wording.pairs, @min_likeness) { result.has(place) }
  }

  sizes = @sizes.get(topic) else return []
  var places = List<Place>()
  for size in sizes {
    invariant every place in places { @all.has(place) }
    invariant every place, wording in @all {
      if wording.topic == topic and pairs.is_like(wording.pairs, @min_likeness) {
        places.has(place) or _rest.has(wording.pairs.sorted.size)
      }
    }

    places += @candidates_of_size(topic, size, pairs)
  }

  places
}

fn Wordings.candidates_of_size(self, topic: Topic, size: Size, pairs: Pairs) -> List<Place> {
  claim every place in result { @all.has(place) }
  claim every place, wording in @all {
    if wording.is_sought(topic, size, pairs, @min_likeness) { result.has(place) }
  }

  needed = pairs.fewest_shared_with(size, @min_likeness)
  if needed > min(size, pairs.sorted.size) { return [] }
  clues = clues_of(topic, size, pairs)
  found = @lookup.candidates(clues, needed)
  prove every place, wording in @all {
    if wording.is_sought(topic, size, pairs, @min_likeness) { found.has(place) }
  } by {
    prove wording.topic.hash() == topic.hash()
    prove clues.count(clue => @lookup.has(place, clue)) >= pairs.shared_with(wording.pairs)
  }

  found.keys()
}

spec fn Wording.is_sought(self, topic: Topic, size: Size, pairs: Pairs, percent: Int) -> Bool {
  @topic == topic and @pairs.sorted.size == size and pairs.is_like(@pairs, percent)
}
