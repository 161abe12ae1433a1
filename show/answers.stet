// Keeps the host's written answers, and who has been given each.

import ./grouping { Group, GroupId, Percent, Topic }
import ./wordings { is_choice, AnswerId, Place, Wording, Wordings }
import /text/pairs { Pairs }

// This is stricter than grouping, since nobody checks a reply before it's sent.
const strict_likeness = 80

pub data Entry { text: Text, given_to: Set<Text> }

pub type Answers {
  pub readonly in_force: Map<AnswerId, Entry> = Map(),
  pub readonly wordings: Wordings,
  pub readonly next_id: AnswerId = 1,

  // Each answer that has gone to a viewer, even if it has since been withdrawn.
  pub readonly sent: ProofOnly<List<(AnswerId, Text)>> = proof_only([]),
}
  claim every id, _ in @in_force { id < @next_id }
  claim every place, _ in @wordings.all { @in_force.has(place.0) }

  // No viewer is given the same answer twice.
  claim @sent.all_distinct(sending => sending)
  claim every sending in @sent { sending.0 < @next_id }
  claim every id, entry in @in_force {
    every viewer: Text { entry.given_to.has(viewer) == @sent.has((id, viewer)) }
  }

// Whether a question matches any answer that's in force.
pub spec fn Answers.covers(self, topic: Topic, pairs: Pairs) -> Bool {
  any _, wording in @wordings.all { wording.fits(topic, pairs, @wordings.min_likeness) }
}

// Whether this answer is in force, and is the best of those that a question matches.
pub spec fn Answers.is_winner(self, id: AnswerId, topic: Topic, pairs: Pairs) -> Bool {
  @in_force.has(id) and is_choice(id, @wordings.all, topic, pairs, @wordings.min_likeness)
}

// Whether the answer with this id has just this text and these wordings.
pub spec fn Answers.has(self, id: AnswerId, text: Str, wordings: [Wording]) -> Bool {
  @in_force.get(id)?.text == text and every place: Place {
    if place.0 == id { @wordings.all.get(place) == wordings.get(place.1) }
  }
}

// Whether the same answers are in force, with the same texts and wordings, apart from any one.
pub spec fn Answers.keeps_all_but(self, was: Answers, changed: AnswerId?) -> Bool {
  (every id: AnswerId {
    id == changed or @in_force.get(id)?.text == was.in_force.get(id)?.text
  })
    and every place: Place {
      place.0 == changed or @wordings.all.get(place) == was.wordings.all.get(place)
    }
}

// `grouping_likeness` is the least that puts two questions in one group.
pub fn Answers.new(grouping_likeness: Percent) -> Answers {
  Answers { wordings: Wordings.new(max(grouping_likeness, strict_likeness)) }
}

pub fn Answers.add(edit self, take entry: Entry, wordings: [Wording]) -> AnswerId {
  claim result == old @next_id and @next_id == result + 1
  claim @has(result, (old entry).text, wordings) and @keeps_all_but(old self, result)
  claim @sent == old @sent + (old entry).given_to.keys().map(viewer => (result, viewer))

  id = @next_id
  @next_id += 1
  @sent = proof_only(@sent + entry.given_to.keys().map(viewer => (id, viewer)))
  @in_force[id] = entry
  for at, wording in wordings {
    invariant every place: Place {
      @wordings.all.get(place)
        == if place.0 == id { wordings[..at].get(place.1) } else { (old @wordings.all).get(place) }
    }

    @wordings.add((id, at), wording)
  }

  id
}

pub fn Answers.withdraw(edit self, id: AnswerId) {
  claim not @in_force.has(id) and @keeps_all_but(old self, id)

  @in_force.swap_remove(id)
  @wordings.remove(id)
}

pub fn Answers.best_for(edit self, topic: Topic, pairs: Pairs) -> AnswerId? {
  claim if result is some(id) { @is_winner(id, topic, pairs) } else { not @covers(topic, pairs) }
  claim if result is some(id) { @in_force.has(id) }
  claim identical(@wordings.all, old @wordings.all)

  @wordings.best_for(topic, pairs)
}

// Records that a viewer is given an answer. Returns false if they already were.
pub fn Answers.give_to(edit self, id: AnswerId, viewer: Text) -> Bool {
  require @in_force.has(id)
  claim result == not (old @sent).has((id, viewer))
  claim @sent == if result { old @sent + [(id, viewer)] } else { old @sent }
  claim @in_force.has(id)
  claim @keeps_all_but(old self, none)

  is_new = @in_force[id].given_to.add(viewer)
  if is_new { @sent = proof_only(@sent + [(id, viewer)]) }
  is_new
}

spec fn any_fits(wordings: [Wording], topic: Topic, pairs: Pairs, percent: Int) -> Bool {
  any wording in wordings { wording.fits(topic, pairs, percent) }
}

pub spec fn is_closed_by(wordings: [Wording], group: Group, percent: Int) -> Bool {
  group.shown_at is none and any_fits(wordings, group.first.topic, group.first.pairs, percent)
}

// Whether the viewer is counted in a group that the wordings close, for a comment that they fit.
pub spec fn is_waiting_in(viewer: Str, group: Group, wordings: [Wording], percent: Int) -> Bool {
  is_closed_by(wordings, group, percent)
    and group.viewers.get(viewer) is some(own)
    and any_fits(wordings, group.first.topic, own, percent)
}

fn any_matches(wordings: [Wording], topic: Topic, pairs: Pairs, min_likeness: Percent) -> Bool {
  claim result == any_fits(wordings, topic, pairs, min_likeness)

  wordings.any(wording => wording.matches(topic, pairs, min_likeness))
}

// Whether an answer with these wordings closes the group.
pub fn closes(wordings: [Wording], group: Group, min_likeness: Percent) -> Bool {
  claim result == is_closed_by(wordings, group, min_likeness)

  group.is_waiting() and any_matches(wordings, group.first.topic, group.first.pairs, min_likeness)
}

// Returns the viewers of the groups that these wordings close, if their own comment matches too.
// They're in the order of the groups, and then in the order they were counted.
pub fn waiting_viewers(
  wordings: [Wording],
  groups: Map<GroupId, Group>,
  min_likeness: Percent,
) -> Set<Text> {
  claim every viewer: Text {
    result.has(viewer)
      == any _, group in groups { is_waiting_in(viewer, group, wordings, min_likeness) }
  }

  var viewers = Set<Text>()
  for _, group in groups {
    if not closes(wordings, group, min_likeness) { continue }
    for viewer, pairs in group.viewers {
      if any_matches(wordings, group.first.topic, pairs, min_likeness) { viewers.add(viewer) }
    }
  }

  viewers
}
