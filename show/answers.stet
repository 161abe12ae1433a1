// Keeps the host's written answers, and finds the one that a question should get.

import ./grouping { Percent, Question, Topic }
import /text/pairs { Pairs }

// This is stricter than grouping, since nobody checks a reply before it's sent.
const strict_likeness = 80

pub type AnswerId = Int

// One way to ask an answer's question. If its topic has no product, it's for the whole show.
pub data Wording { topic: Topic, pairs: Pairs }

pub data Answer { text: Text, wordings: List<Wording>, given_to: Set<Text> = Set() }

pub type Answers {
  pub readonly min_likeness: Percent,
  pub readonly in_force: Map<AnswerId, Answer> = Map(),
  pub readonly next_id: AnswerId = 1,
}

// `grouping_likeness` is the least that puts two questions in one group.
pub fn Answers.new(grouping_likeness: Percent) -> Answers {
  Answers { min_likeness: max(grouping_likeness, strict_likeness) }
}

fn Wording.matches(self, topic: Topic, pairs: Pairs, min_likeness: Percent) -> Bool {
  (@topic.product is none or @topic.product == topic.product)
    and @topic.measures == topic.measures
    and @pairs.likeness(pairs) >= min_likeness
}

pub fn Answers.add(edit self, take text: Text, take wordings: List<Wording>) -> AnswerId {
  id = @next_id
  @next_id += 1
  @in_force[id] = Answer { text, wordings }
  id
}

// Returns the answer with the most alike matching wording. Of equals, one for a product beats one
// for the whole show, and then the newest wins.
pub fn Answers.best_for(self, question: Question) -> AnswerId? {
  var ranks = List<(Int, Bool, AnswerId)>()
  for id, answer in @in_force {
    for wording in answer.wordings {
      if wording.matches(question.topic, question.pairs, @min_likeness) {
        ranks.push((wording.pairs.likeness(question.pairs), wording.topic.product is not none, id))
      }
    }
  }

  (try ranks.max()).2
}

// Records that a viewer is given an answer. Returns false if they already were.
pub fn Answers.give_to(edit self, id: AnswerId, viewer: Str) -> Bool {
  require @in_force.has(id)

  @in_force[id].given_to.add(viewer)
}

pub fn Answers.withdraw(edit self, id: AnswerId) {
  require @in_force.has(id)

  @in_force.swap_remove(id)
}
