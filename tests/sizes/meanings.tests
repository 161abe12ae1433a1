// Helpers for the tests in this folder, which check that questions are grouped by the sizes that
// they mean. Each of the other files is for one kind of thing that keeps questions apart.

import digest { Outcome, Settings }
import /tests/chat { four_sets, loosest, new_show, outcomes_of, plain_settings, say }

// A way to write part of a question, and what it says about the size.
pub data Part { text: Text, meaning: Text }

pub fn spellings(meaning: Str, texts: [Str]) -> List<Part> {
  texts.map(text => Part { text, meaning })
}

// Each of these words is meant just as it's written.
pub fn each_of(words: Str) -> List<Part> {
  words.words().map(word => Part { text: word, meaning: word })
}

// Returns every text that has one choice from each of these lists, in this order.
pub fn every_joining(lists: [List<Part>]) -> List<Part> {
  var joined = spellings("", [""])
  for parts in lists {
    joined = joined.flat_map(start => parts.map(part => Part {
      text: start.text + part.text,
      meaning: "{start.meaning} {part.meaning}",
    }))
  }

  joined
}

// Asks about each part, as many viewers and as one, and checks that parts are grouped exactly when
// they have the same meaning.
pub fn expect_grouped_by_meaning(parts: [Part], settings: Settings = four_sets) {
  for again in [Outcome.joined, :repeated] {
    var show = new_show(loosest(settings))
    var asked = Set<Text>()
    for at, part in parts {
      viewer = "viewer {if again == :joined { at } else { 0 }}"
      expected: Outcome = if asked.has(part.meaning) { again } else { :started }
      expect (part.text, say(edit show, viewer, "{part.text}，可以吗")) == (part.text, expected)
      asked.add(part.meaning)
    }
  }
}

// Whether a second viewer's question joins the first's, at a likeness that any shared pair meets.
pub fn is_merged(first: Str, second: Str) -> Bool {
  outcomes = outcomes_of(["{first}可以吗", "{second}可以吗"], loosest(plain_settings))
  expect outcomes is [:started, :started | :joined]
  outcomes[1] == :joined
}

pub fn expect_apart_if_meanings_differ(parts: [Part]) {
  for at, late in parts {
    for early in parts[..at] {
      if early.meaning == late.meaning { continue }
      expect (early.text, late.text, is_merged(early.text, late.text))
        == (early.text, late.text, false)
    }
  }
}
