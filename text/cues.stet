// Tells questions from cheering, by the phrases that the show supplies.

import ./folding
import ./phrases { Phrases }

pub type Kind = question | cheer | chatter

pub data Cues { questions: Phrases, cheers: Phrases }

// A comment is a question if it has a question cue, and some wording, outside of its cheers. So
// with the cheers 好看 and 怎么这么, 好看吗 is a question and 怎么这么好看 isn't. Nor is a bare
// "???".
pub fn Cues.kind_of(self, text: [Char]) -> Kind {
  claim if result == :question { text.any(folding.is_wording) }

  is_cheer = @cheers.cover(text)
  var has_cue = false, has_wording = false
  for at, c in text {
    cue_size = @questions.longest_prefix(text[at..])
    if is_cheer[at..at + cue_size].has(false) { has_cue = true }
    if not is_cheer[at] and folding.is_wording(c) { has_wording = true }
  }

  if has_cue and has_wording { :question } else if is_cheer.has(true) { :cheer } else { :chatter }
}
