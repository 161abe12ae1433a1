// Helpers for tests that call the modules in this folder directly.

import ./folding
import ./pairs { Pairs }
import ./phrases { Phrases }

pub fn phrases_of(texts: [Text]) -> Phrases { Phrases.of(texts) else panic("none is blank") }

pub const no_phrases = phrases_of([])

pub fn text_of(chars: [Char]) -> Text { chars.map(c => "{c}").join("") }

pub fn pairs_in(text: Str) -> Pairs { Pairs.of(folding.fold(text), no_phrases) }
