import ./folding
import ./helpers { phrases_of, text_of }

const show_cues = Cues { questions: phrases_of(["吗", "?"]), cheers: phrases_of(["好看"]) }

fn single(text: Str) -> Text { text_of(single_copy(folding.fold(text), show_cues)) }

test "the single copy is the shortest piece that's a question" {
  expect single("有39吗".repeat(each(1..13))) == "有39吗"
  expect single("有39？？有39？！") == "有39?"
  expect single("包邮包邮?包邮包邮?") == "包邮包邮?"
  expect single("1吗11吗1 1吗11吗1") == "1吗11吗1"
}

test "anything else is left whole" {
  text =
    each("", "??", "有39?有39", "好看?好看?", "有吗有吗有", "有吗。有吗", "?有吗有吗", "有,吗有吗")
  expect single(text) == text
}

// The slow way to tell if a text is at least `needed` more copies of a piece, and gaps.
fn is_more_copies(rest: Str, piece: Str, needed: Int, is_after_digit: Bool) -> Bool {
  if rest.is_empty() { return needed <= 0 }
  if rest.strip_prefix(piece) is some(after) and not (is_after_digit and piece.starts_with("1")) {
    if is_more_copies(after, piece, needed - 1, piece.ends_with("1")) { return true }
  }

  rest[0] is '?' | ',' and is_more_copies(rest[1..], piece, needed, false)
}

fn slow_single(text: Str) -> Text {
  var piece = ""
  for c in text.chars {
    piece.push_char(c)
    has_wording = not piece.trim_chars(ascii_set("?,")).is_empty()
    is_question = has_wording and (piece.contains("吗") or piece.contains("?"))
    if is_question and is_more_copies(text, piece, 2, false) { break }
  }

  piece
}

test "every short text has the single copy that a search of all its pieces finds" {
  var texts: List<Text> = [""]
  for _ in 0..8 {
    texts = texts.flat_map(text => "1吗?,".chars.map(c => "{text}{c}"))
    for text in texts {
      // A piece may keep more of its last gap than its cue needs, which changes no comparison.
      (found, shortest) = (single(text), slow_single(text))
      expect found.strip_prefix(shortest) is some(more)
        and more.trim_chars(ascii_set("?,")).is_empty()
        and (found == text) == (shortest == text)
    }
  }
}
