// Builds debates whose words and turns are known, so it doesn't rely on the plain version, which
// could share a mistaken rule.

import quotefold { Passage, Span, Transcript }
import random
import ./helpers { any_of, paged }

// Each is typeset in the first way, and quoted in the second. Many start or end as another does.
const vocabulary: List<(Text, Text)> = [
  ("can", "Can"),
  ("can’t", "can't"),
  ("legal", "[L]egal"),
  ("il-\nPage 3\nlegal", "illegal"),
  ("sign", "sign"),
  ("re-sign", "re-sign"),
  ("£15", "£15"),
  ("£15,000", "£15000"),
  ("10–\n15", "10-15"),
  ("15", "15"),
  ("o\u{fb03}ce", "office"),
  ("off", "off"),
]

const gaps: List<Text> = [" ", " ", ", ", "—", "\n", " [Hear, hear.] ", "\nPage 4\n"]

data Said { word: Size, turn: Size, span: Span }

fn any_debate(edit rng: random.Rng) -> (Text, List<Said>) {
  var text = "", all_said = List<Said>()
  for turn in 0..6 {
    text.add("\nMember {turn}: ")
    for _ in 0..1 + rng.below(20) {
      word = rng.below(vocabulary.size)
      start = text.size
      text.add(vocabulary[word].0)
      all_said.push(Said { word, turn, span: Span { start, end: text.size } })
      text.add(any_of(gaps, edit rng))
    }
  }

  (text, all_said)
}

fn said_in(all_said: [Said], span: Span) -> List<Said> {
  inside = all_said.filter(said => said.span.start < span.end and span.start < said.span.end)
  expect inside[0].span.start == span.start and inside[inside.size - 1].span.end == span.end
  inside
}

fn expect_just_these_words(passage: Passage, words: [Size], all_said: [Said]) {
  inside = said_in(all_said, passage.span)
  expect inside.all(said => passage.speaker == "Member {said.turn}")
  omitted =
    passage.edits.filter_map(each => each.omitted?.span).flat_map(span => said_in(all_said, span))
  expect inside.filter(said => not omitted.has(said)).map(said => said.word) == words
}

test "a passage is one speaker's, and has just the quotation's words and those that it omits" (
  seed: u32,
) {
  var rng = random.new(seed)
  (text, all_said) = any_debate(edit rng)
  transcript = Transcript.new(text, paged)
  for _ in 0..10 {
    // Quote some of a stretch that may run into the next turn, and sometimes get a word wrong.
    stretch = all_said[rng.below(all_said.size)..].first_items(1 + rng.below(8))
    var quotation = "", words = List<Size>(), is_true = true
    for k, said in stretch {
      if k > 0 and rng.below(3) == 0 {
        quotation.add("… ")
        continue
      }

      word = if rng.below(10) == 0 { rng.below(vocabulary.size) } else { said.word }
      is_true = is_true and word == said.word and said.turn == stretch[0].turn
      quotation.add("{vocabulary[word].1} ")
      words.push(word)
    }

    match transcript.check(quotation) {
      :verbatim(passages) | :edited(passages) => {
        for passage in passages { expect_just_these_words(passage, words, all_said) }
        expect not is_true or passages.any(passage => {
          stretch[0].span.start <= passage.span.start
            and passage.span.end <= stretch[stretch.size - 1].span.end
        })
      }
      :not_found(mismatch) => {
        expect not is_true and mismatch.opening_words < words.size
        for passage in mismatch.opening_passages {
          expect_just_these_words(passage, words[..mismatch.opening_words], all_said)
        }
      }
    }
  }
}
