// Checks the sentences that `widen` gives.

import quotefold { ForeignPassage, Rules, Span, Transcript }
import random
import ./answers { describe_match, sentence, widened }
import ./helpers { abbreviated_columns, any_of, passages_of }

test "a passage widens to its sentence, even if it only opens a quotation that isn't found" {
  text = "Ann: Thank you. I deny that we will resign, today or ever. Next question."
  expect widened(text, each("we will resign", "we will stay"))
    == "Ann 16..58 <I deny that we will resign, today or ever.>"
  expect widened(text, "thank you") == "Ann 5..15 <Thank you.>"
}

test "a sentence runs from its first kept character to its first mark, or its last word" {
  text = "Ann: Really?! “We will resign?” Never"
  expect widened(text, "really") == "Ann 5..12 <Really?>"
  expect widened(text, "will") == "Ann 17..32 <We will resign?>"
  expect widened(text, "never") == "Ann 36..41 <Never>"
}

test "a passage widens to every sentence that it's part of" {
  text = "Ann: We tried. It failed badly. So we will act now. Good."
  expect widened(text, "tried … we will")
    == "Ann 5..51 <We tried. It failed badly. So we will act now.>"
  expect widened(text, "badly so") == "Ann 15..51 <It failed badly. So we will act now.>"
}

test "a title's full stop doesn't end a sentence, but another abbreviation's does" {
  text =
    "Ann: I ran a marathon. MR. Speaker, my Rt. hon. Friend spent £1.5 million on gov.uk today."
      + " Prof. Lee agrees."
  expect widened(text, "spent")
    == "Ann 23..91 <MR. Speaker, my Rt. hon. Friend spent £1.5 million on gov.uk today.>"
  expect widened(text, "agrees") == "Ann 98..109 <Lee agrees.>"
}

test "a mark in a heading or an interruption doesn't end a sentence, which lists them" {
  said = "We will [Hon. Members: No!] not aban-\nCol. 12\ndon it [Laughter.]."
  expect widened("Ann: Yes. [Cheers.] {said} Good.", "not", abbreviated_columns)
    == "Ann 20..85 <{said}>, skips bracketed 28..47, skips heading 58..65, skips bracketed 73..84"
}

test "each passage has its own sentence, and one with no mark leaves out what follows it" {
  expect widened("Ann: We can, and we can again. We can’t. We can [Applause.]", "we can")
    == "Ann 5..30 <We can, and we can again.>; Ann 5..30 <We can, and we can again.>; "
      + "Ann 43..49 <We can>"
}

test "a sentence never runs into a label or another speaker's words" {
  expect widened("Ann: I deny\nBob: we will\nMr. Cole: ! Resign.", "we") == "Bob 17..24 <we will>"
  expect widened("so we go-\nAnn: on.", "we") == "nobody 0..8 <so we go>"
  expect sentence("Mr. Lee. So we\nMr. Cole. No.", Rules { speakers: [:pattern("Mr. *.")] })
    == "So we"
}

test "a label ends a sentence, even if the same person speaks again" {
  expect widened("Ann: We will\nAnn: resign.", "We will … resign") == "Ann 5..12 <We will>"
}

test "only a full stop directly after the whole of a title is passed over" {
  for title in ["hon", "RT", "mR", "Mrs", "Ms", "dr", "M.S", "M\u{ad}r\u{200e}", "ho-\nn", "“Dr"] {
    expect sentence("So {title}. we see {title}. Lee.") == "So {title}. we see {title}. Lee."
  }

  for other in ["terms", "ter-\nms", "M r", "Rt.hon", "Mr ", "Mr”", "Mr[x]", "Drs"] {
    expect sentence("So {other}. we see {other}. Lee.") == "we see {other}."
  }

  expect sentence("So we see Mr-\n.") == "So we see Mr-\n."
  mark = each("?", "!", "..")
  expect sentence("Dr{mark} we see Dr{mark} Lee.") == "we see Dr{mark}"
}

test "a mark in what's skipped after a broken word only counts if the word doesn't go on" {
  expect sentence("10-\n!15 we aban-\n?.don it. So") == "10-\n!15 we aban-\n?.don it."
  expect sentence("Ann: we aban-\n?.\nBob: don") == "we aban-\n?"
}

test "a mark only counts if the rules ignore it" {
  expect sentence("No. Why? we go. On! So", Rules { keep: ".?" }) == "No. Why? we go. On!"
  expect sentence("So we cut .5% now") == "So we cut .5% now"
  expect sentence("So we cut 1.5% now", Rules { ignore: "." }) == "So we cut 1."
}

test "an ellipsis doesn't end a sentence, and nor do other scripts' stops" {
  expect sentence("Well... we go... on") == "Well... we go... on"
  expect sentence("Well… so。we go؟ on। now") == "Well… so。we go؟ on। now"
}

test "a pause doesn't hide the denial from the sentence" {
  text = "Ann: No. I deny . . . that we will resign. We tried... and failed.. So we...\nBob: Go."
  expect widened(text, "we will resign") == "Ann 9..42 <I deny . . . that we will resign.>"
  expect widened(text, "failed") == "Ann 43..66 <We tried... and failed.>"
  expect widened(text, "so") == "Ann 68..73 <So we>"
}

test "a sentence's own full stop is part of a pause that follows it" {
  expect widened("Ann: No. We will. . . . Next we act. Good.", "next")
    == "Ann 9..36 <We will. . . . Next we act.>"
}

test "a pause is of ignored full stops in one turn, with only spacing between them" {
  for stops in ["., ..", ". .[x].", ".\nCol. 1\n..", ".…..", "..?."] {
    expect sentence("So{stops} we go{stops} on") == "we go."
  }

  expect sentence("So we cut. . .5%") == "So we cut."
  expect sentence("So we go...? On") == "So we go...?"
  expect sentence("So we go. .\n. On", Rules { speakers: [:pattern(".")] }) == "So we go."
  expect sentence("So we go. .\n.\nOn", Rules { headings: ["."] }) == "So we go."
  expect sentence("So\n.\n. . we go", Rules { headings: ["."] }) == "we go"
  expect sentence("So we.\u{a0}.\u{a0}. go", Rules { keep: "\u{a0}" }) == "So we.\u{a0}.\u{a0}. go"
}

test "a sentence is of whole characters, even ones that fold to fewer bytes" {
  expect sentence("No. \u{212a} we GRO\u{1e9e},") == "\u{212a} we GRO\u{1e9e}"
}

test "a passage from another transcript is refused" {
  first = Transcript.new("Ann: we,\nNo: go")
  unlabeled = Transcript.new(first.original, Rules { speakers: [] })
  passage = passages_of(unlabeled.check("we no go"))[0]
  for other in ["", "Ann: we, Oh: go", "Ann:éwe,\nNo: go", first.original] {
    expect Transcript.new(other).widen(passage) fails ForeignPassage {}
  }

  for ignore in ["w", "o"] {
    other = Transcript.new(first.original, Rules { speakers: [], ignore })
    expect other.widen(passage) fails ForeignPassage {}
  }
}

test "another transcript's passage is widened if it fits this one" {
  other = Transcript.new("Ann: We go. Now.")
  transcript = Transcript.new("Bob: We go on.")
  expect describe_match(transcript.widen(passages_of(other.check("we go"))[0]))
    == "Bob 5..14 <We go on.>"
}

const spacings: List<Text> = ["", "", " ", "  ", "\u{a0}", "\n", "\r\n", "\u{200e}", " \u{ad}\t"]

test "whatever a quotation takes for an ellipsis is a pause in the record's sentence" (seed: u32) {
  var rng = random.new(seed)
  stops = List.filled_by(1 + rng.below(6), _ => any_of(spacings, edit rng) + ".").join("")
  said = "I deny{stops} we go{stops} now!"
  is_ellipsis = Transcript.new("I deny we go").check("I deny{stops} we go") is :edited(_)
  expect is_ellipsis == (stops.count(".") >= 3)
  expect (sentence("Ann: No. {said} So") == said) == is_ellipsis
}

// None of these ends a sentence, and any of the endings does.
const fillers: List<Text> = [
  "Mr. Lee",
  "my hon.\nFriend",
  "£1.5",
  "gov.uk",
  "no [No! No.] no",
  "aban-\nCol. 3\ndon",
  "so\nCol. 4\nso",
  "well… yes",
  "well... yes",
  "well . .\n. . yes",
]

const endings: List<Text> = [".", "?", "!", "”.", " [Oh!]."]
const gaps: List<Text> = [" ", "” “", "!\n", " [Cheers.] ", ". ", ",.. ", "\nCol. 5\n"]

// This doesn't rely on the plain version, which could share a mistaken rule.
test "the sentences of a debate are given back as they were written" (seed: u32) {
  var rng = random.new(seed), text = "", expected = List<(Text?, Span)>()
  for turn in 0..4 {
    text.add("\nMr. Member {turn}: ")
    count = 1 + rng.below(4)
    for k in 0..count {
      var words = List.filled_by(rng.below(4), _ => any_of(fillers, edit rng))
      words.insert(rng.below(words.size + 1), "we")
      start = text.size
      text.add(words.join(" "))
      is_cut_off = k == count - 1 and rng.below(2) == 0
      if not is_cut_off { text.add(any_of(endings, edit rng)) }
      expected.push(("Mr. Member {turn}", Span { start, end: text.size }))
      text.add(if is_cut_off { "— [Order!]" } else { any_of(gaps, edit rng) })
    }
  }

  transcript = Transcript.new(text, abbreviated_columns)
  all_found = passages_of(transcript.check("we")).map(passage => transcript.widen(passage))
  expect all_found.size == expected.size
  for k, found in all_found { expect (found.speaker, found.span) == expected[k] }
}
