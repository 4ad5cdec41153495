// Gives the package's answers in forms that are short enough to write out in a test.

import quotefold { Excerpt, Interruption, Match, Passage, Rules, Span, Transcript }
import ./helpers { abbreviated_columns, columned, paged, passages_of }

pub fn folded(text: Str, rules: Rules = Rules {}) -> Text {
  Transcript.new(text, rules).folded_text()
}

// Returns the text of each match.
pub fn found(text: Str, quotation: Str, rules: Rules = columned) -> List<Text> {
  transcript = Transcript.new(text, rules)
  transcript.find(quotation).map(each => copy each.text)
}

// Returns the span of each match.
pub fn found_at(transcript: Transcript, quotation: Str) -> List<Text> {
  transcript.find(quotation).map(each => at(each.span))
}

pub fn is_verbatim(transcript: Transcript, quotation: Str) -> Bool {
  transcript.check(quotation) is :verbatim(_)
}

// Describes the verdict, and each of its passages.
pub fn checked(text: Str, quotation: Str, rules: Rules = paged) -> Text {
  transcript = Transcript.new(text, rules)
  (verdict, passages) = match transcript.check(quotation) {
    :verbatim(passages) => ("verbatim", passages)
    :edited(passages) => ("edited", passages)
    :not_found(mismatch) => ("not found after {mismatch.opening_words}", mismatch.opening_passages)
  }

  for passage in passages {
    expect passage.text == text[passage.span.start..passage.span.end]
  }

  if passages.is_empty() { return verdict }
  "{verdict}: {passages.map(passage => describe_passage(passage)).join("; ")}"
}

// Describes the sentences around each of the verdict's passages.
pub fn widened(text: Str, quotation: Str, rules: Rules = Rules {}) -> Text {
  transcript = Transcript.new(text, rules)
  passages_of(transcript.check(quotation))
    .map(passage => describe_match(transcript.widen(passage)))
    .join("; ")
}

// Returns just the text around the one passage of "we".
pub fn sentence(text: Str, rules: Rules = abbreviated_columns) -> Text {
  transcript = Transcript.new(text, rules)
  [passage] = passages_of(transcript.check("we")) else panic("the text should have one “we”")
  transcript.widen(passage).text
}

pub fn describe_match(whole: Match) -> Text {
  "{whole.speaker else "nobody"} {at(whole.span)} <{whole.text}>{skips(whole.interruptions)}"
}

fn describe_passage(passage: Passage) -> Text {
  var text = "{passage.speaker else "nobody"} {at(passage.span)}"
  for each in passage.edits {
    text.add(", <{each.text}> omits {each.omitted.map(words => shown(words)) else "nothing"}")
  }

  text.add(skips(passage.interruptions))
  if passage.heading is some(heading) { text.add(", cites {shown(heading)}") }
  text
}

fn skips(interruptions: [Interruption]) -> Text {
  interruptions.map(each => ", skips {each.kind.name} {at(each.span)}").join("")
}

fn shown(excerpt: Excerpt) -> Text { "“{excerpt.text}” {at(excerpt.span)}" }

fn at(span: Span) -> Text { "{span.start}..{span.end}" }
