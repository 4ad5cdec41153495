// Checks what `find` gives.

import quotefold { EmptyQuotation, Span, Transcript }
import ./answers { found }
import ./helpers { columned }

test "a match has its original span, its speaker and its interruptions" {
  text =
    "Ann Lee (Ayr): We will [Laughter.] not\n3 May Column 12\nraise [Hon. Members: “Oh!”] taxes."
  transcript = Transcript.new(text, columned)
  [only] = transcript.find("“we will NOT raise taxes!”") else panic("expected one match")
  expect only.span == Span { start: 15, end: text.size - 1 }
  expect only.text == text[15..text.size - 1]
  expect only.speaker == "Ann Lee (Ayr)"
  expect only.interruptions.map(each => "{each.kind.name} {each.span.start} {each.text}") == [
    "bracketed 23 [Laughter.]",
    "heading 39 3 May Column 12",
    "bracketed 61 [Hon. Members: “Oh!”]",
  ]
}

test "interruptions just outside a match aren't listed" {
  transcript = Transcript.new("[Cheers.]Never[Laughter.]")
  expect transcript.find("never").map(each => each.interruptions.size) == [0]
}

test "every match is returned, with its own speaker" {
  transcript = Transcript.new("No, no.\nAnn: No, no, no!\nBob:\nCy : No. No.")
  expect transcript.find("no no").map(each => each.speaker else "nobody")
    == ["nobody", "Ann", "Ann", "Cy"]
}

test "a match never runs from one speaker into the next" {
  text = each(
    "Ann: We will\nBob: resign",
    "Ann: We will\rAnn: resign",
    "Ann: We will re-\nBob: sign",
    "Ann: We will [not\nBob: ever] resign",
    "Ann: We will\nBob: See Column 5\nresign",
  )

  expect found(text, "we will") == ["We will"]
  expect found(text, "we will resign") == []
  expect found(text, "we will\nBob: resign") == []
}

test "what nobody spoke isn't found" {
  expect found("Ann: Yes [Laughter.]\nMay Column 3\n", each("Ann", "laughter", "May")) == []
}

test "a quotation may have an editor's brackets, or be pasted with a heading in it" {
  expect found("Ann: They will act.", "They [the police] will act") == ["They will act"]
  expect found("Ann: They\n12\nwill act.", "They\n12\nwill act") == ["They\n12\nwill act"]
}

test "a quotation that looks like a label or a heading is checked in full" {
  expect found("Ann: Please sit down", "Order: sit down") == []
  expect found("Ann: In 1984.", "1984\n") == ["1984"]
}

test "a span ends with a whole character" { expect found("Ann: GROẞ!", "groß") == ["GROẞ"] }

test "a quotation with nothing to look for is refused" {
  expect found("Ann: Yes.", each("", " …", "[sic]")) fails EmptyQuotation {}
  expect found("", "yes") == []
}
