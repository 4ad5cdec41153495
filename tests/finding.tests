import quotefold { EmptyQuotation, Rules, Span, Transcript }
import ./answers { found, found_at }
import ./helpers { columned, paged }

test "a match has its original span, its speaker and its interruptions" {
  text =
    "Ann Lee (Ayr): We will [Laughter.] not\n3 May Column 12\nraise [Hon. Members: “Oh!”] taxes."
  transcript = Transcript.new(text, columned)
  [only] = transcript.find("“we will NOT raise taxes!”") else panic("expected one match")
  expect only.span == Span { start: 15, end: text.size - 1 }
  expect only.text == text[15..text.size - 1]
  expect only.speaker == "Ann Lee (Ayr)"
  expect only.interruptions.map(each => "{each.kind.name} {each.span.start} {each.text}") == [
    "bracketed 23 [Laughter.]",
    "heading 39 3 May Column 12",
    "bracketed 61 [Hon. Members: “Oh!”]",
  ]
}

test "interruptions just outside a match aren't listed" {
  transcript = Transcript.new("[Cheers.]Never[Laughter.]")
  expect transcript.find("never").map(each => each.interruptions.size) == [0]
}

test "every match is returned, with its own speaker" {
  transcript = Transcript.new("No, no.\nAnn: No, no, no!\nBob:\nCy : No. No.")
  expect transcript.find("no no").map(each => each.speaker else "nobody")
    == ["nobody", "Ann", "Ann", "Cy"]
}

test "a match never runs from one speaker into the next" {
  text = each(
    "Ann: We will\nBob: resign",
    "Ann: We will\rAnn: resign",
    "Ann: We will re-\nBob: sign",
    "Ann: We will [not\nBob: ever] resign",
    "Ann: We will\nBob: See Column 5\nresign",
  )

  expect found(text, "we will") == ["We will"]
  expect found(text, "we will resign") == []
  expect found(text, "we will\nBob: resign") == []
}

test "what nobody spoke isn't found" {
  expect found("Ann: Yes [Laughter.]\nMay Column 3\n", each("Ann", "laughter", "May")) == []
}

test "a quotation may have an editor's brackets, or be pasted with a heading in it" {
  expect found("Ann: They will act.", "They [the police] will act") == ["They will act"]
  expect found("Ann: They\n12\nwill act.", "They\n12\nwill act") == ["They\n12\nwill act"]
}

test "a quotation that looks like a label or a heading is checked in full" {
  expect found("Ann: Please sit down", "Order: sit down") == []
  expect found("Ann: In 1984.", "1984\n") == ["1984"]
}

test "a span ends with a whole character" { expect found("Ann: GROẞ!", "groß") == ["GROẞ"] }

test "a quotation with nothing to look for is refused" {
  expect found("Ann: Yes.", each("", " …", "[sic]")) fails EmptyQuotation {}
  expect found("", "yes") == []
}

// This doesn't rely on the plain version, which could share a mistaken rule.
test "nothing around a label lets a match cross it" {
  fillers: List<Text> = ["", "-", "[", "]", "(", ":", "\n", "\n7\n", " Column 1\n"]
  for before in fillers {
    for after in fillers {
      for last in fillers {
        text = "Ann: yes{before}\nBob:{after}{last}no"
        for quotation in ["yes no", "yes-no", "yes Bob no"] { expect found(text, quotation) == [] }
      }
    }
  }
}

test "an invisible character doesn't hide a label" {
  transcript = Transcript.new("Ann: Yes\nBo Lee\u{200e}: No\nCy Fother\u{ad}gill: No")
  expect transcript.find("no").map(each => each.speaker else "nobody")
    == ["Bo Lee", "Cy Fother\u{ad}gill"]
}

test "an invisible character doesn't hide a broken word or a heading" {
  expect found("Ann: We aban-\u{202c}\ndon it", "abandon").size == 1
  expect found("Ann: We\n\u{202a}12\u{202c}\nwill", "we will").size == 1
}

test "an invisible character doesn't hide a hyphen or a point" {
  expect found("Ann: I will re\u{2060}-\u{2060}sign", "I will resign") == []
  expect found("Ann: It cost £1\u{200e}.5 billion", "cost £15 billion") == []
}

test "a typographer's hyphen or apostrophe doesn't hide a label" {
  label = each("Bo Lloyd\u{2010}Jones:", "Bo Lloyd\u{2011}Jones:", "Mr M‘Carthy:")
  transcript = Transcript.new("Ann: We will\n{label} resign")
  expect transcript.find("resign").map(each => "{each.speaker else "nobody"}:") == [label]
}

test "a colon in a label's brackets doesn't hide the label" {
  label = each("Bo Lee (10:32):", "Bo Lee [Minister: Health]:")
  transcript = Transcript.new("Ann: We will\n{label} resign")
  expect transcript.find("resign").map(each => "{each.speaker else "nobody"}:") == [label]
}

test "a word processor's line end doesn't hide a label" {
  (line_end, start) = each(("\u{2028}", 20), ("\u{2029}", 20), ("\u{85}", 19), ("\u{b}", 18))
  transcript = Transcript.new("Ann: We will{line_end}Bob: Resign!")
  expect transcript.find("we will bob resign").is_empty()
  [only] = transcript.find("resign") else panic("expected one match")
  expect only.speaker == "Bob" and only.span == Span { start, end: start + 6 }
}

test "a word processor's line end doesn't hide a broken word or a heading" {
  transcript = Transcript.new("Ann: aban-\u{2028}Page 12\u{2029}don", paged)
  expect transcript.folded_text() == "abandon"
  [only] = transcript.find(each("abandon", "aban-\u{85}don")) else panic("expected one match")
  expect only.span == Span { start: 5, end: 26 }
  expect only.interruptions.map(each => (each.kind, each.span))
    == [(:heading, Span { start: 13, end: 20 })]
}

test "a ligature is its letters, and a match has all of them or none" {
  transcript = Transcript.new("Ann: the \u{fb01}nal o\u{fb03}ce")
  expect transcript.folded_text() == "thefinaloffice"
  expect List.filled_by(14, at => transcript.original_offset(at))
    == [5, 6, 7, 9, 10, 12, 13, 14, 16, 17, 18, 19, 20, 21]
  expect found_at(transcript, "the final office") == ["5..22"]
  expect found_at(transcript, "\u{fb01}nal") == ["9..15"]
  expect found_at(transcript, each("inal", "final off")) == []
}

test "a heading that's spelled out up to its colon isn't a speaker" {
  text = "Ann: we will not\nFloods: Funding Column 3\ngive in.\nBob: See Column 5"
  spelled_out = Transcript.new(text, Rules { headings: ["Floods: Funding Column #", "* Column #"] })
  [only] = spelled_out.find("we will not give in") else panic("expected one match")
  expect only.speaker == "Ann" and only.span == Span { start: 5, end: 49 }
  expect only.interruptions.map(each => (each.kind, each.span))
    == [(:heading, Span { start: 17, end: 41 })]

  starred = Transcript.new(text, Rules { headings: ["*: * Column #"] })
  expect starred.find("we will not give in").is_empty()
  for transcript in [spelled_out, starred] {
    [bobs] = transcript.find("see column 5") else panic("expected one match")
    expect bobs.speaker == "Bob" and bobs.span == Span { start: 56, end: 68 }
  }
}
