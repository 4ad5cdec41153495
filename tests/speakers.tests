// Checks which lines have labels, and whose words follow them.

import quotefold { Label, Rules, Span, Transcript }
import random
import ./answers { checked, folded, found }
import ./awkward { any_excerpt, any_text, invisibles, line_ends }
import ./helpers { any_mix, any_of }

test "speakers' labels go" {
  expect folded("Mr Speaker: Order.\n  Ann Lee (Ayr) (Lab): I say: no") == "orderisayno"
  expect folded("Mr Speaker: Order.", Rules { speakers: [] }) == "mrspeakerorder"
  expect folded("Mr. LEE of Ohio. I rise.", Rules { speakers: [:pattern("Mr. *.")] }) == "irise"
}

test "a label that's only a star takes a whole character" {
  expect folded("Éa\n議b\ncd", Rules { speakers: [:pattern("*")] }) == "abd"
}

test "a label's pattern may start or end with a blank" {
  indented = Rules { speakers: [:pattern("  Mr. *.")] }
  expect folded("  Mr. LEE. We will\n  Mr. LI. Resign", indented) == "wewillresign"
  spaced = Rules { speakers: [:pattern("Mr. *. ")] }
  expect folded("Mr. LEE. We will\nMr. LI. \nResign", spaced) == "wewillresign"
}

test "a label ends a turn, even if the same person speaks again" {
  expect checked("Ann: We will\nAnn: resign.", "We will … resign") == "not found after 2: Ann 5..12"
}

// This doesn't rely on the plain version, which could share a mistaken rule.
test "nothing around a label lets a match cross it" {
  fillers: List<Text> = ["", "-", "[", "]", "(", ":", "\n", "\n7\n", " Column 1\n"]
  for before in fillers {
    for after in fillers {
      for last in fillers {
        text = "Ann: yes{before}\nBob:{after}{last}no"
        for quotation in ["yes no", "yes-no", "yes Bob no"] { expect found(text, quotation) == [] }
      }
    }
  }
}

test "a byte order mark doesn't hide a label" { expect folded("\u{feff}Ann: Yes") == "yes" }

test "an invisible character doesn't hide a label" {
  transcript = Transcript.new("Ann: Yes\nBo Lee\u{200e}: No\nCy Fother\u{ad}gill: No")
  expect transcript.find("no").map(each => each.speaker else "nobody")
    == ["Bo Lee", "Cy Fother\u{ad}gill"]
}

test "a typographer's hyphen or apostrophe doesn't hide a label" {
  label = each("Bo Lloyd\u{2010}Jones:", "Bo Lloyd\u{2011}Jones:", "Mr M‘Carthy:")
  transcript = Transcript.new("Ann: We will\n{label} resign")
  expect transcript.find("resign").map(each => "{each.speaker else "nobody"}:") == [label]
}

test "a colon in a label's brackets doesn't hide the label" {
  label = each("Bo Lee (10:32):", "Bo Lee [Minister: Health]:")
  transcript = Transcript.new("Ann: We will\n{label} resign")
  expect transcript.find("resign").map(each => "{each.speaker else "nobody"}:") == [label]
}

test "a word processor's line end doesn't hide a label" {
  (line_end, start) = each(("\u{2028}", 20), ("\u{2029}", 20), ("\u{85}", 19), ("\u{b}", 18))
  transcript = Transcript.new("Ann: We will{line_end}Bob: Resign!")
  expect transcript.find("we will bob resign").is_empty()
  [only] = transcript.find("resign") else panic("expected one match")
  expect only.speaker == "Bob" and only.span == Span { start, end: start + 6 }
}

// Ann says yes, and then someone else says no.
fn expect_two_turns(text: Str, rules: Rules, second_speaker: Str) {
  transcript = Transcript.new(text, rules)
  expect transcript.folded_text() == "yesno"
  expect transcript.find("yes no").is_empty()
  expect transcript.find("no").map(each => each.speaker else "nobody") == [second_speaker]
}

test "a name's brackets may hold anything" (seed: u32) {
  var rng = random.new(seed), name = "Bo Lee"
  for _ in 0..1 + rng.below(3) {
    chars = any_excerpt(any_text(edit rng), edit rng).char_list()
    note = Text.from_chars(chars.filter(c => not "()[]{line_ends}".chars.has(c)))
    name.add(any_of([" ({note})", " [{note}]", " ({note} [{note}])"], edit rng))
  }

  expect_two_turns("Ann: Yes\n{name}: No", Rules {}, name)
}

// The blanks move the line end over the edge of a block, and let the vector code reach it.
test "every line end starts a line, wherever a block cuts it" {
  rules = each(Rules {}, Rules { speakers: [:pattern("Bob:")] })
  for line_end in line_ends.chars {
    for padding in 55..=64 {
      for after in ["", " ".repeat(80)] {
        expect_two_turns("Yes{" ".repeat(padding)}{line_end}Bob: No{after}", rules, "Bob")
      }
    }
  }
}

test "nothing else starts a line, whichever bytes it shares with a line end" {
  for code in 0..0x3100 {
    c = try Char.of(u32(code))
    transcript = Transcript.new("ann said yes{c}Bob: No{" ".repeat(80)}")
    expect transcript.find("no").map(each => each.speaker == "Bob") == [line_ends.chars.has(c)]
  }
}

// A user writes a pattern by copying from the record, blanks and all.
test "a pattern that's copied from the record finds its lines, however they're laid out" (
  seed: u32,
) {
  var rng = random.new(seed)
  blanks: List<Text> = [" ", "  ", "\t", "\u{a0}"]
  indent = any_mix(blanks + invisibles, rng.below(3), edit rng)
  gap = any_of(blanks, edit rng)
  label = any_of(["Mr. LI.", "Mr. *.", "Mr*I."], edit rng) + any_of([gap, ""], edit rng)
  rules = Rules { speakers: [:pattern(indent + label)], headings: ["{indent}Page #{gap}"] }

  after_label = any_of([gap, "\n", "{gap}\r\n", "\u{200e}\n"], edit rng)
  text = "Yes\n{indent}Page 7{gap}\n{indent}Mr. LI.{after_label}No"
  expect_two_turns(text, rules, "Mr. LI.")
}

test "a heading that's spelled out up to its colon isn't a speaker" {
  text = "Ann: we will not\nFloods: Funding Column 3\ngive in.\nBob: See Column 5"
  spelled_out = Transcript.new(text, Rules { headings: ["Floods: Funding Column #", "* Column #"] })
  [only] = spelled_out.find("we will not give in") else panic("expected one match")
  expect only.speaker == "Ann" and only.span == Span { start: 5, end: 49 }
  expect only.interruptions.map(each => (each.kind, each.span))
    == [(:heading, Span { start: 17, end: 41 })]

  starred = Transcript.new(text, Rules { headings: ["*: * Column #"] })
  expect starred.find("we will not give in").is_empty()
  for transcript in [spelled_out, starred] {
    [bobs] = transcript.find("see column 5") else panic("expected one match")
    expect bobs.speaker == "Bob" and bobs.span == Span { start: 56, end: 68 }
  }
}

const heading = "Floods 2 (A*B): Funding: Column 3"

// Returns a pattern for the heading's line. It has a star in place of `start..end`, and the rest is
// spelled out.
fn heading_pattern(start: Size, end: Size) -> Text {
  spelled_out(heading[..start]) + "*" + spelled_out(heading[end..]) + " of #"
}

fn spelled_out(text: Str) -> Text { text.replace("*", `\*`).replace("2", "#") }

test "a heading outranks a name and colon just when its pattern has no star before its colon" {
  text = "Ann: Yes\n{heading} of 9{each("", " \u{200e}")}\nNo{" ".repeat(80)}"
  for start in 0..=heading.size {
    for end in start..=heading.size {
      transcript =
        Transcript.new(text, Rules { headings: ["Page: #", heading_pattern(start, end)] })
      is_heading = heading[..start].has(':')
      expect transcript.find("yes no").size == Int(is_heading)
      expect transcript.find("no").map(each => each.speaker else "nobody")
        == [if is_heading { "Ann" } else { "Floods 2 (A*B)" }]
    }
  }
}

test "a label that the caller's pattern finds outranks every heading, whichever rule is first" {
  speakers: List<Label> = each(
    [:pattern("Floods:")],
    [:pattern("Floods:"), :name_and_colon],
    [:name_and_colon, :pattern("Floods:")],
  )

  headings: List<Text> = [each("Floods: No", "Floods:*", "*")]
  transcript = Transcript.new("Floods: Yes\nFloods: No", Rules { speakers, headings })
  expect transcript.find("no").map(each => each.speaker else "nobody") == ["Floods"]
  expect transcript.find("yes no").is_empty()
}

test "a heading with a colon hides no other label, and ends no interruption" {
  rules = Rules { headings: ["Floods: Funding", "Bob: See Column #"] }
  expect_two_turns("Ann: Yes [oh\nFloods: Funding\noh]\nBob: No", rules, "Bob")
}
