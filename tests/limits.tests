// The wrong or surprising answers that README.md gives as limits. If one changes, so should
// README.md.

import quotefold { Rules, Span, Transcript }
import ./answers { checked, found, sentence, widened }
import ./helpers { paged, passages_of }

fn verdict(said: Str, quotation: Str, rules: Rules = Rules {}) -> Text {
  Transcript.new("Ann: {said}", rules).check(quotation).name
}

test "some quotations are confirmed that shouldn't be" {
  (said, quotation) = each(
    ("It is 2,500", "It is 2500"),
    ("We spent £150 000", "We spent £150"),
    ("It is ·5", "It is 5"),
    ("growth of –\n5%", "growth of 5%"),
    ("growth of -\n5%", "growth of 5%"),
    ("I will not. Resign!", "I will not resign"),
    ("We’re opposed", "Were opposed"),
    ("We can′t", "We can"),
    ("We can\u{92}t", "We can"),
    ("il¬\nlegal", "legal"),
    ("I deny it. [Hon. Members: We will resign!) Next.", "we will resign"),
    ("We lost jobs", "We lost\n5000\njobs"),
    ("[t]he scheme", "he scheme"),
  )

  expect verdict(said, quotation, Rules { headings: ["#"] }) == "verbatim"
}

test "a mistyped bracket gives a heckle to the speaker, and nothing reports it" {
  expect checked("Ann: No. [Hon. Members: Resign!)", "resign") == "verbatim: Ann 24..30"
}

test "a lookup matches inside a word, and doesn't look for what's in a quotation's brackets" {
  expect found("Ann: It is illegal", "legal") == ["legal"]
  expect found("Ann: We will resign", "We will [not] resign") == ["We will resign"]
}

test "some true quotations are denied" {
  (said, quotation) = each(
    ("says [t]he scheme", "says [t]he scheme"),
    ("aban-\n[Interruption.]\ndon", "aban-\n[Interruption.]\ndon"),
    ("9/\n11-style", "9/11-style"),
    ("mid–\n1990s", "mid–1990s"),
    ("non-\n“essential”", "non-“essential”"),
    ("I’m going", "[I]’m going"),
    ("Her plan", "[The Minister]’s plan"),
    ("in 1990–and", "in 1990 – and"),
    ("in 1990–and", "in 1990—and"),
    ("cafe\u{301}", "café"),
  )

  expect verdict(said, quotation) == "not_found"
  expect verdict("well-\nknown", "well-known", Rules { ignore: "-" }) == "not_found"
}

test "a hyphen at the edge of a word is part of it, though the lookup does without it" {
  for (text, quotation, expected) in [
    ("Ann: going to- [Interruption.]", "going to", "not found after 1: Ann 5..10"),
    ("Ann: pre-\nand post-war", "pre- and post-war", "not found after 0"),
  ] {
    expect checked(text, quotation) == expected
    expect Transcript.new(text).find(quotation).size == 1
  }

  expect checked("Ann: going to go", "going to-") == "verbatim: Ann 5..13"
}

test "a sentence's dash is taken for a hyphen, if it follows a full stop and ends its line" {
  expect checked("Ann: no.-\nWe go", "no. We go") == "not found after 1: Ann 5..7"
  expect checked("Ann: no.- We go", "no. We go") == "verbatim: Ann 5..15"
}

test "a phrase in a script without spaces is one word, so only a lookup finds part of it" {
  expect verdict("これより会議を開きます。", "会議") == "not_found"
  expect found("Ann: これより会議を開きます。", "会議") == ["会議"]
}

test "some labels are missed, and some speech is taken for one" {
  label = each(
    "von der Leyen:",
    "de Valera:",
    "1. Bob Lee (Con):",
    "Bob Lee 10:32:",
    "[10:32] Ann Lee:",
    "Minister without Portfolio:",
    "The Minister\nfor Rivers:",
    "議長:",
    "go. Bob Lee:",
  )

  expect verdict("We will\n{label} Resign now.", "We will … resign now") == "edited"
  expect verdict("So\n(I deny it): it is false.", "I deny") == "not_found"
  expect verdict("I met\nMr. Cole and deny it.", "deny it", Rules {
    speakers: [:pattern("Mr. *.")],
  }) == "not_found"
}

test "speech or a heading that's taken for a label gives its words to the wrong speaker" {
  expect checked("Ann: I ask the\nGovernment: resign", "resign") == "verbatim: Government 27..33"
  expect checked("Ann: We will\nFloods: Funding\nresign", "resign") == "verbatim: Floods 29..35"
}

test "a heading that starts with a speaker's name and colon hides that speaker's label" {
  rules = Rules { headings: ["Bob: *"] }
  expect checked("Ann: We will\nBob: No.\nResign", "we will resign", rules)
    == "verbatim: Ann 5..28, skips heading 13..21"
}

test "a label outranks brackets, even where an interruption wraps" {
  transcript = Transcript.new("Ann: Yes [Hon.\nMembers: No!]")
  expect transcript.find("no").map(each => each.speaker else "nobody") == ["Members"]
}

test "an abbreviation that isn't a title cuts a sentence short" {
  expect widened("Ann: Prof. Lee agrees.", "agrees") == "Ann 11..22 <Lee agrees.>"
  expect sentence("I deny that in the U.S. we will go.") == "we will go."
  expect sentence("I deny that at No. 10 we will go.") == "10 we will go."
}

test "a mark in quoted speech ends a sentence" {
  transcript = Transcript.new("Ann: I did not say “Yes! We will resign”.")
  passage = passages_of(transcript.check("we will resign"))[0]
  expect transcript.widen(passage).text == "We will resign”."
}

test "a page heading divides a pause, in the record and in a quotation" {
  transcript = Transcript.new("Ann: I deny . .\nPage 3\n. that we will resign.", Rules {
    headings: ["Page #"],
  })

  found = transcript.widen(passages_of(transcript.check("we will resign"))[0])
  expect found.text == "that we will resign." and found.span == Span { start: 25, end: 45 }
  expect transcript.check("I deny . .\nPage 3\n. resign") is :not_found(mismatch)
    and mismatch.opening_words == 2
}

test "another script's stop doesn't end a sentence" {
  stop = each("。", "।")
  expect sentence("No{stop} we go{stop} Next") == "No{stop} we go{stop} Next"
}
