// The wrong or surprising answers that README.md warns of. If one changes, so should README.md.

import quotefold { Rules, Span, Transcript }
import ./helpers { passages_of }

fn verdict(said: Str, quotation: Str, rules: Rules = Rules {}) -> Text {
  Transcript.new("Ann: {said}", rules).check(quotation).name
}

test "some quotations are confirmed that shouldn't be" {
  (said, quotation) = each(
    ("It is 2,500", "It is 2500"),
    ("We spent £150 000", "We spent £150"),
    ("It is ·5", "It is 5"),
    ("I will not. Resign!", "I will not resign"),
    ("We’re opposed", "Were opposed"),
    ("We can′t", "We can"),
    ("We can\u{92}t", "We can"),
    ("il¬\nlegal", "legal"),
    ("I deny it. [Hon. Members: We will resign!) Next.", "we will resign"),
    ("We lost jobs", "We lost\n5000\njobs"),
    ("[t]he scheme", "he scheme"),
  )

  expect verdict(said, quotation, Rules { headings: ["#"] }) == "verbatim"
}

test "some true quotations are denied" {
  (said, quotation) = each(
    ("says [t]he scheme", "says [t]he scheme"),
    ("aban-\n[Interruption.]\ndon", "aban-\n[Interruption.]\ndon"),
    ("9/\n11-style", "9/11-style"),
    ("mid–\n1990s", "mid–1990s"),
    ("non-\n“essential”", "non-“essential”"),
    ("I’m going", "[I]’m going"),
    ("Her plan", "[The Minister]’s plan"),
  )

  expect verdict(said, quotation) == "not_found"
  expect verdict("well-\nknown", "well-known", Rules { ignore: "-" }) == "not_found"
}

test "some labels are missed, and some speech is taken for one" {
  label = each("von der Leyen:", "de Valera:", "1. Bob Lee (Con):", "Bob Lee 10:32:")
  expect verdict("We will\n{label} Resign now.", "We will … resign now") == "edited"
  expect verdict("So\n(I deny it): it is false.", "I deny") == "not_found"
  expect verdict("I met\nMr. Cole and deny it.", "deny it", Rules {
    speakers: [:pattern("Mr. *.")],
  }) == "not_found"
}

test "a mark in quoted speech ends a sentence" {
  transcript = Transcript.new("Ann: I did not say “Yes! We will resign”.")
  passage = passages_of(transcript.check("we will resign"))[0]
  expect transcript.widen(passage).text == "We will resign”."
}

test "a page heading divides a pause, in the record and in a quotation" {
  transcript = Transcript.new("Ann: I deny . .\nPage 3\n. that we will resign.", Rules {
    headings: ["Page #"],
  })

  found = transcript.widen(passages_of(transcript.check("we will resign"))[0])
  expect found.text == "that we will resign." and found.span == Span { start: 25, end: 45 }
  expect transcript.check("I deny . .\nPage 3\n. resign") is :not_found(mismatch)
    and mismatch.opening_words == 2
}
