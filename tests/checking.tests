// Checks the verdicts, passages and edits that `check` gives.

import quotefold { EmptyQuotation, Transcript }
import ./answers { checked }

test "only whole words confirm a quotation, though the lookup finds parts of them" {
  text = "Ann: It is illegal. We can’t re-sign, or spend £1,500 now here."
  expect checked(text, "we cant re-sign or spend £1500") == "verbatim: Ann 20..56"
  for (quotation, expected) in [
    ("legal", "not found after 0"),
    ("sign", "not found after 0"),
    ("nowhere", "not found after 0"),
    ("We can", "not found after 1: Ann 20..22"),
    ("spend £1", "not found after 1: Ann 43..48"),
  ] {
    expect checked(text, quotation) == expected
    expect Transcript.new(text).find(quotation).size == 1
  }
}

const interrupted = "Ann: We will not, at any cost, abandon it.\nBob: Resign!"

test "an edit stands for the words that it omits, however it's printed" {
  mark = each("…", "...", ". . .", "[…]", "… [ever]")
  expect checked(interrupted, "We will {mark} abandon it")
    == "edited: Ann 5..41, <{mark}> omits “not, at any cost” 13..29"
}

test "words can't be left out without an edit, or be taken from another speaker" {
  expect checked(interrupted, each("We will abandon it", "We will … resign"))
    == "not found after 2: Ann 5..12"
}

test "an editor's brackets are edits, except around a word's changed letter" {
  text = "Ann: And we will back him today."
  expect checked(text, "[W]e will [not] back [the Minister] today [sic]")
    == "edited: Ann 9..31, <[not]> omits nothing, <[the Minister]> omits “him” 22..25, "
      + "<[sic]> omits nothing"
  expect checked(text, "[W]e will") == "verbatim: Ann 9..16"
  expect checked(text, "[H]e will") == "not found after 0"
}

test "an edit has a sentence's own full stop, if that runs into its ellipsis" {
  expect checked("Ann: No. We will. . . . Next we act. Good.", "We will. . . . act")
    == "edited: Ann 9..35, <. . . .> omits “Next we” 24..31"
}

test "an edit at either end omits nothing" {
  expect checked("Ann: And we will back him today.", "… we … him …")
    == "edited: Ann 9..25, <…> omits nothing, <…> omits “will back” 12..21, <…> omits nothing"
}

test "the opening words keep the edits before them, and have their own shortest passages" {
  expect checked("Ann: we can, we too can act", "… we [all] can … fly [sic]")
    == "not found after 2: Ann 5..11, <…> omits nothing, <[all]> omits nothing; "
      + "Ann 13..23, <…> omits nothing, <[all]> omits “too” 16..19"
}

test "a quotation with no words is refused" {
  expect checked("Ann: Yes … [sic]", each("", " ", "… [sic]", "“!”")) fails EmptyQuotation {}
  expect checked("", "yes") == "not found after 0"
}

test "each shortest passage is given, with its middle parts as early as they can be" {
  expect checked("Ann: we say we can, can act, act. So we can act.", "we … can … act")
    == "edited: Ann 12..27, <…> omits nothing, <…> omits “can” 20..23; "
      + "Ann 37..47, <…> omits nothing, <…> omits nothing"
}

test "passages may overlap, but their parts may not" {
  expect checked("no, no, no", "no … no")
    == "edited: nobody 0..6, <…> omits nothing; nobody 4..10, <…> omits nothing"
  expect checked("a b c", "a b … b c") == "not found after 2: nobody 0..3"
}

test "a passage lists what it skips, and cites the heading before it" {
  text = "Page 11\nAnn: We will aban-\nPage 12\ndon it [Laughter.] in 10-\n15 days."
  expect checked(text, "abandon … in 10-15 days")
    == "edited: Ann 21..68, <…> omits “it” 39..41, skips heading 27..34, skips bracketed 42..53, "
      + "cites “Page 11” 0..7"
  expect checked(text, "days") == "verbatim: Ann 64..68, cites “Page 12” 27..34"
  expect checked(text, "aban-don it")
    == "verbatim: Ann 21..41, skips heading 27..34, cites “Page 11” 0..7"
  expect checked(text, each("don it", "15 days")) == "not found after 0"
}

test "a heading inside an interruption is cited" {
  text = "Ann: No. [Loud\nPage 7\ncheers.] We will spend £150 million."
  expect checked(text, "We will spend £15 million")
    == "not found after 3: Ann 31..44, cites “Page 7” 15..21"
  expect checked(text, "No … we will")
    == "edited: Ann 5..38, <…> omits nothing, skips bracketed 9..30"
}

test "a passage is of whole characters, even ones that fold to fewer bytes" {
  expect checked("GRO\u{1e9e} sta\u{fb00} \u{fb01}t", "groß … fit")
    == "edited: nobody 0..18, <…> omits “sta\u{fb00}” 7..13"
}

test "many places for each part don't make a check quadratic" {
  expect checked("Ann: {"we will ".repeat(200_000)}act.", "we … will … act")
    == "edited: Ann 1599997..1600008, <…> omits nothing, <…> omits nothing"
}
