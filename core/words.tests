import ../tests/helpers { paged }
import ./transcript { Transcript }

// Returns the folded text, with a space between its words.
fn spaced(text: Str, rules: Rules = paged) -> Text {
  transcript = Transcript.new(text, rules)
  wording = transcript.wording()
  folded = wording.folded
  var words = List<Text>(), start: Size = 0
  while start < folded.text.size {
    end = wording.word_end(start, folded.text.size) else panic("the text's end ends a word")
    expect wording.word_end(start, end) == end and wording.word_end(start, end - 1) is none
    for at in start..end { expect wording.starts_word(at) == (at == start) }
    words.push(folded.text[start..end])
    start = end
  }

  var edges = Edges.new(proof_only(wording))
  for from in 0..folded.text.size by 3 {
    to = min(from + 1 + from % 7, folded.text.size)
    var wanted = List.filled_by(
      to + 1 - from,
      k => from + k == folded.text.size or wording.starts_word(from + k),
    )
    expect edges.are_at(wording, from, wanted)
    wanted[from % wanted.size] = not wanted[from % wanted.size]
    expect not edges.are_at(wording, from, wanted)
  }

  words.join(" ")
}

test "spacing, punctuation and interruptions end a word" {
  expect spaced("We—will,not[Cheers.]go\nPage 1\non") == "we will not go on"
}

test "what's kept doesn't end a word, and nor does anything invisible" {
  expect spaced("re-sign £1.5 GRO\u{1e9e}E o\u{fb03}ce a\u{fb01}r Fother\u{ad}\u{200e}gill")
    == "re-sign £1.5 große office afir fothergill"
}

test "one apostrophe or full stop between letters is inside a word" {
  mark = each("'", "‘", "’", ".", "\u{ad}’\u{200e}")
  expect spaced("can{mark}t é{mark}é") == "cant éé"
  expect spaced("a{mark}{mark}b a{mark} b a {mark}b a{mark}1 1{mark}a") == "a b a b a b a 1 1 a"
}

test "one comma between digits is inside a word, whether or not it's kept" {
  expect spaced("1,500 1\u{200e},\u{200e}5 1, 5 1,,5 1,a a,b £,5 1’5")
    == "1500 1,5 1 5 1 5 1 a a b £ 5 1 5"
}

test "a word runs on past whatever follows a broken word, or a dash that's kept at a line's end" {
  gap = each("\n", " \u{200e}\r\n  “", "\nPage 2\n[Cheers.] ")
  expect spaced("aban-{gap}don 10-{gap}15 10\u{2011}{gap}15 10–{gap}15")
    == "abandon 10-15 10-15 10-15"
  expect spaced("a -{gap}b a–{gap}b 10\u{2212}{gap}15 10- 15") == "a b a b 10- 15 10- 15"
}

test "a label ends a word, even a broken one" {
  expect spaced("re-\nBob: sign 10-\nAnn: 15") == "re sign 10- 15"
}

fn is_same_word(said: Str, wanted: Str) -> Bool {
  (first, second) = (Transcript.new(said), Transcript.new(wanted))
  record = first.wording().folded
  quotation = second.wording().folded
  if record.text.is_empty() or quotation.text.is_empty() { return false }
  are_same(record, Span { start: 0, end: record.text.size }, quotation, Span {
    start: 0,
    end: quotation.text.size,
  })
}

test "two words can differ by a hyphen just where one of them is broken" {
  for (one, other, is_same) in [
    ("well-\nknown", "well-known", true),
    ("well-\nknown", "wellknown", true),
    ("to-\n", "to-,", true),
    ("a-\n\u{2212}5", "a-\u{2212}5", true),
    ("well-known", "wellknown", false),
    ("well-\nknown", "wel-lknown", false),
    ("to", "to-,", false),
    ("-5", "5", false),
    ("can", "cant", false),
  ] {
    expect is_same_word(one, other) == is_same and is_same_word(other, one) == is_same
  }
}
