import quotefold { Brackets, Rules, Transcript }
import ./answers { folded }

test "case is folded, and spacing and punctuation go" {
  expect folded("") == ""
  expect folded(" ,\n") == ""
  expect folded("Order, ORDER!\n\tThe hon. Member") == "orderorderthehonmember"
  expect folded("“DÁIL Éireann”—it’s\u{a0}ΒΟΥΛΉ…") == "dáiléireannitsβουλή"
  expect folded("£5 + 10%") == "£5+10%"
}

test "the rules add to what's ignored and what's kept" {
  expect folded("Why? | 5% ¿", Rules { ignore: "|", keep: "?¿|" }) == "why?5¿"
}

test "each byte maps back, even when its letter shrinks" {
  transcript = Transcript.new("“É, ẞ a")
  expect transcript.folded_text() == "éßa"
  expect List.filled_by(5, at => transcript.original_offset(at)) == [3, 4, 7, 8, 11]
}

test "a heading goes, even from the middle of a broken word" {
  rules = Rules { headings: ["Page #", "#"] }
  expect folded("govern-\n\n  12 \n\u{c}Page 13\r\nment", rules) == "government"
  expect folded("Page 13 says 12\nPage after page", rules) == "page13says12pageafterpage"
}

test "speakers' labels go" {
  expect folded("Mr Speaker: Order.\n  Ann Lee (Ayr) (Lab): I say: no") == "orderisayno"
  expect folded("Mr Speaker: Order.", Rules { speakers: [] }) == "mrspeakerorder"
  expect folded("Mr. LEE of Ohio. I rise.", Rules { speakers: [:pattern("Mr. *.")] }) == "irise"
}

test "a label that's only a star takes a whole character" {
  expect folded("Éa\n議b\ncd", Rules { speakers: [:pattern("*")] }) == "abd"
}

test "a byte order mark doesn't hide a label" { expect folded("\u{feff}Ann: Yes") == "yes" }

test "brackets go with all that's in them" {
  expect folded("We [Hon. Members: “No!”] will [a [b]\nc] act (soon)") == "wewillactsoon"
  round = Rules { brackets: [Brackets { open: '(', close: ')' }] }
  expect folded("Wir\n(Zuruf von der SPD: Nein!)\nhandeln [so]", round) == "wirhandelnso"
}

test "a bracket with no partner in its turn hides nothing" {
  expect folded("a] b [c [d] e") == "abce"
  expect folded("Ann: yes [or\nBob: no] more") == "yesornomore"
}

test "an invisible bracket counts at the start of a line too" {
  annotated = Rules { brackets: [Brackets { open: '\u{fff9}', close: '\u{fffb}' }] }
  expect folded("We will\n\u{fff9}not\u{fffb} act", annotated) == "wewillact"
  expect folded("We will \u{fff9}not\n\u{fffb}\nact", annotated) == "wewillact"
  expect folded("We will \u{fff9}not\n\u{fffb}Bob: act", annotated) == "wewillact"
}

test "two pairs of brackets may share a character" {
  square = Brackets { open: '[', close: ']' }
  same_open = Rules { brackets: [square, Brackets { open: '[', close: ')' }] }
  expect folded("We [Laughter.) will", same_open) == "wewill"
  same_close = Rules { brackets: [square, Brackets { open: '(', close: ']' }] }
  expect folded("We [Mr Li (Ayr] rose] will", same_close) == "wewill"
}

test "a label's pattern may start or end with a blank" {
  indented = Rules { speakers: [:pattern("  Mr. *.")] }
  expect folded("  Mr. LEE. We will\n  Mr. LI. Resign", indented) == "wewillresign"
  spaced = Rules { speakers: [:pattern("Mr. *. ")] }
  expect folded("Mr. LEE. We will\nMr. LI. \nResign", spaced) == "wewillresign"
}
