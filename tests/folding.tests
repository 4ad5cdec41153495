// Checks the folded text and its offsets.

import quotefold { Rules, Transcript }
import ./answers { folded }

test "case is folded, and spacing and punctuation go" {
  expect folded("") == ""
  expect folded(" ,\n") == ""
  expect folded("Order, ORDER!\n\tThe hon. Member") == "orderorderthehonmember"
  expect folded("“DÁIL Éireann”—it’s\u{a0}ΒΟΥΛΉ…") == "dáiléireannitsβουλή"
  expect folded("£5 + 10%") == "£5+10%"
}

test "the rules add to what's ignored and what's kept" {
  expect folded("Why? | 5% ¿", Rules { ignore: "|", keep: "?¿|" }) == "why?5¿"
}

test "each byte maps back, even when its letter shrinks" {
  transcript = Transcript.new("“É, ẞ a")
  expect transcript.folded_text() == "éßa"
  expect List.filled_by(5, at => transcript.original_offset(at)) == [3, 4, 7, 8, 11]
}
