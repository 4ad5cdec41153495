import ./classes { Classes }
import ./conventions { Conventions }
import ./quotations { Quotation }
import ./rules { Rules }
import ./transcript { Transcript }

// Returns where each place starts in the folded text, and checks that it's also found backward.
fn starts(text: Str, printed: Str) -> List<Size> {
  whole = Transcript.new(text)
  wording = whole.wording()
  quotation = Quotation.new(printed, Conventions.new(Rules {}), Classes.new(Rules {}))
  if quotation.words.is_empty() { return [] }

  var part = Part.new(quotation.folded, quotation.words, proof_only(wording))
  var places = List<Span>(), from: Size = 0
  while part.first_place(wording, from, wording.folded.text.size) is some(place) {
    expect part.first_place(wording, from, place.start) is none
    if places.last() is some(previous) {
      expect part.last_place(wording, places[0], place.end - 1) == previous
      expect part.last_place(wording, places[0], place.end) == place
    }

    places.push(place)
    from = place.start + 1
  }

  places.map(place => place.start)
}

test "a part's places are of whole words, and may overlap" {
  expect starts("no no no, not no nono ono no", "no no") == [0, 2]
  expect starts("now here nowhere no where", "nowhere") == [7]
  expect starts("now here nowhere no where", "now here") == [0]
}

test "a place is found however many hyphens come before the anchor" {
  text = "a-b-long, a-\nb-long, a-\nb-\nlong, ab-long"
  expect starts(text, "a-b-long") == [0, 8, 15]
  expect starts(text, "a-\nb-\nlong") == [0, 8, 15, 21]
}

test "a place is found in an indexed text, wherever a segment or a step of the search cuts it" {
  said = "we will not abandon it"
  for size in [segment_size, 2 * segment_size, 40 * segment_size] {
    for before in size - 20..size + 40 by 3 {
      text = "{"x".repeat(before)} {said} {"y".repeat(33 * segment_size)} {said}"
      expect starts(text, said) == [before, before + 18 + 33 * segment_size]
    }
  }
}
