// A pause is three or more ignored full stops with only spacing between them. In a quotation it's
// an edit, and in a record it doesn't end a sentence.
//
// The two share what's here, and differ in how they tell that a stop is ignored, and what divides a
// pause. A quotation hasn't been folded yet when it's read, so quotations.stet asks the rules, and
// goes forward once from the first stop. A record has, so sentences.stet asks its map and its
// layout, and looks a little way to both sides of whichever stop it has come to.

import ./lines

pub const min_stops = 3

// Returns the next full stop after the one at this offset, if there's only spacing between them.
// Spacing is whatever can't be seen, so a pause may run over lines.
pub fn stop_after(text: Str, stop: Size) -> Size? {
  require text.get(stop) == '.'
  claim if result is some(later) { stop < later < text.size and text[later] == '.' }
  claim never panics
  claim terminates

  later = lines.skip_invisibles(text, stop + 1)
  if text.get(later) == '.' { later } else { none }
}

// Likewise returns the one that comes before it.
pub fn stop_before(text: Str, stop: Size) -> Size? {
  require text.get(stop) == '.'
  claim if result is some(earlier) { earlier < stop and text.get(earlier) == '.' }
  claim never panics
  claim terminates

  earlier = lines.skip_invisibles_back(text, stop) - 1
  if text.get(earlier) == '.' { earlier } else { none }
}
