// Reads a quotation as it will be printed, as words and the edits between them.

import unicode
import ./characters { is_letter }
import ./classes { Classes }
import ./conventions { Conventions }
import ./folding { Folded }
import ./layout { Span }
import ./neighbors
import ./pauses
import ./position_map
import ./rules { Rules }
import ./utf8
import ./words { Wording }

pub type Quotation {
  pub readonly folded: Folded,
  // Each is a span of the folded text.
  pub readonly words: List<Span>,
  pub readonly edits: List<PrintedEdit>,
}
  claim are_divided(@words, @edits, @folded.text.size, @words.size)

// True if the words and the edits are in order, and only an edit can leave a gap between two words.
spec fn are_divided(words: [Span], edits: [PrintedEdit], end: Int, most_before: Int) -> Bool {
  (every j, word in words {
    word.end <= end
      and (j == 0 or words[j - 1].end == word.start or any each in edits { each.words_before == j })
      and every i in 0..j { words[i].end <= word.start }
  })
    and every j, each in edits {
      each.words_before <= most_before
        and every i in 0..j { edits[i].words_before < each.words_before }
    }
}

// True if the words follow one another in the quotation's folded text, with nothing between them.
pub spec fn are_adjacent(quotation: Folded, words: [Span]) -> Bool {
  not words.is_empty() and every j, word in words {
    word.end <= quotation.text.size
      and (j == 0 or words[j - 1].end == word.start)
      and every i in 0..j { words[i].end <= word.start }
  }
}

// An ellipsis or a bracketed passage, or several with no word between them.
pub data PrintedEdit { text: Str, words_before: Size }

pub fn Quotation.new(printed: Str, conventions: Conventions, classes: Classes) -> Quotation {
  from printed
  claim never panics
  claim terminates

  trimmed = unicode.trim(printed)
  (text, marks) = find_marks(trimmed, conventions, classes.rules)
  skipped = layout.scan(text, conventions, :quotation)
  folded = folding.fold(text, classes, skipped)
  wording = Wording.new(text, skipped, folded, proof_only(classes.rules))

  // The marks in `first..next` come after the latest word.
  var words = List<Span>(), edits = List<PrintedEdit>(), first: Size = 0, next: Size = 0
  for at in 0..folded.text.size {
    invariant first <= next <= marks.size and are_divided(words, edits, at, words.size - 1)
    invariant if words.last() is some(word) and word.end < at and first == next {
      next < marks.size and marks[next].folded_from.start <= folded.map.original_offset(at - 1)
    }

    offset = folded.map.original_offset(at)

    while marks.get(next) is some(mark) and mark.folded_from.end <= offset { next += 1 }

    // The rules may keep the spacing between an ellipsis's full stops.
    if marks.get(next) is some(mark) and mark.folded_from.start <= offset { continue }
    if first < next { edits.push(edit_of(trimmed, marks[first..next], words.size)) }
    if first == next and not wording.starts_word(at) and edit words.last() is some(word) {
      word.end = at + 1
    } else {
      words.push(Span { start: at, end: at + 1 })
    }

    first = next
  }

  if first < marks.size { edits.push(edit_of(trimmed, marks[first..], words.size)) }
  Quotation { folded, words, edits }
}

// Returns how many edits go with the first `count` words, as if the quotation stopped right after
// them.
pub fn Quotation.edit_count(self, count: Size) -> Size {
  claim result <= @edits.size and @part_count(count) <= @parts_before(result)

  if count == @words.size { @edits.size } else { @edits_before(count) }
}

// Returns how many parts the first `count` words are divided into.
pub fn Quotation.part_count(self, count: Size) -> Size {
  claim if 0 < count <= @words.size {
    0 < result and @part_start(result - 1) < count <= @part_start(result)
  }

  @parts_before(@edits_before(count))
}

fn Quotation.edits_before(self, count: Size) -> Size {
  claim result <= @edits.size
    and every i, each in @edits { (i < result) == (each.words_before < count) }

  @edits.partition_point(each => each.words_before < count)
}

// Returns how many parts come before this edit. The first follows a part, unless it opens the
// quotation.
pub fn Quotation.parts_before(self, edit_index: Size) -> Size {
  require edit_index <= @edits.size

  edit_index + Int(@edits.first()?.words_before != 0)
}

// Returns the words of one of those parts.
pub fn Quotation.part(self, count: Size, index: Size) -> [Span] {
  require 0 < count <= @words.size, index < @part_count(count)
  claim are_adjacent(@folded, result)

  // Every word is in a part, which is the last one of the words up to it.
  claim every k in 0..count {
    if index == @part_count(k + 1) - 1 { result.has(@words[k]) }
  }

  @words[@part_start(index)..min(@part_start(index + 1), count)]
}

fn Quotation.part_start(self, index: Int) -> Size {
  if index <= 0 { return 0 }
  @edits.get(index - @parts_before(0))?.words_before else @words.size
}

// One ellipsis or bracketed passage, with its span as printed and in the text that's folded.
data Mark { printed: Span, folded_from: Span }

spec fn are_marks_in(printed: [u8], marks: [Mark], end: Int) -> Bool {
  every j, mark in marks {
    mark.printed.is_in(printed)
      and mark.printed.end <= end
      and every i in 0..j { marks[i].printed.end <= mark.printed.start }
  }
}

fn edit_of(printed: Str, marks: [Mark], words_before: Size) -> PrintedEdit {
  from printed
  require not marks.is_empty()
  proved require are_marks_in(printed, marks, printed.size)

  PrintedEdit {
    text: printed[marks[0].printed.start..marks[marks.size - 1].printed.end],
    words_before,
  }
}

// Also returns the text to fold, which has "We" in place of "[W]e".
fn find_marks(printed: Str, conventions: Conventions, rules: Rules) -> (Text, List<Mark>) {
  claim are_marks_in(printed, result.1, printed.size)

  skipped = layout.scan(printed, conventions, :quotation)
  var text = "", marks = List<Mark>(), at: Size = 0, insertions = skipped.insertions[..]
  while printed.bytes.decode_char(at) is some((_, width)) {
    invariant printed.is_boundary(at) and are_marks_in(printed, marks, at)
    invariant every each in insertions { each.span.is_in(printed) }
    decreases printed.size - at

    proof utf8.whole_char_at(printed, at)
    var end = at + width, is_mark = false
    if insertions.first() is some(insertion) and insertion.span.start == at {
      insertions = insertions[1..]
      end = insertion.span.end
      is_mark = insertion.kind is :bracketed
      if is_mark and changed_letter(printed, insertion.span) is some(letter) {
        text.push_char(letter)
        at = end
        continue
      }
    } else if ellipsis_end(printed, at, insertions.first()?.span.start else printed.size, rules)
        is some(after) {
      (end, is_mark) = (after, true)
    }

    if is_mark {
      folded_from = Span { start: text.size, end: text.size + (end - at) }
      marks.push(Mark { printed: Span { start: at, end }, folded_from })
    }

    text.add(printed[at..end])
    at = end
  }

  (text, marks)
}

// Returns the W of "[W]e", if the brackets have just a letter and another follows them.
fn changed_letter(text: Str, brackets: Span) -> Char? {
  require brackets.end <= text.size

  (_, open_size) = try text.bytes.decode_char(brackets.start)
  at = neighbors.skip_formats(text, brackets.start + open_size)
  (letter, width) = try text.bytes.decode_char(at)
  close = utf8.find_char_start(text, brackets.end - 1)
  is_alone = at < close and neighbors.skip_formats(text, at + width) >= close
  if is_alone and is_letter(letter) and is_letter(neighbors.after(text, brackets.end)) {
    letter
  } else {
    none
  }
}

// Returns the end of the "…" or the pause that starts here, if there is one. Its stops have to come
// before `limit`, where the next heading or bracketed passage starts.
fn ellipsis_end(text: Str, start: Size, limit: Size, rules: Rules) -> Size? {
  claim if result is some(after) { start < after and text.is_boundary(after) }

  (c, width) = try text.bytes.decode_char(start)
  if c is not '.' | '…' or not is_ignored_at(text, start, c, rules) { return none }
  if c == '…' { return start + width }

  var last = start, count = 1
  while pauses.stop_after(text, last) is some(next)
      and next < limit
      and is_ignored_at(text, next, '.', rules) {
    decreases text.size - last

    last = next
    count += 1
  }

  if count >= pauses.min_stops { last + 1 } else { none }
}

fn is_ignored_at(text: Str, at: Size, c: Char, rules: Rules) -> Bool {
  require at + c.utf8_size() <= text.size

  characters.treatment(text, at, c, rules) is :ignored
}
