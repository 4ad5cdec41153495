// Reads a quotation as it will be printed, as words and the edits between them.

import unicode
import ./characters { is_letter }
import ./classes { Classes }
import ./conventions { Conventions }
import ./folding { Folded }
import ./layout { Span }
import ./neighbors { is_format }
import ./rules { Rules }
import ./utf8
import ./words { Wording }

pub type Quotation {
  pub readonly folded: Folded,
  // Each is a span of the folded text.
  pub readonly words: List<Span>,
  pub readonly edits: List<PrintedEdit>,
}

// An ellipsis or a bracketed passage, or several with no word between them.
pub data PrintedEdit { text: Str, words_before: Size }

pub fn Quotation.new(printed: Str, conventions: Conventions, classes: Classes) -> Quotation {
  from printed

  trimmed = unicode.trim(printed)
  (text, marks) = find_marks(trimmed, conventions, classes.rules)
  skipped = layout.scan(text, conventions, :quotation)
  folded = folding.fold(text, classes, skipped)
  wording = Wording.new(text, skipped, folded, proof_only(classes.rules))

  // The marks in `first..next` come after the latest word.
  var words = List<Span>(), edits = List<PrintedEdit>(), first: Size = 0, next: Size = 0
  for at in 0..folded.text.size {
    offset = folded.map.original_offset(at)
    while marks.get(next) is some(mark) and mark.folded_from.end <= offset { next += 1 }

    // The rules may keep the spacing between an ellipsis's full stops.
    if marks.get(next) is some(mark) and mark.folded_from.start <= offset { continue }
    if first < next { edits.push(edit_of(trimmed, marks[first..next], words.size)) }
    if first == next and not wording.starts_word(at) and edit words.last() is some(word) {
      word.end = at + 1
    } else {
      words.push(Span { start: at, end: at + 1 })
    }

    first = next
  }

  if first < marks.size { edits.push(edit_of(trimmed, marks[first..], words.size)) }
  Quotation { folded, words, edits }
}

// One ellipsis or bracketed passage, with its span as printed and in the text that's folded.
data Mark { printed: Span, folded_from: Span }

fn edit_of(printed: Str, marks: [Mark], words_before: Size) -> PrintedEdit {
  from printed
  require not marks.is_empty()

  PrintedEdit {
    text: printed[marks[0].printed.start..marks[marks.size - 1].printed.end],
    words_before,
  }
}

// Also returns the text to fold, which has "We" in place of "[W]e".
fn find_marks(printed: Str, conventions: Conventions, rules: Rules) -> (Text, List<Mark>) {
  skipped = layout.scan(printed, conventions, :quotation)
  var text = "", marks = List<Mark>(), at: Size = 0, insertions = skipped.insertions[..]
  while printed.bytes.decode_char(at) is some((_, width)) {
    var end = at + width, is_mark = false
    if insertions.first() is some(insertion) and insertion.span.start == at {
      insertions = insertions[1..]
      end = insertion.span.end
      is_mark = insertion.kind is :bracketed
      if is_mark and changed_letter(printed, insertion.span) is some(letter) {
        text.push_char(letter)
        at = end
        continue
      }
    } else if ellipsis_end(printed, at, insertions.first()?.span.start else printed.size, rules)
        is some(after) {
      (end, is_mark) = (after, true)
    }

    if is_mark {
      folded_from = Span { start: text.size, end: text.size + (end - at) }
      marks.push(Mark { printed: Span { start: at, end }, folded_from })
    }

    text.add(printed[at..end])
    at = end
  }

  (text, marks)
}

// Returns the W of "[W]e", if the brackets have just a letter and another follows them.
fn changed_letter(text: Str, brackets: Span) -> Char? {
  (_, open_size) = try text.bytes.decode_char(brackets.start)
  at = neighbors.skip_formats(text, brackets.start + open_size)
  (letter, width) = try text.bytes.decode_char(at)
  close = utf8.find_char_start(text, brackets.end - 1)
  is_alone = at < close and neighbors.skip_formats(text, at + width) >= close
  if is_alone and is_letter(letter) and is_letter(neighbors.after(text, brackets.end)) {
    letter
  } else {
    none
  }
}

// Returns the end of the ellipsis that starts here, if there is one before `limit`.
fn ellipsis_end(text: Str, start: Size, limit: Size, rules: Rules) -> Size? {
  var at = start, end = start, stops = 0
  while at < limit and text.bytes.decode_char(at) is some((c, width)) {
    if c is '.' | '…' and characters.treatment(text, at, c, rules) is :ignored {
      if c == '…' {
        if stops == 0 { return at + width }
        break
      }

      stops += 1
      end = at + width
    } else if stops == 0 or not (c.is_space() or is_format(c)) {
      break
    }

    at += width
  }

  if stops >= 3 { end } else { none }
}
