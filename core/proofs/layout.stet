// What holds while a text is scanned.

part of layout

// True if the labels are in order within `start..end`, and so are the insertions.
spec fn are_within(
  text: [u8],
  labels: [Span],
  insertions: [Insertion],
  start: Int,
  end: Int,
) -> Bool {
  (every i, label in labels {
    start <= label.start
      and label.end <= end
      and label.is_in(text)
      and every j in 0..i { labels[j].end <= label.start }
  })
    and every i, each in insertions {
      start <= each.span.start
        and each.span.end <= end
        and each.span.is_in(text)
        and every j in 0..i { insertions[j].span.end <= each.span.start }
    }
}

spec fn are_headings_within(text: [u8], headings: [Span], start: Int, end: Int) -> Bool {
  every i, heading in headings {
    start <= heading.start
      and heading.end <= end
      and heading.is_in(text)
      and every j in 0..i { headings[j].end <= heading.start }
  }
}

// True if all that it has found is in order within `start..end`, and no open bracket is in an
// insertion.
spec fn Scanner.has_read(self, text: [u8], start: Int, end: Int) -> Bool {
  start <= end
    and are_within(text, @labels, @insertions, start, end)
    and are_headings_within(text, @headings, start, end)
    and every stack in @brackets { are_open(text, stack.starts, @insertions, start, end) }
}

spec fn are_open(
  text: [u8],
  starts: [Size],
  insertions: [Insertion],
  start: Int,
  end: Int,
) -> Bool {
  every i, at in starts {
    start <= at < end
      and text.is_boundary(at)
      and (every j in 0..i { starts[j] < at })
      and every each in insertions { at < each.span.start or each.span.end <= at }
  }
}

// True if this is the start of a line, or the end of the text.
spec fn is_cut(text: [u8], at: Int) -> Bool {
  at == text.size or (text.is_boundary(at) and lines.is_line_end_byte(text, at - 1))
}

spec fn has_labels(
  labels: [Span],
  text: Str,
  conventions: Conventions,
  kind: TextKind,
  start: Int,
  end: Int,
) -> Bool {
  if kind is :transcript {
    are_labels_of(labels, text, conventions, start, end)
  } else {
    labels.is_empty()
  }
}

proof fn appends_labels(
  first: [Span],
  second: [Span],
  text: Str,
  conventions: Conventions,
  kind: TextKind,
  middle: Int,
  end: Int,
) {
  require text.size <= Size.max_items()
  require has_labels(first, text, conventions, kind, 0, middle),
    has_labels(second, text, conventions, kind, middle, end)
  claim has_labels(first + second, text, conventions, kind, 0, end)
}

pub proof fn is_in_order(skipped: Layout) {
  claim every j, later in skipped.labels {
    every i in 0..j { skipped.labels[i].end <= later.start }
  }

  claim every j, later in skipped.insertions {
    every i in 0..j { skipped.insertions[i].span.end <= later.span.start }
  }
}

pub proof fn skips_whole_chars(skipped: Layout, text: [u8], at: Int) {
  require skipped.fits(text)
  claim skipped.skips(at) == skipped.skips(utf8.char_start(text, at))
}
