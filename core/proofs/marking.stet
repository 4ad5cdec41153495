// What holds between the stages of marking a chunk.

part of marking

spec fn are_in_order(undecided: [Undecided], block_count: Int) -> Bool {
  every i, each in undecided {
    each.block < block_count and every j in 0..i { undecided[j].block < each.block }
  }
}

spec fn is_listed(undecided: [Undecided], at: Int) -> Bool {
  at >= 0 and any each in undecided { each.block == at / 64 and has_bit(each.lanes, at % 64) }
}

// True if the first blocks are classified as the tables allow, and the others are untouched.
spec fn are_sorted(
  classes: Classes,
  chunk: Chunk,
  spoken: [u64],
  kept: [u64],
  lowered: [u8],
  undecided: [Undecided],
  done: Int,
) -> Bool {
  0 <= done <= kept.size
    and spoken.size == kept.size
    and kept.size * 64 <= lowered.size
    and (every block in done..kept.size { kept[block] == spoken[block] })
    and every at in 0..done * 64 {
      lowered[at] == chunk.byte(chunk.start + at).lower_ascii()
        and classes.sorts(
          chunk,
          chunk.start + at,
          is_set(spoken, at),
          is_set(kept, at),
          is_listed(undecided, at),
        )
    }
}

// True if the vector code has finished with this byte, or has left its character as it was.
spec fn is_classified(
  text: Str,
  start: Size,
  classes: Classes,
  skipped: Layout,
  kept: [u64],
  lowered: [u8],
  listed: [Undecided],
  at: Int,
) -> Bool {
  expected = fates.of(text, classes.rules, skipped)
  lead = char_start(text, start + at) - start
  is_left = if lead < 0 {
    is_set(kept, at) == not skipped.skips(start + at)
  } else if is_listed(listed, lead) {
    0 <= start + at < text.size
      and not skipped.skips(start + at)
      and is_set(kept, at)
      and lowered.get(at) == text[start + at].lower_ascii()
  } else {
    is_done(expected, start, kept, lowered, at)
  }

  is_left and if is_listed(listed, at) { lead == at } else { not is_joined(expected, start + at) }
}

proof fn classifies(
  text: Str,
  start: Size,
  classes: Classes,
  skipped: Layout,
  spoken: [u64],
  kept: [u64],
  lowered: [u8],
  listed: [Undecided],
  at: Int,
) {
  spec chunk = Chunk { text, start }

  require text.size <= Size.max_items()

  require skipped.fits(text), 0 <= at < kept.size * 64
  require every i in 0..kept.size * 64 {
    is_set(spoken, i) == (start + i < text.size and not skipped.skips(start + i))
  }

  require are_sorted(classes, chunk, spoken, kept, lowered, listed, kept.size)

  claim is_classified(text, start, classes, skipped, kept, lowered, listed, at)

  lead = char_start(text, start + at) - start
  layout.skips_whole_chars(skipped, text, start + at)
  if is_set(spoken, at) {
    sorting_is_right(
      classes,
      text,
      start,
      start + at,
      is_set(kept, at),
      is_listed(listed, at),
      is_set(kept, lead),
      is_listed(listed, lead),
    )
  }
}

// True if a spoken character starts here, and nothing has been done about it yet.
spec fn is_waiting(
  text: Str,
  start: Size,
  classes: Classes,
  expected: [Fate],
  kept: [u64],
  lowered: [u8],
  at: Int,
) -> Bool {
  0 <= at < kept.size * 64
    and start + at < text.size
    and text.is_boundary(start + at)
    and every i in at..at + utf8_width(text[start + at]) {
      start + i < text.size
        and expected.get(start + i) == spoken_fate(text, classes.rules, start + i)
        and (i >= kept.size * 64
          or (is_set(kept, i) and lowered.get(i) == text[start + i].lower_ascii()))
    }
}

proof fn waits(
  text: Str,
  start: Size,
  classes: Classes,
  skipped: Layout,
  kept: [u64],
  lowered: [u8],
  listed: [Undecided],
  at: Int,
) {
  require text.size <= Size.max_items()
  require skipped.fits(text), 0 <= at < kept.size * 64, is_listed(listed, at)
  require every i in 0..kept.size * 64 {
    is_classified(text, start, classes, skipped, kept, lowered, listed, i)
  }

  claim is_waiting(text, start, classes, fates.of(text, classes.rules, skipped), kept, lowered, at)

  utf8.spells(text, start + at)
  prove every i in at..at + utf8_width(text[start + at]) {
    char_start(text, start + i) == start + at and not skipped.skips(start + i)
  }
}

// True if the listed characters that start before `done` are done, and no other byte has changed.
spec fn has_decided(
  text: [u8],
  start: Int,
  expected: [Fate],
  listed: [Undecided],
  first_kept: [u64],
  first_lowered: [u8],
  kept: [u64],
  lowered: [u8],
  done: Int,
) -> Bool {
  every at in 0..kept.size * 64 {
    lead = char_start(text, start + at) - start
    if lead < done and is_listed(listed, lead) {
      is_done(expected, start, kept, lowered, at)
    } else {
      is_set(kept, at) == is_set(first_kept, at) and lowered.get(at) == first_lowered.get(at)
    }
  }
}

spec fn has_decided_one(
  text: [u8],
  start: Int,
  at: Int,
  expected: [Fate],
  first_kept: [u64],
  first_lowered: [u8],
  kept: [u64],
  lowered: [u8],
) -> Bool {
  0 <= start + at < text.size and every i in 0..kept.size * 64 {
    if at <= i < at + utf8_width(text[start + at]) {
      is_done(expected, start, kept, lowered, i)
    } else {
      is_set(kept, i) == is_set(first_kept, i) and lowered.get(i) == first_lowered.get(i)
    }
  }
}

pub proof fn has_no_breaks(expected: [Fate], start: Int, from: Int, to: Int) {
  require 0 <= from <= to, every at in from..to { not is_joined(expected, start + at) }
  decreases to
  claim breaks_in(expected, start, to) == breaks_in(expected, start, from)

  if from < to { has_no_breaks(expected, start, from, to - 1) }
}

pub proof fn only_first_bytes_join(text: Str, rules: Rules, skipped: Layout, at: Int) {
  require text.size <= Size.max_items()
  claim if is_continuation_byte(text, at) { not is_joined(fates.of(text, rules, skipped), at) }
}
