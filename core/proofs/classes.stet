// Shows that what the tables allow is what the rules say.

part of classes

// What the tables allow is what the rules say. The `lead` is the first byte of this one's
// character.
pub proof fn sorting_is_right(
  classes: Classes,
  text: Str,
  start: Size,
  at: Size,
  is_kept: Bool,
  is_undecided: Bool,
  is_lead_kept: Bool,
  is_lead_undecided: Bool,
) {
  spec chunk = Chunk { text, start }
  spec lead = char_start(text, at)

  require text.size <= Size.max_items()

  require start <= at < text.size, classes.sorts(chunk, at, true, is_kept, is_undecided)
  require lead < start or classes.sorts(chunk, lead, true, is_lead_kept, is_lead_undecided)
  require at != lead or (is_kept == is_lead_kept and is_undecided == is_lead_undecided)

  claim if is_undecided { at == lead }
  claim if lead < start or is_lead_undecided {
    is_kept
  } else {
    spoken_fate(text, classes.rules, at)
      == if is_kept { :folded(text[at].lower_ascii()) } else { :dropped }
  }

  utf8.spells(text, at)
  utf8.spells(text, lead)
  if classes.drops_typography(chunk, at - 1) { utf8.spells(text, at - 1) }
  if classes.drops_typography(chunk, at - 2) { utf8.spells(text, at - 2) }
  if classes.drops_typography(chunk, lead - 1) { utf8.spells(text, lead - 1) }
  if classes.drops_typography(chunk, lead) { typography_is_ignored(classes, text, start, lead) }
  if classes.may_drop_ascii(chunk, at) { ascii_is_ignored(classes, text, start, at) }
}

proof fn ascii_is_ignored(classes: Classes, text: Str, start: Size, at: Size) {
  require at < text.size <= Size.max_items()
  require classes.may_drop_ascii(Chunk { text, start }, at)
  claim spoken_fate(text, classes.rules, at) is :dropped

  utf8.spells(text, at)
  if at > 0 { utf8.spells(text, at - 1) }
  if at + 1 < text.size { utf8.spells(text, at + 1) }
}

proof fn typography_is_ignored(classes: Classes, text: Str, start: Size, at: Size) {
  require text.size <= Size.max_items()
  require classes.drops_typography(Chunk { text, start }, at)
  claim every k in at..at + 3 { spoken_fate(text, classes.rules, k) is :dropped }

  utf8.spells(text, at)
}

proof fn pair_is_usual(classes: Classes, text: Str, at: Size, code: Int) {
  require text.size <= Size.max_items()
  require classes.has_usual_pairs, at + 1 < text.size, text[at] is 0xc0..=0xdf
  require code == Int(text[at]) % 32 * 64 + Int(text[at + 1]) % 64

  spec c = char_around(text, at)
  claim is_pair(c) and Int(c) == code
  claim is_pair_fate(text, classes.rules, at, usual_pair_fate(c))

  utf8.spells(text, at)
  prove c == middle_dot or not classes.rules.ignore.chars.has(c)
}
