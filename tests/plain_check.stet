// A slow and obvious version of `check`, written from the rules in REFERENCE.md. It lists every
// word of the record, and tries every one as the start of a passage.

part of plain

pub data Checked { verdict: Text, opening_words: Int? = none, passages: List<Cited> }
pub data Cited { found: Found, edits: List<(Text, Span?)>, heading: Span? }

pub fn Checked.of(verdict: Verdict) -> Checked {
  match verdict {
    :verbatim(passages) | :edited(passages) => Checked {
      verdict: verdict.name,
      passages: passages.map(cited),
    }
    :not_found(mismatch) => Checked {
      verdict: verdict.name,
      opening_words: mismatch.opening_words,
      passages: mismatch.opening_passages.map(cited),
    }
  }
}

fn cited(passage: Passage) -> Cited {
  Passage { span, text, speaker, interruptions, edits, heading } = passage
  Cited {
    found: Found.of(Match { span, text, speaker, interruptions }),
    edits: edits.map(each => (copy each.text, each.omitted?.span)),
    heading: heading?.span,
  }
}

type Word = List<Retained>
type Token = word(Word) | change(Text)

// Returns none if the quotation has no words.
pub fn Record.check(self, quotation: Str) -> Checked? {
  tokens = tokens_of(unicode.trim(quotation), @rules)
  if not tokens.any(token => token is :word(_)) { return none }

  turns = @turns()
  passages = turns.flat_map(words => @passages(words, tokens))
  if not passages.is_empty() {
    is_edited = tokens.any(token => token is :change(_))
    return Checked { verdict: if is_edited { "edited" } else { "verbatim" }, passages }
  }

  for last, token in reverse tokens {
    if token is not :word(_) { continue }
    opening = turns.flat_map(words => @passages(words, tokens[..=last]))
    if not opening.is_empty() {
      opening_words = tokens[..=last].count(each => each is :word(_))
      return Checked { verdict: "not_found", opening_words, passages: opening }
    }
  }

  Checked { verdict: "not_found", opening_words: 0, passages: [] }
}

// Returns the words of each turn.
fn Record.turns(self) -> List<List<Word>> {
  var turns = List<List<Word>>()
  for k, each in @retained {
    previous = @retained.get(k - 1)?.char_index else each.char_index
    if k == 0 or @roles[previous..each.char_index].any(role => role is :label(_)) { turns.push([]) }
    edit words = turns[turns.size - 1]
    if words.is_empty() or not @are_in_one_word(previous, each.char_index) { words.push([]) }
    words[words.size - 1].push(each)
  }

  turns
}

fn Record.are_in_one_word(self, first: Int, second: Int) -> Bool {
  if first == second { return true }
  seen = indexes(first + 1, second).filter(at => not is_format(@chars[at]))
  at = seen.first() else return true
  if is_in(@chars[first], "{hyphens}{en_dashes}") and ends_line(@chars, first) { return true }
  if indexes(first + 1, at + 1).any(each => @roles[each] is :spoken and breaks_word(@chars, each)) {
    return true
  }

  beside = seen_beside(@chars, at)
  seen.size == 1
    and ((is_in(@chars[at], "'‘’.") and beside.all(is_letter))
      or (@chars[at] == ',' and beside.all(is_digit)))
}

fn indexes(start: Int, end: Int) -> List<Int> { List.filled_by(end - start, k => start + k) }

fn tokens_of(quotation: Str, rules: Rules) -> List<Token> {
  printed = Record.new(quotation, rules, is_quotation: true)

  // These are the indexes of the printed characters, without the brackets of "[W]e".
  shown = indexes(0, printed.chars.size).filter(at => not printed.is_around_letter(at))
  record =
    Record.new(Text.from_chars(shown.map(at => printed.chars[at])), rules, is_quotation: true)
  spoken = record.retained.filter(each => not printed.is_in_edit(shown[each.char_index]))

  var tokens = List<Token>()
  for k in 0..=spoken.size {
    previous = spoken.get(k - 1)?.char_index
    next = spoken.get(k)?.char_index
    between = indexes(
      previous.map(at => shown[at]) else 0,
      next.map(at => shown[at]) else printed.chars.size,
    )
    marked = between.filter(at => printed.is_in_edit(at))
    if marked.first() is some(first) {
      tokens.push(:change(Text.from_chars(printed.chars[first..=marked[marked.size - 1]])))
    }

    each = spoken.get(k) else break
    if edit tokens.last() is some(:word(word))
        and record.are_in_one_word(spoken[k - 1].char_index, each.char_index) {
      word.push(each)
    } else {
      tokens.push(:word([each]))
    }
  }

  tokens
}

// Returns the index of the letter, if this character is in the brackets of "[W]e".
fn Record.changed_letter(self, at: Int) -> Int? {
  :bracketed(start) = @roles[at] else return none
  end = @part_end(start)
  [letter] =
    indexes(start + 1, end - 1).filter(each => not is_format(@chars[each])) else return none
  if is_letter(@chars[letter]) and is_letter(seen_beside(@chars, end - 1)[1]) {
    letter
  } else {
    none
  }
}

fn Record.is_around_letter(self, at: Int) -> Bool {
  @changed_letter(at) is some(letter) and letter != at
}

fn Record.is_in_edit(self, at: Int) -> Bool {
  if @roles[at] is :bracketed(_) { return @changed_letter(at) is none }
  @is_ignored(at, '…') or @is_in_pause(at)
}

// True for one of three or more ignored full stops, and for the spacing between them.
fn Record.is_in_pause(self, at: Int) -> Bool {
  if not @is_stop_or_spacing(at) { return false }
  var first = at, end = at
  while first > 0 and @is_stop_or_spacing(first - 1) { first -= 1 }
  while end < @chars.size and @is_stop_or_spacing(end) { end += 1 }
  stops = indexes(first, end).filter(each => @is_ignored(each, '.'))
  stops.size >= 3 and stops[0] <= at <= stops[stops.size - 1]
}

fn Record.is_stop_or_spacing(self, at: Int) -> Bool {
  @is_ignored(at, '.') or (@roles[at] is :spoken and is_invisible(@chars[at]))
}

fn Record.is_ignored(self, at: Int, c: Char) -> Bool {
  @chars[at] == c and @roles[at] is :spoken and not is_kept(@chars, at, @rules)
}

// Returns the passages in one turn.
fn Record.passages(self, words: [Word], tokens: [Token]) -> List<Cited> {
  parts = tokens.split_where(token => token is :change(_)).filter(part => not part.is_empty())
  all = indexes(0, words.size).filter_map(start => place_parts(words, parts, start))
  shortest = all.filter(outer => not all.any(inner => {
    outer[0].0 < inner[0].0 and inner[parts.size - 1].1 <= outer[parts.size - 1].1
  }))

  shortest.map(places => @cite(words, tokens, places))
}

// Returns the range of words for each part, with the first at `start` and the others early.
fn place_parts(words: [Word], parts: [[Token]], start: Int) -> List<(Int, Int)>? {
  var places = List<(Int, Int)>(), at = start
  for part in parts {
    while not starts_with(words[at..], part) {
      if places.is_empty() or at == words.size { return none }
      at += 1
    }

    places.push((at, at + part.size))
    at += part.size
  }

  places
}

fn starts_with(words: [Word], part: [Token]) -> Bool {
  for k, token in part {
    if not (token is :word(wanted) and k < words.size and is_same_word(words[k], wanted)) {
      return false
    }
  }

  true
}

// allow(may-not-terminate): each call has less of the words left.
fn is_same_word(said: [Retained], wanted: [Retained]) -> Bool {
  if said.is_empty() or wanted.is_empty() { return said.size == wanted.size }
  if said[0].byte != wanted[0].byte { return false }

  spare_said = if wanted[0].is_before_break { Int(said.get(1)?.byte == '-') } else { 0 }
  spare_wanted = if said[0].is_before_break {
    run_size(wanted[1..], each => each.byte == '-')
  } else {
    0
  }

  indexes(0, spare_wanted + 1).any(skipped => is_same_word(said[1..], wanted[1 + skipped..]))
    or (spare_said == 1 and is_same_word(said[2..], wanted[1..]))
}

fn Record.cite(self, words: [Word], tokens: [Token], places: [(Int, Int)]) -> Cited {
  (first, end) = chars_of(words[places[0].0..places[places.size - 1].1])
  var edits = List<(Text, Span?)>(), part = 0
  for k, token in tokens {
    :change(text) = token else continue
    var omitted: Span? = none
    if 0 < k < tokens.size - 1 {
      left_out = words[places[part].1..places[part + 1].0]
      if not left_out.is_empty() {
        omitted = @span_of(chars_of(left_out).0, chars_of(left_out).1)
      }

      part += 1
    }

    edits.push((text, omitted))
  }

  heading = @headings.last_where(each => each.start < @offsets[first])
  Cited { found: @describe(first, end), edits, heading }
}

// Returns the range of characters that these words cover.
fn chars_of(words: [Word]) -> (Int, Int) {
  last = words[words.size - 1]
  (words[0][0].char_index, last[last.size - 1].char_index + 1)
}
