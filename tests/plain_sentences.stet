// A slow and obvious version of `widen`, written from the rules in REFERENCE.md. It lists every
// sentence of the record, a word at a time.

part of plain

// A range of the record's characters.
pub data Sentence { first: Int, end: Int }

pub fn Record.sentences(self) -> List<Sentence> {
  var sentences = List<Sentence>()
  for words in @turns() {
    var first_word = 0
    for k, word in words {
      (first, word_end) = chars_of(words[first_word..=k])
      next = words.get(k + 1).map(each => each[0].char_index) else @chars.size
      gap_end = word_end + run_size(@roles[word_end..next], role => role is not :label(_))
      mark = indexes(word_end, gap_end).first_where(at => @ends_sentence(word, at))
      if mark is none and k < words.size - 1 { continue }
      sentences.push(Sentence { first, end: mark.map(at => at + 1) else word_end })
      first_word = k + 1
    }
  }

  sentences
}

// Takes the index of a character between this word and the next.
fn Record.ends_sentence(self, word: Word, at: Int) -> Bool {
  spelling = word.map(each => each.byte).utf8_lossy()
  is_title = spelling is "hon" | "rt" | "mr" | "mrs" | "ms" | "dr"
  is_directly_after = @chars[word[word.size - 1].char_index + 1..at].all(is_format)
  @is_ignored(at, '?')
    or @is_ignored(at, '!')
    or (@is_ignored(at, '.') and not (is_title and is_directly_after) and not @is_in_pause(at))
}

pub fn Record.widen(self, sentences: [Sentence], passage: Span) -> Found {
  first = sentences.partition_point(each => @offsets[each.end] <= passage.start)
  last = sentences.partition_point(each => @offsets[each.end] < passage.end)
  @describe(sentences[first].first, sentences[last].end)
}
