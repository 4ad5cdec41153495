test "no letter grows when it's folded, and its cases all fold alike" {
  for pair in unicode.case_pairs().chunks(2) {
    letter = try Char.of(u32(pair[0]))
    expect fold(letter).utf8_size() <= letter.utf8_size()
    expect fold(letter) == fold(try Char.of(u32(pair[1])))
  }
}
