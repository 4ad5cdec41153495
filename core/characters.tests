test "no letter grows when it's folded, and its cases all fold alike" {
  for pair in unicode.case_pairs().chunks(2) {
    letter = try Char.of(u32(pair[0]))
    expect fold_case(letter).utf8_size() <= letter.utf8_size()
    expect fold_case(letter) == fold_case(try Char.of(u32(pair[1])))
  }
}
