import ./rules { Rules }

test "the latest heading is found, even in an earlier turn or inside brackets" {
  text = "Ann: a\nPage 1\nBob: [b\nPage 2\nc] d"
  skipped = scan(text, Conventions.new(Rules { headings: ["Page #"] }), :transcript)
  expect skipped.insertions.map(each => each.kind) == [:heading, :bracketed]
  expect [5, 19, 32].map(at => skipped.heading_before(at)?.start) == [none, some(7), some(22)]
}
