#!/bin/sh
# Adds the package to a new program, as a caller would. Run it from the project's top. It takes a few
# minutes, since `stet add` proves that nothing panics.
set -eu

package=$PWD
folder=$(mktemp -d)
trap 'rm -rf "$folder"' EXIT
cd "$folder"

stet new . tool empty
rm -f src/main.tests
stet add "$package" press/quotefold > added.txt 2>&1
if grep -E 'panic|may not terminate' added.txt; then exit 1; fi

cat > src/main.stet <<'END'
import press/quotefold { Transcript }

fn main() {
  transcript = Transcript.new("Ann: We will not aban-\ndon")
  matches = transcript.find("we will not abandon") catch _ { return }
  verdict = transcript.check("we … abandon") catch _ { return }
  Console.print("{matches.size} {verdict.name}")
}
END

# An ordinary caller mustn't have to prove the package again.
stet prove --time-limit 15

# One that relies on a claim does, and the proofs have to pass there too.
cat >> src/main.stet <<'END'

pub fn count(text: Str, quotation: Str) -> Size {
  claim never panics

  transcript = Transcript.new(text)
  matches = transcript.find(quotation) catch _ { return 0 }
  matches.size
}

pub fn is_confirmed(text: Str, quotation: Str) -> Bool {
  claim never panics

  transcript = Transcript.new(text)
  verdict = transcript.check(quotation) catch _ { return false }
  verdict is not :not_found(_)
}

pub fn first_sentence_size(text: Str, quotation: Str) -> Size? {
  claim never panics

  transcript = Transcript.new(text)
  verdict = transcript.check(quotation) catch _ { return none }
  :verbatim([passage, ..]) = verdict else return none
  found = transcript.widen(passage) catch _ { return none }
  found.text.size
}
END
stet prove --thorough
