// What the tests share with the programs in this folder. None of it rests on the plain version.

import quotefold { Passage, Rules, Verdict }
import random

// Each of these skips a different style of page heading.
pub const paged = Rules { headings: ["Page #"] }
pub const columned = Rules { headings: ["#", "* Column #"] }
pub const paged_and_columned = Rules { headings: paged.headings + columned.headings }
pub const abbreviated_columns = Rules { headings: ["Col. #"] }

// Returns the passages that it has, whether or not they confirm the quotation.
pub fn passages_of(verdict: Verdict) -> [Passage] {
  match verdict {
    :verbatim(passages) | :edited(passages) => passages
    :not_found(mismatch) => mismatch.opening_passages
  }
}

pub fn any_of<T: Copy>(choices: [T], edit rng: random.Rng) -> T { choices[rng.below(choices.size)] }

// Returns `count` of the choices, one after another.
pub fn any_mix(choices: [Text], count: Size, edit rng: random.Rng) -> Text {
  List.filled_by(count, _ => any_of(choices, edit rng)).join("")
}
