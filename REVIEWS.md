# Reviews

## 2027-01-09, of 5e99d3b
The rules are the default unless given. `\n` is LF, and `\u{…}` is that character.

### Bug
**1. A word that's broken at a soft hyphen is checked as two words, so the opposite of what was said is confirmed.** Text from a PDF can have U+00AD where a word is broken at a line's end. The record is `Ann: It is il\u{ad}\nlegal to do so.`

| `check` | The right answer | What it gave |
|-|-|-|
| "legal to do so" | Not found after 0 | Verbatim |
| "It is illegal to do so" | Verbatim | Not found after 2 |

Ann said "illegal", and on the page that's `il-` and then `legal`. With an ordinary hyphen there, both answers are right. A page heading after the break makes no difference. Likewise the quotation `It is il\u{ad}\nlegal to do so` is denied by "Ann: It is illegal to do so." NOTES.md calls a soft hyphen invisible, but these answers break its rule 5, and `check` is there so that "illegal" doesn't confirm "legal". README.md doesn't give this as a limit.

### For the owner to decide
Each of these follows a written rule, but could hurt a user. The worst are first.

1. **A wrong figure can be verbatim.** "Prices rose 2,5%" confirms "Prices rose 25%". "It cost £1·5 million" confirms "It cost £1" and "5 million", and `find` has "£15 million" there. "We spent £150 000" confirms "We spent £150". Adding the comma to `keep_between_digits` cured the first, but README.md warns of none of them.
2. **A line of a quotation can go unchecked.** With the heading "#", `We lost\n5000\njobs today` is verbatim in "Ann: We lost jobs today". The line is taken for a page number, and nothing in the verdict says so. Only NOTES.md has this rule.
3. **A widened sentence can still hide the denial.** "I deny that the U.S. Government will resign." is shown as "Government will resign.", and "I deny that No. 10 will go." as "10 will go." README.md gives that limit for abbreviations. It doesn't warn that "I deny . . . that we will resign." is shown as "that we will resign.", or "I did not say “Yes! We will resign”." as "We will resign”."
4. **A wrong label gives the wrong speaker.** In `Ann: I deny what was said by the\nPrime Minister: we will resign.`, "we will resign" is verbatim, by the Prime Minister, and widens to just "we will resign." In `Ann: We will\n1. Bob Lee (Con): Resign now.`, "we will … resign now" is edited, by Ann. Patterns aren't always a cure: under README.md's `"Mr. *."`, the wrapped line "Mr. Cole and deny that we will resign." is all taken for a label, so its words aren't found.
5. **An exact copy of the record can be denied.** "The report says “[t]he scheme failed”" isn't found in a record that has just that, while "he scheme failed" is verbatim, since only a quotation reads "[t]" as a letter. `aban-\n[Interruption.]\ndon` doesn't confirm itself either.
6. **Widening every passage can take minutes** where a record has no labels and no stops, as automatic captions may not. In 4 MB of those, checking "the zebra" took 17 ms, and widening its 41,400 opening passages took 50 s. In 4 MB of Hindi, whose stops and labels aren't recognized, 20,000 took 16 s. README.md says that this is quadratic, but its example and the demo widen every passage.
7. **The limits that are already settled are as README.md says.** `Growth was -\n5%` confirms "Growth was 5%", `going to- [Interruption.]` denies "going to", and `find` confirms "We will [not] resign" from "We will resign".

### What was tried
All of it went through a caller that isn't committed.
- 950,000 random checks were compared with a separate model, written from README.md and NOTES.md. That covered the folded text, verdicts, passages, edits, headings and widened sentences. Four differed, all with minus signs in a row: one broken word can stand for several, so `re-\nsign` confirms "re−−sign". That's harmless.
- 45,000 quotations with known answers, in typeset records of 0.3 and 9 MB, were all right. Those records are large enough to use the index, and some quotations had an edit or ran into the next turn.
- About 170 cases by hand, of figures, abbreviations, labels, pasted text, empty text, other scripts and other rules, and the demo.
- 124 MiB of prose, in many turns and in one, and 30 MB on one line. The slowest check took 13 s, with eleven tiny parts and 650,000 opening passages. Nothing panicked, except that `Brackets` refuses a space that way.
