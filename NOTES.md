# Notes

## Open questions about the spec
- **Should a dash before a leading point be a minus sign?** It touches no digit, so it's ignored, and `–.5%` and `-.5%` both confirm ".5%". Only U+2212 is kept there. The alternative is to keep a dash that touches a point which is kept.
- **Should a sign count if the line wraps after it?** It doesn't, so `growth of –` with `5%` on the next line confirms "growth of 5%", as it does with a hyphen. Nothing tells it from a dash in a sentence.
- **Should a sentence's en dash be optional beside a figure?** It's kept, so "in 1990–and" denies "in 1990 – and" and "in 1990—and". Nothing tells it from a range's.

## Rules that must always hold
1. Every retained byte maps back to its exact offset in the original.
2. The folded text is the same as a plain, character by character version's.
3. A match never runs from one speaker's words into another's, however the lines end.
4. A hyphen is treated as a broken word only at the end of a line.
5. A quotation is found wherever one speaker said it, and nowhere else.
6. A match lists every interruption and page heading that was skipped inside it.

## Other rules
- An invisible character is one of Unicode's format characters, such as a soft hyphen or a direction mark. The rules look past them, except that a pattern sees those inside a line. A variation selector isn't one, and is kept.
- Matches come in order, and may overlap.
- Every label ends a turn, even if the same person speaks again.
- A quotation has no labels, and its first and last lines are never headings. An inner line that fits a heading is skipped.
- When a heading outranks `:name_and_colon`, the later rules for speakers are still tried on that line. An escaped `\*` isn't a wildcard.
- A heading or brackets inside other brackets are reported as part of the outer interruption.
- A bracket with no partner is an ordinary character. A space or a line end can't be a bracket. Pairs may share a character, and a closing bracket closes the innermost one that it can.
- The end of a text ends a line. Blanks may follow a broken word's hyphen. A heading is matched without the blanks around its line.
- A hyphen after a digit is never a broken word, so "10-" and "15" on two lines aren't 1015.
- U+2010 and U+2011 are hyphens too. They and the minus sign fold to `-`.
- Case is folded by Unicode's simple folding, so ß isn't ss. Accents count. ⱥ and ⱦ fold to their capitals, which are shorter.
- A character that folds to fewer bytes maps to its first bytes in the original. A span always covers whole characters.
- `ignore`, `keep` and `keep_between_digits` name characters as they're written, before folding. A digit is 0 to 9.
