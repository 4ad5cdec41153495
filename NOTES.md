# Notes

## Open questions about the spec
- **What is a hyphen that isn't at the end of a line?** If it were squeezed out like other punctuation, "re-sign" would be treated just as a broken "resign" is. So it's kept, unless it's a dash.
- **How is a change of speaker marked?** The spec doesn't say. It's taken to be a label at the start of a line, such as `Mr Speaker:`, and the caller's rules say what a label looks like. A label that they miss, or one in the middle of a line, is read as the previous speaker's words, and a match can run through it. The default misses real ones, such as `Minister of State at the Treasury:`. Allowing more small words would make `Look at Scotland:` a label. The alternative is to have no default, so that every caller gives patterns.
- **Should all of a quotation be checked?** What it has in brackets is taken for an editor's, so "We will [not] resign" is confirmed by "We will resign". An inner line that fits a heading is skipped too. The alternative is to tell the caller what was skipped.
- **Should a match be whole words?** The spec matches in the squeezed text, so it needn't be.

## Rules that must always hold
1. Every retained byte maps back to its exact offset in the original.
2. The folded text is the same as a plain, character by character version's.
3. A match never runs from one speaker's words into another's.
4. A hyphen is treated as a broken word only at the end of a line.
5. A quotation is found wherever one speaker said it, and nowhere else.
6. A match lists every interruption and page heading that was skipped inside it.

## Other rules
- An invisible character is one of Unicode's format characters, such as a soft hyphen or a direction mark. The rules look past them, except that a pattern sees those inside a line. A variation selector isn't one, and is kept.
- Matches come in order, and may overlap.
- Every label ends a turn, even if the same person speaks again.
- A quotation has no labels, and its first and last lines are never headings.
- A heading or brackets inside other brackets are reported as part of the outer interruption.
- A bracket with no partner is an ordinary character. A space or a line end can't be a bracket. Pairs may share a character, and a closing bracket closes the innermost one that it can.
- The end of a text ends a line. Blanks may follow a broken word's hyphen. A heading is matched without the blanks around its line.
- A hyphen after a digit is never a broken word, so "10-" and "15" on two lines aren't 1015.
- U+2010 and U+2011 are hyphens too. They, the minus sign and an en dash that's kept all fold to `-`.
- Case is folded by Unicode's simple folding, so ß isn't ss. Accents count. ⱥ and ⱦ fold to their capitals, which are shorter.
- A character that folds to fewer bytes maps to its first bytes in the original. A span always covers whole characters.
- `ignore`, `keep` and `keep_between_digits` name characters as they're written, before folding. A digit is 0 to 9.
