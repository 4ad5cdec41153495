# Notes

## Open questions about the spec
- **What is a hyphen that isn't at the end of a line?** If it were squeezed out like other punctuation, "re-sign" would be treated just as a broken "resign" is. So it's kept, unless it's a dash.
- **How is a change of speaker marked?** The spec doesn't say. It's taken to be a label at the start of a line, such as `Mr Speaker:`, and the caller's rules say what a label looks like. A label that they miss, or one in the middle of a line, is read as the previous speaker's words.
- **What if a line in a heading or in brackets looks like a label?** The label wins, since otherwise a stray bracket could join two speakers' words. The cost is that `[Hon.` with `Members: “No!”]` on the next line starts a turn for "Members", unless the rules give patterns for the labels.
- **Should a match be whole words?** The spec matches in the squeezed text, so it needn't be.

## Rules that must always hold
1. Every retained byte maps back to its exact offset in the original.
2. The folded text is the same as a plain, character by character version's.
3. A match never runs from one speaker's words into another's.
4. A hyphen is treated as a broken word only at the end of a line.
5. A quotation is found wherever one speaker said it, and nowhere else.
6. A match lists every interruption and page heading that was skipped inside it.

## Other rules
- Matches come in order, and may overlap.
- Every label ends a turn, even if the same person speaks again.
- What a quotation has in brackets isn't checked. A quotation has no labels, and its first and last lines are never headings.
- A heading or brackets inside other brackets are reported as part of the outer interruption.
- A bracket with no partner is an ordinary character. A space or a line end can't be a bracket.
- A line ends at LF, CR, a form feed or the end of the text. Blanks may follow a broken word's hyphen. Patterns don't see the blanks around a line, or invisible characters at its start.
- A hyphen after a digit is never a broken word, so "10-" and "15" on two lines aren't 1015.
- U+2010 and U+2011 are hyphens too. They, the minus sign and an en dash that's kept all fold to `-`.
- Case is folded by Unicode's simple folding, so ß isn't ss. Accents count, and aren't normalized. ⱥ and ⱦ fold to their capitals, which are shorter.
- A character that folds to fewer bytes maps to its first bytes in the original. A span always covers whole characters.
- `ignore`, `keep` and `keep_between_digits` name characters as they're written, before folding. A digit is 0 to 9.
