# Notes

## Open questions
SPEC.md is a brief, so these were decided without the owner.

- **What is a character?** What a reader sees as one (a Unicode grapheme cluster). A Persian letter
  with its vowel marks is one, and a zero-width non-joiner belongs to the letter before it. Every
  position, distance and count is in these.
- **Who may decide another coder's passage after a split?** Anyone, since otherwise nobody could try
  a split in private. But agreement then reflects one person's decisions, so for a figure to publish
  each coder should review her own passages after the commit.
- **Who may commit?** Any coder. The student and the assistant have the same rights.
- **Which concurrent labeling needs a decision?** A label that was made or changed since the draft
  began, and is awaiting review after the commit. A new label on a merged theme just follows the
  merge.
- **How is agreement measured?** By character, as Cohen's kappa and as plain overlap, in the
  interviews where both coders have at least one label.

## Rules that must always hold
1. Every quotation is an exact stretch of the original, and never cuts through a character.
2. Overlapping passages with the same theme count each character once.
3. Splitting a theme leaves every affected passage assigned or explicitly awaiting review. No merge
   or split loses a label, or moves it to other words or another coder.
4. A query finds all of the passages that match, and no others, and paging shows each of them once.
5. Nobody else sees my draft, or any effect of it, until I commit it.
6. A commit never silently overrules what someone else labeled meanwhile. It reports what needs a
   decision.
7. What the server confirmed is still there after a crash, and a commit happens whole or not at all.
