# Notes

## Open questions
There are none.

## Rules that must always hold
1. Every quotation is an exact stretch of the original, as it's spelled there, and never cuts through a
   character. That includes each place that `find` or a query's phrase gives.
2. Overlapping passages with the same theme count each character once.
3. Splitting a theme leaves every affected passage assigned or explicitly awaiting review. No merge
   or split loses a label, or moves it to other words or another coder.
4. A query finds all of the passages that match its themes and phrases, and no others, and paging shows
   each of them once.
5. Nobody else sees my draft, or any effect of it, until I commit it. A colleague's `theme` or
   commit is answered as if I had none, even if it takes a name that I made up.
6. My commit adopts each decision that stands, and reports what was labeled meanwhile and still needs
   one, such as a decision that a colleague has since contradicted. Its `otherwise` never decides a
   label that someone else last made or changed while my draft was open, whatever I've undone. A
   dispute is reported to the coder whose commit meets it, and another draft's standing decision may
   then settle that label with no second report.
7. Only its coder can remove a label or change a draft.
8. What the server confirmed is still there after a crash. Each write happens whole or not at all,
   including `autocode`, a range's `unlabel`, and a commit with what its `otherwise` assigns.
9. A commit never pools or merges away a theme that was added under a name my draft made up, unless I
   listed that name.
10. After `autocode`, every passage of that query has my label with that theme, and repeating it adds
    nothing. Neither it nor a range's `unlabel` touches any other label.
11. `autocode` never changes which interviews agreement measures, or another theme's kappa in the
    adopted scheme.
12. `commit otherwise` only gives a label a theme that was among its choices, and changes no label
    that the draft leaves assigned.

## Other rules
These are the ones that neither SPEC.md nor README.md gives.

### Text and names
- A character is a Unicode grapheme cluster, so a zero-width non-joiner belongs to the letter before
  it. Every position, distance and count is in these.
- Names are case-sensitive. They're trimmed and put in Unicode's NFC, and Arabic yeh and kaf become
  the Persian letters. None of that is done to a phrase for `find`, or to an interview's text, which is
  kept byte for byte.
- Two names in TOKENS that are the same once normalized are one coder, with one draft. Coders' names
  aren't checked for hidden marks.

### Queries and counts
- A query that names an unknown theme or interview, or a coder with no labels, is refused.
- A query's pages stay as they were when it ran.
- A page ends early once it passes 1 MiB. A quotation is never shortened.
- In folding, white space is Unicode's White_Space. For `word`, a letter is of category L, and a digit
  of Nd.
- A phrase's non-joiner is inside a word unless, once the phrase is folded, its place is first, last
  or beside a space. Several in one place count as one.
- A label that awaits review counts toward no theme. Counts say how many there are, and agreement
  leaves out the characters that they could still change, as `undecided`.
- A score is rounded to four places, and is null where it would be 0 / 0.

### Labels
- Sending the same label again returns the first one's number.
- A label has changed if its themes have. The order of its choices doesn't count.
- A label for a name that a commit has retired is refused, until someone brings that name back.
- `autocode` checks the query, then the theme, even if there are no passages, and then the limit. A
  label of mine that awaits review, or that only overlaps a passage, doesn't make it skip that passage.
- A refused request stops `autocode` if its first whole words are `query` or `draft query`, with or
  without quotes. One that misspells those, such as `qeury bank`, doesn't.
- The ends of a range for `unlabel` are numbers from 0 to 2^63 - 1.

### Drafts
- Each coder has one draft, which is saved and is the same on all of her connections. It's applied to
  the labels as they are now, so it shows other people's new labels too.
- A merge's result or a split's part may be a theme that exists. Their labels are then pooled.
- No part of a split can keep the old name, but a later step may bring back a name that the draft
  retires. A label that's sent after the commit then gets the name's new meaning without review.
- A new label on a merged theme just follows the merge, and so does one that a colleague has since
  merged into that theme.
- A decision that no longer stands can leave its label more than ten choices. My draft can then accept
  the later decision. If that ruled mine out, repeating mine is refused until the commit has reported it.
- If a colleague's new themes take my draft past 1,000, it can't be committed until I merge some. If
  new labels take it past 2,000,000 choices, it can't be viewed or committed until I undo a split.
- Undoing a merge or a split also undoes the later steps that share a theme with it, and those that
  share one with them. It's refused if there are any, unless I add `cascade`.
- A new step's number is one more than the last remaining step's, so it can be that of an undone one.
- A draft whose steps are all undone lists nothing, and its commit is `not_found`, which doesn't end it.

### Commits
- A name clashes whoever added it, even me, by `theme` or by a commit, with or without labels. That
  stops nothing but the commit. Names after `commit pooling` that don't clash are ignored.
- `needs_decision` is only in the commit's reply. If that's lost, `review` has those labels among the
  others that await review.

### Data that an earlier release saved
- A name with a hidden mark can be a merge's result or a split's part if the adopted scheme has it, or
  if it's saved as one in my own draft. Once a commit retires it, it's new again, and is refused.
- A label with no note of how it was added counts as made by hand, and a change with no note of who
  made it counts as someone else's.
- A step with no note of the names that it made up never clashes.
- A draft with no note of its beginning began at the earliest step that it then had.
