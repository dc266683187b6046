# Notes

## Open questions
There are none.

## Rules that must always hold
1. Every quotation is an exact stretch of the original, and never cuts through a character.
2. Overlapping passages with the same theme count each character once.
3. Splitting a theme leaves every affected passage assigned or explicitly awaiting review. No merge
   or split loses a label, or moves it to other words or another coder.
4. A query finds all of the passages that match, and no others, and paging shows each of them once.
5. Nobody else sees my draft, or any effect of it, until I commit it. A colleague's `theme` or
   commit is answered as if I had none, even if it takes a name that I made up.
6. A commit reports what someone else labeled meanwhile if it needs a decision. A dispute is reported
   to the coder whose commit meets it, and another draft's standing decision may then settle that label
   with no second report.
7. Only its coder can remove a label or change a draft.
8. What the server confirmed is still there after a crash, and a commit happens whole or not at all.
9. A commit never pools or merges away a theme that was added under a name my draft made up, unless I
   listed that name.
10. Every place that `find` gives is an exact stretch of whole characters.
11. A query's phrase finds every place that matches it and no other, and each is quoted as the
    original spells it, in whole characters.
12. `autocode` and a range's `unlabel` each happen whole or not at all, even in a crash, and touch no
    other label.
13. After `autocode`, every passage of that query has my label with that theme, and repeating it adds
    nothing.
14. `commit otherwise` only gives a label a theme that was among its choices, and changes no label
    that the draft leaves assigned.
15. A commit and the assignments of its `otherwise` happen together or not at all, even in a crash.
16. `autocode` never changes which interviews agreement measures, or another theme's kappa in the
    adopted scheme.
17. `otherwise` never decides a label that someone else last made or changed while my draft was open,
    whatever I've undone.
18. A decision that stands is adopted as my draft shows it, and one that no longer stands takes no
    theme from its label.

## Other rules
- A character is a Unicode grapheme cluster, so a zero-width non-joiner belongs to the letter before
  it. Every position, distance and count is in these.
- An interview is kept byte for byte, and can't be changed or removed.
- Names are case-sensitive. They're trimmed and put in Unicode's NFC, and Arabic yeh and kaf become
  the Persian letters. None of that is done to an interview's text, or to a phrase for `find`.
- A name with a hidden mark can be a merge's result or a split's part if the adopted scheme has it, or
  if an earlier release saved it as one in my own draft. Once a commit retires it, it's new again, and
  is refused. Coders' names aren't checked for such marks.
- A name may have a soft hyphen or a no-break space, and U+06C0 differs from U+0647 U+0654.
- Two names in TOKENS that are the same once normalized are one coder, with one draft.
- Sending the same label again returns the first one's number. A label's number is never reused.
- A query that names an unknown theme or interview, or a coder with no labels, is refused.
- A query's pages stay as they were when it ran.
- A refused request stops `autocode` if its first whole words are `query` or `draft query`, with or
  without quotes. One that misspells those, such as `qeury bank`, doesn't.
- A page ends early once it passes 1 MiB. A quotation is never shortened.
- A page of `find` passes its `limit` when its last places start at the same character, as can happen
  in a run of flags. `next` is a position, so it can't point between them.
- In folding, white space is Unicode's White_Space. For `word`, a letter is of category L, and a digit
  of Nd. A non-joiner doesn't end a word, so `word` misses a stem whose suffix follows one.
- A phrase's non-joiner is inside a word unless, once the phrase is folded, its place is first, last
  or beside a space. Several in one place count as one.
- `autocode` labels the passages as they were when the query ran. It checks the query, then the theme,
  even if there are no passages, and then the limit. A label of mine that awaits review, or that only
  overlaps a passage, doesn't make it skip that passage.
- The ends of a range for `unlabel` are numbers from 0 to 2^63 - 1.
- A label that awaits review counts toward no theme. Counts and queries say how many there are, and
  agreement leaves out the characters that they could still change, as `undecided`.
- Any coder may commit, and may decide another's passage after a split, even by `otherwise`. Agreement
  then reflects one person's decisions, so for a figure to publish each coder should review her own
  after the commit.
- A label can only be assigned to one of the themes that it awaits. The first decision stands.
- To correct one decision in a draft, I have to undo its whole step. A new step's number is one more
  than the last remaining step's, so it can be that of an undone one.
- Each coder has one draft, which is saved and is the same on all of her connections. It's applied to
  the labels as they are now, so it shows other people's new labels too.
- A merge's result or a split's part may be a theme that exists. Their labels are then pooled.
- A name clashes whoever added it, even me, by `theme` or by a commit, with or without labels. That
  stops nothing but the commit. Names after `commit pooling` that don't clash are ignored.
- A step that was saved without a note of the names that it made up never clashes.
- No part of a split can keep the old name. A label for a name that a commit has retired is refused,
  until someone brings that name back.
- A draft may bring back a name that it retires, as by renaming a split's part. A label that's sent
  just after the commit then gets the name's new meaning without review.
- A label needs a decision if it was made or changed since the draft began, and awaits review after
  the commit. A new label on a merged theme just follows the merge, and so does one that a colleague has
  since merged into that theme.
- A decision that no longer stands can leave its label more than ten choices. My draft can then accept
  the later decision. If that ruled mine out, repeating mine is refused until the commit has reported it.
- `otherwise` does assign a label that changed since my draft began if I made the last change, unless
  it awaits that theme only because my draft chose it before the change. A change that an earlier
  release saved counts as someone else's.
- If a colleague's new themes take my draft past 1,000, it can't be committed until I merge some. If
  new labels take it past 2,000,000 choices, it can't be viewed or committed until I undo a split.
- `needs_decision` is only in the commit's reply. If that's lost, `review` has those labels among the
  others that await review.
- A label has changed if its themes have. The order of its choices doesn't count.
- A draft whose steps are all undone lists nothing, and its commit is `not_found`, which doesn't end it.
- A draft that an earlier release saved began at the earliest step that it then had.
- If another commit retires a theme that my draft names, the draft can't be viewed, added to or
  committed until I undo that step. It doesn't follow a colleague's rename.
- Undoing a merge or a split also undoes the later steps that share a theme with it, and those that
  share one with them. It's refused if there are any, unless I add `cascade`.
- Agreement is measured by character.
- Nothing changes how a label was added. One that was saved without a note of that counts as made by
  hand.
- A score is rounded to four places, and is null where it would be 0 / 0.
