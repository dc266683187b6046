# Reviews

The owner has settled every question below. The first review's 1, 2, 6 and the second half of 5, and
the second review's 1, were faults and are mended. The rest stay as they're described.

## 2027-01-08, of e5f5ba5
**No bug found.** All of this was tried on the built server, over sockets:
- 19,500 paged `find`, `text` and `word` searches on odd Persian and English text, against a separate
  search written from README.md.
- 24,000 random write requests by three coders, with 662 commits and 60 kills. Each commit was checked
  against its draft's view and who had changed what, and agreement against Cohen's formula.
- Eight connections labeling during `commit otherwise`, and kills at twelve moments around one of
  100,000 labels.
- A stranger, repeats, extreme numbers, 499 parentheses, bad UTF-8, CRLF, a line cut short, and
  requests sent without waiting for replies.
- 64 MiB of text, 33 million passages and 2,000,000 choices. The slowest request took 14 s, for 100
  common words, each `as paragraphs`.
- A data folder reached by a link, opened twice, damaged, cut short, or replaced while in use. Each
  worked, or was refused or reported. A journal that's cut short after a kill opens without the lost
  writes, and only the log hints at it. After a clean stop, that's refused.

### For the owner to decide
Each of these follows from README.md or NOTES.md, but could hurt a user. All were seen, and the worst
are first. Each starts with an interview `m`, in which Sara's labels 1 and 3 and Omid's label 2 are on
`trust`. Sara sends the requests unless it says that Omid does. *The split* is
`draft split trust into personal institutional`.

1. **Should `otherwise` override the coder's own exception?** Send `draft split trust into reliance
   doubt`, `commit`, `draft split reliance into personal institutional`, `draft assign institutional 3`,
   `assign reliance 1 2 3` and `commit otherwise personal`. Label 3 ends as `personal`, with
   `"needs_decision":[],"defaulted":3`. She chose `institutional`, and her `assign` didn't contradict
   that. She'd expect it to keep that theme, or to be reported.
2. **Should an unrelated `undo` let `otherwise` decide a colleague's new label?** Send `theme famly`,
   `draft merge famly into family`, Omid's `label m 52 60 trust`, the split, `undo 1` and
   `commit otherwise personal`. His new label becomes `personal`, with `"needs_decision":[]`, though
   her draft was open throughout. The same happens if she undoes a mistyped split and sends it again.
   NOTES.md says that the draft then begins later, but README.md's promise in bold has no such warning.
3. **Should a wrong assignment be correctable?** After the split and `commit otherwise personal`,
   `assign institutional 3` and `draft assign institutional 3` are `conflict`. Its coder has to label
   it again, or the whole theme has to be split again. The reach can also surprise: after the split
   and a plain `commit`, splitting another theme into `personal` and `kin` and sending
   `commit otherwise personal` also decides labels 1 to 3, which were left for their coders to review.
4. **Should `otherwise` count as agreement?** If both coders have labeled the same passages, the split
   and `commit otherwise personal` give `personal` a kappa of 1, though Omid chose nothing. README.md
   warns of this for `autocode` alone.
5. **Should a colleague's rename cost a draft all of its decisions?** It can in two ways:
   - After the split and `draft assign institutional 3`, Omid adds `personal`, renames it and commits.
     Her draft is then `conflict`, even with `pooling`, and `undo 1 cascade` drops her decisions too.
   - A committed split leaves the labels among `personal`, `institutional` and `other`. Her draft gives
     each one of the first two, and Omid renames `other` and commits. Her `commit` ends the draft and
     settles none: `{"changed":0,"awaiting_review":3,"needs_decision":[1,2,3]}`.
6. **Should `autocode` work after a refused query?** `theme x`, `query trust`, the mistyped
   `query wrod bank` and `autocode x` label the passages of `trust`. A piped script wouldn't notice.
7. **Should names refuse a soft hyphen or a no-break space?** Pasted text can have either.
   `theme "tr\u00adust"` makes a twin of `trust`, and `"a\u00a0b"` one of `"a b"`.

## 2027-01-08, of 0806517
**No bug found.** This looked where the review above didn't, again on the built server, over sockets:
- Studies saved by three earlier releases, with open drafts, after a stop or a kill. Each gave the same
  replies afterwards. Going back to the earlier release was refused, and lost nothing.
- 36,000 random steps by three coders, against a separate model of what a draft's steps do, with themes
  named like keywords. That checked 65,000 nested queries with their pages and `awaiting_review`,
  32,000 `compare` replies and 1,568 commits.
- Every code point, stored and read back. Folding and `word` on the assigned ones, and character
  boundaries, against Python's libraries. Only U+1171E differed, whose category changed after Unicode 14.
- A disk write that fails during a commit, 25 kills or stops while a study grew to 64 MiB, and a second
  process taking over the port.
- 300 races of three commits, two of them by one coder, and of one coder's two `autocode` requests.
- Odd names and tokens in TOKENS. Clients that idle, half-close, stop reading, never sign in or abandon
  a long query. A colleague could label and commit during a query that took 29 s.
- A draft of 10,000 steps, and one of 100 merges and splits over 100,000 labels with the longest names.
  The slowest commit took 8 s.

### For the owner to decide
These also follow from the written rules, but could hurt a user. All were seen, and the worst are first.
Sara sends the requests unless it says that Omid does. Cases 2, 3 and 5 start as those above do.

1. **Should `autocode` bring unread interviews into `agreement`?** Both coders label 0 to 17 of
   `"I trust my mother. She is old."` as `trust`, and Sara alone labels 0 to 15 of
   `"I trust no bank. Never."`. The kappa for `trust` is 1. After Omid's `query word bank` and
   `autocode money` it's 0.4732, since the second interview now counts as one that he has coded.
   README.md only warns that `autocode` can make coders agree.
2. **Should a draft's merge carry along a colleague's later merge?** Omid has a label on `doubt`. Send
   `draft merge trust into confidence`, Omid's `draft merge doubt into trust` and `commit`, and her
   `commit`. His label ends as `confidence`, which neither chose for it, with `"needs_decision":[]`.
3. **Should a label be accepted under a name whose meaning has just changed?** She swaps `trust` and
   `doubt` by three renames, and commits. Omid repeats `label m 19 36 trust`, as after a lost reply.
   He gets a new label with no warning, and his passage now has both themes.
4. **Should `word` find a Persian word before a suffix?** In `"کتاب\u200cها"`, `query word کتاب` finds
   nothing, though it does where the plural is typed with a space. So counts depend on the typist.
5. **Should one decision in a draft be correctable alone?** After the split and
   `draft assign personal 1 2 3`, `draft assign institutional 3` is `conflict`. She has to undo the
   whole step, and type the others again. A step's number is also reused, so a repeated `undo 2` removes
   whichever step has taken that number since.
6. **Should خانۀ (U+06C0) and خانهٔ (U+0647 U+0654) be one name?** Both are ordinary Persian typing, and
   `theme` accepts them as two themes that look the same.
7. **Should the limits mention the memory that counts take?** With 100,000 waiting labels in one
   interview, `themes` took the server to 1 GB for ten choices of 30 bytes, and to 7 GB for twenty of
   100 bytes. README.md only warns of queries. One of those that passes `STET_MEMORY` loses its
   connection with no reply, while the others go on.
