# Interview coding query server

A TCP server on which researchers label passages of Persian and English interviews with themes,
query them by overlap, containment and distance, and try a new coding scheme in private before they
adopt it. NOTES.md has the finer rules.

## Running it

    stet build
    export TOKENS="sara:$(openssl rand -hex 16),omid:$(openssl rand -hex 16)"
    echo "$TOKENS"
    tmp/main --listen 127.0.0.1:7070 --data data

Give each coder her token, and keep TOKENS for the next start. Traffic isn't encrypted, so reach the
server from another machine through an SSH tunnel. Everything is saved in the data folder.

**An interview can't be withdrawn** or changed, so remove identifying details before you add one.

Connect with any client that sends lines, such as netcat. Sara and Omid each have a connection here,
which began with `login TOKEN`:

    sara> interview mina "به مادرم اعتماد دارم. I don't trust the bank."
    {"interview":"mina","characters":45}
    sara> theme trust
    {"theme":"trust"}
    sara> theme family
    {"theme":"family"}
    sara> find mina مادرم context 3
    {"items":[{"interview":"mina","start":3,"end":8,"before":"به ","text":"مادرم","after":" اع"}],"next":null}
    sara> label mina 3 8 family
    {"label":1,"text":"مادرم"}
    sara> label mina 0 20 trust
    {"label":2,"text":"به مادرم اعتماد دارم"}
    sara> query trust containing family
    {"passages":1,"characters":20,"interviews":1,"awaiting_review":0}
    sara> quotes context 9
    {"items":[{"interview":"mina","start":0,"end":20,"before":"","text":"به مادرم اعتماد دارم","after":". I don't"}],"next":null}
    sara> draft split trust into personal institutional
    {"step":1}
    sara> draft assign personal 2
    {"step":2}
    omid> label mina 22 44 trust
    {"label":3,"text":"I don't trust the bank"}
    sara> commit
    {"changed":2,"awaiting_review":1,"needs_decision":[3]}
    omid> review context 0
    {"items":[{"label":3,"coder":"omid","awaiting_review":["personal","institutional"],"interview":"mina","start":22,"end":44,"before":"","text":"I don't trust the bank","after":""}],"next":null}
    omid> assign institutional 3
    {"assigned":[3]}

## The protocol
A request is one line of UTF-8 words, and its reply is one line of JSON. Write a word as a JSON
string if it has spaces, quotes or parentheses, or could be taken for a keyword.

Positions count characters as a reader sees them, from 0, and a passage includes START but not END.
A letter with its vowel marks is one character, so get positions from `find`, and not from the
length of a string in your own program.

| Request | What it does |
|-|-|
| `login TOKEN` | Has to come first, within a minute |
| `interview NAME TEXT`, `interviews` | Adds an interview, or lists them |
| `read INTERVIEW START END [context N]` | Quotes a passage |
| `find INTERVIEW PHRASE [PAGE]` | Lists the places that have the phrase, code point for code point, each widened to the whole characters that it touches. They come once each, in order of start and then end |
| `theme NAME` | Adds a theme |
| `label INTERVIEW START END THEME`, `unlabel LABEL` | Adds a label, or removes one of your own |
| `unlabel FIRST to LAST` | Removes every label with a number in that range, ends included. There has to be one, and all have to be yours |
| `labels [in INTERVIEW] [PAGE]` | Lists the labels, with their quotations |
| `review [in INTERVIEW] [PAGE]` | Lists those that await review, with the themes to choose among |
| `assign THEME LABEL…` | Decides labels that await review |
| `query QUERY`, `quotes [PAGE]` | Runs a query, and pages through this connection's last one |
| `autocode THEME` | Gives you a label on each passage of this connection's last query |
| `themes` | Counts each theme's labels, passages and characters |
| `agreement CODER CODER` | Gives Cohen's kappa and the overlap, for each theme and pooled |
| `draft merge THEME… into THEME` | Merges themes in your draft. With one, it renames it |
| `draft split THEME into THEME THEME…` | Splits a theme in your draft, so that its labels await review |
| `draft` and then `assign`, `labels`, `review`, `query`, `themes` or `agreement` | Does that in your draft, instead of the adopted scheme |
| `compare [CODER CODER]` | Shows the counts, and the agreement, that your draft changes |
| `draft`, `undo STEP [cascade]`, `discard` | Lists your draft's steps, removes one, or removes them all |
| `commit` | Adopts your draft. `needs_decision` has the labels that were made or changed since it began, and now await review |
| `commit pooling THEME…` | Does the same, and agrees to pool these themes if they clash |
| `commit [pooling THEME…] otherwise THEME` | Also assigns to that theme the labels that would be left awaiting it |

A draft begins with its first step, and only a commit or `discard` ends it. `undo` never moves that
beginning, even when it removes every step.

A merge or a split *makes up* each result or part that the adopted scheme lacks when you add the step.
If someone has since added a theme with that name, it *clashes*, and your draft shows that theme's
labels pooled with its own. `commit` is then refused as `conflict`, and names each clash. Either undo
the step and choose another name, or list all of them after `commit pooling`.

PAGE is any of `from N`, `limit N` (20 by default, 200 at most) and `context N` (40 characters by
default). For the following page, pass the reply's `next` as `from`, until it's null. Places from
`find` that start at the same character share a page, even if that takes it past `limit`.

A refusal is `{"error":…,"message":…}`, and saves nothing. The error is `bad_request`,
`not_signed_in`, `not_found`, `not_yours`, `exists`, `conflict`, `too_large`, `not_saved` or `busy`.
After `unconfirmed`, or no reply, a write may or may not have happened, and may still be on its way
to the disk.

### When a label changes after your draft decided it
Your `draft assign` still *stands*, in the draft's views and its commit, if both of these are true:
- In the adopted scheme, the label awaits review, or you made its last change.
- The label as it is now, put through just the merges and splits before that step, has or awaits the
  theme that you chose.

Otherwise the label keeps its themes and gains yours. If that leaves it more than one, it awaits
review, and is in `needs_decision`.

Such a dispute is reported to the coder whose commit meets it. The label then awaits review, so a
decision in another coder's draft may stand again, and her commit settles it with no second report.

### Naming the rest of a split
Decide the exceptions with `draft assign`, and then send `commit otherwise personal`. The labels that
would be left awaiting review with `personal` among their choices get that theme, even those from an
earlier split, and the others go on waiting. The reply describes the result, and `defaulted` counts
those labels: `{"changed":3,"awaiting_review":0,"needs_decision":[],"defaulted":2}`.

**A label that someone else made or changed since your draft began isn't assigned this way,** since
you may not have seen it. It's in `needs_decision`, as after any commit, and `assign` settles it.

The theme has to be in the scheme that the draft leaves, or it's `not_found`, though whatever else
would refuse the commit comes first. In the list after `pooling`, a theme named `otherwise` needs
quotes.

### Names
Pasted Persian often has hidden marks, which would make two names that look the same. So a new theme,
interview, merge's result or split's part is refused as `bad_request`, with the code point, if it has
U+061C, U+200B to U+200F, U+202A to U+202E, U+2060 to U+2069, U+FEFF, or U+0649 (which looks like ی).
A non-joiner, U+200C, is allowed inside a word: not first, last, or beside a space or another one.
Names that are already saved keep working. Other lookalikes remain possible, such as a Cyrillic а for
a Latin a. If two themes turn out to be twins, merge them.

### Queries
A theme's *passages* are the unbroken runs of characters that have it, so labels that overlap or
touch make one passage. Operators apply from left to right, unless there are parentheses, as in
`trust by sara within 200 after (migration or exile) excluding family`.

| Query | Finds |
|-|-|
| `THEME`, `THEME by CODER` | The theme's passages, from everyone's labels or from one coder's |
| `text PHRASE` | Every match of the phrase, in any interview. Matches that overlap or touch make one passage |
| `word PHRASE` | Only the matches with no letter or digit just before or after them, once the text is folded |
| `A in INTERVIEW` | A's passages in that interview |
| `A as paragraphs` | A's characters, and the rest of each paragraph that has one. A paragraph is a run of characters other than LF, CR and CRLF |
| `A or B`, `A and B`, `A minus B` | The characters in either, in both, or only in A |
| `A containing B`, `A inside B`, `A overlapping B` | A's whole passages that have that relation to one of B's |
| `A following B`, `A preceding B` | Those that are wholly after or before one of B's, in the same interview |
| `A within N after B`, `A within N before B` | The same, with at most N characters between them |
| `A within N of B` | Those that overlap one of B's, or are that close on either side |
| `A not containing B`, and so on | Those that have that relation to none of B's |
| `A excluding B` | The same as `A not overlapping B` |

A query's `awaiting_review` counts a waiting label, once, if the query mentions one of its choices at
a place where that mention's `by`, and every `in` that applies to it, admit the label.

### Phrases
`word trust excluding trust as paragraphs` shows where people say "trust" and nobody has coded it.
Unlike `find`, `text` and `word` compare the text and the phrase after *folding* both:
1. Apply Unicode's NFKD.
2. Drop nonspacing marks (Mn), format characters (Cf) and the tatweel, U+0640.
3. Apply Unicode's full case folding.
4. Read U+064A and U+0649 as ی, U+0643 as ک, U+0629 and U+06D5 as ه, Persian and Arabic digits as 0
   to 9, and ’ as '.
5. Read each run of white space as one space, and trim the phrase.

Where the phrase has a non-joiner, U+200C, inside a word, the text may also have a space. So type a
Persian compound with one to find all three of its spellings. A match covers the original's whole
characters, from the one that gave its first code point to the one that gave its last.

A phrase adds nothing to `awaiting_review`, can't take `by`, and is refused if it folds to nothing.
In a query, a theme named `text` or `word` needs quotes.

### Coding the results
`autocode THEME` labels the passages that `quotes` shows, in that order, apart from any on which you
already have that very label. It replies `{"added":2,"already":1,"first":3,"last":4}`, where `first`
and `last` are the new labels' numbers, or null if there are none. `unlabel 3 to 4` takes them back.
The query stays in place. It's refused as `conflict` after a `draft query`, and as `too_large` if the
new labels would pass the study's limit.

Once a request that begins with `query` or `draft query` is refused, for any reason, `autocode` on that
connection is `conflict` until a `query` is accepted. `quotes` still pages through the earlier one. If
none has been accepted at all, both are `not_found`.

`agreement`, `draft agreement` and `compare` only measure an interview if each of the two coders has a
label there that `autocode` didn't add. **One such label makes the whole interview count as read** by
its coder. Sending an autocoded label again with `label` doesn't make it one.

**In those interviews, autocoded labels count as yours too,** just like those that you made by hand. If
two coders autocode the same query, they agree on it without having looked at its passages.

### Limits
A study has up to 2,000 interviews of 1 MiB each and 64 MiB in all, 1,000 themes and 100,000 labels.
A draft has up to 10,000 steps, of which 100 may be merges or splits, and a new split leaves a label
at most 10 themes to choose among. A label that's made later can have more, until the labels have
2,000,000 in all. A name has up to 100 bytes, a phrase 1,000 bytes as typed, a query 100 themes and
phrases, and a request 1,000 words and 8 MiB. A connection is closed after two idle hours.

A query's passages have no limit, and a connection keeps all of its last query's. A phrase that's found
at every other character of the largest study makes 33 million, which takes about 1 GB.

## What's proved, and what's tested
The proofs assume that Stet's store works, and say nothing of a request that panics or of how long one
takes. Several rules share these gaps, which are only tested:
- Parsing a request, and writing its reply.
- That a write is given what you typed, such as its range, its theme or its `otherwise`.
- That the draft that you see and commit is the result of running its steps.

The server notes when each label was made or its themes last changed, and by whom. Below, a label is
*late* if that was after the draft began. A decision *stands* if its label hasn't changed since that
step, or meets the two conditions above.

**Proved:**
- **Quotations.** A quotation, alone or with its context, is one unbroken stretch of the original's
  bytes, which starts and ends at the interview's saved character boundaries. Finding those
  boundaries is only tested.
- **Finding a phrase.** Each place is the whole characters that a match touches, and comes once, in
  order. None is missed before the search stops for a full page. Making pages of them is only tested.
- **Counts.** The four figures that `themes` works out for each theme are exact over all of the
  interviews, and count each character once however many labels overlap on it.
- **Queries.** A whole query finds exactly the passages described above, each once and in order, in
  the scheme that was asked for. Its totals, its pages and spotting a line break are only tested.
- **Phrases in queries.** Given the folded text and phrase, `text` and `word` find every match and no
  other. Folding, tracing it back to the original's characters, and spotting a letter or a digit are
  only tested.
- **Coding the results.** After `autocode`, each passage has your label with that theme. It adds only
  such labels, under the next numbers, and changes no other. `added` is exact, and repeating it adds
  nothing. Skipping your labels when just some passages have one, the order of the numbers, and the
  rest of the reply are only tested.
- **Refused queries.** A line that's recognized as a query marks the earlier results as stale, and
  `autocode` never labels stale results or a draft's. Recognizing such a line, and that the connection
  keeps the mark, are only tested.
- **Interviews in agreement.** Those that are picked to be measured are just the ones where each coder
  has a label that isn't marked as autocoded, and `autocode` marks each label that it adds. That `label`
  marks none, and the figures themselves, are only tested.
- **Removing a range.** If `unlabel FIRST to LAST` is accepted, every label in the range was yours
  and is gone, and no other has changed. Its count is only tested.
- **Merges.** A merged theme has exactly the characters of its sources and its own, for each coder.
  That includes any label that awaited a choice among just those themes. No other theme's characters
  change.
- **Splits.** A split leaves each of the theme's labels awaiting review among all of the parts, and
  changes no other theme's characters.
- **Drafts.** A draft's steps run once each, in order, and never lose or move a label. A `draft assign`
  step touches only its own labels. If the draft's last decision on a label stands, and that theme isn't
  then merged or split, the label is shown and committed with it, whatever `otherwise` says. A label on
  which no decision stands keeps each theme that the draft doesn't merge or split. That it also gains
  the theme that you chose is only tested.
- **Undoing.** `undo` never changes which labels are late.
- **Outdated drafts.** A draft can't be viewed or committed if the server has a note that a theme in
  one of its steps has since left the scheme. That the note stays, even if the name is brought back, is
  only tested.
- **Commits.** A commit saves exactly the labels and the scheme that the draft shows, apart from what
  `otherwise` assigns, and ends that draft and no other. `changed` and `awaiting_review` are exact.
  `needs_decision` has exactly the late labels that now await review.
- **Naming the rest.** `otherwise` only gives a label a theme that was among its choices. It assigns
  every label that awaits its theme and isn't late, and `defaulted` is exact. It changes no label that
  the draft leaves assigned, and no late one that someone else changed last. What it does with a late
  one that you changed last, and that the draft leaves waiting, is only tested.
- **Clashes.** A commit is refused if the scheme now has a name that the draft made up, unless that name
  is listed after `pooling`.
- **Decisions.** `assign` only accepts a theme that each of its labels has or awaits. It settles each
  of them, and changes no other label. `draft assign` also only accepts a theme that the label has or
  awaits. Where the draft merges or splits one of that label's themes, this is only tested.
- **Privacy.** Adding a step, `undo` and `discard` change nothing but the coder's own draft. Whatever
  the other coders' drafts hold, each request gets the same reply or refusal, and saves the same
  rows. That a connection acts as the coder who signed in on it is only tested.

**Proved for every command, and checked again on every write,** which isn't saved otherwise:
- An interview never changes.
- A label is on a passage of an interview, keeps its coder, its passage and how it was added, and has
  themes that are in the scheme. Its number is never reused.
- Only its coder can add or remove a label. A commit or a decision never removes one.
- The server notes a change to a label, and whose it is, just when the label is made or its themes
  change. It also notes when a theme leaves the scheme, and when each step was made.
- A new step notes exactly the names that it makes up.
- A new interview, theme, merge's result or split's part has no hidden mark, unless the scheme or its
  coder's draft already had that name. Spotting such a mark is only tested.
- Only its coder can change a draft, and adding a step changes nothing that others see.

**Only tested:** everything else, including that a valid request is accepted, sign-in, agreement's
figures, `compare`, paging, which steps `undo` removes, the limits, races, and that a write is whole
and survives a crash.
- Three coders work at random on three interviews, and the replies to their writes, their labels,
  queries, counts and agreement are compared with a plain model (src/writes_against_model.tests,
  src/reads_against_model.tests).
- Random phrases and texts, full of marks, ligatures and non-joiners, are compared with a plain search
  (src/phrases.tests).
- While a colleague labels and decides at random, a draft has to stay usable. Its commit has to adopt
  the decisions that stand, and report those that were ruled out. Whatever is undone, `otherwise` has to
  spare the colleague's work (src/drafts/late_labels.tests).
- Two studies that differ only in one coder's draft have to give the others the same replies
  (src/privacy.tests).
- test/largest.py runs the built server with the most text and labels that it allows.
