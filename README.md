# Interview coding query server

Researchers *code* interviews by labeling their passages with themes. This server keeps one study's
Persian and English interviews and their labels, for a few coders who work on them at the same time.
It finds the passages that contain, overlap, follow or exclude other themes, and quotes them with
their context.

Its main job is to let you try a new coding scheme before you adopt it. You merge or split themes in
a private *draft*, and compare its counts, and how well two coders agree, with those of the adopted
scheme. When you *commit* the draft, the server tells you which labels were made or changed meanwhile
and still need a decision.

## Trying it
Paste these commands into bash, in this folder. The first ones build the server, make a secret token
for each of two coders, and start it on a throwaway study.

```bash
stet build
SARA=$(openssl rand -hex 16)
OMID=$(openssl rand -hex 16)
TOKENS="sara:$SARA,omid:$OMID" tmp/main --listen 127.0.0.1:7070 --data "$(mktemp -d)" &
```

Wait until it prints `listening on 127.0.0.1:7070`. You can connect with any client that sends lines,
as in `nc 127.0.0.1 7070`, and type `login` and a token as your first line. This function does that
with bash alone. It connects, signs in, sends each line that it's given, and prints each reply.

```bash
send_as() {
  { echo "login $1"; cat; } | while IFS= read -r request; do
    printf '%s\n' "$request" >&3
    IFS= read -r reply <&3 && printf '%s\n' "$reply"
  done 3<>/dev/tcp/127.0.0.1/7070
}
```

**Label an interview.** Sara adds an interview and two themes, and labels two passages. A passage is
given by its start and end, which `find` can look up. Omid labels the same passages, but gives the
first one another theme. He then asks for the passages on trust that mention a bank.

```bash
send_as "$SARA" <<'END'
interview mina "به مادرم اعتماد دارم. I don't trust the bank. We moved here when I was nine."
theme trust
theme reliance
label mina 0 20 trust
find mina "I don't trust the bank" context 0
label mina 22 44 trust
END
send_as "$OMID" <<'END'
label mina 0 20 reliance
label mina 22 44 trust
query trust containing word bank
quotes context 10
END
```
```json
{"coder":"sara"}
{"interview":"mina","characters":76}
{"theme":"trust"}
{"theme":"reliance"}
{"label":1,"text":"به مادرم اعتماد دارم"}
{"items":[{"interview":"mina","start":22,"end":44,"before":"","text":"I don't trust the bank","after":""}],"next":null}
{"label":2,"text":"I don't trust the bank"}
{"coder":"omid"}
{"label":3,"text":"به مادرم اعتماد دارم"}
{"label":4,"text":"I don't trust the bank"}
{"passages":1,"characters":22,"interviews":1,"awaiting_review":0}
{"items":[{"interview":"mina","start":22,"end":44,"before":"ماد دارم. ","text":"I don't trust the bank","after":". We moved"}],"next":null}
```

**Try a scheme.** Sara wonders whether `reliance` is just `trust`. She merges the two in her draft,
which Omid can't see, and asks what that would change.

```bash
send_as "$SARA" <<'END'
draft merge reliance into trust
compare sara omid
END
```
```json
{"coder":"sara"}
{"step":1}
{"adopted":{"overall":{"kappa":0.3298,"overlap":0.3548},"themes":[{"theme":"reliance","labels":1,"passages":1,"characters":20,"awaiting_review":0,"agreement":{"kappa":0,"overlap":0}},{"theme":"trust","labels":3,"passages":2,"characters":42,"awaiting_review":0,"agreement":{"kappa":0.496,"overlap":0.5238}}]},"draft":{"overall":{"kappa":1,"overlap":1},"themes":[{"theme":"trust","labels":4,"passages":2,"characters":42,"awaiting_review":0,"agreement":{"kappa":1,"overlap":1}}]}}
```

**Adopt it.** The merge would raise their overall agreement, measured by Cohen's kappa, from 0.3298
to 1. So she commits it, where `discard` would have dropped it.

```bash
send_as "$SARA" <<'END'
commit
END
```
```json
{"coder":"sara"}
{"changed":1,"awaiting_review":0,"needs_decision":[]}
```

**Split a theme.** A split leaves each of the theme's labels *awaiting review* until someone assigns
it to one of the parts. Sara assigns all four in her draft, but Omid adds a fifth before she commits.
Her commit reports it in `needs_decision`, and she then decides it.

```bash
send_as "$SARA" <<'END'
draft split trust into personal institutional
draft assign personal 1 3
draft assign institutional 2 4
END
send_as "$OMID" <<'END'
label mina 30 44 trust
END
send_as "$SARA" <<'END'
commit
review context 0
assign institutional 5
END
```
```json
{"coder":"sara"}
{"step":1}
{"step":2}
{"step":3}
{"coder":"omid"}
{"label":5,"text":"trust the bank"}
{"coder":"sara"}
{"changed":5,"awaiting_review":1,"needs_decision":[5]}
{"items":[{"label":5,"coder":"omid","awaiting_review":["personal","institutional"],"interview":"mina","start":30,"end":44,"before":"","text":"trust the bank","after":""}],"next":null}
{"assigned":[5]}
```

When you've finished, stop the server.

```bash
kill $!
```

## Running a real study
Start the server in the same way, but give `--data` a folder that you'll keep, since everything is
saved there. Give each coder her own token, and keep TOKENS for the next start. Traffic isn't
encrypted, so reach the server from another machine through an SSH tunnel.

These things may surprise you:
- **The data folder needs a backup,** above all before an upgrade, since an earlier release may not
  open it afterwards. Stop the server, and copy the whole folder.
- **An interview can't be withdrawn** or changed, so remove identifying details before you add one.
- **`commit otherwise` can make coders agree.** It gives the rest of a split one theme, on everyone's
  labels, so two coders can get a kappa of 1 though one of them chose nothing. It also decides what
  earlier splits left waiting. Any coder may commit, or decide another's label, so for a figure to
  publish, send a plain `commit` and have each coder review her own.
- **`assign` can't change an assigned label,** and nor can `draft assign`. Its coder has to remove it
  and label the passage again. If only your draft has assigned it, undo that whole step.
- **A colleague's rename can stop your draft.** Once she commits a rename, a merge or a split of a
  theme that one of your steps names, you can't view, add to or commit the draft until you undo that
  step.
- **`word` doesn't end at a non-joiner,** so `word کتاب` misses a plural that's typed with one. Use
  `text کتاب` to find a Persian word with its suffixes.
- **`themes` can take 1 GB of memory** when 100,000 labels in one interview each await ten long names,
  and more if they have more choices or longer names.

## The protocol
A request is one line of UTF-8 words, and its reply is one line of JSON. Write a word as a JSON
string if it has spaces, quotes or parentheses, or could be taken for a keyword. NOTES.md has the finer
rules.

Positions count characters as a reader sees them, from 0, and a passage includes START but not END.
A letter with its vowel marks is one character, so get positions from `find`, and not from the
length of a string in your own program.

| Request | What it does |
|-|-|
| `login TOKEN` | Has to come first, within a minute |
| `interview NAME TEXT`, `interviews` | Adds an interview, or lists them |
| `read INTERVIEW START END [context N]` | Quotes a passage |
| `find INTERVIEW PHRASE [PAGE]` | Lists the places that have the phrase, code point for code point, each widened to the whole characters that it touches. They come once each, in order of start and then end |
| `theme NAME` | Adds a theme |
| `label INTERVIEW START END THEME`, `unlabel LABEL` | Adds a label, or removes one of your own |
| `unlabel FIRST to LAST` | Removes every label with a number in that range, ends included. There has to be one, and all have to be yours |
| `labels [in INTERVIEW] [PAGE]` | Lists the labels, with their quotations |
| `review [in INTERVIEW] [PAGE]` | Lists those that await review, with the themes to choose among |
| `assign THEME LABEL…` | Decides labels that await review |
| `query QUERY`, `quotes [PAGE]` | Runs a query, and pages through this connection's last one |
| `autocode THEME` | Gives you a label on each passage of this connection's last query |
| `themes` | Counts each theme's labels, passages and characters |
| `agreement CODER CODER` | Gives Cohen's kappa and the overlap, measured by character, for each theme and pooled |
| `draft merge THEME… into THEME` | Merges themes in your draft. With one, it renames it |
| `draft split THEME into THEME THEME…` | Splits a theme in your draft, so that its labels await review |
| `draft` and then `assign`, `labels`, `review`, `query`, `themes` or `agreement` | Does that in your draft, instead of the adopted scheme |
| `compare [CODER CODER]` | Shows the counts, and the agreement, that your draft changes |
| `draft`, `undo STEP [cascade]`, `discard` | Lists your draft's steps, removes one, or removes them all |
| `commit` | Adopts your draft. `needs_decision` has the labels that were made or changed since it began, and now await review |
| `commit pooling THEME…` | Does the same, and agrees to pool these themes if they clash |
| `commit [pooling THEME…] otherwise THEME` | Also assigns to that theme the labels that would be left awaiting it |

A draft begins with its first step, and only a commit or `discard` ends it. `undo` never moves that
beginning, even when it removes every step.

A merge or a split *makes up* each result or part that the adopted scheme lacks when you add the step.
If someone has since added a theme with that name, it *clashes*, and your draft shows that theme's
labels pooled with its own. `commit` is then refused as `conflict`, and names each clash. Either undo
the step and choose another name, or list all of them after `commit pooling`.

PAGE is any of `from N`, `limit N` (20 by default, 200 at most) and `context N` (40 characters by
default). For the following page, pass the reply's `next` as `from`, until it's null. Places from
`find` that start at the same character share a page, even if that takes it past `limit`.

A refusal is `{"error":…,"message":…}`, and saves nothing. The error is `bad_request`,
`not_signed_in`, `not_found`, `not_yours`, `exists`, `conflict`, `too_large`, `not_saved` or `busy`.
After `unconfirmed`, or no reply, a write may or may not have happened, and may still be on its way
to the disk.

### When a label changes after your draft decided it
Your `draft assign` still *stands*, in the draft's views and its commit, if both of these are true:
- In the adopted scheme, the label awaits review, or you made its last change.
- The label as it is now, put through just the merges and splits before that step, has or awaits the
  theme that you chose.

Otherwise the label keeps its themes and gains yours. If that leaves it more than one, it awaits
review, and is in `needs_decision`.

Such a dispute is reported to the coder whose commit meets it. The label then awaits review, so a
decision in another coder's draft may stand again, and her commit settles it with no second report.

### Naming the rest of a split
Decide the exceptions with `draft assign`, and then send `commit otherwise personal`. The labels that
would be left awaiting review with `personal` among their choices get that theme, even those from an
earlier split, and the others go on waiting. The reply describes the result, and `defaulted` counts
those labels: `{"changed":3,"awaiting_review":0,"needs_decision":[],"defaulted":2}`.

**A label that someone else made or changed since your draft began isn't assigned this way,** since
you may not have seen it. It's in `needs_decision`, as after any commit, and `assign` settles it. A
label that you yourself changed last is assigned, unless it awaits that theme only because your draft
chose it before that change.

The theme has to be in the scheme that the draft leaves, or it's `not_found`, though whatever else
would refuse the commit comes first. In the list after `pooling`, a theme named `otherwise` needs
quotes.

### Names
Pasted Persian often has hidden marks, which would make two names that look the same. So a new theme,
interview, merge's result or split's part is refused as `bad_request`, with the code point, if it has
U+061C, U+200B to U+200F, U+202A to U+202E, U+2060 to U+2069, U+FEFF, or U+0649 (which looks like ی).
A non-joiner, U+200C, is allowed inside a word: not first, last, or beside a space or another one.
Names that are already saved keep working. Other lookalikes remain possible, such as a Cyrillic а for
a Latin a, a soft hyphen or a no-break space inside a name, or U+06C0 for U+0647 U+0654. If two themes
turn out to be twins, merge them.

### Queries
A theme's *passages* are the unbroken runs of characters that have it, so labels that overlap or
touch make one passage. Operators apply from left to right, unless there are parentheses, as in
`trust by sara within 200 after (migration or exile) excluding family`.

| Query | Finds |
|-|-|
| `THEME`, `THEME by CODER` | The theme's passages, from everyone's labels or from one coder's |
| `text PHRASE` | Every match of the phrase, in any interview. Matches that overlap or touch make one passage |
| `word PHRASE` | Only the matches with no letter or digit just before or after them, once the text is folded |
| `A in INTERVIEW` | A's passages in that interview |
| `A as paragraphs` | A's characters, and the rest of each paragraph that has one. A paragraph is a run of characters other than LF, CR and CRLF |
| `A or B`, `A and B`, `A minus B` | The characters in either, in both, or only in A |
| `A containing B`, `A inside B`, `A overlapping B` | A's whole passages that have that relation to one of B's |
| `A following B`, `A preceding B` | Those that are wholly after or before one of B's, in the same interview |
| `A within N after B`, `A within N before B` | The same, with at most N characters between them |
| `A within N of B` | Those that overlap one of B's, or are that close on either side |
| `A not containing B`, and so on | Those that have that relation to none of B's |
| `A excluding B` | The same as `A not overlapping B` |

A query's `awaiting_review` counts a waiting label, once, if the query mentions one of its choices at
a place where that mention's `by`, and every `in` that applies to it, admit the label.

### Phrases
`word trust excluding trust as paragraphs` shows where people say "trust" and nobody has coded it.
Unlike `find`, `text` and `word` compare the text and the phrase after *folding* both:
1. Apply Unicode's NFKD.
2. Drop nonspacing marks (Mn), format characters (Cf) and the tatweel, U+0640.
3. Apply Unicode's full case folding.
4. Read U+064A and U+0649 as ی, U+0643 as ک, U+0629 and U+06D5 as ه, Persian and Arabic digits as 0
   to 9, and ’ as '.
5. Read each run of white space as one space, and trim the phrase.

Where the phrase has a non-joiner, U+200C, inside a word, the text may also have a space. So type a
Persian compound with one to find all three of its spellings. A match covers the original's whole
characters, from the one that gave its first code point to the one that gave its last.

A phrase adds nothing to `awaiting_review`, can't take `by`, and is refused if it folds to nothing.
In a query, a theme named `text` or `word` needs quotes.

### Coding the results
`autocode THEME` labels the passages that `quotes` shows, in that order, apart from any on which you
already have that very label. It replies `{"added":2,"already":1,"first":3,"last":4}`, where `first`
and `last` are the new labels' numbers, or null if there are none. `unlabel 3 to 4` takes them back.
The query stays in place. It's refused as `conflict` after a `draft query`, and as `too_large` if the
new labels would pass the study's limit.

Once a request that begins with `query` or `draft query` is refused, for any reason, `autocode` on that
connection is `conflict` until a `query` is accepted. `quotes` still pages through the earlier one. If
none has been accepted at all, both are `not_found`.

`agreement`, `draft agreement` and `compare` only measure an interview if each of the two coders has a
label there that `autocode` didn't add. **One such label makes the whole interview count as read** by
its coder. Sending an autocoded label again with `label` doesn't make it one.

**In those interviews, autocoded labels count as yours too,** just like those that you made by hand. If
two coders autocode the same query, they agree on it without having looked at its passages.

### Limits
A study has up to 2,000 interviews of 1 MiB each and 64 MiB in all, 1,000 themes and 100,000 labels.
A draft has up to 10,000 steps, of which 100 may be merges or splits, and a new split leaves a label
at most 10 themes to choose among. A label that's made later can have more, until the labels have
2,000,000 in all. A name has up to 100 bytes, a phrase 1,000 bytes as typed, a query 100 themes and
phrases, and a request 1,000 words and 8 MiB. A connection is closed after two idle hours.

A query's passages have no limit, and a connection keeps all of its last query's. A phrase that's found
at every other character of the largest study makes 33 million, which takes about 1 GB.

## What's proved, and what's tested
What's *proved* has been shown by Stet's prover to hold for every input. What's *only tested* has been
tried on chosen and random cases. To check both, run `stet prove --thorough` and then
`stet test --thorough --scripts`.

### The three main rules
1. **Every quotation is an exact stretch of the original, and never cuts through a character.** It's
   proved that a quotation, alone or with its context, is one unbroken stretch of the interview, which
   starts and ends where the server has recorded a boundary between characters. Finding those
   boundaries is only tested.
2. **Overlapping passages with the same theme count each character once.** It's proved that each of
   the four figures that `themes` works out for a theme is exact, however many labels overlap.
3. **Splitting a theme leaves every affected passage assigned or awaiting review.** It's proved that a
   split leaves each of the theme's labels awaiting review among all of the parts, and changes no other
   theme's characters. It's also proved that no draft or commit loses a label or moves it.

### Where every proof stops
The proofs assume that Stet's storage library works. They say nothing of a request that's cut short by
an internal error, or of how long one takes. These links in the chain are only tested:
- The server understands the line that you typed, and spells out its answer correctly in the reply.
- A command that changes the study acts on what you typed, such as its range or its theme.
- The draft that you see and commit is the result of running its steps.

### What else is proved
Below, a label is *late* if it was made, or its themes changed, after your draft began. A draft's
decision *stands* if its label hasn't changed since, or meets the two conditions under "When a label
changes after your draft decided it".

**Searching**
- A query finds exactly the passages that the table of queries describes, each once and in order, in
  the scheme that you asked for. Its totals, its pages and spotting a line break are only tested.
- Once the text and the phrase are folded, `text` and `word` find every match and no other. Folding,
  tracing a match back to the original, and spotting a letter or a digit are only tested.
- `find` gives each place once, in order, as the whole characters that the match touches. It misses
  none before it stops for a full page. Making pages of them is only tested.

**Labeling**
- After `autocode`, each passage has your label with that theme. It adds only such labels, under the
  next numbers, and changes no other. `added` is exact, and repeating it adds nothing. Skipping your
  labels when just some passages have one, the order of the numbers, and the rest of the reply are only
  tested.
- `autocode` never labels the results of a draft's query, or results that the server has noted as out
  of date, which it does as soon as it recognizes another query. Recognizing one, and keeping that note
  until the next request, are only tested.
- Agreement picks just the interviews in which each coder has a label that isn't noted as autocoded,
  and `autocode` notes each label that it adds. That `label` notes none is only tested.
- If `unlabel FIRST to LAST` is accepted, every label in the range was yours and is gone, and no other
  has changed. Its count is only tested.
- `assign` only accepts a theme that each of its labels has or awaits. It settles each of them, and
  changes no other label.

**Drafts**
- Adding a step, `undo` and `discard` change nothing but your own draft. Whatever other coders' drafts
  hold, your request gets the same reply and saves the same things. That a connection acts as the coder
  who signed in on it is only tested.
- A draft's steps run once each, in order.
- A merged theme has exactly the characters of its sources and its own, for each coder. That includes
  any label that awaited a choice among just those themes. No other theme's characters change.
- `draft assign` touches only the labels that it names, and only accepts a theme that each has or
  awaits. Where the draft merges or splits one of a label's themes, that last part is only tested.
- If your draft's last decision on a label stands, and you don't then merge or split that theme, the
  label is shown and committed with it, whatever `otherwise` says.
- A label on which no decision stands keeps each theme that the draft doesn't merge or split. That it
  also gains the theme that you chose is only tested.
- `undo` never changes which labels are late.
- A draft can't be viewed or committed if the server has noted that a theme in one of its steps has
  since left the scheme. That the note stays, even if the name is brought back, is only tested.

**Commits**
- A commit saves exactly the labels and the scheme that the draft shows, apart from what `otherwise`
  assigns. It ends that draft and no other.
- `needs_decision` has exactly the late labels that now await review, and `changed`, `awaiting_review`
  and `defaulted` are exact.
- `otherwise` only gives a label a theme that was among its choices, and assigns every label that
  awaits that theme and isn't late. It changes no label that the draft leaves assigned, and no late one
  that someone else changed last. It assigns a late one that you changed last just if your merges and
  splits alone would leave it with that choice.
- A commit is refused if the scheme now has a name that the draft made up, unless you list that name
  after `pooling`.

**Every change.** These are proved of every command, and checked again before anything is saved.
- An interview never changes.
- A label is on a passage of an interview, keeps its coder, its passage and how it was added, and has
  themes that are in the scheme. Its number is never reused.
- Only its coder can add or remove a label. A commit or a decision never removes one.
- Only its coder can change a draft, and adding a step changes nothing that others see.
- The server notes when each label was made or its themes last changed, and by whom. It also notes when
  a theme leaves the scheme, when each step was made, and exactly which names that step made up.
- A new interview, theme, merge's result or split's part has no hidden mark, unless the scheme or its
  coder's draft already had that name. Spotting such a mark is only tested.

### What's only tested
Everything else is only tested. That includes signing in, accepting a valid request, agreement's
figures, `compare`, paging, which steps `undo` removes, and the limits.
- Three coders work at random, and their replies, labels, queries, counts and agreement are compared
  with those of a slow, simple model.
- Random phrases and texts, full of vowel marks, ligatures and non-joiners, are compared with a simple
  search.
- While a colleague labels and decides at random, a draft has to stay usable. Its commit has to adopt
  the decisions that stand, and report those that were ruled out.
- Two studies that differ only in one coder's draft have to give the others the same replies.
- Coders race each other, and the power and the disk fail, on a simulated machine. Each write has to
  happen whole or not at all, and one that was confirmed has to be kept.
- The built server is run with the most text and labels that it allows, and on the example above.
