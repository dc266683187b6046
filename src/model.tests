// Compares the server with a slow model that looks at one character at a time. The model is
// written from README.md, and calls none of the server's code.
import json
import sim
import ./study { Study, study_after }

const length = 24
const coders: List<Text> = ["sara", "omid"]
const themes: List<Text> = ["a", "b", "c"]

data Mark { coder: Text, theme: Text, start: Int, end: Int }

// Makes random labels, of which the first two are by different coders.
fn label_at_random(edit study: Study) -> List<Mark> {
  var marks = List<Mark>()
  for index in 0..2 + Sim.below(12) {
    start = Sim.below(length)
    end = start + 1 + Sim.below(min(6, length - start))
    mark = Mark { coder: coders[index % 2], theme: sim.one_of(themes), start, end }
    study.ok(mark.coder, "label one {start} {end} {mark.theme}")
    marks.push(mark)
  }

  marks
}

fn new_study() -> Study {
  study_after(["interview one {"بَa".repeat(length / 2)}", "theme a", "theme b", "theme c"])
}

// The characters that have the theme, from one coder or from any.
fn marked(marks: [Mark], theme: Str, coder: Text?) -> Set<Int> {
  var characters = Set<Int>()
  for mark in marks {
    if mark.theme != theme or (coder is some(name) and name != mark.coder) { continue }
    for at in mark.start..mark.end { characters.add(at) }
  }

  characters
}

fn runs(characters: Set<Int>) -> List<List<Int>> {
  var found = List<List<Int>>()
  for at in characters.keys().sorted() {
    if not characters.has(at - 1) { found.push([]) }
    found[found.size - 1].push(at)
  }

  found
}

fn is_after(run: [Int], other: [Int], distance: Int) -> Bool {
  run.all(x => other.all(y => x > y)) and run.any(x => other.any(y => x - y - 1 <= distance))
}

fn relates(run: [Int], relation: Str, other: [Int]) -> Bool {
  match relation {
    "containing" => other.all(at => run.has(at))
    "inside" => run.all(at => other.has(at))
    "overlapping" => run.any(at => other.has(at))
    "following" => is_after(run, other, length)
    "preceding" => is_after(other, run, length)
    "within 2 after" => is_after(run, other, 2)
    "within 0 before" => is_after(other, run, 0)
    "within 1 of" => run.any(x => other.any(y => (x - y).abs() - 1 <= 1))
    else => panic("there's no such relation")
  }
}

const relations: List<Text> = [
  "containing", "inside", "overlapping", "following", "preceding", "within 2 after",
  "within 0 before", "within 1 of",
]

// Returns a random query, and the characters that it should find.
fn random_query(marks: [Mark], depth: Int) -> (Text, Set<Int>) {
  if depth <= 0 {
    (theme, coder) = (sim.one_of(themes), sim.one_of(coders))
    if Sim.below(2) == 0 { return (theme, marked(marks, theme, none)) }
    return ("{theme} by {coder}", marked(marks, theme, coder))
  }

  (left_text, left) = random_query(marks, depth - 1)
  (right_text, right) = random_query(marks, Sim.below(depth))
  match Sim.below(8) {
    0 => ("{left_text} or ({right_text})", left.union(right))
    1 => ("{left_text} and ({right_text})", left.intersection(right))
    2 => ("{left_text} minus ({right_text})", left.difference(right))
    else => {
      (relation, prefix) = (sim.one_of(relations), sim.one_of(["", "not"]))
      kept = runs(left)
        .filter(run => runs(right).any(other => relates(run, relation, other)) == prefix.is_empty())
      ("{left_text} {prefix} {relation} ({right_text})", Set.of(kept.flat_map(run => run)))
    }
  }
}

// Pages through the last query's quotations, and returns each one's start and text.
fn all_quotations(edit study: Study) -> List<(Int, Text)> {
  var found = List<(Int, Text)>(), from = 0
  loop {
    page = json.parse(study.send("sara", "quotes from {from} limit 2"))
    for item in page.at("items").items() {
      found.push((item.at("start").int(), item.at("text").text()))
    }

    from = page.at("next").opt_int() else return found
  }
}

test "a query's pages have exactly the passages that the model finds" {
  simulate(() => {
    var study = new_study()
    marks = label_at_random(edit study)
    for _ in 0..30 {
      (query, expected) = random_query(marks, Sim.below(4))
      expect json.parse(study.send("sara", "query {query}")).at("characters").int() == expected.size
      expect all_quotations(edit study)
        == runs(expected).map(run => (run[0], run.map(at => ["بَ", "a"][at % 2]).join("")))
    }
  })
}

test "a merge's counts and agreement are those of labeling with one theme all along" {
  simulate(() => {
    var study = new_study()
    marks =
      label_at_random(edit study).map(mark => Mark { ..mark, theme: mark.theme.replace("b", "a") })
    study.ok("sara", "draft merge a b into a")
    counts = json.parse(study.send("sara", "draft themes"))
    agreement = json.parse(study.send("sara", "draft agreement sara omid"))
    for index, theme in ["a", "c"] {
      (count, tally) = (counts.at("items").item(index), agreement.at("items").item(index))
      (first, second) = (marked(marks, theme, "sara"), marked(marks, theme, "omid"))
      expect count.at("characters").int() == first.union(second).size
      expect count.at("passages").int() == runs(first.union(second)).size
      expect tally.at("both").int() == first.intersection(second).size
      expect tally.at("only_first").int() == first.difference(second).size
      expect tally.at("only_second").int() == second.difference(first).size
      expect tally.at("neither").int() == length - first.union(second).size
    }
  })
}

// ## Two coders at work

data Seen { coder: Text, start: Int, end: Int, themes: List<Text> }

fn labels_in(reply: Str) -> Map<Int, Seen> {
  var labels = Map<Int, Seen>()
  page = json.parse(reply)
  for item in page.at("items").items() {
    choices = item.at("awaiting_review").opt_list(min_items: 2, f: theme => theme.text())
    labels[item.at("label").int()] = Seen {
      coder: item.at("coder").text(),
      start: item.at("start").int(),
      end: item.at("end").int(),
      themes: choices else [item.at("theme").text()],
    }
  }

  labels
}

// It usually names a real label and one of its themes, so that few requests are refused.
fn random_request(adopted: Map<Int, Seen>, drafted: Map<Int, Seen>) -> Text {
  names = ["a", "b", "c", "d", "e", "f", "g"]
  (id, theme) = random_label(adopted)
  (draft_id, draft_theme) = random_label(drafted)
  match Sim.below(16) {
    0 | 1 => "label one {Sim.below(length)} {length} {theme}"
    2 => "unlabel {id}"
    3 => "draft merge {draft_theme} into {sim.one_of(names)}"
    4..=6 => "draft split {draft_theme} into {sim.one_of(names)} {sim.one_of(names)}"
    7..=9 => "draft assign {draft_theme} {draft_id}"
    10 | 11 => "assign {theme} {id}"
    12 => "undo {1 + Sim.below(2)} cascade"
    else => "commit"
  }
}

fn random_label(labels: Map<Int, Seen>) -> (Int, Text) {
  if labels.is_empty() { return (1, "a") }
  index = Sim.below(labels.size)
  (labels.key_at(index), sim.one_of(labels.value_at(index).themes))
}

// Checks a commit against the labels as they were when its draft began, and just before it.
fn check_commit(
  reply: Str,
  at_start: Map<Int, Seen>,
  before: Map<Int, Seen>,
  after: Map<Int, Seen>,
) {
  reported = json.parse(reply).at("needs_decision").list(f: id => id.int())
  expect after.keys() == before.keys()
  for id, now in after {
    was = before.get(id) else panic("the keys are the same")
    expect (now.coder, now.start, now.end) == (was.coder, was.start, was.end)
    if now.themes.size == 1 { expect not reported.has(id) }
    if now.themes.size > 1 and at_start.get(id) != was { expect reported.has(id) }
  }
}

test "whatever two coders do, drafts stay private and commits lose nothing" {
  simulate(() => {
    var study = new_study(), at_start = Map<Text, Map<Int, Seen>>()
    _ = label_at_random(edit study)
    for _ in 0..30 {
      turn = Sim.below(2)
      (coder, other) = (coders[turn], coders[1 - turn])
      before = labels_in(study.send(coder, "labels limit 200"))
      preview = study.send(coder, "draft labels limit 200")
      other_view = study.send(other, "compare")

      drafted = if preview.starts_with(`{"error"`) { before } else { labels_in(preview) }
      request = random_request(before, drafted)
      reply = study.send(coder, request)
      listing = study.send(coder, "labels limit 200")
      after = labels_in(listing)
      scheme = study.column(coder, "themes", "theme")
      expect after.all((_, label) => label.themes.all(theme => scheme.contains(theme)))

      if reply.starts_with(`{"error"`)
          or request.starts_with("draft")
          or request.starts_with("undo") {
        expect after == before and study.send(other, "compare") == other_view
      } else if request == "commit" {
        expect listing == preview
        check_commit(reply, at_start.get(coder) else before, before, after)
      }

      // Undoing a draft's first step makes it begin later.
      if reply == `{"step":1}` { at_start[coder] = before }
      if reply.starts_with(`{"undone":[1`) { _ = at_start.swap_remove(coder) }
      if request == "commit" and reply.starts_with(`{"changed"`) { _ = at_start.swap_remove(coder) }
    }
  })
}
