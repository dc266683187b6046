// Compares queries, counts and agreement with a slow model that looks at one character at a time.
// The model is written from README.md, and calls none of the server's code.
import json
import sim
import ./helpers/model_study { Scheme }
import ./helpers/model_search
import ./helpers/study { Study, study_after }
import ./helpers/teams { Team, character_at, interviews, random_coder }

const length = 24
const coders: List<Text> = ["sara", "omid"]
const themes: List<Text> = ["a", "b", "c"]

data Mark { coder: Text, theme: Text, start: Int, end: Int }

// Makes random labels, of which the first two are by different coders.
fn label_at_random(edit study: Study) -> List<Mark> {
  var marks = List<Mark>()
  for index in 0..2 + Sim.below(12) {
    start = Sim.below(length)
    end = start + 1 + Sim.below(min(6, length - start))
    mark = Mark { coder: coders[index % 2], theme: sim.one_of(themes), start, end }
    study.ok(mark.coder, "label one {start} {end} {mark.theme}")
    marks.push(mark)
  }

  marks
}

fn new_study() -> Study {
  study_after(["interview one {"بَa".repeat(length / 2)}", "theme a", "theme b", "theme c"])
}

// The characters that have the theme, from one coder or from any.
fn marked(marks: [Mark], theme: Str, coder: Text?) -> Set<Int> {
  var characters = Set<Int>()
  for mark in marks {
    if mark.theme != theme or (coder is some(name) and name != mark.coder) { continue }
    for at in mark.start..mark.end { characters.add(at) }
  }

  characters
}

fn runs(characters: Set<Int>) -> List<List<Int>> {
  var found = List<List<Int>>()
  for at in characters.keys().sorted() {
    if not characters.has(at - 1) { found.push([]) }
    found[found.size - 1].push(at)
  }

  found
}

fn is_after(run: [Int], other: [Int], distance: Int) -> Bool {
  run.all(x => other.all(y => x > y)) and run.any(x => other.any(y => x - y - 1 <= distance))
}

fn relates(run: [Int], relation: Str, other: [Int]) -> Bool {
  match relation {
    "containing" => other.all(at => run.has(at))
    "inside" => run.all(at => other.has(at))
    "overlapping" => run.any(at => other.has(at))
    "following" => is_after(run, other, length)
    "preceding" => is_after(other, run, length)
    "within 2 after" => is_after(run, other, 2)
    "within 0 before" => is_after(other, run, 0)
    "within 1 of" => run.any(x => other.any(y => (x - y).abs() - 1 <= 1))
    else => panic("there's no such relation")
  }
}

const set_operators: List<Text> = ["or", "and", "minus"]

const relations: List<Text> = [
  "containing", "inside", "overlapping", "following", "preceding", "within 2 after",
  "within 0 before", "within 1 of",
]

// The characters of one interview that have the theme, from one coder or from any.
fn assigned(scheme: Scheme, interview: Str, theme: Text, coder: Text?) -> Set<Int> {
  characters_of(scheme, mark => {
    mark.interview == interview
      and mark.themes == Set.of([theme])
      and (coder is none or coder == mark.coder)
  })
}

fn characters_of(scheme: Scheme, is_wanted: fn(model_study.Mark) -> Bool) -> Set<Int> {
  var characters = Set<Int>()
  for _, mark in scheme.marks {
    if is_wanted(mark) {
      characters.extend(List.filled_by(mark.end - mark.start, i => mark.start + i))
    }
  }

  characters
}

// `found` has the characters that the query should find in each of the interviews, and `awaiting`
// has the numbers of the labels that it should warn of.
data Asked { text: Text, awaiting: Set<Int>, found: List<Set<Int>> }

fn Asked.passages(self) -> List<(Text, Int, Int)> {
  var passages = List<(Text, Int, Int)>()
  for index, characters in @found {
    for run in runs(characters) {
      passages.push((interviews[index].0, run[0], run[0] + run.size))
    }
  }

  passages
}

fn random_query(scheme: Scheme, depth: Int) -> Asked {
  if depth <= 0 {
    return if Sim.below(4) == 0 { random_phrase() } else { random_term(scheme) }
  }

  left = random_query(scheme, depth - 1)
  if Sim.below(8) == 0 {
    only = Sim.below(interviews.size)
    found = List.filled_by(interviews.size, i => if i == only { left.found[i] } else { Set<Int>() })
    awaiting =
      Set.of(left.awaiting.keys().filter(id => scheme.marks[id].interview == interviews[only].0))
    return Asked { text: "{left.text} in {interviews[only].0}", awaiting, found }
  }

  if Sim.below(8) == 0 {
    found = List.filled_by(interviews.size, i => with_paragraphs(left.found[i], interviews[i].1))
    return Asked { text: "{left.text} as paragraphs", awaiting: left.awaiting, found }
  }

  right = random_query(scheme, Sim.below(depth))
  operator = if Sim.below(8) < 3 {
    sim.one_of(set_operators)
  } else {
    "{sim.one_of(["", "not "])}{sim.one_of(relations)}"
  }

  Asked {
    text: "{left.text} {operator} ({right.text})",
    awaiting: left.awaiting.union(right.awaiting),
    found: List.filled_by(interviews.size, i => combine(left.found[i], operator, right.found[i])),
  }
}

fn random_term(scheme: Scheme) -> Asked {
  theme = sim.one_of(scheme.themes.keys())
  has_coder = not scheme.marks.is_empty() and Sim.below(2) == 0
  coder = if has_coder { some(sim.one_of(scheme.marks.values()).coder) } else { none }
  Asked {
    text: if coder is some(name) { "{theme} by {name}" } else { theme },
    awaiting: awaiting_review(scheme, theme, coder),
    found: interviews.map(((interview, _)) => assigned(scheme, interview, theme, coder)),
  }
}

fn random_phrase() -> Asked {
  (kind, phrase) = (sim.one_of(["text", "word"]), sim.one_of(["A", "بa", "a a", "a\u{200c}ب", "z"]))
  Asked {
    text: "{kind} {json.quote(phrase)}",
    awaiting: Set(),
    found: interviews.map(
      ((_, size)) => model_search.search(teams.text_of(size), phrase, kind == "word")
    ),
  }
}

fn with_paragraphs(found: Set<Int>, size: Int) -> Set<Int> {
  text = List.filled_by(size, at => at).filter(at => character_at(at) is not ("\n" | "\r" | "\r\n"))
  touched = runs(Set.of(text)).filter(paragraph => paragraph.any(at => found.has(at)))
  found.union(Set.of(touched.flat_map(paragraph => paragraph)))
}

fn combine(left: Set<Int>, operator: Str, right: Set<Int>) -> Set<Int> {
  match operator {
    "or" => left.union(right)
    "and" => left.intersection(right)
    "minus" => left.difference(right)
    else => {
      relation = operator.trim_prefix("not ")
      kept = runs(left).filter(run => {
        runs(right).any(other => relates(run, relation, other)) == (relation == operator)
      })

      Set.of(kept.flat_map(run => run))
    }
  }
}

// Has the coders work for a while, or not at all. Returns one of the schemes that Sara can then
// see, and the word that asks for it.
fn work_at_random(edit team: Team) -> (Text, Scheme) {
  for _ in 0..Sim.below(3) * 10 {
    coder = random_coder()
    team.send(coder, teams.random_request(team.model, coder))
  }

  if Sim.below(2) == 0 { return ("", team.model.adopted) }
  ("draft", team.model.drafted("sara") catch _ { return ("", team.model.adopted) })
}

test "a query's totals and pages have exactly the passages that the model finds" {
  simulate(() => {
    var team = Team()
    (prefix, scheme) = work_at_random(edit team)
    for _ in 0..30 {
      query = random_query(scheme, Sim.below(4))
      var expected = List<(Text, Int, Text)>()
      for index, characters in query.found {
        for run in runs(characters) {
          expected.push((interviews[index].0, run[0], run.map(at => character_at(at)).join("")))
        }
      }

      totals = json.object()
        .put("passages", expected.size)
        .put("characters", query.found.sum(characters => characters.size))
        .put("interviews", query.found.count(characters => not characters.is_empty()))
        .put("awaiting_review", query.awaiting.size)
      expect team.study.send("sara", "{prefix} query {query.text}") == totals.finish()
      quotations = team.study.all_pages("sara", "quotes limit 2", item => {
        (item.at("interview").text(), item.at("start").int(), item.at("text").text())
      })

      expect quotations == expected
    }
  })
}

test "autocode labels what its query found, and those labels then act as any others do" {
  simulate(() => {
    var team = Team()
    for _ in 0..3 {
      query = random_query(team.model.adopted, Sim.below(3))
      coder = random_coder()
      team.study.ok(coder, "query {query.text}")
      (prefix, scheme) = work_at_random(edit team)
      teams.check_scheme(edit team.study, "sara", prefix, scheme)

      theme = sim.one_of(team.model.adopted.themes.keys() + ["a", "f"])
      for _ in 0..2 { team.send(coder, :autocode(theme, query.passages())) }
      teams.check_scheme(edit team.study, coder, "", team.model.adopted)
    }
  })
}

fn awaiting_review(scheme: Scheme, theme: Text, coder: Text?) -> Set<Int> {
  Set.of(scheme.marks.keys().filter(id => {
    mark = scheme.marks[id]
    mark.themes.size > 1 and mark.themes.has(theme) and (coder is none or coder == mark.coder)
  }))
}

// ## Counts and agreement

test "each theme's figures are the model's" {
  simulate(() => {
    var team = Team()
    (prefix, scheme) = work_at_random(edit team)
    items = scheme.themes.keys().sorted().map(theme => {
      found = interviews.map(((interview, _)) => assigned(scheme, interview, theme, none))
      json.object()
        .put("theme", theme)
        .put("labels", scheme.marks.count((_, mark) => mark.themes == Set.of([theme])))
        .put("passages", found.sum(characters => runs(characters).size))
        .put("characters", found.sum(characters => characters.size))
        .put("awaiting_review", awaiting_review(scheme, theme, none).size)
        .finish()
    })

    expect team.study.send("sara", "{prefix} themes")
      == json.object().raw_list("items", items).finish()
  })
}

test "a comparison has just the themes whose figures the draft changes" {
  simulate(() => {
    var team = Team()
    _ = work_at_random(edit team)
    _ = team.model.drafted("sara") catch _ { return }
    (adopted, drafted) =
      (rows_of(edit team.study, "themes"), rows_of(edit team.study, "draft themes"))
    expected = json.object()
      .raw(
        "adopted",
        json.object().raw_list("themes", adopted.filter(row => not drafted.has(row))).finish(),
      )
      .raw(
        "draft",
        json.object().raw_list("themes", drafted.filter(row => not adopted.has(row))).finish(),
      )
    expect team.study.send("sara", "compare") == expected.finish()
  })
}

fn rows_of(edit study: Study, request: Str) -> List<Text> {
  json.parse(study.send("sara", request)).at("items").list(f: row => "{row.json()}")
}

// Whether the coder gave the character this theme, or none if a review could still go either way.
fn verdict(scheme: Scheme, interview: Str, at: Int, theme: Text, coder: Str) -> Bool? {
  marks = scheme.marks.values().filter(mark => {
    mark.coder == coder
      and mark.interview == interview
      and mark.start <= at < mark.end
      and mark.themes.has(theme)
  })

  if marks.is_empty() {
    false
  } else if marks.any(mark => mark.themes.size == 1) {
    true
  } else {
    none
  }
}

fn has_begun(scheme: Scheme, coder: Str, interview: Str) -> Bool {
  scheme.marks.any((id, mark) => {
    mark.coder == coder and mark.interview == interview and not scheme.autocoded.has(id)
  })
}

fn autocode_at_random(edit team: Team, theme: Text) {
  (coder, query) = (random_coder(), random_query(team.model.adopted, Sim.below(2)))
  team.study.ok(coder, "query {query.text}")
  team.send(coder, :autocode(theme, query.passages()))
}

// Kappa is (observed - chance) / (1 - chance). Each theme weighs as much as it has characters that
// both coders have decided.
fn check_scores(scores: json.Node, themes_verdicts: [List<(Bool, Bool)>]) {
  var total = 0.0, observed = 0.0, chance = 0.0, both = 0.0, either = 0.0
  for pairs in themes_verdicts {
    if pairs.is_empty() { continue }
    size = F64(pairs.size)
    (first, second) =
      (F64(pairs.count(pair => pair.0)) / size, F64(pairs.count(pair => pair.1)) / size)
    total += size
    observed += F64(pairs.count(pair => pair.0 == pair.1))
    chance += size * (first * second + (1.0 - first) * (1.0 - second))
    both += F64(pairs.count(pair => pair.0 and pair.1))
    either += F64(pairs.count(pair => pair.0 or pair.1))
  }

  expect is_rounded(scores.at("kappa").json(), observed - chance, total - chance)
  expect is_rounded(scores.at("overlap").json(), both, either)
}

fn is_rounded(score: Str, part: F64, whole: F64) -> Bool {
  if whole == 0.0 { return score == "null" }
  score.to_float() is some(number) and (number - part / whole).abs() < 0.000_050_001
}

test "agreement is the model's, also where labels await review or were autocoded" {
  simulate(() => {
    var team = Team()
    for _ in 0..Sim.below(3) { autocode_at_random(edit team, sim.one_of(themes)) }
    (prefix, scheme) = work_at_random(edit team)
    (first, second) = sim.one_of([("sara", "omid"), ("omid", "sara"), ("sarah", "sara")])
    reply = json.parse(team.study.send("sara", "{prefix} agreement {first} {second}"))
    if not [first, second].all(coder => scheme.marks.any((_, mark) => mark.coder == coder)) {
      expect reply.at("error").text() == "not_found"
      return
    }

    shared = interviews.filter(
      ((name, _)) => has_begun(scheme, first, name) and has_begun(scheme, second, name)
    )
    expect reply.at("interviews").int() == shared.size
    expect reply.at("items").list(f: row => row.at("theme").text()) == scheme.themes.keys().sorted()

    var all_decided = List<List<(Bool, Bool)>>()
    for row in reply.at("items").items() {
      theme = row.at("theme").text()
      var decided = List<(Bool, Bool)>(), undecided = 0
      for (name, size) in shared {
        for at in 0..size {
          match (
            verdict(scheme, name, at, theme, first),
            verdict(scheme, name, at, theme, second),
          ) {
            (some(a), some(b)) => decided.push((a, b))
            else => undecided += 1
          }
        }
      }

      expect row.at("both").int() == decided.count(pair => pair == (true, true))
      expect row.at("only_first").int() == decided.count(pair => pair == (true, false))
      expect row.at("only_second").int() == decided.count(pair => pair == (false, true))
      expect row.at("neither").int() == decided.count(pair => pair == (false, false))
      expect row.at("undecided").int() == undecided
      check_scores(row, [decided])
      all_decided.push(decided)
    }

    check_scores(reply.at("overall"), all_decided)
  })
}

test "autocode changes neither the interviews that are measured nor another theme's agreement" {
  simulate(() => {
    var team = Team()
    _ = work_at_random(edit team)
    for _ in 0..4 {
      before = json.parse(team.study.send("sara", "agreement sara omid"))
      measured = before.at("interviews").opt_int() else return  // One of them has no labels.
      theme = sim.one_of(team.model.adopted.themes.keys())
      autocode_at_random(edit team, theme)

      after = json.parse(team.study.send("sara", "agreement sara omid"))
      expect after.at("interviews").int() == measured
      for index in 0..team.model.adopted.themes.size {
        (was, now) = (before.at("items").item(index), after.at("items").item(index))
        if was.at("theme").text() != theme { expect now.json() == was.json() }
      }
    }
  })
}

test "a merge's counts and agreement are those of labeling with one theme all along" {
  simulate(() => {
    var study = new_study()
    marks =
      label_at_random(edit study).map(mark => Mark { ..mark, theme: mark.theme.replace("b", "a") })
    study.ok("sara", "draft merge a b into a")
    counts = json.parse(study.send("sara", "draft themes"))
    agreement = json.parse(study.send("sara", "draft agreement sara omid"))
    for index, theme in ["a", "c"] {
      (count, tally) = (counts.at("items").item(index), agreement.at("items").item(index))
      (first, second) = (marked(marks, theme, "sara"), marked(marks, theme, "omid"))
      expect count.at("characters").int() == first.union(second).size
      expect count.at("passages").int() == runs(first.union(second)).size
      expect tally.at("both").int() == first.intersection(second).size
      expect tally.at("only_first").int() == first.difference(second).size
      expect tally.at("only_second").int() == second.difference(first).size
      expect tally.at("neither").int() == length - first.union(second).size
    }
  })
}

// ## Two coders at work

data Seen { coder: Text, start: Int, end: Int, themes: List<Text> }

fn labels_in(reply: Str) -> Map<Int, Seen> {
  var labels = Map<Int, Seen>()
  page = json.parse(reply)
  for item in page.at("items").items() {
    choices = item.at("awaiting_review").opt_list(min_items: 2, f: theme => theme.text())
    labels[item.at("label").int()] = Seen {
      coder: item.at("coder").text(),
      start: item.at("start").int(),
      end: item.at("end").int(),
      themes: choices else [item.at("theme").text()],
    }
  }

  labels
}

// It usually names a real label and one of its themes, so that few requests are refused.
fn random_request(adopted: Map<Int, Seen>, drafted: Map<Int, Seen>) -> Text {
  names = ["a", "b", "c", "d", "e", "f", "g"]
  (id, theme) = random_label(adopted)
  (draft_id, draft_theme) = random_label(drafted)
  match Sim.below(16) {
    0 | 1 => "label one {Sim.below(length)} {length} {theme}"
    2 => "unlabel {id}"
    3 => "draft merge {draft_theme} into {sim.one_of(names)}"
    4..=6 => "draft split {draft_theme} into {sim.one_of(names)} {sim.one_of(names)}"
    7..=9 => "draft assign {draft_theme} {draft_id}"
    10 | 11 => "assign {theme} {id}"
    12 => "undo {1 + Sim.below(2)} cascade"
    else => "commit"
  }
}

fn random_label(labels: Map<Int, Seen>) -> (Int, Text) {
  if labels.is_empty() { return (1, "a") }
  index = Sim.below(labels.size)
  (labels.key_at(index), sim.one_of(labels.value_at(index).themes))
}

// Checks a commit against the labels as they were when its draft began, and just before it.
fn check_commit(
  reply: Str,
  at_start: Map<Int, Seen>,
  before: Map<Int, Seen>,
  after: Map<Int, Seen>,
) {
  reported = json.parse(reply).at("needs_decision").list(f: id => id.int())
  expect after.keys() == before.keys()
  for id, now in after {
    was = before.get(id) else panic("the keys are the same")
    expect (now.coder, now.start, now.end) == (was.coder, was.start, was.end)
    if now.themes.size == 1 { expect not reported.has(id) }
    if now.themes.size > 1 and at_start.get(id) != was { expect reported.has(id) }
  }
}

test "whatever two coders do, drafts stay private and commits lose nothing" {
  simulate(() => {
    var study = new_study(), at_start = Map<Text, Map<Int, Seen>>()
    _ = label_at_random(edit study)
    for _ in 0..30 {
      turn = Sim.below(2)
      (coder, other) = (coders[turn], coders[1 - turn])
      before = labels_in(study.send(coder, "labels limit 200"))
      preview = study.send(coder, "draft labels limit 200")
      other_view = study.send(other, "compare")

      drafted = if preview.starts_with(`{"error"`) { before } else { labels_in(preview) }
      request = random_request(before, drafted)
      reply = study.send(coder, request)
      listing = study.send(coder, "labels limit 200")
      after = labels_in(listing)
      scheme = study.column(coder, "themes", "theme")
      expect after.all((_, label) => label.themes.all(theme => scheme.contains(theme)))

      if reply.starts_with(`{"error"`)
          or request.starts_with("draft")
          or request.starts_with("undo") {
        expect after == before and study.send(other, "compare") == other_view
      } else if request == "commit" {
        expect listing == preview
        check_commit(reply, at_start.get(coder) else before, before, after)
      }

      if reply == `{"step":1}` and not at_start.has(coder) { at_start[coder] = before }
      if request == "commit" and reply.starts_with(`{"changed"`) { _ = at_start.swap_remove(coder) }
    }
  })
}
