// Compares queries, counts and agreement with a slow model that looks at one character at a time.
// The model is written from README.md, and calls none of the server's code.
import json
import sim
import ./helpers/model_study { Label, Scheme }
import ./helpers/model_search
import ./helpers/study { Study }
import ./helpers/teams { Team, character_at, first_themes, interviews, random_coder }

fn runs(characters: Set<Int>) -> List<List<Int>> {
  var found = List<List<Int>>()
  for at in characters.keys().sorted() {
    if not characters.has(at - 1) { found.push([]) }
    found[found.size - 1].push(at)
  }

  found
}

fn is_after(run: [Int], other: [Int], distance: Int) -> Bool {
  run.all(x => other.all(y => x > y)) and run.any(x => other.any(y => x - y - 1 <= distance))
}

fn relates(run: [Int], relation: Str, other: [Int]) -> Bool {
  match relation {
    "containing" => other.all(at => run.has(at))
    "inside" => run.all(at => other.has(at))
    "overlapping" => run.any(at => other.has(at))
    "following" => is_after(run, other, Int.max_value())
    "preceding" => is_after(other, run, Int.max_value())
    "within 2 after" => is_after(run, other, 2)
    "within 0 before" => is_after(other, run, 0)
    "within 1 of" => run.any(x => other.any(y => (x - y).abs() - 1 <= 1))
    else => panic("there's no such relation")
  }
}

const set_operators: List<Text> = ["or", "and", "minus"]

const relations: List<Text> = [
  "containing", "inside", "overlapping", "following", "preceding", "within 2 after",
  "within 0 before", "within 1 of",
]

// The characters of one interview that have the theme, from one coder or from any.
fn assigned(scheme: Scheme, interview: Str, theme: Text, coder: Text?) -> Set<Int> {
  characters_of(scheme, label => {
    label.interview == interview
      and label.themes == Set.of([theme])
      and (coder is none or coder == label.coder)
  })
}

fn characters_of(scheme: Scheme, is_wanted: fn(Label) -> Bool) -> Set<Int> {
  var characters = Set<Int>()
  for _, label in scheme.labels {
    if is_wanted(label) {
      characters.extend(List.filled_by(label.end - label.start, i => label.start + i))
    }
  }

  characters
}

// `found` has the characters that the query should find in each of the interviews, and `awaiting`
// has the numbers of the labels that it should warn of.
data Asked { text: Text, awaiting: Set<Int>, found: List<Set<Int>> }

fn Asked.passages(self) -> List<(Text, Int, Int)> {
  var passages = List<(Text, Int, Int)>()
  for index, characters in @found {
    for run in runs(characters) {
      passages.push((interviews[index].0, run[0], run[0] + run.size))
    }
  }

  passages
}

fn random_query(scheme: Scheme, depth: Int) -> Asked {
  if depth <= 0 {
    return if Sim.below(4) == 0 { random_phrase() } else { random_term(scheme) }
  }

  left = random_query(scheme, depth - 1)
  if Sim.below(8) == 0 {
    only = Sim.below(interviews.size)
    found = List.filled_by(interviews.size, i => if i == only { left.found[i] } else { Set<Int>() })
    awaiting =
      Set.of(left.awaiting.keys().filter(id => scheme.labels[id].interview == interviews[only].0))
    return Asked { text: "{left.text} in {interviews[only].0}", awaiting, found }
  }

  if Sim.below(8) == 0 {
    found = List.filled_by(interviews.size, i => with_paragraphs(left.found[i], interviews[i].1))
    return Asked { text: "{left.text} as paragraphs", awaiting: left.awaiting, found }
  }

  right = random_query(scheme, Sim.below(depth))
  operator = if Sim.below(8) < 3 {
    sim.one_of(set_operators)
  } else {
    "{sim.one_of(["", "not "])}{sim.one_of(relations)}"
  }

  Asked {
    text: "{left.text} {operator} ({right.text})",
    awaiting: left.awaiting.union(right.awaiting),
    found: List.filled_by(interviews.size, i => combine(left.found[i], operator, right.found[i])),
  }
}

fn random_term(scheme: Scheme) -> Asked {
  theme = sim.one_of(scheme.themes.keys())
  has_coder = not scheme.labels.is_empty() and Sim.below(2) == 0
  coder = if has_coder { some(sim.one_of(scheme.labels.values()).coder) } else { none }
  Asked {
    text: if coder is some(name) { "{theme} by {name}" } else { theme },
    awaiting: awaiting_review(scheme, theme, coder),
    found: interviews.map(((interview, _)) => assigned(scheme, interview, theme, coder)),
  }
}

fn random_phrase() -> Asked {
  (kind, phrase) = (sim.one_of(["text", "word"]), sim.one_of(["A", "بa", "a a", "a\u{200c}ب", "z"]))
  Asked {
    text: "{kind} {json.quote(phrase)}",
    awaiting: Set(),
    found: interviews.map(
      ((_, size)) => model_search.search(teams.text_of(size), phrase, kind == "word")
    ),
  }
}

fn with_paragraphs(found: Set<Int>, size: Int) -> Set<Int> {
  text = List.filled_by(size, at => at).filter(at => character_at(at) is not ("\n" | "\r" | "\r\n"))
  touched = runs(Set.of(text)).filter(paragraph => paragraph.any(at => found.has(at)))
  found.union(Set.of(touched.flat_map(paragraph => paragraph)))
}

fn combine(left: Set<Int>, operator: Str, right: Set<Int>) -> Set<Int> {
  match operator {
    "or" => left.union(right)
    "and" => left.intersection(right)
    "minus" => left.difference(right)
    else => {
      relation = operator.trim_prefix("not ")
      kept = runs(left).filter(run => {
        runs(right).any(other => relates(run, relation, other)) == (relation == operator)
      })

      Set.of(kept.flat_map(run => run))
    }
  }
}

// Has the coders work for a while, or not at all. Returns one of the schemes that Sara can then
// see, and the word that asks for it.
fn work_at_random(edit team: Team) -> (Text, Scheme) {
  for _ in 0..Sim.below(3) * 10 {
    coder = random_coder()
    team.send(coder, teams.random_request(team.model, coder))
  }

  if Sim.below(2) == 0 { return ("", team.model.adopted) }
  ("draft", team.model.drafted("sara") catch _ { return ("", team.model.adopted) })
}

test "a query's totals and pages have exactly the passages that the model finds" {
  simulate(() => {
    var team = Team()
    (prefix, scheme) = work_at_random(edit team)
    for _ in 0..30 {
      query = random_query(scheme, Sim.below(4))
      var expected = List<(Text, Int, Text)>()
      for index, characters in query.found {
        for run in runs(characters) {
          expected.push((interviews[index].0, run[0], run.map(at => character_at(at)).join("")))
        }
      }

      totals = json.object()
        .put("passages", expected.size)
        .put("characters", query.found.sum(characters => characters.size))
        .put("interviews", query.found.count(characters => not characters.is_empty()))
        .put("awaiting_review", query.awaiting.size)
      expect team.study.send("sara", "{prefix} query {query.text}") == totals.finish()
      quotations = team.study.all_pages("sara", "quotes limit 2", item => {
        (item.at("interview").text(), item.at("start").int(), item.at("text").text())
      })

      expect quotations == expected
    }
  })
}

test "autocode labels what its query found, and those labels then act as any others do" {
  simulate(() => {
    var team = Team()
    for _ in 0..3 {
      query = random_query(team.model.adopted, Sim.below(3))
      coder = random_coder()
      team.study.ok(coder, "query {query.text}")
      (prefix, scheme) = work_at_random(edit team)
      teams.check_scheme(edit team.study, "sara", prefix, scheme)

      theme = sim.one_of(team.model.adopted.themes.keys() + ["a", "f"])
      for _ in 0..2 { team.send(coder, :autocode(theme, query.passages())) }
      teams.check_scheme(edit team.study, coder, "", team.model.adopted)
    }
  })
}

fn awaiting_review(scheme: Scheme, theme: Text, coder: Text?) -> Set<Int> {
  Set.of(scheme.labels.keys().filter(id => {
    label = scheme.labels[id]
    label.themes.size > 1 and label.themes.has(theme) and (coder is none or coder == label.coder)
  }))
}

// ## Counts and agreement

fn check_counts(edit study: Study, prefix: Str, scheme: Scheme) {
  items = scheme.themes.keys().sorted().map(theme => {
    found = interviews.map(((interview, _)) => assigned(scheme, interview, theme, none))
    json.object()
      .put("theme", theme)
      .put("labels", scheme.labels.count((_, label) => label.themes == Set.of([theme])))
      .put("passages", found.sum(characters => runs(characters).size))
      .put("characters", found.sum(characters => characters.size))
      .put("awaiting_review", awaiting_review(scheme, theme, none).size)
      .finish()
  })

  expect study.send("sara", "{prefix} themes") == json.object().raw_list("items", items).finish()
}

test "each theme's figures are the model's" {
  simulate(() => {
    var team = Team()
    (prefix, scheme) = work_at_random(edit team)
    check_counts(edit team.study, prefix, scheme)
  })
}

test "a comparison has just the themes whose figures the draft changes" {
  simulate(() => {
    var team = Team()
    _ = work_at_random(edit team)
    _ = team.model.drafted("sara") catch _ { return }
    (adopted, drafted) =
      (rows_of(edit team.study, "themes"), rows_of(edit team.study, "draft themes"))
    expected = json.object()
      .raw(
        "adopted",
        json.object().raw_list("themes", adopted.filter(row => not drafted.has(row))).finish(),
      )
      .raw(
        "draft",
        json.object().raw_list("themes", drafted.filter(row => not adopted.has(row))).finish(),
      )
    expect team.study.send("sara", "compare") == expected.finish()
  })
}

fn rows_of(edit study: Study, request: Str) -> List<Text> {
  json.parse(study.send("sara", request)).at("items").list(f: row => "{row.json()}")
}

// Whether the coder gave the character this theme, or none if a review could still go either way.
fn verdict(scheme: Scheme, interview: Str, at: Int, theme: Text, coder: Str) -> Bool? {
  labels = scheme.labels.values().filter(label => {
    label.coder == coder
      and label.interview == interview
      and label.start <= at < label.end
      and label.themes.has(theme)
  })

  if labels.is_empty() {
    false
  } else if labels.any(label => label.themes.size == 1) {
    true
  } else {
    none
  }
}

fn has_begun(scheme: Scheme, coder: Str, interview: Str) -> Bool {
  scheme.labels.any((id, label) => {
    label.coder == coder and label.interview == interview and not scheme.autocoded.has(id)
  })
}

fn autocode_at_random(edit team: Team, theme: Text) {
  (coder, query) = (random_coder(), random_query(team.model.adopted, Sim.below(2)))
  team.study.ok(coder, "query {query.text}")
  team.send(coder, :autocode(theme, query.passages()))
}

// Kappa is (observed - chance) / (1 - chance). Each theme weighs as much as it has characters that
// both coders have decided.
fn check_scores(scores: json.Node, themes_verdicts: [List<(Bool, Bool)>]) {
  var total = 0.0, observed = 0.0, chance = 0.0, both = 0.0, either = 0.0
  for pairs in themes_verdicts {
    if pairs.is_empty() { continue }
    size = F64(pairs.size)
    (first, second) =
      (F64(pairs.count(pair => pair.0)) / size, F64(pairs.count(pair => pair.1)) / size)
    total += size
    observed += F64(pairs.count(pair => pair.0 == pair.1))
    chance += size * (first * second + (1.0 - first) * (1.0 - second))
    both += F64(pairs.count(pair => pair.0 and pair.1))
    either += F64(pairs.count(pair => pair.0 or pair.1))
  }

  expect is_rounded(scores.at("kappa").json(), observed - chance, total - chance)
  expect is_rounded(scores.at("overlap").json(), both, either)
}

fn is_rounded(score: Str, part: F64, whole: F64) -> Bool {
  if whole == 0.0 { return score == "null" }
  score.to_float() is some(number) and (number - part / whole).abs() < 0.000_050_001
}

fn check_agreement(edit study: Study, prefix: Str, scheme: Scheme, first: Str, second: Str) {
  reply = json.parse(study.send("sara", "{prefix} agreement {first} {second}"))
  if not [first, second].all(coder => scheme.labels.any((_, label) => label.coder == coder)) {
    expect reply.at("error").text() == "not_found"
    return
  }

  shared = interviews.filter(
    ((name, _)) => has_begun(scheme, first, name) and has_begun(scheme, second, name)
  )
  expect reply.at("interviews").int() == shared.size
  expect reply.at("items").list(f: row => row.at("theme").text()) == scheme.themes.keys().sorted()

  var all_decided = List<List<(Bool, Bool)>>()
  for row in reply.at("items").items() {
    theme = row.at("theme").text()
    var decided = List<(Bool, Bool)>(), undecided = 0
    for (name, size) in shared {
      for at in 0..size {
        match (verdict(scheme, name, at, theme, first), verdict(scheme, name, at, theme, second)) {
          (some(a), some(b)) => decided.push((a, b))
          else => undecided += 1
        }
      }
    }

    expect row.at("both").int() == decided.count(pair => pair == (true, true))
    expect row.at("only_first").int() == decided.count(pair => pair == (true, false))
    expect row.at("only_second").int() == decided.count(pair => pair == (false, true))
    expect row.at("neither").int() == decided.count(pair => pair == (false, false))
    expect row.at("undecided").int() == undecided
    check_scores(row, [decided])
    all_decided.push(decided)
  }

  check_scores(reply.at("overall"), all_decided)
}

test "agreement is the model's, also where labels await review or were autocoded" {
  simulate(() => {
    var team = Team()
    for _ in 0..Sim.below(3) { autocode_at_random(edit team, sim.one_of(first_themes)) }
    (prefix, scheme) = work_at_random(edit team)
    (first, second) = sim.one_of([("sara", "omid"), ("omid", "sara"), ("sarah", "sara")])
    check_agreement(edit team.study, prefix, scheme, first, second)
  })
}

test "autocode changes neither the interviews that are measured nor another theme's agreement" {
  simulate(() => {
    var team = Team()
    _ = work_at_random(edit team)
    for _ in 0..4 {
      before = json.parse(team.study.send("sara", "agreement sara omid"))
      measured = before.at("interviews").opt_int() else return  // One of them has no labels.
      theme = sim.one_of(team.model.adopted.themes.keys())
      autocode_at_random(edit team, theme)

      after = json.parse(team.study.send("sara", "agreement sara omid"))
      expect after.at("interviews").int() == measured
      for index in 0..team.model.adopted.themes.size {
        (was, now) = (before.at("items").item(index), after.at("items").item(index))
        if was.at("theme").text() != theme { expect now.json() == was.json() }
      }
    }
  })
}

test "a merge's counts and agreement are those of labeling with one theme all along" {
  simulate(() => {
    var team = Team()
    for coder in ["sara", "omid"] {
      team.send(coder, teams.random_label_in(interviews[0], sim.one_of(first_themes)))
    }

    var all_along = Scheme { ..team.model.adopted, themes: Set.of(["a", "c"]) }
    for _, edit label in all_along.labels {
      if label.themes.has("b") { label.themes = Set.of(["a"]) }
    }

    team.study.ok("sara", "draft merge a b into a")
    check_counts(edit team.study, "draft", all_along)
    check_agreement(edit team.study, "draft", all_along, "sara", "omid")
  })
}
