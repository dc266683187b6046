// A study for tests to send requests to, as talk.stet does but without a network or a disk.
import json
import sim
import server/saved_state
import ../reads
import ../rejection { Rejection }
import ../sessions { Session }
import ../state { State }
import ../writes

// Each coder has one session.
pub type Study { state: State = State.new(), sessions: Map<Text, Session> = Map() }

pub fn study_with(take state: State) -> Study { Study { state } }

// Returns a study in which Sara has sent these requests.
pub fn study_after(lines: [Str]) -> Study {
  var study = Study {}
  study.all_ok("sara", lines)
  study
}

pub fn Study.send(edit self, coder: Str, line: [u8]) -> Text {
  @respond(coder, line) catch Rejection(refusal) { json.encode(refusal) }
}

// Sends a request that has to succeed.
pub fn Study.ok(edit self, coder: Str, line: Str) {
  expect not @send(coder, line).starts_with(`{"error"`)
}

pub fn Study.all_ok(edit self, coder: Str, lines: [Str]) {
  for line in lines { @ok(coder, line) }
}

// Sends a request that has to be refused, and returns why.
pub fn Study.refusal(edit self, coder: Str, line: Str) -> Text {
  json.parse(@send(coder, line)).at("error").text()
}

// Sends a request, and returns one field of each item in the reply, separated by spaces.
pub fn Study.column(edit self, coder: Str, line: Str, field: Str) -> Text {
  reply = json.parse(@send(coder, line))
  reply.at("items").items().map(item => "{item.at(field).json().replace("\"", "")}").join(" ")
}

// Follows `next` to the last page, and returns what `parse` makes of each item.
pub fn Study.all_pages<T: Owned>(
  edit self,
  coder: Str,
  line: Str,
  parse: fn(json.Node) -> T fails json.Error,
) -> List<T> {
  var items = List<T>(), from = 0
  loop {
    page = json.parse(@send(coder, "{line} from {from}"))
    for item in page.at("items").items() { items.push(parse(item)) }
    next = page.at("next").opt_int() else return items
    expect next > from
    from = next
  }
}

// A label as a reply lists it. With several themes, it awaits review.
pub data Listed { coder: Text, interview: Text, start: Int, end: Int, themes: List<Text> }

// Pages through `labels` or `review`, in which each label has to come once, and in order.
pub fn Study.listed(edit self, coder: Str, line: Str) -> Map<Int, Listed> {
  labels = @all_pages(coder, "{line} context 0", item => {
    choices = item.at("awaiting_review").opt_list(min_items: 2, f: theme => theme.text())
    (
      item.at("label").int(),
      Listed {
        coder: item.at("coder").text(),
        interview: item.at("interview").text(),
        start: item.at("start").int(),
        end: item.at("end").int(),
        themes: choices else [item.at("theme").text()],
      },
    )
  })

  for index in 1..labels.size { expect labels[index - 1].0 < labels[index].0 }
  Map.of_pairs(labels)
}

// Returns each label's theme, or the themes that it awaits. `prefix` is "draft" or empty.
pub fn Study.choices(edit self, coder: Str, prefix: Str) -> Map<Int, List<Text>> {
  Map.of_pairs(@listed(coder, "{prefix} labels").map((id, label) => (id, label.themes)))
}

// Chooses one of the themes that a label is shown with. The server may refuse it.
pub fn Study.decide_at_random(edit self, coder: Str, prefix: Str) {
  choices = @choices(coder, prefix)
  id = sim.one_of(choices.keys())
  _ = @send(coder, "{prefix} assign {sim.one_of(choices[id])} {id}")
}

// Returns one of the themes that some label is shown with.
pub fn Study.random_theme(edit self, coder: Str, prefix: Str) -> Text {
  sim.one_of(sim.one_of(@choices(coder, prefix).values()))
}

fn Study.respond(edit self, coder: Str, line: [u8]) -> Text {
  edit session = @sessions.get_or_insert(coder, Session { coder })
  match session.receive(line) {
    :read(request) => session.keep(reads.run(@state, session, request))
    :write(write) => {
      var after = copy @state, tx = saved_state.fake_tx(coder, Moment.epoch())
      reply = writes.run(edit after, coder, session.results, write)
      saved_state.run_rules(@state, after, edit tx)
      expect tx.broken_rule is none
      @state = after
      reply
    }
  }
}
