// The commands that only read. Each one sees the State at a single moment.
import json
import ./agreement { Coders }
import ./codebook { Codebook }
import ./labels { Label, LabelId }
import ./names { Name }
import ./pages { Paging, add_page }
import ./protocol { Read, View }
import ./queries { Hit, Query }
import ./rejection { Rejection }
import ./reports
import ./spans { Position, Span }
import ./state { State }

// What a connection remembers. `hits` are from its last query, and stay as they are while others
// go on labeling, so that paging never skips or repeats one.
pub data Session { coder: Name, hits: List<Hit>? = none }

// `hits` are for the session to keep, if the request was a query.
pub data Answer { reply: Text, hits: List<Hit>? = none }

// Returns the reply.
pub fn Session.keep(edit self, take answer: Answer) -> Text {
  Answer { reply, hits } = take answer
  if hits is not none { @hits = hits }
  reply
}

pub fn run(state: State, session: Session, request: Read) -> Answer {
  reply = match request {
    :interviews => list_interviews(state)
    :passage(interview, span, context) =>
      add_quotation(json.object(), state, interview, span, context).finish()
    :find(interview, phrase, paging) => find(state, interview, phrase, paging)
    :quotes(paging) => list_hits(state, session, paging)
    :steps => state.draft(session.coder).describe()
    :compare(coders) => reports.compare(
      summarize(state, state.codebook(), coders),
      summarize(state, state.draft_codebook(session.coder), coders),
    )
    :view(:adopted, view) => return run_view(state, state.codebook(), view)
    :view(:draft, view) => return run_view(state, state.draft_codebook(session.coder), view)
  }

  Answer { reply }
}

fn run_view(state: State, book: Codebook, view: View) -> Answer {
  reply = match view {
    :labels(only_awaiting, interview, paging) => {
      if interview is some(name) { _ = state.interview(name) }
      list_labels(state, book, paging, label => {
        (interview is none or interview == label.interview)
          and (label.is_awaiting_review() or not only_awaiting)
      })
    }
    :query(query) => return run_query(state, book, query)
    :themes => reports.themes(book)
    :agreement(coders) =>
      reports.agreement_of(agreement.measure(book, coders, state.interview_lengths()))
  }

  Answer { reply }
}

fn summarize(state: State, book: Codebook, coders: Coders?) -> reports.Summary {
  pair = coders else return reports.summarize(book, none)
  reports.summarize(book, agreement.measure(book, pair, state.interview_lengths()))
}

fn list_interviews(state: State) -> Text {
  items = state.interviews.all().map(row => {
    json.object().put("interview", row.key()).put("characters", row.value().length()).finish()
  })

  json.object().raw_list("items", items).finish()
}

fn find(state: State, interview: Name, phrase: Str, paging: Paging) -> Text {
  matches = state.interview(interview).find(phrase, paging.from, paging.limit + 1)
  add_page(
    json.object(),
    matches,
    paging,
    index => matches[index].start,
    span => add_quotation(json.object(), state, interview, span, paging.context).finish(),
  ).finish()
}

// A page starts at a label's number, so labels that come or go meanwhile don't shift the rest.
fn list_labels(state: State, book: Codebook, paging: Paging, is_wanted: fn(Label) -> Bool) -> Text {
  rest = book.labels.filter_map((id, label) => if id >= paging.from and is_wanted(label) {
    (id, label)
  } else {
    none
  })

  add_page(
    json.object(),
    rest,
    paging,
    index => rest[index].0,
    ((id, label)) => describe_label(state, id, label, paging.context),
  ).finish()
}

fn describe_label(state: State, id: LabelId, label: Label, context: Position) -> Text {
  about = json.object().put("label", id).put("coder", label.coder)
  item = if label.is_awaiting_review() {
    about.put("awaiting_review", label.themes)
  } else {
    about.put("theme", label.themes[0])
  }

  add_quotation(item, state, label.interview, label.span, context).finish()
}

fn run_query(state: State, book: Codebook, query: Query) -> Answer {
  for name in query.interviews() { _ = state.interview(name) }
  hits = query.run(book)
  reply = json.object()
    .put("passages", hits.size)
    .put("characters", hits.sum(hit => Int(hit.span.end - hit.span.start)))
    .put("interviews", Set.of(hits.map(hit => hit.interview)).size)
    .put("awaiting_review", query.awaiting_review(book))
  Answer { reply: reply.finish(), hits }
}

fn list_hits(state: State, session: Session, paging: Paging) -> Text {
  hits = session.hits else fail Rejection(:not_found, "run a query first")
  add_page(
    json.object(),
    hits[min(paging.from, hits.size)..],
    paging,
    index => paging.from + index,
    hit => add_quotation(json.object(), state, hit.interview, hit.span, paging.context).finish(),
  ).finish()
}

fn add_quotation(
  take item: json.Writer,
  state: State,
  interview: Name,
  span: Span,
  context: Position,
) -> json.Writer {
  state.check_passage(interview, span)
  quotation = state.interview(interview).quote(span, context)
  item
    .put("interview", interview)
    .put("start", span.start)
    .put("end", span.end)
    .put("before", quotation.before)
    .put("text", quotation.text)
    .put("after", quotation.after)
}
