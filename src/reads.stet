// The commands that only read. Each one sees the State at a single moment.
import json
import ./labels { Label, LabelId }
import ./names { Name }
import ./pages { Paging, add_page }
import ./protocol { Read }
import ./spans { Position, Span }
import ./state { State }

// Returns the reply.
pub fn run(state: State, request: Read) -> Text {
  match request {
    :interviews => list_interviews(state)
    :passage(interview, span, context) =>
      add_quotation(json.object(), state, interview, span, context).finish()
    :find(interview, phrase, paging) => find(state, interview, phrase, paging)
    :labels(interview, paging) => {
      if interview is some(name) { _ = state.interview(name) }
      list_labels(state, paging, label => interview is none or interview == label.interview)
    }
  }
}

fn list_interviews(state: State) -> Text {
  items = state.interviews.all().map(row => {
    json.object().put("interview", row.key()).put("characters", row.value().length()).finish()
  })

  json.object().raw_list("items", items).finish()
}

fn find(state: State, interview: Name, phrase: Str, paging: Paging) -> Text {
  matches = state.interview(interview).find(phrase, paging.from, paging.limit + 1)
  add_page(
    json.object(),
    matches,
    paging,
    index => matches[index].start,
    span => add_quotation(json.object(), state, interview, span, paging.context).finish(),
  ).finish()
}

// A page starts at a label's number, so labels that come or go meanwhile don't shift the rest.
fn list_labels(state: State, paging: Paging, is_wanted: fn(Label) -> Bool) -> Text {
  rest =
    state.labels.all().to_list().filter(((id, label)) => id >= paging.from and is_wanted(label))
  add_page(
    json.object(),
    rest,
    paging,
    index => rest[index].0,
    ((id, label)) => describe_label(state, id, label, paging.context),
  ).finish()
}

fn describe_label(state: State, id: LabelId, label: Label, context: Position) -> Text {
  item = json.object().put("label", id).put("coder", label.coder).put("theme", label.theme)
  add_quotation(item, state, label.interview, label.span, context).finish()
}

fn add_quotation(
  take item: json.Writer,
  state: State,
  interview: Name,
  span: Span,
  context: Position,
) -> json.Writer {
  state.check_passage(interview, span)
  quotation = state.interview(interview).quote(span, context)
  item
    .put("interview", interview)
    .put("start", span.start)
    .put("end", span.end)
    .put("before", quotation.before)
    .put("text", quotation.text)
    .put("after", quotation.after)
}
