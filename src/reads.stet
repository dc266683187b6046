// The commands that only read. Each one sees the State at a single moment.
import json
import ./names { Name }
import ./pages { Paging, add_page }
import ./protocol { Read }
import ./spans { Position, Span }
import ./state { State }

// Returns the reply.
pub fn run(state: State, request: Read) -> Text {
  match request {
    :interviews => list_interviews(state)
    :passage(interview, span, context) =>
      add_quotation(json.object(), state, interview, span, context).finish()
    :find(interview, phrase, paging) => find(state, interview, phrase, paging)
  }
}

fn list_interviews(state: State) -> Text {
  items = state.interviews.all().map(row => {
    json.object().put("interview", row.key()).put("characters", row.value().length()).finish()
  })

  json.object().raw_list("items", items).finish()
}

fn find(state: State, interview: Name, phrase: Str, paging: Paging) -> Text {
  matches = state.interview(interview).find(phrase, paging.from, paging.limit + 1)
  add_page(
    json.object(),
    matches,
    paging,
    index => matches[index].start,
    span => add_quotation(json.object(), state, interview, span, paging.context).finish(),
  ).finish()
}

// Every quotation that's sent is written here.
fn add_quotation(
  take item: json.Writer,
  state: State,
  interview: Name,
  span: Span,
  context: Position,
) -> json.Writer {
  state.check_passage(interview, span)
  quotation = state.interview(interview).quote(span, context)
  item
    .put("interview", interview)
    .put("start", span.start)
    .put("end", span.end)
    .put("before", quotation.before)
    .put("text", quotation.text)
    .put("after", quotation.after)
}
