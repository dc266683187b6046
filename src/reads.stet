// The commands that only read. Each one sees the State at a single moment.
import json
import ./agreement { Coders }
import ./codebook { Codebook }
import ./corpus { Corpus }
import ./drafts { Draft }
import ./labels { Label, LabelId }
import ./names { Name }
import ./pages { Paging, add_page }
import ./protocol { Read, Scheme, View }
import ./queries { Hits, Query }
import ./reports
import ./sessions { Answer, Results, Session }
import ./spans { Position, Span }
import ./state { State }

// Only this function is given the State, which keeps other coders' drafts out of the rest's reach.
pub fn run(state: State, session: Session, request: Read) -> Answer {
  // A query's hits and the themes' figures come from the scheme that was asked for.
  claim if succeeds and request is :view(scheme, view) {
    book = if scheme is :draft { state.draft_codebook(session.coder) } else { state.codebook() }
    match view {
      :query(query) => result.results is some(found)
        and found.scheme == scheme
        and found.hits.value == query.run(state.interviews, book)
      :themes => result.reply == reports.themes(book)
      else => true
    }
  }

  texts = state.interviews
  reply = match request {
    :interviews => list_interviews(texts)
    :passage(interview, span, context) =>
      add_quotation(json.object(), texts, interview, span, context).finish()
    :find(interview, phrase, paging) => find(texts, interview, phrase, paging)
    :quotes(paging) => list_hits(texts, session, paging)
    :steps => list_steps(state.draft(session.coder))
    :compare(coders) => reports.compare(
      summarize(texts, state.codebook(), coders),
      summarize(texts, state.draft_codebook(session.coder), coders),
    )
    :view(:adopted, view) => return run_view(texts, :adopted, state.codebook(), view)
    :view(:draft, view) => return run_view(texts, :draft, state.draft_codebook(session.coder), view)
  }

  Answer { reply }
}

fn run_view(texts: Corpus, scheme: Scheme, book: Codebook, view: View) -> Answer {
  reply = match view {
    :labels(only_awaiting, interview, paging) => {
      if interview is some(name) { _ = corpus.interview(texts, name) }
      list_labels(texts, book, paging, label => {
        (interview is none or interview == label.interview)
          and (label.is_awaiting_review() or not only_awaiting)
      })
    }
    :query(query) => return run_query(texts, scheme, book, query)
    :themes => reports.themes(book)
    :agreement(coders) =>
      reports.agreement_of(agreement.measure(book, coders, corpus.lengths(texts)))
  }

  Answer { reply }
}

fn summarize(texts: Corpus, book: Codebook, coders: Coders?) -> reports.Summary {
  pair = coders else return reports.summarize(book, none)
  reports.summarize(book, agreement.measure(book, pair, corpus.lengths(texts)))
}

fn list_interviews(texts: Corpus) -> Text {
  items = texts.all().map(row => {
    json.object().put("interview", row.key()).put("characters", row.value().length()).finish()
  })

  json.object().raw_list("items", items).finish()
}

fn list_steps(draft: Draft) -> Text {
  items = draft.steps.map((number, step) => {
    item = json.object().put("step", number)
    match step.action {
      :merge(sources, target) => item.put("merge", sources).put("into", target).finish()
      :split(source, parts) => item.put("split", source).put("into", parts).finish()
      :assign(theme, ids) => item.put("assign", theme).put("labels", ids).finish()
    }
  })

  json.object().raw_list("items", items).finish()
}

fn find(texts: Corpus, interview: Name, phrase: Str, paging: Paging) -> Text {
  matches = corpus.interview(texts, interview).find(phrase, paging.from, paging.limit + 1)
  add_page(
    json.object(),
    matches,
    paging,
    index => matches[index].start,
    span => add_quotation(json.object(), texts, interview, span, paging.context).finish(),
  ).finish()
}

// A page starts at a label's number, so labels that come or go meanwhile don't shift the rest.
fn list_labels(
  texts: Corpus,
  book: Codebook,
  paging: Paging,
  is_wanted: fn(Label) -> Bool,
) -> Text {
  rest = book.labels.filter_map((id, label) => if id >= paging.from and is_wanted(label) {
    (id, label)
  } else {
    none
  })

  add_page(
    json.object(),
    rest,
    paging,
    index => rest[index].0,
    ((id, label)) => describe_label(texts, id, label, paging.context),
  ).finish()
}

fn describe_label(texts: Corpus, id: LabelId, label: Label, context: Position) -> Text {
  about = json.object().put("label", id).put("coder", label.coder)
  item = if label.is_awaiting_review() {
    about.put("awaiting_review", label.themes)
  } else {
    about.put("theme", label.themes[0])
  }

  add_quotation(item, texts, label.interview, label.span, context).finish()
}

fn run_query(texts: Corpus, scheme: Scheme, book: Codebook, query: Query) -> Answer {
  for name in query.interviews() { _ = corpus.interview(texts, name) }
  hits = query.run(texts, book)
  reply = json.object()
    .put("passages", hits.sum(each => each.passages.spans.size))
    .put("characters", hits.sum(each => each.passages.characters()))
    .put("interviews", hits.size)
    .put("awaiting_review", query.awaiting_review(book))
  Answer { reply: reply.finish(), results: Results(scheme, hits) }
}

fn list_hits(texts: Corpus, session: Session, paging: Paging) -> Text {
  hits = sessions.hits_to_quote(session.results)
  add_page(
    json.object(),
    hits_from(hits.value, paging.from, paging.limit + 1),
    paging,
    index => paging.from + index,
    ((name, span)) => add_quotation(json.object(), texts, name, span, paging.context).finish(),
  ).finish()
}

// Skips `from` passages, and returns up to `count` of the next ones, each with its interview.
fn hits_from(found: [Hits], from: Size, count: Size) -> List<(Name, Span)> {
  var listed = List<(Name, Span)>(), to_skip = from
  for hits in found {
    skipped = min(to_skip, hits.passages.spans.size)
    to_skip -= skipped
    for span in hits.passages.spans[skipped..].first_items(count - listed.size) {
      listed.push((hits.interview, span))
    }
  }

  listed
}

fn add_quotation(
  take item: json.Writer,
  texts: Corpus,
  interview: Name,
  span: Span,
  context: Position,
) -> json.Writer {
  corpus.check_passage(texts, interview, span)
  quotation = corpus.interview(texts, interview).quote(span, context)
  item
    .put("interview", interview)
    .put("start", span.start)
    .put("end", span.end)
    .put("before", quotation.before)
    .put("text", quotation.text)
    .put("after", quotation.after)
}
