// Parses a line into a request. README.md lists the commands.
import ./agreement { Coders }
import ./drafts { Action, max_choices }
import ./interviews { Transcript }
import ./labels { LabelId }
import ./names { Name }
import ./pages { Paging }
import ./queries { Query }
import ./rejection { Rejection }
import ./spans { Position, Span, max_interview_size }
import ./words { Words }

pub type Request = write(Write) | read(Read)

pub type Write =
  | add_theme(name: Name)
  | add_interview(name: Name, text: Transcript)
  | label(interview: Name, span: Span, theme: Name)
  | autocode(theme: Name)
  | unlabel(LabelId)
  | unlabel_range(first: Int, last: Int)
  | assign(theme: Name, labels: List<LabelId>)
  | add_step(Action)
  | undo(step: Int, cascades: Bool)
  | commit(pooling: List<Name>, otherwise: Name?)
  | discard

pub type Read =
  | interviews
  | passage(interview: Name, span: Span, context: Position)
  | find(interview: Name, phrase: Text, paging: Paging)
  | quotes(Paging)
  | steps
  | compare(Coders?)
  | view(scheme: Scheme, view: View)

pub type Scheme = adopted | draft

// The reads that can look at either scheme.
pub type View =
  | labels(only_awaiting: Bool, interview: Name?, paging: Paging)
  | query(Query)
  | themes
  | agreement(Coders)

pub fn parse(line: [u8]) -> Request {
  claim if succeeds and result is :write(:add_step(:split(source, parts))) {
    drafts.are_parts_of(parts, source)
  }

  var input = words.split(line)
  request = parse_command(edit input)
  input.finish()
  request
}

fn parse_command(edit input: Words) -> Request {
  command = input.text("a command")
  match command {
    "theme" => :write(:add_theme(input.name("a theme")))
    "interview" => :write(:add_interview(input.name("an interview"), parse_transcript(edit input)))
    "interviews" => :read(:interviews)
    "read" => {
      interview = input.name("an interview")
      span = parse_span(edit input)
      context = if input.accept("context") { input.position("context") } else { 0 }
      :read(:passage(interview, span, context))
    }
    "find" => :read(:find(input.name("an interview"), input.phrase(), parse_paging(edit input)))
    "label" =>
      :write(:label(input.name("an interview"), parse_span(edit input), input.name("a theme")))
    "autocode" => :write(:autocode(input.name("a theme")))
    "unlabel" => :write(parse_unlabel(edit input))
    "assign" => :write(:assign(input.name("a theme"), parse_label_ids(edit input)))
    "quotes" => :read(:quotes(parse_paging(edit input)))
    "draft" => parse_draft_command(edit input)
    "undo" => :write(:undo(input.number("a step", 1, Int.max_value()), input.accept("cascade")))
    "compare" => :read(:compare(if input.is_empty() { none } else { parse_coders(edit input) }))
    "commit" => :write(parse_commit(edit input))
    "discard" => :write(:discard)
    "merge" | "split" => fail Rejection(:bad_request, "write draft {command}, and commit it later")
    else => :read(:view(:adopted, parse_view(command, edit input)))
  }
}

fn parse_draft_command(edit input: Words) -> Request {
  if input.is_empty() { return :read(:steps) }
  command = input.text("a command")
  match command {
    "merge" => :write(:add_step(parse_merge(edit input)))
    "split" => :write(:add_step(parse_split(edit input)))
    "assign" => :write(:add_step(:assign(input.name("a theme"), parse_label_ids(edit input))))
    else => :read(:view(:draft, parse_view(command, edit input)))
  }
}

fn parse_view(command: Str, edit input: Words) -> View {
  match command {
    "labels" | "review" => {
      interview = if input.accept("in") { some(input.name("an interview")) } else { none }
      :labels(command == "review", interview, parse_paging(edit input))
    }
    "query" => :query(queries.parse(edit input))
    "themes" => :themes
    "agreement" => :agreement(parse_coders(edit input))
    else => fail Rejection(:bad_request, "there's no such command")
  }
}

fn parse_unlabel(edit input: Words) -> Write {
  if not input.has_keyword("to") { return :unlabel(parse_label_id(edit input)) }
  first = input.number("the first label", 0, Int.max_value())
  input.skip_keyword("to")
  :unlabel_range(first, input.number("the last label", first, Int.max_value()))
}

fn parse_merge(edit input: Words) -> Action {
  var sources = List<Name>()
  while not input.accept("into") { sources.push(input.name("a theme, or into")) }
  target = input.name("the merged theme")
  if has_repeats(sources) or sources.all(source => source == target) {
    fail Rejection(:bad_request, "a merge names each theme once, and one that isn't its result")
  }

  :merge(sources, target)
}

// No part keeps the old name. Otherwise a label that was sent just after the commit, by a coder
// who meant the old theme, would land in that part without review.
fn parse_split(edit input: Words) -> Action {
  source = input.name("a theme")
  input.skip_keyword("into")
  var parts = List<Name>()
  while not input.is_empty() { parts.push(input.name("a theme")) }
  if parts.size > max_choices {
    fail Rejection(:too_large, "a split can have {max_choices} parts")
  }

  if parts.size < 2 or has_repeats(parts) or parts.has(source) {
    fail Rejection(:bad_request, "a split needs two or more different parts, none named {source}")
  }

  :split(source, parts)
}

fn parse_commit(edit input: Words) -> Write {
  pooling = parse_pooling(edit input)
  :commit(pooling, if input.accept("otherwise") { some(input.name("a theme")) } else { none })
}

fn parse_pooling(edit input: Words) -> List<Name> {
  if not input.accept("pooling") { return [] }
  var themes = List<Name>()
  while not input.is_empty() and not input.is_next("otherwise") {
    themes.push(input.name("a theme"))
  }

  if themes.is_empty() { fail Rejection(:bad_request, "expected a theme") }
  themes
}

fn has_repeats(themes: [Name]) -> Bool { Set.of(themes).size < themes.size }

fn parse_label_ids(edit input: Words) -> List<LabelId> {
  var ids: List<LabelId> = [parse_label_id(edit input)]
  while not input.is_empty() { ids.push(parse_label_id(edit input)) }
  ids
}

fn parse_transcript(edit input: Words) -> Transcript {
  text = input.text("the interview's text")
  if text.is_empty() { fail Rejection(:bad_request, "an interview can't be empty") }
  Transcript.of(text)
    else fail Rejection(:too_large, "an interview can have {max_interview_size} bytes")
}

fn parse_label_id(edit input: Words) -> LabelId { input.number("a label", 1, Int.max_value()) }

fn parse_coders(edit input: Words) -> Coders {
  Coders { first: input.name("a coder"), second: input.name("a second coder") }
}

fn parse_span(edit input: Words) -> Span {
  start = input.position("the start")
  end = input.position("the end")
  if start >= end {
    fail Rejection(:bad_request, "the end has to be after the start")
  }

  Span { start, end }
}

fn parse_paging(edit input: Words) -> Paging {
  var paging = Paging {}
  loop {
    if input.accept("from") {
      paging.from = input.number("from", 0, Size.max_items())
    } else if input.accept("limit") {
      paging.limit = input.number("limit", 1, pages.max_limit)
    } else if input.accept("context") {
      paging.context = input.position("context")
    } else {
      return paging
    }
  }
}
