// What a connection remembers between requests, and when `quotes` and `autocode` may use it.
import ./names { Name }
import ./protocol { Request, Scheme }
import ./queries { Hits }
import ./rejection { Rejection }
import ./words

// `results` are from the last query that was accepted.
pub data Session { coder: Name, results: Results? = none }

// What a query found, and in which scheme. The hits stay as they are while others go on labeling,
// so that paging never skips or repeats one.
pub type Results {
  pub readonly scheme: Scheme,
  pub readonly hits: Frozen<List<Hits>>,
  is_stale: Bool = false,  // Whether another query has been sent since.
}

pub fn Results.new(scheme: Scheme, take hits: List<Hits>) -> Results {
  Results { scheme, hits: Frozen.of(hits) }
}

// A read's reply. `results` are for the session to keep, if the request was a query.
pub data Answer { reply: Text, results: Results? = none }

// A query makes the results stale as soon as it arrives, so they stay so however it's refused.
pub fn Session.receive(edit self, line: [u8]) -> Request {
  claim if is_query(line) { @results is not some(last) or last.is_stale }

  if is_query(line) and edit @results is some(results) { results.is_stale = true }
  protocol.parse(line)
}

// Whether the line begins with `query` or `draft query`, even if it can't be parsed.
fn is_query(line: [u8]) -> Bool {
  words.strip_first(words.strip_first(line, "draft") else line, "query") is not none
}

// Returns the reply.
pub fn Session.keep(edit self, take answer: Answer) -> Text {
  Answer { reply, results } = take answer
  if results is not none { @results = results }
  reply
}

// ## Using the results

// `quotes` may page through any results, even stale ones or a draft's.
pub fn hits_to_quote(results: Results?) -> Frozen<List<Hits>> {
  last = results else fail no_query()
  last.hits
}

pub spec fn Results.may_be_autocoded(self) -> Bool { not @is_stale and @scheme is :adopted }

pub fn hits_to_autocode(results: Results?) -> Frozen<List<Hits>> {
  last = results else fail no_query()
  if last.is_stale {
    fail Rejection(:conflict, "the last query was refused, so run one again")
  }

  if last.scheme is :draft {
    fail Rejection(:conflict, "the last query was of your draft, and labels aren't private")
  }

  last.hits
}

fn no_query() -> Rejection { Rejection(:not_found, "run a query first") }
