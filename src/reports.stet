// The replies that sum up a codebook.
import format { Flat }
import json
import ./agreement { Agreement, score }
import ./codebook { Codebook }
import ./counts { count_themes }
import ./names { Name }

data CountRow is json.Json { theme: Name, count: Flat<counts.Count> }

data AgreementRow is json.Json {
  theme: Name,
  tally: Flat<agreement.Tally>,
  scores: Flat<agreement.Scores>,
}

pub fn themes(book: Codebook) -> Text {
  rows = count_themes(book).map((theme, count) => CountRow { theme, count: Flat(count) })
  json.object().put("items", rows).finish()
}

pub fn agreement_of(measured: Agreement) -> Text {
  rows = measured.tallies.map((theme, tally) => {
    AgreementRow { theme, tally: Flat(tally), scores: Flat(score([tally])) }
  })

  json.object()
    .put("interviews", measured.interviews)
    .put("overall", score(measured.tallies.values()))
    .put("items", rows)
    .finish()
}
