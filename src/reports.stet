// The replies that sum up a codebook.
import format { Flat }
import json { Json }
import ./agreement { Agreement, Scores, score }
import ./codebook { Codebook }
import ./counts { Count, count_themes }
import ./names { Name }

data CountRow is Json { theme: Name, count: Flat<Count> }

data AgreementRow is Json { theme: Name, tally: Flat<agreement.Tally>, scores: Flat<Scores> }

pub fn themes(book: Codebook) -> Text {
  rows = count_themes(book).map((theme, count) => CountRow { theme, count: Flat(count) })
  json.object().put("items", rows).finish()
}

pub fn agreement_of(measured: Agreement) -> Text {
  rows = measured.tallies.map((theme, tally) => {
    AgreementRow { theme, tally: Flat(tally), scores: Flat(score([tally])) }
  })

  json.object()
    .put("interviews", measured.interviews)
    .put("overall", score(measured.tallies.values()))
    .put("items", rows)
    .finish()
}

// ## Comparing two schemes

data ThemeSummary is Json { theme: Name, count: Flat<Count>, agreement: Scores? }

pub data Summary is Json { overall: Scores?, themes: List<ThemeSummary> }

pub fn summarize(book: Codebook, measured: Agreement?) -> Summary {
  themes = count_themes(book).map((theme, count) => {
    tally = measured?.tallies.get(theme)
    ThemeSummary { theme, count: Flat(count), agreement: tally.map(each => score([each])) }
  })

  Summary { overall: measured.map(each => score(each.tallies.values())), themes }
}

// Leaves out the themes whose figures are the same in both.
pub fn compare(adopted: Summary, draft: Summary) -> Text {
  json.object().put("adopted", adopted.without(draft)).put("draft", draft.without(adopted)).finish()
}

fn Summary.without(self, other: Summary) -> Summary {
  Summary { overall: @overall, themes: @themes.filter(row => not other.themes.has(row)) }
}
