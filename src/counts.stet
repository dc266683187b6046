// How much of the interviews each theme covers, over all coders.
import json { Json }
import ./codebook { Codebook, by_theme, has_theme, passages_of }
import ./labels { Label }
import ./names { Name }
import ./passages
import ./spans { max_interview_size }

pub data Count is Json {
  labels: Int = 0,
  passages: Int = 0,
  characters: Int = 0,
  awaiting_review: Int = 0,  // The labels that may yet be assigned to the theme.
}

// **Each character counts once,** however many of an interview's labels give it the theme.
spec fn characters_with(labels: [Label], theme: Name) -> Int {
  range_list(0, max_interview_size).count(at => has_theme(labels, theme, none, at))
}

// A passage begins at each character that has the theme, if the one before it doesn't.
spec fn passages_with(labels: [Label], theme: Name) -> Int {
  range_list(0, max_interview_size)
    .count(at => has_theme(labels, theme, none, at) and not has_theme(labels, theme, none, at - 1))
}

spec fn assigned_to(labels: [Label], theme: Name) -> Int {
  labels.count(label => label.themes == [theme])
}

spec fn awaiting(labels: [Label], theme: Name) -> Int {
  labels.count(label => label.themes.size > 1 and label.themes.has(theme))
}

// Whether these are the theme's figures, added up over the interviews.
pub spec fn Count.adds_up(self, interviews: [(Name, List<Label>)], theme: Name) -> Bool {
  @labels == interviews.sum(each => assigned_to(each.1, theme))
    and @passages == interviews.sum(each => passages_with(each.1, theme))
    and @characters == interviews.sum(each => characters_with(each.1, theme))
    and @awaiting_review == interviews.sum(each => awaiting(each.1, theme))
}

// Every theme of the scheme has a count, and they're in the order of their names.
pub fn count_themes(book: Codebook) -> Map<Name, Count> {
  claim every theme: Name { result.has(theme) == book.themes.has(theme) }
  claim every theme, count in result { count.adds_up(book.by_interview(), theme) }

  var counts = Map.of(book.themes.keys().sorted(), theme => (theme, Count {}))
  interviews = book.by_interview()
  for done, (_, labels) in interviews {
    invariant every theme: Name { counts.has(theme) == book.themes.has(theme) }
    invariant every theme, count in counts { count.adds_up(interviews[..done], theme) }

    add_interview(edit counts, labels)
  }

  counts
}

fn add_interview(edit counts: Map<Name, Count>, labels: [Label]) {
  claim every theme: Name { counts.has(theme) == (old counts).has(theme) }
  claim every theme, was in old counts {
    counts.get(theme) is some(now) and now.has_added(was, labels, theme)
  }

  groups = by_theme(labels)
  for theme, of_theme in groups {
    invariant every name: Name { counts.has(name) == (old counts).has(name) }
    invariant every name, was in old counts {
      counts.get(name) is some(now)
        and if groups.has(name) and not _rest.has(name) {
          now.has_added(was, labels, name)
        } else {
          now == was
        }
    }

    edit count = counts.get(theme) else panic("a label's theme is in the scheme")
    count.add(of_theme, theme)
    proof others_are_ignored(labels, theme)
  }

  prove every name, was in old counts { groups.has(name) or was.has_added(was, labels, name) } by {
    others_are_ignored(labels, name)
    nothing_counts_nothing(name)
  }
}

fn Count.add(edit self, labels: [Label], theme: Name) {
  proved require every label in labels { label.themes.has(theme) }
  claim @has_added(old self, labels, theme)

  found = passages_of(labels, theme, none)
  proof passages.counts_each_run_once(found)
  prove passages.starts_before(found.spans, max_interview_size) == passages_with(labels, theme)
  prove passages.covered_before(found.spans, max_interview_size) == characters_with(labels, theme)
  @labels += labels.count(label => not label.is_awaiting_review())
  @awaiting_review += labels.count(label => label.is_awaiting_review())
  @passages += found.spans.size
  @characters += found.characters()
}

spec fn Count.has_added(self, was: Count, labels: [Label], theme: Name) -> Bool {
  @labels == was.labels + assigned_to(labels, theme)
    and @passages == was.passages + passages_with(labels, theme)
    and @characters == was.characters + characters_with(labels, theme)
    and @awaiting_review == was.awaiting_review + awaiting(labels, theme)
}

proof fn others_are_ignored(labels: [Label], theme: Name) {
  spec kept = labels.filter(label => label.themes.has(theme))
  claim assigned_to(kept, theme) == assigned_to(labels, theme)
  claim awaiting(kept, theme) == awaiting(labels, theme)
  claim characters_with(kept, theme) == characters_with(labels, theme)
  claim passages_with(kept, theme) == passages_with(labels, theme)

  prove every at: Int {
    has_theme(kept, theme, none, at) == has_theme(labels, theme, none, at)
  }
}

proof fn nothing_counts_nothing(theme: Name) {
  claim characters_with([], theme) == 0, passages_with([], theme) == 0
}
