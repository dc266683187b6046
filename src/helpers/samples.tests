// The small studies that the tests of several modules start from.
import ./study { Study, study_after }

pub fn unlabeled_study() -> Study {
  study_after([`interview one "I trust my mother"`, `interview two "به مادرم"`, "theme trust"])
}

// Sara makes labels 1 and 3 on trust, and Omid makes label 2. Nobody labels "I trust you", which is
// at 55 to 66.
pub const three_labels: List<(Text, Text)> = [
  ("sara", `interview m "I trust my mother. I trust no bank. I trust the state. I trust you."`),
  ("sara", "theme trust"),
  ("sara", "label m 0 17 trust"),
  ("omid", "label m 19 34 trust"),
  ("sara", "label m 36 53 trust"),
]

pub const split_trust = "draft split trust into personal institutional"

// It has `three_labels`, and Sara has then sent these requests.
pub fn trust_study(lines: [Str]) -> Study {
  var study = study_after([])
  for (coder, line) in three_labels { study.ok(coder, line) }
  study.all_ok("sara", lines)
  study
}

// Sara made labels 1 and 2 on trust and 3 on faith, and Omid made label 4 on trust.
pub fn trust_and_faith_study() -> Study {
  var study = study_after([
    "interview one {"a".repeat(100)}",
    "theme trust",
    "theme faith",
    "label one 0 10 trust",
    "label one 20 30 trust",
    "label one 25 40 faith",
  ])
  study.ok("omid", "label one 0 10 trust")
  study
}

// ## For random tests

// Sara and Omid each have one label on t. There are few, so that the coders often decide the same
// one.
pub fn two_label_study() -> Study {
  var study = study_after(["interview one {"a".repeat(100)}", "theme t", "label one 0 1 t"])
  study.ok("omid", "label one 0 2 t")
  study
}

// A new theme's name begins with that of the theme that it came from.
pub fn split_request(theme: Str, parts: Size) -> Text {
  "draft split {theme} into {List.filled_by(parts, part => "{theme}{part}").join(" ")}"
}
