// The small studies that the tests of several modules start from.
import ./study { Study, study_after }

// Sara makes labels 1 and 3 on trust, and Omid makes label 2. Nobody labels "I trust you", which is
// at 55 to 66.
pub const three_labels: List<(Text, Text)> = [
  ("sara", `interview m "I trust my mother. I trust no bank. I trust the state. I trust you."`),
  ("sara", "theme trust"),
  ("sara", "label m 0 17 trust"),
  ("omid", "label m 19 34 trust"),
  ("sara", "label m 36 53 trust"),
]

pub const split_trust = "draft split trust into personal institutional"

// It has `three_labels`, and Sara has then sent these requests.
pub fn trust_study(lines: [Str]) -> Study {
  var study = study_after([])
  for (coder, line) in three_labels { study.ok(coder, line) }
  study.all_ok("sara", lines)
  study
}
