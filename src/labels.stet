// One coder's label on one passage.
import ./names { Name }
import ./spans { Span }

pub type LabelId = Int where it >= 1

pub data Label { coder: Name, interview: Name, span: Span, theme: Name }
