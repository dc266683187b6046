// Writes a space for each gap that has one, and | for each that has only a non-joiner.
fn Folded.spelled(self) -> Text {
  var text = ""
  for at, gap in @gaps {
    text.add(match gap {
      :closed => ""
      :non_joiner => "|"
      :space => " "
    })

    if @points.get(at) is some(point) { text.push_char(point) }
  }

  text
}

test "an interview and a phrase are both folded by each of the steps" {
  for (typed, expected) in [
    ("CAF\u{c9} cafe\u{301}", "cafe cafe"),
    ("Stra\u{df}e \u{fb01}ne \u{130}", "strasse fine i"),
    ("\u{1fb3}", "\u{3b1}"),  // Its mark is dropped before case folding could make it a letter.
    ("ع\u{64e}ل\u{640}\u{640}\u{64a} موس\u{649}\u{200f}", "علی موسی"),
    ("\u{643}لم\u{629} خان\u{6c0} \u{622}ب", "کلمه خانه اب"),
    ("\u{fefb} \u{fef2}", "لا ی"),
    ("\u{6f0}\u{6f5}\u{6f9} \u{660}\u{665}\u{669} \u{b2}", "059 059 2"),
    ("don’t", "don't"),
    ("a \u{200e}\t\r\n\u{a0}\u{2028}b", "a b"),
    ("a\u{200c}\u{200c}b\u{200c} c \u{200c}d", "a|b c d"),
  ] {
    expect fold_phrase(typed).spelled() == expected
    expect fold_interview(Interview(typed)).spelled() == expected
  }
}

test "each code point knows which character gave it" {
  expect fold_interview(Interview("e\u{301}\u{640}\r\n\u{fb03}x")).origins == [0, 3, 3, 3, 4]
}
