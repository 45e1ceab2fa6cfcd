// These limits are all that the server tests of each field, since a caller's JSON has to fit them.

test "a survey has two to eight choices" {
  count = each(0..=9)
  offered = List.filled_by(count, id => Choice { id, label: "Choice {id}" })
  expect (Choices.of(offered) is not none) == (2 <= count <= 8)
}

test "each text may be as long as its form says, in characters, and no longer" {
  extra = each(0, 1)
  expect (Title.of("é".repeat(80 + extra)) is none) == (extra > 0)
  expect (Introduction.of("é".repeat(500 + extra)) is none) == (extra > 0)
  expect (Wording.of("é".repeat(600 + extra)) is none) == (extra > 0)
  expect (Label.of("é".repeat(120 + extra)) is none) == (extra > 0)
}

test "only the introduction may be blank" {
  blank = Text(each("", " \n", "\u{a0}"))
  expect Title.of(blank) is none and Wording.of(blank) is none and Label.of(blank) is none
  expect Introduction.of(blank) is not none
}
