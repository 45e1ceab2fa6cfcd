// These limits are all that the server tests of each field, since a caller's JSON has to fit them.

test "a survey has two to eight choices" {
  count = each(0..=9)
  offered = List.filled_by(count, id => Choice { id, label: "Choice {id}" })
  expect (Choices.of(offered) is not none) == (2 <= count <= 8)
}

test "each text may be as long as its form says, in characters, and no longer" {
  extra = each(0, 1)
  expect (Title.of("é".repeat(80 + extra)) is none) == (extra > 0)
  expect (Introduction.of("é".repeat(500 + extra)) is none) == (extra > 0)
  expect (Wording.of("é".repeat(600 + extra)) is none) == (extra > 0)
  expect (Label.of("é".repeat(120 + extra)) is none) == (extra > 0)
}

test "only the introduction may be blank" {
  blank = Text(each("", " \n", "\u{a0}"))
  expect Title.of(blank) is none and Wording.of(blank) is none and Label.of(blank) is none
  expect Introduction.of(blank) is not none
}

// ## Text that reads the same, however it was typed or pasted

type Word = yes | si | si_accented | masse | masse_sharp
type Words = List<Word> where it.size <= 3

table Space  | text: Str {
  plain      | " "
  doubled    | "  "
  line_break | "\n"
  no_break   | "\u{a0}"
  narrow     | "\u{202f}"
}

table Unseen         | text: Str {
  absent             | ""
  soft_hyphen        | "\u{ad}"
  zero_width_space   | "\u{200b}"
  left_to_right_mark | "\u{200e}"
  right_to_left_mark | "\u{200f}"
  word_joiner        | "\u{2060}"
  byte_order_mark    | "\u{feff}"
}

data Typing { space: Space, unseen: Unseen, is_accent_apart: Bool }

fn typed(words: [Word], typing: Typing) -> Text {
  (space, unseen) = (typing.space.text, typing.unseen.text)
  var text = "{unseen}"
  for word in words {
    text.add(match word {
      :yes => "y{unseen}es"
      :si => "si"
      :si_accented => if typing.is_accent_apart { "si\u{301}" } else { "s\u{ed}" }
      :masse => "Masse"
      :masse_sharp => "Maße"
    })

    text.add(space)
  }

  text
}

fn speeches() -> Question {
  Question {
    title: "Speeches",
    wordings: Pair { a: "Allow?", b: "Forbid?" },
    choices: [Choice { id: 1, label: "Always" }, Choice { id: 2, label: "Never" }],
  }
}

// Whether a survey can be saved with these as its wordings, or else as two of its choices.
fn are_accepted(first: Text, second: Text, as_wordings: Bool) -> Bool {
  var question = speeches()
  if as_wordings {
    question.wordings.a = Wording.of(first) else return false
    question.wordings.b = Wording.of(second) else return false
  } else {
    question.choices[0].label = Label.of(first) else return false
    question.choices[1].label = Label.of(second) else return false
  }

  question.problem() is none
}

test "two texts are accepted just if each has words, and their words differ" (
  words: Words,
  unrelated: Words,
  typings: (Typing, Typing),
) {
  others = if each(true, false) { words } else { unrelated }
  expect are_accepted(typed(words, typings.0), typed(others, typings.1), each(true, false))
    == (not words.is_empty() and not others.is_empty() and words != others)
}

test "a title is accepted just if it has words" (words: Words, typing: Typing) {
  is_accepted = Title.of(typed(words, typing)) is some(title)
    and Question { ..speeches(), title }.problem() is none
  expect is_accepted == not words.is_empty()
}

// ## The main outcome

test "a main outcome's name is held to a choice's limits" {
  name = Text(each("", " ", "Always", "é".repeat(120), "é".repeat(121)))
  expect (plan.OutcomeName.of(name) is not none) == (name.char_count() is 6 | 120)
}

type Id = Int where 0 <= it <= 4

test "a main outcome keeps the choices that are offered, and needs some but not all" (
  ids: List<Id>,
) {
  var question = speeches()
  question.choices.insert(0, Choice { id: 3, label: "Sometimes" })
  question.plan.outcome = MainOutcome { name: "Always", choice_ids: ids.map(id => Int(id)) }
  kept = [3, 1, 2].filter(id => ids.any(it => it == id))
  saved = question.without_removed_choices()
  expect saved.plan.outcome?.choice_ids == kept
  expect (saved.problem() is none) == (kept.size is 1 | 2)
}
