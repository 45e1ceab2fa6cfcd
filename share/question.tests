// These limits are all that the server tests of each field, since a caller's JSON has to fit them.

test "a survey has two to eight choices" {
  count = each(0..=9)
  offered = List.filled_by(count, id => Choice { id, label: "Choice {id}" })
  expect (Choices.of(offered) is not none) == (2 <= count <= 8)
}

test "each text may be as long as its form says, in characters, and no longer" {
  extra = each(0, 1)
  expect (Title.of("é".repeat(80 + extra)) is none) == (extra > 0)
  expect (Introduction.of("é".repeat(500 + extra)) is none) == (extra > 0)
  expect (Wording.of("é".repeat(600 + extra)) is none) == (extra > 0)
  expect (Label.of("é".repeat(120 + extra)) is none) == (extra > 0)
}

test "only the introduction may be blank" {
  blank = Text(each("", " \n", "\u{a0}"))
  expect Title.of(blank) is none and Wording.of(blank) is none and Label.of(blank) is none
  expect Introduction.of(blank) is not none
}

// ## Text that reads the same, however it was typed or pasted

type Word = yes | si | si_accented | masse | masse_sharp
type Words = List<Word> where it.size <= 3

table Space  | text: Str {
  plain      | " "
  doubled    | "  "
  line_break | "\n"
  no_break   | "\u{a0}"
  narrow     | "\u{202f}"
}

table Unseen         | text: Str {
  absent             | ""
  soft_hyphen        | "\u{ad}"
  zero_width_space   | "\u{200b}"
  left_to_right_mark | "\u{200e}"
  right_to_left_mark | "\u{200f}"
  word_joiner        | "\u{2060}"
  byte_order_mark    | "\u{feff}"
}

data Typing { space: Space, unseen: Unseen, is_accent_apart: Bool }

fn typed(words: [Word], typing: Typing) -> Text {
  (space, unseen) = (typing.space.text, typing.unseen.text)
  var text = "{unseen}"
  for word in words {
    text.add(match word {
      :yes => "y{unseen}es"
      :si => "si"
      :si_accented => if typing.is_accent_apart { "si\u{301}" } else { "s\u{ed}" }
      :masse => "Masse"
      :masse_sharp => "Maße"
    })

    text.add(space)
  }

  text
}

fn speeches() -> Question {
  Question {
    title: "Speeches",
    wordings: Pair { a: "Allow?", b: "Forbid?" },
    choices: [Choice { id: 1, label: "Always" }, Choice { id: 2, label: "Never" }],
  }
}

// Whether a survey can be saved with these as its wordings, or else as two of its choices.
fn are_accepted(first: Text, second: Text, as_wordings: Bool) -> Bool {
  var question = speeches()
  if as_wordings {
    question.wordings.a = Wording.of(first) else return false
    question.wordings.b = Wording.of(second) else return false
  } else {
    question.choices[0].label = Label.of(first) else return false
    question.choices[1].label = Label.of(second) else return false
  }

  question.problem() is none
}

test "two texts are accepted just if each has words, and their words differ" (
  words: Words,
  unrelated: Words,
  typings: (Typing, Typing),
) {
  others = if each(true, false) { words } else { unrelated }
  expect are_accepted(typed(words, typings.0), typed(others, typings.1), each(true, false))
    == (not words.is_empty() and not others.is_empty() and words != others)
}

test "a title is accepted just if it has words" (words: Words, typing: Typing) {
  is_accepted = Title.of(typed(words, typing)) is some(title)
    and Question { ..speeches(), title }.problem() is none
  expect is_accepted == not words.is_empty()
}

// These are Default_Ignorable_Code_Point, from Unicode's DerivedCoreProperties.txt. The last part
// says whether they can change a word or an emoji.
const ignorable_ranges: List<(u32, u32, Bool)> = [
  (0xad, 0xad, false), (0x34f, 0x34f, false), (0x61c, 0x61c, false), (0x115f, 0x1160, false),
  (0x17b4, 0x17b5, false), (0x180b, 0x180d, true), (0x180e, 0x180e, false), (0x180f, 0x180f, true),
  (0x200b, 0x200b, false), (0x200c, 0x200d, true), (0x200e, 0x200f, false), (0x202a, 0x202e, false),
  (0x2060, 0x206f, false), (0x3164, 0x3164, false), (0xfe00, 0xfe0f, true), (0xfeff, 0xfeff, false),
  (0xffa0, 0xffa0, false), (0xfff0, 0xfff8, false), (0x1bca0, 0x1bca3, false),
  (0x1d173, 0x1d17a, false), (0xe0000, 0xe0000, false), (0xe0001, 0xe0001, true),
  (0xe0002, 0xe001f, false), (0xe0020, 0xe007f, true), (0xe0080, 0xe00ff, false),
  (0xe0100, 0xe01ef, true), (0xe01f0, 0xe0fff, false),
]

fn char_at(code: u32) -> Char { Char.of(code) else panic("that's a character") }

test "no ignorable character is a difference, unless it can change a word or an emoji" {
  as_wordings = each(true, false)
  for (first, last, can_change) in ignorable_ranges {
    for code in first..=last {
      mark = char_at(code)
      for marked in ["{mark}Ye s", "Y{mark}e s", "Ye {mark} s", "Ye s{mark}"] {
        expect are_accepted("Ye s", marked, as_wordings) == can_change
      }

      expect are_accepted("\u{e9}", "e{mark}\u{301}", as_wordings) == can_change
    }
  }
}

test "any text of just ignorable characters and spaces is blank, in every field" {
  for (first, last, _) in ignorable_ranges {
    for code in first..=last {
      blank: Text = "{char_at(code)}\u{a0}\u{200d} {char_at(code)}"
      outcome = MainOutcome {
        name: plan.OutcomeName.of(blank) else panic("it fits"),
        choice_ids: [1],
      }

      title = Title.of(blank) else panic("it fits")
      expect Question { ..speeches(), title }.problem() is not none
      expect Question { ..speeches(), plan: Plan { outcome } }.problem() is not none
      expect not are_accepted(blank, "Yes", true) and not are_accepted("Yes", blank, false)
    }
  }
}

test "any other character is a difference, unless it's a space" (code: u16) {
  other = Char.of(u32(code)) else return
  is_ignorable = ignorable_ranges.any(((first, last, _)) => first <= u32(code) <= last)
  if is_ignorable or other.is_space() { return }
  expect are_accepted("Yes", "Yes{other}", true) and are_accepted("Yes", "{other}", true)
}

// ## The main outcome

test "a main outcome's name is held to a choice's limits" {
  name = Text(each("", " ", "Always", "é".repeat(120), "é".repeat(121)))
  expect (plan.OutcomeName.of(name) is not none) == (name.char_count() is 6 | 120)
}

type Id = Int where 0 <= it <= 4

test "a main outcome keeps the choices that are offered, and needs some but not all" (
  ids: List<Id>,
) {
  var question = speeches()
  question.choices.insert(0, Choice { id: 3, label: "Sometimes" })
  question.plan.outcome = MainOutcome { name: "Always", choice_ids: ids.map(id => Int(id)) }
  kept = [3, 1, 2].filter(id => ids.any(it => it == id))
  saved = question.without_removed_choices()
  expect saved.plan.outcome?.choice_ids == kept
  expect (saved.problem() is none) == (kept.size is 1 | 2)
}
