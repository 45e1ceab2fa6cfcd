// What a researcher writes. A form shows the message that follows each `where`.
import unicode
import ./direction { isolated }
import ./plan { MainOutcome, Plan }
import ./reading { as_read, looks_blank }
import ./sides { Pair }

pub const min_choices = 2
pub const max_choices = 8

pub type Title = Text where is_filled(it, 80), "Enter a title of up to 80 characters."
pub type Introduction = Text where it.char_count() <= 500, "Keep this to 500 characters."
pub type Wording = Text where is_filled(it, 600), "Enter a wording of up to 600 characters."
pub type Label = Text where is_filled(it, 120), "Enter a choice of up to 120 characters."

pub data Choice { key id: Int, label: Label }

pub type Choices = List<Choice>
  where min_choices <= it.size <= max_choices, "Offer from 2 to 8 choices."

pub data Question {
  title: Title,
  introduction: Introduction = "",
  wordings: Pair<Wording>,
  choices: Choices,
  plan: Plan = Plan {},
}

fn is_filled(text: Str, limit: Int) -> Bool {
  not unicode.trim(text).is_empty() and text.char_count() <= limit
}

// Returns what would make the survey pointless, though each field is fine by itself.
pub fn Question.problem(self) -> Text? {
  claim if result is none {
    @wordings.a != @wordings.b
      and @choices.all_distinct(choice => choice.id)
      and @choices.all_distinct(choice => choice.label)
  }

  claim if result is none { @outcome_splits_choices() }

  // This isn't in the fields' types, since surveys that are already saved have to fit those.
  if looks_blank(@title) { return "The title looks blank. Type it again." }
  if looks_blank(@wordings.a) or looks_blank(@wordings.b) {
    return "One of the wordings looks blank. Type it again."
  }

  if @choices.any(choice => looks_blank(choice.label)) {
    return "One of the choices looks blank. Type it again."
  }

  if as_read(@wordings.a) == as_read(@wordings.b) {
    return "The two wordings are the same. Change one, so that there's something to compare."
  }

  var labels = Set<Text>(), ids = Set<Int>()
  for at, choice in @choices {
    invariant every earlier in @choices[..at] {
      ids.has(earlier.id) and labels.has(unicode.lower(as_read(earlier.label)))
    }

    invariant @choices[..at].all_distinct(it => it.id)
      and @choices[..at].all_distinct(it => it.label)

    label = unicode.lower(as_read(choice.label))
    if labels.has(label) or ids.has(choice.id) {
      return "“{isolated(choice.label)}” is offered twice. Make each choice different."
    }

    labels.add(label)
    ids.add(choice.id)
  }

  outcome = try @plan.outcome
  if looks_blank(outcome.name) { return "The main outcome's name looks blank. Type it again." }
  if not @choices.any(choice => outcome.choice_ids.has(choice.id)) {
    return "The main outcome takes in none of the choices, so it would count nobody. Tick at least one."
  }

  if @choices.all(choice => outcome.choice_ids.has(choice.id)) {
    return "The main outcome takes in all of the choices, so it would always be 100%. Leave at least one out."
  }

  none
}

pub spec fn Question.outcome_splits_choices(self) -> Bool {
  outcome = @plan.outcome else return true
  (any choice in @choices { outcome.choice_ids.has(choice.id) })
    and any choice in @choices { not outcome.choice_ids.has(choice.id) }
}

// The main outcome then has just those of its choices that are still offered, in their order.
pub fn Question.without_removed_choices(self) -> Question {
  claim identical(result, Question { ..self, plan: Plan { ..@plan, outcome: result.plan.outcome } })
  claim result.plan.outcome?.name == @plan.outcome?.name
  claim if @plan.outcome is some(written) and result.plan.outcome is some(left) {
    every id: Int {
      left.choice_ids.has(id)
        == (written.choice_ids.has(id) and any choice in @choices { choice.id == id })
    }
  }

  outcome = @plan.outcome else return self
  kept = MainOutcome { ..outcome, choice_ids: outcome.choices_among(@choices).map(it => it.id) }
  Question { ..self, plan: Plan { ..@plan, outcome: kept } }
}
