// What the server saves, and the rules that it follows. Rows are held in memory, and each change is
// synced to a log on disk before the reply is sent.
import server/backend { User }
import server/members
import server/private_rows { Private }
import server/saved_state
import server/store
import ../share/plan { MainOutcome, Places, Uptake }
import ../share/question { Choices, Introduction, Title, Wording }
import ../share/sides { Pair, Side }
import ../share/tally { Tally }
import ./roles { Role }
import ./rules

// A form shows the message that follows each `where`.
pub type UserName = Text
  where not it.is_blank() and it.char_count() <= 100, "Enter a name of up to 100 characters."

// Only a closed survey has a tally, so there's none to leak while it's open.
pub type Stage = draft | open | closed(Closing)

pub data Closing { at: Moment, tally: Tally }

// A question as it's saved. Each wording is private, so only `access.wording` can look inside one.
pub data SavedQuestion {
  title: Title,
  introduction: Introduction,
  wordings: Pair<Private<Wording>>,
  choices: Choices,
  plan: SavedPlan = SavedPlan {},
}

// Only `access.main_outcome` can look inside the outcome.
pub data SavedPlan {
  outcome: Private<MainOutcome>? = none,
  places: Places? = none,
  deadline: Moment? = none,
}

// `giver_ids` has everyone who has ever handed it over. They know both wordings, so they can't take
// part. A handover doesn't seal the question afresh, so its seals may name one of them.
pub data Survey {
  researcher_id: Text,
  created_at: Moment,
  question: SavedQuestion,
  stage: Stage = :draft,
  giver_ids: List<Text> = [],
}

pub fn Survey.is_past_deadline(self, now: Moment) -> Bool {
  @question.plan.deadline is some(deadline) and deadline <= now
}

// It has closed from its deadline on, even if the job that counts its answers hasn't run yet.
pub fn Survey.has_closed(self, now: Moment) -> Bool {
  @stage is :closed(_) or (@stage is :open and @is_past_deadline(now))
}

// `open` goes by when a survey was written, and `closed` by when it closed.
pub data SurveyIndexes {
  researcher: store.Index<Text>,
  open: store.Index<Moment>,
  closed: store.Index<Moment>,
  deadline: store.Due,
}

pub SurveyIndexes is store.Indexes<Text, Survey> {
  fn add_keys(edit self, _id: Text, survey: Survey) {
    @researcher.add(survey.researcher_id)
    match survey.stage {
      :draft => {}
      :open => {
        @open.add(survey.created_at)
        @deadline.add(survey.question.plan.deadline)
      }
      :closed(closing) => @closed.add(closing.at)
    }
  }
}

// A survey's id, and then a participant's.
pub type Entry = (Text, Text)

// Each group has an index, by survey id, so that it can be counted without a walk.
pub data Groups { a: store.Index<Text>, b: store.Index<Text> }

pub Groups is store.Indexes<Entry, Side> {
  fn add_keys(edit self, entry: Entry, side: Side) {
    match side {
      :a => @a.add(entry.0)
      :b => @b.add(entry.0)
    }
  }
}

pub data Answer { choice_id: Int }

pub type State {
  // By user id. Show these to others, and not email addresses.
  pub names: store.Table<Text, UserName> = store.Table(),
  pub surveys: store.Table<Text, Survey, store.InMemory, SurveyIndexes> = store.Table(),  // by id
  // Who got which wording is secret, so this isn't pub.
  assignments: store.Table<Entry, Side, store.InMemory, Groups> = store.Table(),
  pub answers: store.Table<Entry, Private<Answer>> = store.Table(),
}

pub State is store.Tables

// This is none until they've started. Only signing in makes a User, so it can't be someone else.
pub fn State.own_side(self, user: User, survey_id: Str) -> Side? {
  @assignments.get((survey_id, user.id))
}

pub fn State.has_started(self, entry: Entry) -> Bool { @assignments.has(entry) }

pub fn State.starter_count(self, survey_id: Str) -> Int { @assignments.count_under(survey_id) }

// This is none if the survey takes any number of people.
pub fn State.uptake(self, survey_id: Str, survey: Survey) -> Uptake? {
  Uptake { places: try survey.question.plan.places, taken: @starter_count(survey_id) }
}

// This and the next two could give away someone's side, so main.stet says what may call them.
pub fn State.all_assignments(self) -> read store.Table<Entry, Side, store.InMemory, Groups> {
  @assignments
}

pub fn State.assign(edit self, entry: Entry, side: Side) { @assignments.put(entry, side) }

pub fn State.group_sizes(self, survey_id: Str) -> Pair<Int> {
  // The rules and `start` both call this, so only these claims would notice a mistake in it.
  spec in_a = @assignments.rows_with(it => it.a, survey_id)
  spec in_b = @assignments.rows_with(it => it.b, survey_id)
  claim result.a == min(in_a.size(), 1 << 50) and result.b == min(in_b.size(), 1 << 50)
  claim every entry: Entry {
    in_a.has(entry) == (entry.0 == survey_id and @assignments.row(entry) is some(:a))
      and in_b.has(entry) == (entry.0 == survey_id and @assignments.row(entry) is some(:b))
  }

  Pair {
    a: @assignments.count_by(it => it.a, survey_id),
    b: @assignments.count_by(it => it.b, survey_id),
  }
}

pub fn State.has_participants(self, survey_id: Str) -> Bool {
  // The rules and the mutations both call this, so only these claims would notice a mistake in it.
  claim result == (@assignments.count_in(:under(survey_id)) > 0)
  claim every person_id: Text {
    if @assignments.row((survey_id, person_id)) is not none { result }
  }

  @assignments.count_under(survey_id) > 0
}

pub const database = saved_state.Database<State>.new()

// Users sign in with an email address that they've shown is theirs. Their session is in a cookie.
pub const store_options: saved_state.Options = saved_state.Options {
  members: members.Options {
    token_transport: :cookie,
    names: :confirmed_emails,
    // So that an admin who leaves can be removed by another.
    top_role: Role.admin.rank(),
  },
}

pub State is saved_state.Stored {
  keeps_members = true
  keeps_jobs = true
  staff_role = Role.researcher.rank()  // The lowest rank for an export that takes `Staff`.

  // This runs after every change, whichever mutation, job or sign-up made it. If a rule is broken,
  // nothing is saved.
  fn rules(before: State, after: State, edit tx: saved_state.Tx) {
    // A new table won't compile until it's listed here, which is a reminder to give it rules.
    State { names, surveys: _, assignments: _, answers: _ } = after

    only_own_name = names.all_changes(before.names, (member_id, _, _) => member_id == tx.user_id)
    tx.guard_rule(
      "only staff can set someone else's name",
      only_own_name or tx.role >= Role.researcher.rank(),
    )

    // Joining and inviting leave this refusal to the rule.
    tx.guard_rule(
      "a new account's mailbox has no other",
      rules.mailboxes_are_free(before, after, tx),
      message: "That mailbox already has an account. Addresses count as one mailbox if they differ only in capitals, or from a + up to the @.",
    )

    tx.guard_rule(
      "a new account's address is ASCII",
      rules.new_addresses_are_ascii(before, after, tx),
    )

    kept_author = tx.keeps_rule(
      "only a researcher writes a survey, in their own name",
      rules.researchers_write(before, after, tx),
    )
    proved require kept_author

    kept_owner = tx.keeps_rule(
      "only its researcher changes a survey, though an admin or its deadline may close it",
      rules.owners_change(before, after, tx),
    )
    proved require kept_owner

    kept_handover = tx.keeps_rule(
      "a handover is its researcher's doing, and leaves the survey as it was",
      rules.handovers_change_nothing_else(before, after, tx),
    )
    proved require kept_handover

    kept_colleague = tx.keeps_rule(
      "a survey goes only to a researcher who can sign in, and hasn't started it",
      rules.colleagues_take_over(before, after, tx),
    )
    proved require kept_colleague

    kept_givers = tx.keeps_rule(
      "a survey remembers everyone who has handed it over",
      rules.givers_are_remembered(before, after),
    )
    proved require kept_givers

    kept_different = tx.keeps_rule(
      "a survey's wordings differ, and so do its choices",
      rules.alternatives_differ(before, after),
    )
    proved require kept_different

    kept_frozen = tx.keeps_rule(
      "a survey freezes at its first assignment",
      rules.questions_freeze(before, after),
    )
    proved require kept_frozen

    kept_order = tx.keeps_rule(
      "a survey goes from draft to open to closed, and never back",
      rules.stages_go_forward(before, after),
    )
    proved require kept_order

    kept_closed = tx.keeps_rule("a closed survey never changes", rules.closings_last(before, after))
    proved require kept_closed

    kept_ahead = tx.keeps_rule(
      "a survey is opened or edited only while its deadline is ahead",
      rules.edits_are_in_time(before, after, tx),
    )
    proved require kept_ahead

    kept_dates = tx.keeps_rule(
      "a survey closes at its deadline, unless someone closes it sooner",
      rules.closings_are_on_time(before, after, tx),
    )
    proved require kept_dates

    kept_deadline = tx.keeps_rule(
      "nobody starts or answers from the deadline on",
      rules.entries_are_in_time(before, after, tx),
    )
    proved require kept_deadline

    kept_wording =
      tx.keeps_rule("a participant keeps their wording", rules.assignments_last(before, after))
    proved require kept_wording

    kept_starts = tx.keeps_rule(
      "people start for themselves, in someone else's open survey",
      rules.starts_are_proper(before, after, tx),
    )
    proved require kept_starts

    kept_level = tx.keeps_rule(
      "the two groups never differ by more than one",
      rules.groups_stay_level(before, after),
    )
    proved require kept_level

    kept_places = tx.keeps_rule(
      "a survey never has more starters than places",
      rules.starters_have_places(before, after),
    )
    proved require kept_places

    kept_answering = tx.keeps_rule(
      "people answer for themselves, after starting and before closing",
      rules.answers_are_proper(before, after, tx),
    )
    proved require kept_answering

    kept_choices = tx.keeps_rule(
      "an answer is one of its survey's choices",
      rules.answers_are_choices(before, after),
    )
    proved require kept_choices

    kept_answers = tx.keeps_rule("an answer is final", rules.answers_last(before, after))
    proved require kept_answers

    tx.guard_rule("the results add up to those who started", rules.tallies_add_up(before, after))

    kept_counts = tx.keeps_rule(
      "each starter is counted under their wording and their answer",
      rules.tallies_are_true(before, after),
    )
    proved require kept_counts
  }
}
