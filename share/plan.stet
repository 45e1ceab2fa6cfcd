// What a researcher decides before anyone starts. Each part is optional.
import ./question { Choice, Label }

pub type OutcomeName = Text where Label.of(it) is not none, "Enter a name of up to 120 characters."

// The choices that count together as the study's one comparison. They're held by id, so it follows
// them when they're renamed or moved.
pub data MainOutcome { name: OutcomeName, choice_ids: List<Int> }

pub fn MainOutcome.choices_among(self, choices: [Choice]) -> List<Choice> {
  choices.filter(choice => @choice_ids.has(choice.id))
}

// It's even so that the two groups can end up the same size.
pub type Places = Int
  where 20 <= it <= 100_000 and it % 2 == 0, "Enter an even number from 20 to 100,000."

pub data Plan { outcome: MainOutcome? = none, places: Places? = none, deadline: Moment? = none }

// Whether it said when to stop, and the survey closed before that.
pub fn Plan.was_cut_short(self, started: Int, closed_at: Moment) -> Bool {
  is_timed_out = @deadline is some(deadline) and closed_at >= deadline
  @would_be_cut_short(started) and not is_timed_out
}

// The same, for a survey that's still open, so that any deadline is ahead.
pub fn Plan.would_be_cut_short(self, started: Int) -> Bool {
  is_filled = @places is some(places) and started >= places
  (@places is not none or @deadline is not none) and not is_filled
}

// How many of a survey's places have gone.
pub data Uptake { taken: Int, places: Places }

pub fn Uptake.is_full(self) -> Bool { @taken >= @places }

// The gap, in points, that a study finds about four times in five if everyone answers. That's 280
// over the root of the places, rounded up, and it's worked out in squares so that it's exact.
pub fn findable_gap(places: Places) -> Int {
  claim result >= 1 and (result - 1) * (result - 1) * places < 280 * 280 <= result * result * places

  var points = 1
  while points * points * places < 280 * 280 {
    invariant points >= 1 and (points - 1) * (points - 1) * places < 280 * 280

    points += 1
  }

  points
}
