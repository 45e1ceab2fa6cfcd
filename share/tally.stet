// The counts that are saved when a survey closes. They don't say who anyone is.
import ./sides { Pair }

pub data ChoiceCount { key id: Int, label: Text, people: Pair<Int> }

// `abandoned` counts those who started and never answered.
pub data Tally { choices: List<ChoiceCount>, abandoned: Pair<Int> }

pub fn Tally.answered(self) -> Pair<Int> {
  sides.pair_by(side => @choices.sum(choice => choice.people.at(side)))
}

pub fn Tally.started(self) -> Pair<Int> {
  answered = @answered()
  sides.pair_by(side => answered.at(side) + @abandoned.at(side))
}
