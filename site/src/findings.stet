// What a survey found, in words.
import ../../share/comparison { Finding, min_group_size }
import ../../share/direction { isolated }

pub fn headline(finding: Finding) -> Text {
  match finding {
    :no_comparison => "There's nothing to compare"
    :too_few => "Too few answers to tell"
    :alike | :unclear(_, _) => "No clear sign that the wording mattered"
    :outcome_level(label) | :outcome_unclear(label, _) =>
      "No clear sign that the wording moved “{isolated(label)}”"
    :clear(label, points, _) => "The wording moved “{isolated(label)}” by {size_of(points)}"
  }
}

pub fn explanation(finding: Finding) -> Text {
  match finding {
    :no_comparison => "At least one of the wordings got no answers."
    :too_few =>
      "It takes at least {min_group_size} answers to each wording to tell a gap from chance."
    :alike => "The two groups answered alike."
    :unclear(label, points) => "The largest gap is {size_of(points)}, for “{isolated(label)}”. With groups of this size, that could be chance."
    :outcome_level(_) => "It's the main outcome, and its share was the same with both wordings."
    :outcome_unclear(_, points) => "It's the main outcome, and its gap is {size_of(points)}. With groups of this size, that could be chance."
    :clear(_, _, more_with) => "It was chosen more often with wording {more_with.letter}, and a gap that large is unlikely to be chance."
  }
}

fn size_of(points: Int) -> Text {
  if points == 0 { "less than a point" } else { points.abs().with_noun("point", "points") }
}

expect headline(:clear("No", -1, :a)) == "The wording moved “No” by 1 point"
expect explanation(:clear("No", -20, :a)).contains("more often with wording A")
expect explanation(:unclear("Yes", -12)).starts_with("The largest gap is 12 points, for “Yes”.")
