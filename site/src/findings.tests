import ../../share/comparison { tally_of }
import ../../share/plan { MainOutcome }

test "a choice that five people gave with wording A, and nobody with B, is credited to A" {
  finding = comparison.finding(tally_of([(5, 0), (1_095, 1_100)]), none)
  expect explanation(finding).starts_with("It was chosen more often with wording A")
  expect headline(finding) == "The wording moved “1” by less than a point"
}

// How many in A and in B gave each choice but the last. In both, `crowd` more gave that one.
type Rows = List<(u8, u8)> where 1 <= it.size <= 7

test "a finding's words are true of the counts, however large the survey" (rows: Rows, crowd: u16) {
  people = rows.map(((a, b)) => (Int(a), Int(b))) + [(Int(crowd) + 10, Int(crowd) + 10)]
  (in_a, in_b) = (people.sum(it => it.0), people.sum(it => it.1))
  finding = comparison.finding(tally_of(people), none)
  words = "{headline(finding)}. {explanation(finding)}"

  // These are the gaps, all multiplied by the two groups' sizes so that nothing is rounded.
  gaps = people.map(((a, b)) => b * in_a - a * in_b)
  expect words.contains("answered alike") == gaps.all(gap => gap == 0)
  if words.contains("answered alike") { return }

  lines = comparison.choices(tally_of(people))
  named = lines.find_where(it => words.contains("“{it.label}”")) else panic("no choice is named")
  are_clear = lines.map(it => it.gap?.is_clear == true)
  expect are_clear[named] == are_clear.has(true)
  for i, gap in gaps {
    if are_clear[i] == are_clear[named] { expect gap.abs() <= gaps[named].abs() }
  }

  expect words.contains("more often with wording A") == (are_clear[named] and gaps[named] < 0)
  expect words.contains("more often with wording B") == (are_clear[named] and gaps[named] > 0)
  expect not words.contains(" 0 points")
}

// ## With a main outcome

fn words_for_favor(a: [Int], b: [Int]) -> Text {
  counts = tally_of(List.filled_by(5, i => (a[i], b[i])))
  finding = comparison.finding(counts, MainOutcome { name: "Favor", choice_ids: [0, 1] })
  "{headline(finding)}. {explanation(finding)}"
}

test "the finding rests on the main outcome, even if a single choice moved clearly" {
  counts = tally_of([(5, 30), (35, 14), (20, 16), (25, 25), (15, 15)])
  expect comparison.finding(counts, none) == :clear("1", 25, :b)
  favor = comparison.main_outcome(counts, MainOutcome { name: "Favor", choice_ids: [0, 1] })
  expect favor.gap is some(gap)
    and "{gap.low.to_fixed(1)} to {gap.high.to_fixed(1)}" == "-9.5 to 17.3"

  no_sign = "No clear sign that the wording moved “Favor”. It's the main outcome, and"
  expect words_for_favor([5, 35, 20, 25, 15], [30, 14, 16, 25, 15])
    == "{no_sign} its gap is 4 points. With groups of this size, that could be chance."
  expect words_for_favor([5, 35, 20, 25, 15], [30, 10, 20, 25, 15])
    == "{no_sign} its share was the same with both wordings."
}

test "a main outcome needs ten answers to each wording too" {
  b = [0, 1, 20, 25, 15]
  expect words_for_favor([0, 0, 0, 0, 0], b).starts_with("There's nothing to compare.")
  expect words_for_favor([5, 4, 0, 0, 0], b).starts_with("Too few answers to tell.")
  expect words_for_favor(b, [5, 4, 0, 0, 0]).starts_with("Too few answers to tell.")
  expect words_for_favor([5, 5, 0, 0, 0], b)
    .starts_with("The wording moved “Favor” by 98 points. It was chosen more often with wording A")
}
