import ../../share/comparison { tally_of }

test "a choice that five people gave with wording A, and nobody with B, is credited to A" {
  finding = comparison.finding(tally_of([(5, 0), (1_095, 1_100)]))
  expect explanation(finding).starts_with("It was chosen more often with wording A")
  expect headline(finding) == "The wording moved “1” by less than a point"
}

// How many in A and in B gave each choice but the last. In both, `crowd` more gave that one.
type Rows = List<(u8, u8)> where 1 <= it.size <= 7

test "a finding's words are true of the counts, however large the survey" (rows: Rows, crowd: u16) {
  people = rows.map(((a, b)) => (Int(a), Int(b))) + [(Int(crowd) + 10, Int(crowd) + 10)]
  (in_a, in_b) = (people.sum(it => it.0), people.sum(it => it.1))
  finding = comparison.finding(tally_of(people))
  words = "{headline(finding)}. {explanation(finding)}"

  // These are the gaps, all multiplied by the two groups' sizes so that nothing is rounded.
  gaps = people.map(((a, b)) => b * in_a - a * in_b)
  expect words.contains("answered alike") == gaps.all(gap => gap == 0)
  if words.contains("answered alike") { return }

  lines = comparison.choices(tally_of(people))
  named = lines.find_where(it => words.contains("“{it.label}”")) else panic("no choice is named")
  are_clear = lines.map(it => it.gap?.is_clear == true)
  expect are_clear[named] == are_clear.has(true)
  for i, gap in gaps {
    if are_clear[i] == are_clear[named] { expect gap.abs() <= gaps[named].abs() }
  }

  expect words.contains("more often with wording A") == (are_clear[named] and gaps[named] < 0)
  expect words.contains("more often with wording B") == (are_clear[named] and gaps[named] > 0)
  expect not words.contains(" 0 points")
}
