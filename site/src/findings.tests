import ../../share/comparison { tally_of }

test "a choice that five people gave with wording A, and nobody with B, is credited to A" {
  finding = comparison.finding(tally_of([(5, 0), (1_095, 1_100)]))
  expect explanation(finding).starts_with("It was chosen more often with wording A")
  expect headline(finding) == "The wording moved “1” by less than a point"
}
