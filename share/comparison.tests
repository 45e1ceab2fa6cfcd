import random
import ./tally { ChoiceCount }

// Each row has how many in A and in B gave one choice. The choices are called 1, 2 and so on.
fn tally_of(rows: [(Int, Int)]) -> Tally {
  counts = List.filled_by(rows.size, i => {
    ChoiceCount { id: i, label: "{i + 1}", people: Pair { a: rows[i].0, b: rows[i].1 } }
  })

  Tally { choices: counts, abandoned: Pair { a: 5, b: 0 } }
}

fn first_range(rows: [(Int, Int)]) -> Text {
  gap = choices(tally_of(rows))[0].gap else return "none"
  "{gap.low.to_fixed(2)} to {gap.high.to_fixed(2)}"
}

test "the ranges match those in Newcombe's paper" {
  expect first_range([(48, 56), (32, 14)]) == "5.24 to 33.39"
  expect first_range([(3, 9), (7, 1)]) == "17.05 to 80.90"
  expect first_range([(0, 5), (29, 51)]) == "-3.81 to 19.26"
  expect first_range([(0, 10), (10, 0)]) == "60.75 to 100.00"
}

test "a choice is out of those who answered, and abandoning is out of those who started" {
  counts = tally_of([(10, 5), (5, 15)])
  expect choices(counts).map(it => it.shares.a.percent()) == [some(67), some(33)]
  expect choices(counts).map(it => it.gap?.points) == [some(-42), some(42)]
  expect abandonment(counts).shares.a == Share { people: 5, whole: 20 }
  expect abandonment(counts).gap?.points == -25
}

test "a finding says no more than the numbers do" {
  expect finding(tally_of([(0, 0), (0, 0)])) == :no_comparison
  expect finding(tally_of([(30, 0), (5, 0)])) == :no_comparison
  expect finding(tally_of([(9, 0), (0, 50)])) == :too_few
  expect finding(tally_of([(10, 0), (0, 10)])) == :clear("1", -100)
  expect finding(tally_of([(10, 12), (10, 8)])) == :unclear("1", 10)
  expect finding(tally_of([(20, 25), (60, 20), (20, 55)])) == :clear("2", -40)
}

test "a clear gap is reported ahead of a larger one that could be chance" {
  expect finding(tally_of([(56, 44), (44, 46), (0, 10)])) == :clear("3", 10)
}

test "swapping the wordings only turns each gap round" (first: (u8, u8), second: (u8, u8)) {
  rows = [first, second].map(((a, b)) => (Int(a), Int(b)))
  gap = choices(tally_of(rows))[0].gap
  swapped = choices(tally_of(rows.map(((a, b)) => (b, a))))[0].gap
  expect gap.map(it => (-it.points, it.is_clear)) == swapped.map(it => (it.points, it.is_clear))
}

test "when the wording makes no difference, about one survey in twenty says that it did" {
  choice_count = each(2, 4, 8)
  var rng = random.new(1), false_alarms = 0
  for _ in 0..1_000 {
    var rows = List.filled(choice_count, (0, 0))
    for _ in 0..80 {
      rows[rng.below(choice_count)].0 += 1
      rows[rng.below(choice_count)].1 += 1
    }

    if finding(tally_of(rows)) is :clear(_, _) { false_alarms += 1 }
  }

  expect 15 <= false_alarms <= 70
}
