import random
import ./question { max_choices, min_choices }
import ./tally { ChoiceCount }

// Each row has how many in A and in B gave one choice. The choices are called 1, 2 and so on.
pub fn tally_of(rows: [(Int, Int)]) -> Tally {
  counts = List.filled_by(rows.size, i => {
    ChoiceCount { id: i, label: "{i + 1}", people: Pair { a: rows[i].0, b: rows[i].1 } }
  })

  Tally { choices: counts, abandoned: Pair { a: 5, b: 0 } }
}

fn first_range(rows: [(Int, Int)]) -> Text {
  gap = choices(tally_of(rows))[0].gap else return "none"
  "{gap.low.to_fixed(2)} to {gap.high.to_fixed(2)}"
}

test "the ranges match those in Newcombe's paper" {
  expect first_range([(48, 56), (32, 14)]) == "5.24 to 33.39"
  expect first_range([(3, 9), (7, 1)]) == "17.05 to 80.90"
  expect first_range([(0, 5), (29, 51)]) == "-3.81 to 19.26"
  expect first_range([(0, 10), (10, 0)]) == "60.75 to 100.00"
}

// These were worked out in Python, with exact quantiles and a search for each Wilson bound.
test "each further choice widens the ranges, until the same gap could be chance" {
  (choice_count, range, is_clear) = each(
    (2, "4.5 to 28.8", true),
    (3, "1.7 to 31.3", true),
    (4, "1.0 to 31.9", true),
    (5, "0.5 to 32.3", true),
    (6, "0.1 to 32.7", true),
    (7, "-0.2 to 32.9", false),
    (8, "-0.5 to 33.2", false),
  )
  var rows: List<(Int, Int)> = [(20, 37), (80, 63)]
  rows.grow_by(choice_count - 2, (0, 0))
  gap = choices(tally_of(rows))[0].gap else panic("both groups answered")
  expect "{gap.low.to_fixed(1)} to {gap.high.to_fixed(1)}" == range and gap.is_clear == is_clear
}

test "a gap is only clear with ten people in each group" {
  (in_a, in_b) = (each(9, 10), each(9, 10))
  counts = tally_of([(in_a, 0), (0, in_b)])
  is_enough = in_a == 10 and in_b == 10
  expect choices(counts)[0].gap?.is_clear == is_enough
  expect finding(counts, none) == if is_enough { :clear("1", -100, :a) } else { :too_few }
}

test "a choice is out of those who answered, and abandoning is out of those who started" {
  counts = tally_of([(10, 5), (5, 15)])
  expect choices(counts).map(it => it.shares.a.percent()) == [some(67), some(33)]
  expect choices(counts).map(it => it.gap?.points) == [some(-42), some(42)]
  expect abandonment(counts).shares.a == Share { people: 5, whole: 20 }
  expect abandonment(counts).gap?.points == -25
}

test "a finding says no more than the numbers do" {
  expect finding(tally_of([(0, 0), (0, 0)]), none) == :no_comparison
  expect finding(tally_of([(30, 0), (5, 0)]), none) == :no_comparison
  expect finding(tally_of([(9, 0), (0, 50)]), none) == :too_few
  expect finding(tally_of([(10, 0), (0, 10)]), none) == :clear("1", -100, :a)
  expect finding(tally_of([(10, 20), (5, 10)]), none) == :alike
  expect finding(tally_of([(10, 12), (10, 8)]), none) == :unclear("1", 10)
  expect finding(tally_of([(20, 25), (60, 20), (20, 55)]), none) == :clear("2", -40, :a)
}

test "a clear gap is reported ahead of a larger one that could be chance" {
  expect finding(tally_of([(56, 44), (44, 46), (0, 10)]), none) == :clear("3", 10, :b)
}

test "swapping the wordings only turns each gap round" (first: (u8, u8), second: (u8, u8)) {
  rows = [first, second].map(((a, b)) => (Int(a), Int(b)))
  gap = choices(tally_of(rows))[0].gap
  swapped = choices(tally_of(rows.map(((a, b)) => (b, a))))[0].gap
  expect gap.map(it => (-it.points, it.is_clear)) == swapped.map(it => (it.points, it.is_clear))
}

test "when the wording makes no difference, about one survey in twenty says that it did" {
  choice_count = each(2..=8)
  var rng = random.new(1), false_alarms = 0
  for _ in 0..1_000 {
    var rows = List.filled(choice_count, (0, 0))
    for _ in 0..80 {
      rows[rng.below(choice_count)].0 += 1
      rows[rng.below(choice_count)].1 += 1
    }

    if finding(tally_of(rows), none) is :clear(_, _, _) { false_alarms += 1 }
  }

  expect 15 <= false_alarms <= 70
}

// ## Against the definitions
// This model searches for each number, so it shares no formula or table with the code.

type Rows = List<(u8, u8)> where min_choices <= it.size <= max_choices

test "the 5% risk is divided among the choices, however many a survey may have" {
  choice_count = each(min_choices..=max_choices)
  expect (z_score(choice_count) - plain_z(choice_count)).abs() <= 0.0005
}

test "every line's range is the one that the definitions give" (rows: Rows, left: (u8, u8)) {
  var counts = tally_of(rows.map(((a, b)) => (Int(a), Int(b))))
  counts.abandoned = Pair { a: Int(left.0), b: Int(left.1) }
  (in_a, in_b) = (rows.sum(row => Int(row.0)), rows.sum(row => Int(row.1)))
  z = plain_z(rows.size)
  for i, (a, b) in rows {
    expect_range(
      choices(counts)[i].gap,
      Share { people: a, whole: in_a },
      Share { people: b, whole: in_b },
      z,
    )
  }

  // A main outcome is one comparison, whatever the number of choices. So is abandoning.
  choice_ids = List.filled_by(rows.size / 2, i => 2 * i + 1)
  expect_range(
    main_outcome(counts, MainOutcome { name: "Every other", choice_ids }).gap,
    Share { people: choice_ids.sum(id => Int(rows[id].0)), whole: in_a },
    Share { people: choice_ids.sum(id => Int(rows[id].1)), whole: in_b },
    plain_z(2),
  )

  left_a = Share { people: left.0, whole: in_a + left.0 }
  left_b = Share { people: left.1, whole: in_b + left.1 }
  expect_range(abandonment(counts).gap, left_a, left_b, plain_z(2))
}

fn expect_range(found: Gap?, a: Share, b: Share, z: F64) {
  expect (found is none) == (a.whole == 0 or b.whole == 0)
  gap = found else return
  low = fraction_of(b) - fraction_of(a) - reach_toward(0.0, b, z).hypot(reach_toward(1.0, a, z))
  high = fraction_of(b) - fraction_of(a) + reach_toward(1.0, b, z).hypot(reach_toward(0.0, a, z))

  // The code's z has three decimals, which can move a bound by a hundredth of a point or so.
  expect (gap.low - 100.0 * low).abs() < 0.02 and (gap.high - 100.0 * high).abs() < 0.02
}

fn fraction_of(share: Share) -> F64 { F64(share.people) / F64(share.whole) }

// How far the true fraction could be toward `end`, with this share within z standard errors of it.
fn reach_toward(end: F64, share: Share, z: F64) -> F64 {
  seen = fraction_of(share)
  bound = last_where(seen, end, truth => {
    (seen - truth).abs() <= z * (truth * (1.0 - truth) / F64(share.whole)).sqrt()
  })

  (bound - seen).abs()
}

fn plain_z(choice_count: Int) -> F64 {
  comparisons = if choice_count == 2 { 1 } else { choice_count }
  last_where(0.0, 5.0, z => area_within(z) <= 1.0 - 0.05 / F64(comparisons))
}

// The area under the bell curve from -z to z, added up in strips.
fn area_within(z: F64) -> F64 {
  width = z / 200.0
  var area = 0.0
  for strip in 0..200 {
    x = (F64(strip) + 0.5) * width
    area += 2.0 * width * (-x * x / 2.0).exp() / (2.0 * 3.141592653589793).sqrt()
  }

  area
}

// Where `holds` stops being true, on the way from `start` to `end`.
fn last_where(start: F64, end: F64, holds: fn(F64) -> Bool) -> F64 {
  var inside = start, outside = end
  for _ in 0..30 {
    middle = (inside + outside) / 2.0
    if holds(middle) { inside = middle } else { outside = middle }
  }

  inside
}
