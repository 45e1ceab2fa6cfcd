// How far the wording moved the answers, and whether chance could have done as much.
import ./plan { MainOutcome }
import ./sides { Pair, Side }
import ./tally { ChoiceCount, Tally }

// With fewer than this in either group, the ranges are too rough to call any gap clear.
pub const min_group_size = 10

// `people` out of `whole`.
pub data Share { people: Int, whole: Int } where 0 <= people <= whole

// B's share less A's, in percentage points. The true gap is likely to lie from `low` to `high`, and
// it's clear if that range leaves out zero. `points` is only for printing, since in a large survey
// even a clear gap can round to 0.
pub data Gap { points: Int, unrounded: F64, low: F64, high: F64, is_clear: Bool }

// One line of the chart. There's no gap if either group is empty.
pub data Contrast { label: Text, shares: Pair<Share>, gap: Gap? }

// What the results come to. A label is the main outcome's name, or if there's none, that of the
// choice that moved most.
pub type Finding =
  | no_comparison
  | too_few
  | alike
  | unclear(label: Text, points: Int)
  | outcome_level(label: Text)
  | outcome_unclear(label: Text, points: Int)
  | clear(label: Text, points: Int, more_with: Side)

// Each choice's share of those who answered, in the order of the choices.
pub fn choices(counts: Tally) -> List<Contrast> {
  spec in_a = counts.choices.sum(it => it.people.a)
  spec in_b = counts.choices.sum(it => it.people.b)
  claim result.size == counts.choices.size
  claim every i, choice in counts.choices {
    result[i].label == choice.label and compares(result[i], choice.people, in_a, in_b)
  }

  (answered, z) = (counts.answered(), z_score(counts.choices.size))
  counts.choices.map(choice => contrast(choice.label, choice.people, answered, z))
}

// The share of those who answered that gave any of the outcome's choices. It's one comparison, so
// its range isn't widened.
pub fn main_outcome(counts: Tally, outcome: MainOutcome) -> Contrast {
  spec its_own = counts.choices.filter(it => outcome.choice_ids.has(it.id))
  spec in_a = counts.choices.sum(it => it.people.a)
  spec in_b = counts.choices.sum(it => it.people.b)
  claim result.shares.a.people == its_own.sum(it => it.people.a)
  claim result.shares.b.people == its_own.sum(it => it.people.b)
  claim compares(result, Pair { a: result.shares.a.people, b: result.shares.b.people }, in_a, in_b)

  parts = parts_of(counts, outcome)
  people = sides.pair_by(side => parts.sum(it => it.people.at(side)))
  contrast(outcome.name, people, counts.answered(), z_score(2))
}

pub fn parts_of(counts: Tally, outcome: MainOutcome) -> List<ChoiceCount> {
  counts.choices.filter(it => outcome.choice_ids.has(it.id))
}

// The share of those who started that never answered.
pub fn abandonment(counts: Tally) -> Contrast {
  spec in_a = counts.choices.sum(it => it.people.a) + counts.abandoned.a
  spec in_b = counts.choices.sum(it => it.people.b) + counts.abandoned.b
  claim compares(result, counts.abandoned, in_a, in_b)

  contrast("Abandoned", counts.abandoned, counts.started(), z_score(2))
}

// Whether the line has these people out of these groups, and B's share less A's to the nearest
// point.
spec fn compares(line: Contrast, people: Pair<Int>, in_a: Int, in_b: Int) -> Bool {
  (a, b) = (line.shares.a, line.shares.b)
  both = a.whole * b.whole
  a.people == people.a
    and a.whole == in_a
    and b.people == people.b
    and b.whole == in_b
    and (line.gap is none) == (in_a == 0 or in_b == 0)
    and if line.gap is some(gap) {
      -both <= 2 * (gap.points * both - 100 * (b.people * a.whole - a.people * b.whole)) <= both
        and if gap.is_clear { in_a >= 10 and in_b >= 10 }
    }
}

pub fn finding(counts: Tally, outcome: MainOutcome?) -> Finding {
  // However far a single choice moved, it isn't passed off as what the study set out to test.
  claim if outcome is some(planned) {
    result is not :alike | :unclear(_, _)
      and if result is :clear(label, points, _) {
        label == planned.name
          and main_outcome(counts, planned).gap is some(gap)
          and gap.is_clear
          and gap.points == points
      }
  }

  if outcome is some(planned) {
    finding_on(main_outcome(counts, planned))
  } else {
    finding_among_choices(counts)
  }
}

fn finding_on(outcome: Contrast) -> Finding {
  gap = outcome.gap else return :no_comparison
  if min(outcome.shares.a.whole, outcome.shares.b.whole) < min_group_size { return :too_few }
  more_with = gap.more_with() else return :outcome_level(outcome.label)
  if gap.is_clear {
    :clear(outcome.label, gap.points, more_with)
  } else {
    :outcome_unclear(outcome.label, gap.points)
  }
}

fn finding_among_choices(counts: Tally) -> Finding {
  answered = counts.answered()
  gaps = choices(counts).filter_map(choice => (choice.label, try choice.gap))

  // Of equal gaps, the earlier choice's is the one to report, as with Yes before No.
  (label, gap) =
    gaps.min_by(((_, it)) => (not it.is_clear, -it.unrounded.abs())) else return :no_comparison
  if min(answered.a, answered.b) < min_group_size { return :too_few }
  more_with = gap.more_with() else return :alike
  if gap.is_clear { :clear(label, gap.points, more_with) } else { :unclear(label, gap.points) }
}

// The side whose share is larger, or none if they're equal.
pub fn Gap.more_with(self) -> Side? {
  if @unrounded < 0.0 { :a } else if @unrounded > 0.0 { :b } else { none }
}

pub fn Share.percent(self) -> Int? {
  if @whole == 0 { none } else { rounded_percent(@people, @whole) }
}

fn contrast(label: Str, people: Pair<Int>, wholes: Pair<Int>, z: F64) -> Contrast {
  shares = sides.pair_by(side => Share { people: people.at(side), whole: wholes.at(side) })
  Contrast { label, shares, gap: gap_between(shares.a, shares.b, z) }
}

// The range is Newcombe's (1998, method 10), which holds up at shares near 0% and 100%.
fn gap_between(a: Share, b: Share, z: F64) -> Gap? {
  if a.whole == 0 or b.whole == 0 { return none }
  (of_a, of_b) = (estimate(a, z), estimate(b, z))
  difference = of_b.fraction - of_a.fraction
  low = 100.0 * (difference - of_b.below.hypot(of_a.above))
  high = 100.0 * (difference + of_b.above.hypot(of_a.below))

  // The gap is one fraction of whole numbers, so that two gaps of the same size compare as equal.
  (excess, both) = (b.people * a.whole - a.people * b.whole, a.whole * b.whole)
  Gap {
    points: rounded_percent(excess, both),
    unrounded: 100.0 * F64(excess) / F64(both),
    low,
    high,
    is_clear: min(a.whole, b.whole) >= min_group_size and (low > 0.0 or high < 0.0),
  }
}

// A fraction, and how far its Wilson interval reaches on each side.
data Estimate { fraction: F64, below: F64, above: F64 }

fn estimate(share: Share, z: F64) -> Estimate {
  (people, whole) = (F64(share.people), F64(share.whole))
  fraction = people / whole
  center = (people + z * z / 2.0) / (whole + z * z)
  reach = z * (people * (1.0 - fraction) + z * z / 4.0).sqrt() / (whole + z * z)
  Estimate { fraction, below: fraction - (center - reach), above: center + reach - fraction }
}

// Each choice is another chance of a fluke, so the 5% risk is divided among them, as Bonferroni
// does. Two choices mirror each other, and count as one comparison.
table z_score(choice_count: Int) -> F64 {
  0..=2 => 1.960
  3     => 2.394
  4     => 2.498
  5     => 2.576
  6     => 2.638
  7     => 2.690
  else  => 2.734
}

// A half rounds away from zero, so swapping the wordings only changes a gap's sign.
fn rounded_percent(part: Int, whole: Int) -> Int {
  require whole > 0
  claim -whole <= 2 * (result * whole - 100 * part) <= whole

  size = (200 * part.abs() + whole) / (2 * whole)
  if part < 0 { -size } else { size }
}
