// What everyone sees once a survey has closed.
import ../../share/comparison
import ../../src/viewing { Results }
import ./chart { Chart }
import ./findings
import ./wordings { Wordings }

pub view ResultsReport(results: Results) {
  live finding = comparison.finding(results.tally, results.outcome)

  <div class="finding">
    <h2>{findings.headline(@finding)}</h2>
    <p>{findings.explanation(@finding)}</p>
  </div>
  if comparison.abandonment(results.tally).gap?.is_clear == true {
    <p class="alert warning">
      "One wording was clearly abandoned more than the other. So the gaps may come from who stayed, as well as from how they were asked."
    </p>
  }
  <Wordings wordings={results.wordings}>
    view footer(side) {
      if results.own_part is some(own) and own.side == side {
        <span class="badge own">
          if own.chosen_id is none {
            "You got this one, and didn't answer"
          } else {
            "You got this one"
          }
        </span>
      }
    }
  </Wordings>
  <Chart counts={results.tally} outcome={results.outcome} chosen_id={results.own_part?.chosen_id}/>
  <p class="muted key">
    "A gap is B's share less A's, in percentage points, worked out before rounding. Its line shows the likely range, at 95% confidence across all the choices. A dot is filled if its line stays clear of zero and each group has at least {comparison.min_group_size} people."
    if results.outcome is not none {
      " The main outcome is one comparison, so its range is at 95% by itself, and isn't widened as the choices' are."
    }
  </p>
}
