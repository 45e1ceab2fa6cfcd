// What everyone sees once a survey has closed.
import icons
import ../../share/comparison
import ../../share/plan { Plan, Uptake }
import ../../share/sides
import ../../src/viewing { Results }
import ./chart { Chart }
import ./findings
import ./plan_facts { Fact, PlanFacts, outcome_text }
import ./wordings { Wordings }

pub view ResultsReport(results: Results) {
  live finding = comparison.finding(results.tally, results.plan.outcome)
  live started = sides.total(results.tally.started())

  <div class="finding">
    <div class="row">
      <h2>{findings.headline(@finding)}</h2>
      if results.plan.was_cut_short(@started, results.closed_at) {
        <span class="badge warning">"Stopped early"</span>
      }
    </div>
    <p>{findings.explanation(@finding)}</p>
  </div>
  if comparison.abandonment(results.tally).gap?.is_clear == true {
    <p class="alert warning">
      "One wording was clearly abandoned more than the other. So the gaps may come from who stayed, as well as from how they were asked."
    </p>
  }
  if results.plan != Plan {} {
    <div class="planned">
      <h2>"The plan"</h2>
      if results.plan.outcome is some(outcome) {
        labels = comparison.parts_of(results.tally, outcome).map(it => it.label)
        <Fact icon={icons.target}>"Main outcome: {outcome_text(outcome.name, labels)}"</Fact>
      }
      <PlanFacts
        uptake={results.plan.places.map(places => Uptake { places, taken: @started })}
        deadline={results.plan.deadline}
      />
    </div>
  }
  <Wordings wordings={results.wordings}>
    view footer(side) {
      if results.own_part is some(own) and own.side == side {
        <span class="badge own">
          if own.chosen_id is none {
            "You got this one, and didn't answer"
          } else {
            "You got this one"
          }
        </span>
      }
    }
  </Wordings>
  <Chart
    counts={results.tally}
    outcome={results.plan.outcome}
    chosen_id={results.own_part?.chosen_id}
  />
  <p class="muted key">
    "A gap is B's share less A's, in percentage points, worked out before rounding. Its line shows the likely range, at 95% confidence across all the choices. A dot is filled if its line stays clear of zero and each group has at least {comparison.min_group_size} people."
    if results.plan.outcome is not none {
      " The main outcome is one comparison, so its range is at 95% by itself, and isn't widened as the choices' are."
    }
  </p>
}
