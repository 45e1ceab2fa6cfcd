// The parts of a survey's plan, for reading.
import icons { Icon }
import ../../share/plan { Uptake }

pub view PlanFacts(uptake: Uptake?) {
  if uptake is none { return }
  <div class="plan" role="group" aria-label="The plan">
    if uptake is some(Uptake { taken, places }) {
      <p>
        <Icon name={icons.users}/>"{taken.with_commas()} of {places.with_commas()} places taken"
      </p>
    }
  </div>
}
