// The parts of a survey's plan, for reading.
import icons { Icon }
import locale
import ../../share/direction { isolated }
import ../../share/plan { Uptake }

pub view PlanFacts(uptake: Uptake?, deadline: Moment?) {
  if uptake is none and deadline is none { return }
  <div class="plan" role="group" aria-label="The plan">
    if uptake is some(Uptake { taken, places }) {
      <Fact icon={icons.users}>"{taken.with_commas()} of {places.with_commas()} places taken"</Fact>
    }
    if deadline is some(at) {
      <Fact icon={icons.calendar_clock}>"Deadline: {locale.date_time(at)} ({own_zone()})"</Fact>
    }
  </div>
}

pub view Fact(icon: icons.Drawing, children: view()) { <p><Icon name={icon}/>children()</p> }

pub fn own_zone() -> Text { locale.zone_name() else "this device's time" }

pub fn outcome_text(name: Str, labels: [Text]) -> Text { "{isolated(name)} ({either_of(labels)})" }

pub fn either_of(labels: [Text]) -> Text {
  locale.list(labels.map(it => "“{isolated(it)}”"), :disjunction)
}
