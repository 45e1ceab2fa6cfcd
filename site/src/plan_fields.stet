// The fields of a survey's plan.
import editing { Draft }
import ../../share/plan { findable_gap }
import ../../share/question { Question }
import ../../share/reading { looks_blank }
import ./layout { Field }
import ./plan_facts { own_zone }
import ./question_fields { id_of }
import ./typed { Typed }

pub view PlanFields(edit draft: Draft<Question>) {
  <div>
    <label>
      <input type="checkbox" checked={edit @draft.plan.outcome}/> "Choose a main outcome"
    </label>
    <small class="muted">
      "The finding will rest on this one comparison. Only you see it until the survey closes."
    </small>
  </div>
  if @draft.plan.outcome.is_on() { <OutcomeFields draft={edit @draft}/> }
  <div>
    <Field label="Places" inputmode="numeric" value={edit @draft.plan.places}/>
    <small class="muted">
      "An even number from 20 to 100,000. Pressing Start takes one for good."
    </small>
    <output>
      if @draft.plan.outcome.is_on() and @draft.plan.places.value() is some(places) {
        "If everyone answers, the study would find a gap of "
        <strong>{findable_gap(places).with_noun("point", "points")}</strong>
        " in the main outcome about four times in five."
      }
    </output>
  </div>
  <div>
    <Field label="Deadline ({own_zone()})" type="datetime-local" value={edit @draft.plan.deadline}/>
    <small class="muted">"Once it's open, the survey closes by itself at this time."</small>
  </div>
}

view OutcomeFields(edit draft: Draft<Question>) {
  <div class="card stack outcome">
    <Field label="Main outcome's name" dir="auto" value={edit @draft.plan.outcome.name} required/>
    <fieldset>
      <legend>"The choices that it takes in"</legend>
      for i, choice in @draft.choices key id_of(choice) {
        <label>
          <input
            type="checkbox"
            value={id_of(choice)}
            checked={edit @draft.plan.outcome.choice_ids}
          />
          <span>
            if looks_blank(choice.label.text()) {
              "Choice {i + 1} (blank)"
            } else {
              <Typed text={choice.label.text()}/>
            }
          </span>
        </label>
      }
    </fieldset>
  </div>
}
