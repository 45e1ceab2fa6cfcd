// The fields of a survey's plan.
import editing { Draft }
import ../../share/question { Question }
import ./layout { Field }
import ./plan_facts { own_zone }

pub view PlanFields(edit draft: Draft<Question>) {
  <div>
    <Field label="Places" inputmode="numeric" value={edit @draft.plan.places}/>
    <small class="muted">"An even number from 20 to 100,000. Pressing Start takes one for good."</small>
  </div>
  <div>
    <Field label="Deadline ({own_zone()})" type="datetime-local" value={edit @draft.plan.deadline}/>
    <small class="muted">"Once it's open, the survey closes by itself at this time."</small>
  </div>
}
