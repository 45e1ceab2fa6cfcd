// The fields of a survey's plan.
import editing { Draft }
import ../../share/question { Question }

pub view PlanFields(edit draft: Draft<Question>) {
  <div>
    <label>
      "Places"
      <input inputmode="numeric" aria-describedby="places-hint" value={edit @draft.plan.places}/>
    </label>
    <small id="places-hint" class="muted">
      "An even number from 20 to 100,000. Pressing Start takes one for good."
    </small>
  </div>
}
