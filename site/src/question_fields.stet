// The fields of a question, for both of the editor's screens.
import editing { Draft }
import icons { Icon }
import extra/sortable { Sortable }
import ../../share/question { max_choices, min_choices, Question }
import ../../share/sides { Pair, Side }
import ./plan_fields { PlanFields }
import ./wordings { MarkedWording, SideLabel }

pub view QuestionFields(edit draft: Draft<Question>) {
  <Part
    title="Before Start"
    hint="Everyone sees this, so keep it neutral, and don't hint at either wording."
  >
    <div class="measure">
      <label>"Title" <input dir="auto" value={edit @draft.title} required/></label>
    </div>
    <div class="measure">
      <label>
        "Introduction (optional)" <textarea dir="auto" value={edit @draft.introduction}></textarea>
      </label>
    </div>
  </Part>
  <Part
    title="The two wordings"
    hint="Change just one thing, so that you'll know what moved the answers."
  >
    <div class="pair">
      <WordingField side={:a} draft={@draft} value={edit @draft.wordings.a}/>
      <WordingField side={:b} draft={@draft} value={edit @draft.wordings.b}/>
    </div>
    <Tips/>
  </Part>
  <Part title="Answer choices" hint="Both groups get these, in this order.">
    <ChoiceFields draft={edit @draft}/>
  </Part>
  <Part
    title="The plan"
    hint="Each part is optional. None can be changed once someone has started."
  >
    <div class="stack measure"><PlanFields draft={edit @draft}/></div>
  </Part>
}

view Part(title: Str, hint: Str, children: view()) {
  <div class="stack part">
    <hgroup><h2>{title}</h2><p>{hint}</p></hgroup>
    children()
  </div>
}

view WordingField(side: Side, draft: Draft<Question>, ...textarea) {
  <div class="wording side-{side.name}">
    <div><label><SideLabel side={side}/> <textarea dir="auto" required ...></textarea></label></div>
    if draft.wordings.value() is some(both) { <MarkedWording wordings={both} side={side}/> }
  </div>
}

// These give no examples, since anyone taking a survey that copied one could read its other wording
// here.
view Tips() {
  <ul class="columns tips" aria-label="Kinds of change to try">
    <Tip name="A loaded label" source="After the General Social Survey, 1984">
      "Call the same thing by two names, one of which stirs stronger feelings."
    </Tip>
    <Tip name="A gain or a loss" source="After McNeil, Pauker, Sox and Tversky, 1982">
      "Describe the same outcome once by what's gained, and once by what's lost."
    </Tip>
    <Tip name="An anchoring number" source="After Jacowitz and Kahneman, 1995">
      "Before asking for an estimate, mention a low number to one group and a high one to the other."
    </Tip>
  </ul>
}

view Tip(name: Str, source: Str, children: view()) {
  <li><h3>{name}</h3><p>children()</p><small class="muted">{source}</small></li>
}

data ChoiceRow { id: Int, position: Int, name: Text }

view ChoiceFields(edit draft: Draft<Question>) {
  live rows = List.filled_by(@draft.choices.size, position => ChoiceRow {
    id: id_of(@draft.choices[position]),
    position,
    name: "Choice {position + 1}",
  })

  <div class="stack measure">
    <Sortable
      items={@rows}
      id={choice => choice.id}
      name={choice => choice.name}
      label="Answer choices"
      by_handle_only
      on.move={
        moved = @draft.choices.remove(value.from.index)
        @draft.choices.insert(value.to.index, moved)
      }
    >
      view row(choice) {
        <div class="choice">
          <div>
            <input
              aria-label={choice.name}
              placeholder={choice.name}
              dir="auto"
              value={edit @draft.choices[choice.position].label}
              required
            />
          </div>
          <button
            type="button"
            class="ghost icon"
            aria-label="Remove {choice.name}"
            disabled={@rows.size <= min_choices}
            on.click={@draft.choices.retain(other => id_of(other) != choice.id)}
          >
            <Icon name={icons.x}/>
          </button>
        </div>
      }
    </Sortable>
    <div>
      <button
        type="button"
        disabled={@rows.size >= max_choices}
        on.click={@draft.choices.add().id.set(Random.below(1 << 50))}
      >
        <Icon name={icons.plus}/>
        "Add a choice"
      </button>
    </div>
  </div>
}

pub fn id_of(choice: Draft<question.Choice>) -> Int {
  choice.id.value() else panic("a choice is given an id when it's added")
}
