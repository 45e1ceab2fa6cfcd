// Where a researcher writes a survey, or rewrites one that nobody has started.
import drafts
import editing { Draft }
import form_state
import icons { Icon }
import router
import widgets/dialog
import widgets/menus
import ../../share/question { Question }
import ../../src/classics { Classic }
import ../../src/research
import ./layout { Shell }
import ./question_fields { QuestionFields }

view NewSurveyScreen() at "/research/new" in Shell {
  live examples = await Server.classics.list()
  var draft = Draft<Question>.blank().preset((edit blank) => {
    for id in 0..question.min_choices { blank.choices.add().id.set(id) }
  })

  action start_from(classic: Classic) {
    skip if running

    is_blank = not form_state.is_dirty("new-survey")
    if is_blank or await dialog.confirm("Replace what's in the form?", accept: "Replace it") {
      @draft.set(classic.question)
    }
  }

  <title>"New survey"</title>
  <header>
    <h1>"New survey"</h1>
    <ClassicsMenu examples={@examples} on.pick={start_from(value)}/>
  </header>
  <form
    id="new-survey"
    class="editor"
    edits={edit @draft}
    key={1}
    on.submit={
      id = await Server.research.create(form)
      form.reset()
      router.push("/surveys/{id}")
    }
  >
    <drafts.Autosave name="survey"/>
    <QuestionFields draft={edit @draft}/>
    <footer>
      <button class="primary">"Save draft"</button>
      <span class="muted">"Nobody else sees it until you open it."</span>
    </footer>
  </form>
}

view ClassicsMenu(examples: List<Classic>, on.pick: Classic) {
  <menus.Menu>
    view label() { <Icon name={icons.book_open}/> "Start from a classic" }
    for classic in examples {
      <menus.MenuItem aria-label={classic.name} on.click={on.pick(classic)}>
        <span class="classic">{classic.name} <small>{classic.source}</small></span>
      </menus.MenuItem>
    }
  </menus.Menu>
}

view EditSurveyScreen(id: Text) at "/research/{id}/edit" in Shell {
  live saved = await Server.research.question_of(id)
  var draft = Draft.of(@saved)

  <title>"Edit survey"</title>
  <h1>"Edit survey"</h1>
  <form
    class="editor"
    edits={edit @draft}
    key={id}
    on.submit={
      await Server.research.rewrite(id, form)
      router.push("/surveys/{id}")
    }
  >
    <drafts.Autosave name="survey"/>
    <QuestionFields draft={edit @draft}/>
    <footer>
      <button class="primary">"Save"</button>
      <button
        type="button"
        on.click={
          form.reset()
          router.push("/surveys/{id}")
        }
      >
        "Cancel"
      </button>
    </footer>
  </form>
}
