// Where a researcher writes a survey, or rewrites one that nobody has started.
import drafts
import editing { Draft }
import notices { Notices }
import router
import ../../share/direction { can_reorder, isolated }
import ../../share/question { Question }
import ../../src/research
import ./layout { Shell }
import ./question_fields { QuestionFields }
import ./unsaved_typing { HiddenOnceLeft }

view NewSurveyScreen() at "/research/new" in Shell {
  live _permission = await Server.research.check_may_write()
  var draft = Draft<Question>.blank().preset((edit blank) => {
    for id in 0..question.min_choices { blank.choices.add().id.set(id) }
  })

  <title>"New survey"</title>
  <HiddenOnceLeft form_id="new-survey" is_saving={not Server.research.create.pending.is_empty()}>
    <h1>"New survey"</h1>
    <form
      id="new-survey"
      class="editor"
      edits={edit @draft}
      key={1}
      on.submit={
        id = await Server.research.create(form)
        form.reset()
        router.push("/surveys/{id}")
      }
    >
      <drafts.Autosave name="survey"/>
      <QuestionFields draft={edit @draft}/>
      <footer>
        <button class="primary">"Save draft"</button>
        <span class="muted">"Nobody else sees it until you open it."</span>
      </footer>
    </form>
  </HiddenOnceLeft>
}

view EditSurveyScreen(id: Text) at "/research/{id}/edit" in Shell {
  live saved = await Server.research.question_of(id)
  var draft = Draft.of(@saved)

  <title>"Edit survey"</title>
  <HiddenOnceLeft form_id="edit-{id}" is_saving={not Server.research.rewrite.pending.is_empty()}>
    <h1>"Edit survey"</h1>
    <form
      id="edit-{id}"
      class="editor"
      edits={edit @draft}
      key={id}
      on.submit={
        await Server.research.rewrite(id, form)
        router.push("/surveys/{id}")
      }
    >
      <drafts.Autosave name="survey"/>
      <QuestionFields draft={edit @draft}/>
      <footer>
        <button class="primary">"Save"</button>
        <button
          type="button"
          on.click={
            form.reset()
            router.push("/surveys/{id}")
          }
        >
          "Cancel"
        </button>
      </footer>
      <ClashNotices/>
    </form>
  </HiddenOnceLeft>
}

// Stet quotes someone else's change beside its field, in a way that would garble one that runs
// right to left. So those are drawn here.
view ClashNotices() {
  <Notices class="alert danger">
    view show(notice) {
      if notice.kind is :changed_elsewhere and quote_isolated(notice.text) is some(text) {
        "{text} " <notices.Buttons notice={notice}/>
      }
    }
  </Notices>
}

// This is none if the sentence is right as it stands.
fn quote_isolated(sentence: Str) -> Text? {
  (before, rest) = sentence.cut_text("“")
  parts = (try rest).split_text("”").list()
  quote = parts[..parts.size - 1].join("”")
  if not can_reorder(quote) { return none }
  "{before}“{isolated(quote)}”{try parts.last()}"
}

expect quote_isolated("Now “a “כן” b” here.") == "Now “\u{2068}a “כן” b\u{2069}” here."
expect quote_isolated("Now “Yes” here.") is none and quote_isolated("It changed.") is none
