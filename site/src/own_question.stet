// A researcher's own question, on its survey's page. That page may be on a projector, so once the
// survey is open the question shows only if they ask.
import icons { Icon }
import tab
import ../../share/question { Question }
import ../../share/reading { looks_blank }
import ../../src/viewing
import ./plan_facts { outcome_text }
import ./typed { Typed }
import ./unsaved_typing
import ./wordings { Wordings }

pub view OpenQuestion(question: Question) {
  var is_shown = false

  // A browser may keep a page that has been left, vars and all, and bring it back for Back.
  task hide_on_leaving {
    run while @is_shown

    await Window.wait_for(["pagehide"])
    @is_shown = false
  }

  <div class="row">
    <button
      on.click={
        @is_shown = not @is_shown
        unsaved_typing.set_shown(@is_shown)
      }
    >
      <Icon name={if @is_shown { icons.eye_off } else { icons.eye }}/>
      if @is_shown { "Hide the question" } else { "Show the question" }
    </button>
    <span class="muted">"Keep it hidden while participants can see this screen."</span>
  </div>
  if @is_shown { <WholeQuestion question={question}/> }
}

var drafts_visited = Set<Text>()

// Back draws a screen from its last results, and a hidden tab doesn't follow changes. After either,
// this may be a draft no longer, so the question waits until the server has said that it is.
pub view DraftQuestion(id: Text, question: Question) {
  var is_surely_draft = not @drafts_visited.has(id)

  task confirm_draft {
    restart on tab.visible

    @drafts_visited.add(id)
    if not tab.visible { @is_surely_draft = false }
    while tab.visible and not @is_surely_draft {
      if await is_confirmed_as_draft(id) { @is_surely_draft = true } else { await sleep(1s) }
    }
  }

  if @is_surely_draft { <WholeQuestion question={question}/> }
}

// The screen awaits the same query, so it reports any failure itself.
fn is_confirmed_as_draft(id: Text) -> Bool {
  survey = await Server.viewing.survey_page(id) catch _ { return false }
  survey.content is :progress(progress) and progress.is_draft
}

view WholeQuestion(question: Question) {
  <Wordings wordings={question.wordings}/>
  <div class="pair details">
    <div>
      <h2>"Both groups choose from"</h2>
      <ol>
        for choice in question.choices { <li><Typed text={choice.label}/></li> }
      </ol>
    </div>
    if question.plan.outcome is some(outcome) {
      <div>
        <h2>"Main outcome"</h2>
        <p>
          {outcome_text(
            outcome.name,
            outcome.choices_among(question.choices).map(it => Text(it.label)),
          )}
        </p>
      </div>
    }
    if not looks_blank(question.introduction) {
      <div>
        <h2>"Everyone reads this before Start"</h2><p dir="auto">{question.introduction}</p>
      </div>
    }
  </div>
}
