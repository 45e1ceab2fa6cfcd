// What a researcher sees of their own survey until it closes.
import calls
import icons { Icon }
import router
import widgets/dialog
import widgets/toasts
import ../../share/direction { isolated }
import ../../src/research { OwnSurvey }
import ../../src/viewing { Progress }
import ./own_question { DraftQuestion, OpenQuestion }

pub view ProgressReport(id: Text, progress: Progress) {
  <StageNotice progress={progress}/>
  if progress.is_draft {
    <DraftQuestion id={id} question={progress.question}/>
  } else {
    <Counts started={progress.started} answered={progress.answered}/>
    <OpenQuestion question={progress.question}/>
  }
}

view StageNotice(progress: Progress) {
  <p class="alert stage" role="status">
    if progress.is_draft {
      <Icon name={icons.pencil}/>
      "This is a draft, and only you can see it. Open it when you're ready for people to take part."
    } else if progress.is_frozen {
      <Icon name={icons.snowflake}/>
      "People have started, so the survey is frozen. Their answers are sealed, even from you, until it closes."
    } else {
      <Icon name={icons.door_open}/>
      "This survey is open. You can still edit it, until the first person presses Start."
    }
  </p>
}

view Counts(started: Int, answered: Int) {
  <dl class="card">
    <div><dt>"Started"</dt><dd>{started.with_commas()}</dd></div>
    <div><dt>"Answered"</dt><dd>{answered.with_commas()}</dd></div>
    <div><dt>"Yet to answer"</dt><dd>{(started - answered).with_commas()}</dd></div>
  </dl>
}

// The buttons for a survey that nobody has started.
pub view UnfrozenButtons(survey: OwnSurvey, is_draft: Bool) {
  live decision = calls.deciding_on(survey)

  <a class="button" href="/research/{survey.id}/edit"><Icon name={icons.pencil}/>"Edit"</a>
  if is_draft {
    <button class="primary" on.click={await Server.research.open(@decision.seen)}>
      "Open the survey"
    </button>
  }
}

pub view DeleteButton(survey: OwnSurvey) {
  live decision = calls.deciding_on(survey)

  <button
    class="ghost"
    on.click={
      if await dialog.confirm(
        "Delete “{isolated(survey.question.title)}”?",
        accept: "Delete it",
        is_destructive: true,
      ) {
        await Server.research.delete(@decision.seen)
        router.replace("/")
        toasts.show("The survey has been deleted.")
      }
    }
  >
    "Delete"
  </button>
}

// `progress` is none for an admin who is closing someone else's survey.
pub view CloseButton(id: Text, progress: Progress?, is_early: Bool) {
  <button
    class.primary={progress is not none}
    on.click={
      if await dialog.confirm(
        "Close this survey?",
        detail: closing_warning(progress, is_early),
        accept: "Close it",
      ) {
        await Server.research.close(id)
      }
    }
  >
    "Close the survey"
  </button>
}

// People may start while this is being read, so it warns about them even if nobody is waiting yet.
fn closing_warning(progress: Progress?, is_early: Bool) -> Text {
  var outcome = "Anyone who has started and not answered will count as having abandoned it. Everyone will see both wordings and the results, and it can't be reopened."
  if is_early {
    outcome += " Its plan hasn't been reached, so the results will be marked “Stopped early” for good."
  }

  counts = progress else return "This is another researcher's survey. {outcome}"
  waiting = counts.started - counts.answered
  if waiting == 0 { return outcome }
  "{waiting.with_noun("person has", "people have")} yet to answer. {outcome}"
}
