// A survey's own screen. The server says which of its faces this person gets.
import browser
import icons { Icon }
import locale
import widgets/toasts
import ../../src/research { OwnSurvey }
import ../../src/viewing { Progress, SurveyPage }
import ./ballot { BallotCard, Invitation }
import ./download { DownloadButton }
import ./handover { HandOverButton }
import ./layout { Shell }
import ./plan_facts { PlanFacts }
import ./progress { CloseButton, DeleteButton, ProgressReport, UnfrozenButtons }
import ./results { ResultsReport }
import ./typed { Typed }

view SurveyScreen(id: Text) at "/surveys/{id}" in Shell {
  live survey = await Server.viewing.survey_page(id)

  <title>{@survey.title}</title>
  <header class.centered={@survey.content is :invitation | :handed_over | :ballot(_)}>
    <hgroup>
      <h1><Typed text={@survey.title}/></h1>
      <p>
        "Asked by " <Typed text={@survey.researcher}/>
        if @survey.content is :results(found) {
          " · Closed on {locale.moment_date(found.closed_at)}"
        }
      </p>
      if @survey.content is not :results(_) {
        <PlanFacts uptake={@survey.uptake} deadline={@survey.deadline}/>
      }
    </hgroup>
    <SurveyButtons id={id} survey={@survey}/>
  </header>
  match @survey.content {
    :invitation => <Invitation
      id={id}
      introduction={@survey.introduction}
      is_full={@survey.uptake?.is_full() == true}
    />
    :handed_over => <HandedOver/>
    :ballot(asked) => <BallotCard id={id} ballot={asked}/>
    :progress(so_far) => <ProgressReport id={id} progress={so_far}/>
    :results(found) => <ResultsReport results={found}/>
  }
}

view HandedOver() {
  <p class="alert centered" role="status">
    "You handed this survey over. You can't take part in one that has been yours, but its results will appear here when it closes."
  </p>
}

view SurveyButtons(id: Text, survey: SurveyPage) {
  live own: Progress? = if survey.content is :progress(so_far) { so_far } else { none }

  <div class="row">
    if @own?.is_draft != true { <CopyLinkButton/> }
    if survey.deletable is some(question) { <DeleteButton survey={OwnSurvey { id, question }}/> }
    if @own is not none { <HandOverButton id={id}/> }
    if @own is some(own) and not own.is_frozen {
      <UnfrozenButtons survey={OwnSurvey { id, question: own.question }} is_draft={own.is_draft}/>
    }
    if survey.content is :results(found) { <DownloadButton results={found}/> }
    if survey.may_close {
      <CloseButton id={id} progress={@own} is_early={survey.would_stop_early}/>
    }
  </div>
}

view CopyLinkButton() {
  <button
    class="ghost"
    on.click={
      if await Clipboard.write(window.location.href) {
        toasts.show("The link has been copied.", kind: :success)
      } else {
        toasts.show(
          "This browser wouldn't copy it. Copy the address from its bar instead.",
          kind: :warning,
        )
      }
    }
  >
    <Icon name={icons.link}/>
    "Copy link"
  </button>
}
