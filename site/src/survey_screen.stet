// A survey's own screen. The server says which of its faces this person gets.
import ../../src/viewing
import ./ballot { BallotCard, Invitation }
import ./layout { Shell }

view SurveyScreen(id: Text) at "/surveys/{id}" in Shell {
  live survey = await Server.viewing.survey_page(id)

  <title>{@survey.title}</title>
  <header class.centered={@survey.content is :invitation | :ballot(_)}>
    <hgroup>
      <h1>{@survey.title}</h1>
      <p>"Asked by {@survey.researcher}"</p>
    </hgroup>
  </header>
  match @survey.content {
    :invitation => <Invitation id={id} introduction={@survey.introduction}/>
    :ballot(asked) => <BallotCard id={id} ballot={asked}/>
    :progress(_) => <p>"This is your survey."</p>
    :results(_) => <p>"This survey has closed."</p>
  }
}
