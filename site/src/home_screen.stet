// The first screen has the surveys that are open, and those that closed most recently.
import icons { Icon }
import widgets/relative_time { RelativeTime }
import ../../share/comparison
import ../../share/sides { Side }
import ../../share/tally { Tally }
import ../../src/account
import ../../src/listing { ClosedSurvey, OpenSurvey, Standing }
import ./findings
import ./layout { Shell }
import ./plan_facts { PlanFacts }
import ./typed { Typed }

view HomeScreen() at "/" in Shell {
  live me = await Server.account.me()
  live open = await Server.listing.open_surveys()
  live latest = await Server.listing.latest_results()

  <header>
    <hgroup>
      <h1>"Take part"</h1>
      <p>"Each survey is one question, asked in two ways. You'll get one of them."</p>
    </hgroup>
    if @me.is_researcher {
      <a class="button primary" href="/research/new"><Icon name={icons.plus}/>"New survey"</a>
    }
  </header>
  if @open.is_empty() {
    <p class="empty">"No surveys are open right now. New ones will appear here."</p>
  }
  <ul class="cards open">
    for survey in @open { <OpenCard survey={survey}/> }
  </ul>
  if not @latest.is_empty() {
    <section>
      <header><h2>"Latest results"</h2><a href="/results">"All results"</a></header>
      <ul class="cards closed">
        for survey in @latest { <ClosedCard survey={survey}/> }
      </ul>
    </section>
  }
  if not @me.is_researcher {
    <p class="muted">"To run a survey of your own, ask an admin to make you a researcher."</p>
  }
}

view OpenCard(survey: OpenSurvey) {
  <li class="card">
    <h3><a href="/surveys/{survey.id}"><Typed text={survey.title}/></a></h3>
    <p class="summary" dir="auto">{survey.introduction}</p>
    <small>
      <Typed text={survey.researcher}/>
      if survey.uptake is none { " · {survey.started.with_commas()} started" }
    </small>
    <PlanFacts uptake={survey.uptake} deadline={survey.deadline}/>
    <StandingBadge standing={survey.standing}/>
  </li>
}

view StandingBadge(standing: Standing) {
  match standing {
    :unfinished => <span class="badge warning">"Waiting for your answer"</span>
    :not_started => <span class="badge primary">"Ready to start"</span>
    :answered => <span class="badge success">"You've answered"</span>
    :full => <span class="badge">"Full"</span>
    :handed_over => <span class="badge">"You handed it over"</span>
    :researcher => <span class="badge">"Your survey"</span>
  }
}

view ClosedCard(survey: ClosedSurvey) {
  <li class="card">
    <h3><a href="/surveys/{survey.id}"><Typed text={survey.title}/></a></h3>
    <Thumbnail counts={survey.tally}/>
    <p class="summary">{findings.headline(comparison.finding(survey.tally, survey.outcome))}</p>
    <small>
      <Typed text={survey.researcher}/>
      " · Closed "
      <RelativeTime at={survey.closed_at} is_past={true}/>
    </small>
    if survey.took_part { <span class="badge success">"You took part"</span> }
  </li>
}

// A pair of columns for each choice. The sentence under it says what it shows.
view Thumbnail(counts: Tally) {
  <div class="thumbnail" aria-hidden="true">
    for i, choice in comparison.choices(counts) key i {
      <div>
        for side in Side.all key side {
          <span
            class="side-{side.name}"
            style.height="{choice.shares.at(side).percent() else 0}%"
          ></span>
        }
      </div>
    }
  </div>
}
