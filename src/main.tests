// Scenes run the real main on a simulated network, disk and clock.
import calls { Edit, Seen }
import server/scenarios { TestClient }
import ../share/plan { Plan }
import ../share/sides { Pair, Side }
import ./account { joined }  // so that stet eval has it
import ./closing { friday, jump_to }
import ./listing { Standing, Status }
import ./research { OwnSurvey, planned, researcher, spending }
import ./viewing { OwnPart, ballot_shown, content_shown, progress_shown, results_shown }

// Starts the server and runs a scene. Put any settings that the server needs here, as in "LIMIT=5".
pub fn play(scene: fn()) {
  settings: [Str] = [
    "ADMIN_EMAIL=admin@example.com",
    "ADMIN_PASSWORD=a-password",
    "SMTP={scenarios.mail_relay_address("smtp")}",
    "MAIL_FROM=app@example.com",
    "SITE_URL=https://app.example",
  ]

  scenarios.run(main, settings: settings, scene)
}

// ## Against a plain model, which is written from NOTES.md

type Person = rita | ann | bo | cy  // Rita wrote the surveys, and only Ann isn't a researcher.
type Position = Int where 0 <= it < 3
type DaysAhead = Int where -1 <= it <= 2

type Deed =
  | open
  | start
  | answer(Position)
  | start_and_answer(Position)
  | close
  | delete
  | hand_to(Person)
  | crash
  | set_deadline(DaysAhead?)
  | next_day

data Step { person: Person, deed: Deed, is_in_first: Bool }
type Steps = List<Step> where it.size <= 24

data Starter { person: Person, side: Side, choice_id: Int? = none }

// The status is none once it's been deleted.
data ModelSurvey {
  id: Text,
  status: Status?,
  researcher: Person = :rita,
  givers: List<Person> = [],
  starters: List<Starter> = [],
  deadline: Moment? = none,
}

test "whatever people do in two surveys, each is shown what a plain model says" (steps: Steps)
    with scenarios {
  set_time_limit(2m)
  follow(steps)
}

test "the model agrees about a survey that runs its whole course" with scenarios {
  deeds: List<(Person, Deed)> = [
    (:ann, :start_and_answer(0)), (:bo, :start), (:cy, :start_and_answer(2)), (:ann, :answer(1)),
    (:rita, :delete), (:rita, :crash), (:rita, :close), (:bo, :answer(0)), (:rita, :open),
  ]
  follow(deeds.map(((person, deed)) => Step { person, deed, is_in_first: true }))
}

test "the model agrees about a survey that meets its deadline" with scenarios {
  deeds: List<(Person, Deed)> = [
    (:rita, :set_deadline(0)), (:rita, :open), (:rita, :set_deadline(2)), (:rita, :open),
    (:ann, :start), (:rita, :set_deadline(none)), (:bo, :next_day), (:bo, :start_and_answer(1)),
    (:bo, :next_day), (:ann, :answer(0)), (:cy, :start), (:rita, :close),
  ]
  is_in_first = each(true, false)
  follow(deeds.map(((person, deed)) => Step { person, deed, is_in_first }))
}

test "the model agrees about a survey that changes hands" with scenarios {
  deeds: List<(Person, Deed)> = [
    (:rita, :hand_to(:ann)), (:rita, :hand_to(:bo)), (:rita, :hand_to(:cy)), (:rita, :delete),
    (:bo, :set_deadline(1)), (:bo, :open), (:rita, :start), (:cy, :start), (:bo, :hand_to(:cy)),
    (:bo, :hand_to(:rita)), (:bo, :start_and_answer(0)), (:cy, :answer(1)), (:rita, :hand_to(:bo)),
    (:ann, :crash), (:rita, :close), (:ann, :next_day), (:bo, :hand_to(:rita)),
  ]
  is_in_first = each(true, false)
  follow(deeds.map(((person, deed)) => Step { person, deed, is_in_first }))
}

fn follow(steps: [Step]) {
  play(() => {
    clients = [researcher("rita"), joined("ann"), researcher("bo"), researcher("cy")]
    var surveys = [
      ModelSurvey { id: research.opened(clients[0]), status: :open },
      ModelSurvey { id: clients[0].send(Server.research.create(spending())), status: :draft },
    ]
    var today = friday()
    jump_to(today)
    for step in steps {
      edit survey = surveys[if step.is_in_first { 0 } else { 1 }]
      take_step(edit survey, clients[Int(step.person)], step.person, step.deed, edit today)
      for edit either in surveys {
        if either.status is some(:open) and has_passed(either.deadline, today) {
          either.status = :closed
        }
      }

      for person in Person.all {
        for shown in surveys {
          expect_page(shown, clients[Int(person)], person)
          expect_lists(shown, clients[Int(person)], person)
        }
      }
    }
  })
}

fn has_passed(deadline: Moment?, today: Moment) -> Bool { deadline is some(at) and at <= today }

fn take_step(
  edit survey: ModelSurvey,
  client: TestClient,
  person: Person,
  deed: Deed,
  edit today: Moment,
) {
  (id, question) = (copy survey.id, planned(Plan { deadline: survey.deadline }))
  seen = Seen.of(OwnSurvey { id, question })
  match deed {
    :open => {
      is_due = person == survey.researcher
        and survey.status is some(:draft | :open)
        and not has_passed(survey.deadline, today)
      expect_reply(client.post_call(Server.research.open(seen)), is_due)
      if is_due { survey.status = :open }
    }
    :start => start_in(edit survey, client, person)
    :answer(position) => answer_in(edit survey, client, person, position)
    :start_and_answer(position) => {
      start_in(edit survey, client, person)
      answer_in(edit survey, client, person, position)
    }
    :close => {
      is_due = person == survey.researcher and survey.status is some(:open | :closed)
      expect_reply(client.post_call(Server.research.close(id)), is_due)
      if is_due { survey.status = :closed }
    }
    :delete => {
      is_due =
        person == survey.researcher and survey.status is not none and survey.starters.is_empty()
      expect_reply(client.post_call(Server.research.delete(seen)), is_due)
      if is_due { survey.status = none }
    }
    :set_deadline(days_ahead) => {
      deadline = days_ahead.map(days => today + 24h * days)
      is_due = person == survey.researcher
        and survey.starters.is_empty()
        and (survey.status is some(:draft)
          or (survey.status is some(:open) and not has_passed(deadline, today)))
      change = Edit.of(question, planned(Plan { deadline }))
      expect_reply(client.post_call(Server.research.rewrite(id, change)), is_due)
      if is_due { survey.deadline = deadline }
    }
    :hand_to(colleague) => {
      is_due = person == survey.researcher
        and survey.status is some(:draft | :open)
        and colleague != person
        and colleague is not :ann
        and not survey.starters.any(it => it.person == colleague)
      handing = Server.research.hand_over(id, "{colleague.name}@example.com")
      expect_reply(client.post_call(handing), is_due)
      if is_due {
        survey.researcher = colleague
        survey.givers.push(person)
      }
    }
    :next_day => {
      today += 24h
      jump_to(today)
      scenarios.wait(3s)
    }
    :crash => {
      scenarios.kill()
      scenarios.start([])
    }
  }
}

fn start_in(edit survey: ModelSurvey, client: TestClient, person: Person) {
  is_due =
    person != survey.researcher and not survey.givers.has(person) and survey.status is some(:open)
  expect_reply(client.post_call(Server.taking_part.start(survey.id)), is_due)
  if not is_due or survey.starters.any(it => it.person == person) { return }
  has_a = ballot_shown(client, survey.id).wording == spending().wordings.a
  survey.starters.push(Starter { person, side: if has_a { :a } else { :b } })
  sizes = survey.count(_ => true)
  expect (sizes.a - sizes.b).abs() <= 1
}

fn answer_in(edit survey: ModelSurvey, client: TestClient, person: Person, position: Position) {
  choice_id = spending().choices[position].id
  var is_due = false
  for edit starter in survey.starters {
    if starter.person != person or survey.status is not some(:open) { continue }
    if starter.choice_id is none { starter.choice_id = choice_id }
    is_due = starter.choice_id == choice_id
  }

  expect_reply(client.post_call(Server.taking_part.answer(survey.id, choice_id)), is_due)
}

// A 500 would mean that a mutation left it to the rules to refuse.
fn expect_reply(reply: scenarios.Reply, is_due: Bool) {
  expect if is_due { reply.status() == 200 } else { 400 <= reply.status() < 500 }
}

fn ModelSurvey.count(self, counts: fn(Starter) -> Bool) -> Pair<Int> {
  Pair {
    a: @starters.count(it => it.side is :a and counts(it)),
    b: @starters.count(it => it.side is :b and counts(it)),
  }
}

fn expect_page(survey: ModelSurvey, client: TestClient, person: Person) {
  own = survey.starters.first_where(it => it.person == person)
  if survey.status is none or (survey.status is some(:draft) and person != survey.researcher) {
    expect content_shown(client, survey.id) fails e and e.kind is :not_found
  } else if survey.status is some(:closed) {
    results = results_shown(client, survey.id)
    expect results.tally.choices.map(it => it.people)
      == spending().choices.map(choice => survey.count(it => it.choice_id == choice.id))
    expect results.tally.abandoned == survey.count(it => it.choice_id is none)
    expect results.own_part == own.map(it => OwnPart { side: it.side, chosen_id: it.choice_id })
  } else if person == survey.researcher {
    progress = progress_shown(client, survey.id)
    expect progress.started == survey.starters.size
    expect progress.answered == survey.starters.count(it => it.choice_id is not none)
    expect progress.is_frozen == (survey.starters.size > 0)
  } else if own is some(starter) {
    ballot = ballot_shown(client, survey.id)
    expect ballot.wording == spending().wordings.at(starter.side)
    expect ballot.chosen_id == starter.choice_id
  } else if survey.givers.has(person) {
    expect content_shown(client, survey.id) is :handed_over
  } else {
    expect content_shown(client, survey.id) is :invitation
  }
}

fn expect_lists(survey: ModelSurvey, client: TestClient, person: Person) {
  own = survey.starters.first_where(it => it.person == person)
  standing: Standing = match own {
    none if person == survey.researcher => :researcher
    none => if survey.givers.has(person) { :handed_over } else { :not_started }
    some(starter) => if starter.choice_id is none { :unfinished } else { :answered }
  }

  open = client.send(Server.listing.open_surveys()).first_where(it => it.id == survey.id)
  expect (open is not none) == (survey.status is some(:open))
  if open is some(row) {
    expect row.standing == standing and row.started == survey.starters.size
    expect row.researcher == survey.researcher.name
  }

  closed = client.send(Server.listing.all_results()).first_where(it => it.id == survey.id)
  expect (closed is not none) == (survey.status is some(:closed))
  if closed is some(row) {
    expect row.took_part == (own is not none) and row.researcher == survey.researcher.name
    expect row.tally == results_shown(client, survey.id).tally
  }

  owned = client.send(Server.listing.own_surveys()).first_where(it => it.id == survey.id)
  expect owned?.status == if person == survey.researcher { survey.status } else { none }
}
