import calls { Edit, Seen }
import server/access_test { Customer }
import server/scenarios { Reply, TestClient, anonymous }
import server/two_worlds
import ../share/plan { MainOutcome, Plan }
import ../share/question { Choice, Question }
import ../share/sides { Pair }
import ./account { joined, signed_in }
import ./main { play }
import ./people { id_of, invited }
import ./research {
  OwnSurvey, opened, planned, researcher, rewording, seen, spending, too_little, too_much,
}
import ./viewing { ballot_shown }
import ./taking_part { make_a_next }
import ./listing

// This fails if a user can see or change what's another's, or use what's only for staff. It finds
// each export by itself. Everyone may see and take an open survey, so those routes are shared, and
// the tests below cover what they have to hide. Each is named, so that a new one isn't let off too.
test "each route keeps users apart" with scenarios {
  set_time_limit(5m)
  access_test.run(play, set_up_users, [
    :shared("/_calls/account/join"),
    :shared("/_calls/reset/*"),
    :shared_reply("/_calls/listing/open_surveys"),
    :shared_reply("/_calls/listing/latest_results /_calls/listing/all_results"),
    :shared_input("/_calls/taking_part/start /_calls/taking_part/answer", "id"),
    :shared("/_calls/viewing/survey_page"),
  ])
}

// Each of these plays a scene twice, changing only a secret, and fails if any route then sends an
// outsider something different.
test "nothing tells a participant the other wording, or tells anyone else either one"
    with scenarios {
  set_time_limit(5m)

  // The admin could rightly get to see wording B by starting the survey, or by closing it.
  meant_to_tell: [Str] = ["POST /_calls/taking_part/start", "POST /_calls/research/close"]
  two_worlds.run(play, worlds => {
    (rita, ann, admin) = (researcher("rita"), joined("ann"), signed_in("admin"))
    id = opened(rita)
    _ = worlds.secretly_either(
      owner: rita,
      outsiders: [ann, admin, anonymous()],
      () => rita.post_call(Server.research.rewrite(id, rewording("Aid?"))),
      () => rita.post_call(Server.research.rewrite(id, rewording("Charity?"))),
    )

    make_a_next(id)
    for _ in 0..3 { ann.send(Server.taking_part.start(id)) }
    expect ann.send(Server.research.close(id)) fails e and e.kind is :forbidden
    expect ballot_shown(ann, id).wording == spending().wordings.a
    for outsider in [ann, admin, anonymous()] { try_researchers_calls(outsider, id) }
  }, except: meant_to_tell)
}

test "before closing, nothing tells anyone else about the main outcome, or that there is one"
    with scenarios {
  set_time_limit(5m)
  one = MainOutcome { name: "Thrifty", choice_ids: [too_much] }
  another = each(none, some(MainOutcome { name: "Unhappy", choice_ids: [too_little, too_much] }))
  two_worlds.run(
    play,
    worlds => {
      (rita, ann, admin) = (researcher("rita"), joined("ann"), signed_in("admin"))
      id = opened(rita)
      _ = worlds.secretly_either(
        owner: rita,
        outsiders: [ann, admin, anonymous()],
        () => plan_for(rita, id, one),
        () => plan_for(rita, id, another),
      )

      ann.send(Server.taking_part.start(id))
      ann.send(Server.taking_part.answer(id, too_much))
      for outsider in [ann, admin, anonymous()] { try_researchers_calls(outsider, id) }
    },
    except: ["POST /_calls/research/close"],
  )
}

fn plan_for(owner: TestClient, id: Str, outcome: MainOutcome?) -> Reply {
  change = Edit.of(spending(), planned(Plan { outcome, places: 20 }))
  owner.post_call(Server.research.rewrite(id, change))
}

test "before closing, nothing tells even the researcher what someone answered" with scenarios {
  set_time_limit(5m)
  two_worlds.run(
    play,
    worlds => {
      (rita, ann, bo) = (researcher("rita"), joined("ann"), joined("bo"))
      (admin, id) = (signed_in("admin"), opened(rita))
      for person in [ann, bo] { person.send(Server.taking_part.start(id)) }
      _ = worlds.secretly_either(
        owner: ann,
        outsiders: [rita, bo, admin],
        () => ann.post_call(Server.taking_part.answer(id, too_little)),
        () => ann.post_call(Server.taking_part.answer(id, too_much)),
      )
      rita.send(Server.research.delete(seen(opened(rita))))
      for outsider in [rita, bo, admin] { try_researchers_calls(outsider, id) }
    },
    except: ["POST /_calls/research/close"],
  )
}

test "before and after closing, nothing tells who got which wording or gave which answer"
    with scenarios {
  set_time_limit(5m)
  (do_they_answer, is_closed) = (each(false, true), each(false, true))
  two_worlds.run(play, worlds => {
    (rita, ann, bo, cy) = (researcher("rita"), joined("ann"), joined("bo"), joined("cy"))
    (admin, id) = (signed_in("admin"), opened(rita))

    // Each query is tried with the ids that the scene has met, so this makes it ask about people.
    _ = rita.send(Server.people.list())

    // Ann and Bo trade places, so all of the totals are the same in both worlds.
    _ = worlds.secretly_either(
      owner: ann,
      outsiders: [rita, cy, admin],
      () => take_turns(ann, bo, id, do_they_answer),
      () => take_turns(bo, ann, id, do_they_answer),
    )

    cy.send(Server.taking_part.start(id))
    cy.send(Server.taking_part.answer(id, too_much))
    if is_closed { rita.send(Server.research.close(id)) }
    rita.send(Server.research.delete(seen(opened(rita))))
    for outsider in [rita, cy, admin] { try_researchers_calls(outsider, id) }
  })
}

// The coin falls the same way in both worlds, and `second` gets the wording that `first` didn't.
fn take_turns(first: TestClient, second: TestClient, id: Str, do_they_answer: Bool) -> Reply {
  first.send(Server.taking_part.start(id))
  started = second.post_call(Server.taking_part.start(id))
  if not do_they_answer { return started }
  first.send(Server.taking_part.answer(id, too_little))
  second.post_call(Server.taking_part.answer(id, too_much))
}

test "nothing tells anyone else what's in a draft" with scenarios {
  set_time_limit(5m)
  two_worlds.run(play, worlds => {
    (rita, ann, admin) = (researcher("rita"), joined("ann"), signed_in("admin"))
    another = Question {
      title: "Speeches",
      introduction: "One question about free speech.",
      wordings: Pair { a: "Should we allow them?", b: "Should we forbid them?" },
      choices: [Choice { id: 0, label: "Yes" }, Choice { id: 1, label: "No" }],
    }

    _ = worlds.secretly_either(
      owner: rita,
      outsiders: [ann, admin],
      () => rita.post_call(Server.research.create(spending())),
      () => rita.post_call(Server.research.create(another)),
    )

    id = rita.send(Server.listing.own_surveys())[0].id
    admin.send(Server.research.close(opened(rita)))
    for outsider in [ann, admin] {
      try_researchers_calls(outsider, id)
      _ = outsider.post_call(Server.taking_part.start(id))
      _ = outsider.post_call(Server.taking_part.answer(id, too_much))
    }
  })
}

// The tests above only follow wordings that were saved. Any that came with the app could be copied
// into a survey, and then looked up by someone who is taking it.
test "until someone writes a survey, no route has a question to give out" with scenarios {
  play(() => {
    paths = scenarios.served_routes()
      .map(((_, path)) => path)
      .filter(path => { path.starts_with("/_calls/") and path != "/_calls/sign_out" })

    expect paths.has("/_calls/listing/own_surveys")
    for person in [anonymous(), joined("ann"), researcher("ravi"), signed_in("admin")] {
      for path in paths {
        reply = person.post(path, "\{}")
        expect reply.status() != 200 or not (reply.contains("?") or reply.contains("wording"))
      }
    }
  })
}

// `two_worlds` can't make up a question by itself.
fn try_researchers_calls(outsider: TestClient, id: Str) {
  var guess = spending()
  guess.wordings.b = "Aid?"
  guessed = Seen.of(OwnSurvey { id, question: guess })
  _ = outsider.post_call(Server.research.create(guess))
  _ = outsider.post_call(Server.research.rewrite(id, Edit.of(guess, spending())))
  _ = outsider.post_call(Server.research.open(guessed))
  _ = outsider.post_call(Server.research.delete(guessed))
  _ = outsider.post_call(Server.research.hand_over(id, "admin@example.com"))
}

test "only staff can tell what a member's email address is" with scenarios {
  set_time_limit(5m)
  two_worlds.run(play, worlds => {
    (admin, (bo, _)) = (signed_in("admin"), invited("bo"))
    _ = worlds.secretly_either(
      owner: admin,
      outsiders: [bo, anonymous()],
      () => admin.post_call(Server.people.invite("Ann", "ann@example.com", :participant)),
      () => admin.post_call(Server.people.invite("Ann", "amy@example.com", :participant)),
    )
    id = opened(admin)
    for outsider in [bo, anonymous()] {
      try_researchers_calls(outsider, id)
      _ = outsider.post_call(Server.taking_part.start(id))
      _ = outsider.post_call(Server.taking_part.answer(id, too_much))
    }
  })
}

// List what a lower role may use after `except`, so that a route that's added later is refused too.
const only_for_admins =
  "/_calls/people/* except /_calls/people/list /_calls/people/invite /_calls/people/withdraw"

// This is called for each of two users, on one server. If the test can't make an export work, it
// prints a line to add here, and a release waits for that.
fn set_up_users(name: Str) -> Customer {
  (user, signed_out, admin) = (joined(name), joined("old-{name}"), signed_in("admin"))
  expect signed_out.post("/_calls/sign_out", "").status() == 204
  ((clerk, _), (leaver, leaver_id)) =
    (invited("clerk-{name}", :researcher), invited("left-{name}", :researcher))

  // The test can't make up a question, so it needs some from people who are still on the staff.
  for staff in [clerk, leaver] { _ = staff.send(Server.research.create(spending())) }

  // The user is a researcher for a while, so that they end up owning surveys without being staff.
  admin.send(Server.people.set_role(id_of(admin, name), :researcher))
  _ = user.send(Server.research.create(Question { ..spending(), title: "A draft by {name}" }))
  run_surveys(user, clerk)
  admin.send(Server.people.set_role(id_of(admin, name), :participant))
  run_surveys(clerk, user)
  Customer {
    people: [user],
    staff: [copy admin, copy clerk],  // They may see every user's data.
    staff_only: ["/_calls/people/*", "/_calls/research/check_may_write", "/_calls/research/create"],
    refused: [(signed_out, "/_calls/account/me"), (clerk, only_for_admins)],
    leavers: [(leaver, admin.new_call(Server.people.set_disabled(leaver_id, true)))],
  }
}

// Sends each of a survey's calls once, for the test to copy.
fn run_surveys(owner: TestClient, participant: TestClient) {
  (kept, rewritten, deleted, closed) = (opened(owner), opened(owner), opened(owner), opened(owner))
  participant.send(Server.taking_part.start(kept))
  participant.send(Server.taking_part.answer(kept, too_much))
  _ = owner.send(Server.research.rewrite(rewritten, rewording("Aid?")))
  owner.send(Server.research.delete(seen(deleted)))
  owner.send(Server.research.close(closed))
  _ = owner.send(Server.research.hand_over(opened(owner), "admin@example.com"))
}
