import tasks
import test_tabs { BrowserTab, css }
import server/scenarios { TestClient, anonymous }
import ../share/plan { MainOutcome, Plan }
import ../share/question { Choice, Label, Wording }
import ./account { joined, signed_in }
import ./closing { friday, jump_to }
import ./main { play }
import ./people { id_of, invited }
import ./taking_part { make_a_next }
import ./viewing { ballot_shown, content_shown, progress_shown, results_shown }
import ./listing

with scenarios

// The choices' ids aren't their positions, so that a test notices if the two are mixed up.
pub const too_little = 30
pub const about_right = 10
pub const too_much = 20

pub fn spending() -> Question {
  Question {
    title: "Public spending",
    introduction: "One question about the budget.",
    wordings: Pair {
      a: "How much do we spend on welfare?",
      b: "How much do we spend on assistance to the poor?",
    },
    choices: [
      Choice { id: too_little, label: "Too little" },
      Choice { id: about_right, label: "About right" },
      Choice { id: too_much, label: "Too much" },
    ],
  }
}

pub fn researcher(name: Str) -> TestClient { invited(name, :researcher).0 }

pub fn seen(id: Str) -> Seen<OwnSurvey> { Seen.of(OwnSurvey { id, question: spending() }) }

// Writes a survey and opens it, and returns its id.
pub fn opened(owner: TestClient, question: Question = spending()) -> Text {
  id = owner.send(Server.research.create(question))
  owner.send(Server.research.open(Seen.of(OwnSurvey { id, question })))
  id
}

pub fn planned(plan: Plan) -> Question { Question { ..spending(), plan } }

// The choices' ids are 1 to 5, and the main outcome takes in the first two.
pub fn five_point() -> Question {
  labels: List<Label> = [
    "Strongly favor", "Somewhat favor", "Neither", "Somewhat oppose", "Strongly oppose",
  ]
  Question {
    ..spending(),
    choices: List.filled_by(5, i => Choice { id: i + 1, label: labels[i] }),
    plan: Plan { outcome: MainOutcome { name: "Favor", choice_ids: [1, 2] } },
  }
}

// A change to the second wording of `spending`.
pub fn rewording(wording: Wording) -> Edit<Question> {
  var changed = spending()
  changed.wordings.b = wording
  Edit.of(spending(), changed)
}

test "only a researcher can write a survey" {
  play(() => {
    creating = Server.research.create(spending())
    _ = researcher("rita").send(creating)
    expect joined("ann").send(creating) fails e and e.message.starts_with("Only researchers")
    expect anonymous().send(creating) fails e and e.kind is :signed_out
  })
}

test "the wordings have to differ, and so do the choices" {
  play(() => {
    rita = researcher("rita")
    var same_wordings = spending(), same_labels = spending(), same_ids = spending()
    same_wordings.wordings.b = " How much do we  spend on welfare?"
    same_labels.choices[2].label = "too LITTLE "
    same_ids.choices[2].id = too_little
    expect rita.send(Server.research.create(same_wordings)) fails e
      and e.message.starts_with("The two wordings are the same.")
    for question in [same_labels, same_ids] {
      expect rita.send(Server.research.create(question)) fails e
        and e.message.contains("is offered twice")
    }
  })
}

test "a survey is refused if its wordings or choices only look the same, or one looks blank" {
  play(() => {
    var pasted = spending()
    match each(0..3) {
      0 => pasted.wordings.b = "How much do we spend on\u{a0}welfare?"
      1 => pasted.choices[2].label = "Too  little"
      else => pasted.wordings.b = "\u{200b}"
    }

    expect researcher("rita").send(Server.research.create(pasted)) fails e and e.kind is :invalid
  })
}

test "an invisible mark isn't a difference or a title, in a new survey or an edit" {
  play(() => {
    rita = researcher("rita")
    id = opened(rita)
    for mark in "\u{202a}\u{202c}\u{2066}\u{2069}\u{61c}\u{2063}\u{34f}\u{3164}".chars {
      var wordings = spending(), choices = spending()
      wordings.wordings = Pair { a: "Is it fair?", b: "Is it fair?{mark}" }
      choices.choices = [Choice { id: 1, label: "Yes" }, Choice { id: 2, label: "Yes{mark}" }]
      expect_refused(rita, id, wordings, "The two wordings are the same.")
      expect_refused(rita, id, choices, "is offered twice")
      expect_refused(rita, id, Question { ..spending(), title: "{mark}" }, "The title looks blank.")
    }

    expect_refused(rita, id, Question { ..spending(), title: "\u{fe0f}" }, "The title looks blank.")
  })
}

fn expect_refused(owner: TestClient, id: Str, question: Question, reason: Str) {
  expect owner.post_call(Server.research.create(question)).contains(reason)
  expect owner.post_call(Server.research.rewrite(id, Edit.of(spending(), question)))
    .contains(reason)
}

test "a joiner tells two emoji apart, and a wording is saved with its marks" {
  play(() => {
    (rita, question) = (
      researcher("rita"),
      Question {
        ..spending(),
        wordings: Pair { a: "\u{202a}Is it fair?\u{202c}", b: "Is it just?" },
        choices: [
          Choice { id: 1, label: "\u{1f469}\u{200d}\u{1f4bb}" },
          Choice { id: 2, label: "\u{1f469}\u{1f4bb}" },
        ],
      },
    )
    expect progress_shown(rita, opened(rita, question)).question == question
  })
}

test "nobody else can read or change a survey, or tell that a draft exists" {
  play(() => {
    rita = researcher("rita")
    (draft_id, open_id) = (rita.send(Server.research.create(spending())), opened(rita))
    for other in [joined("ann"), researcher("sam"), signed_in("admin")] {
      expect_refusals(other, draft_id, :not_found)
      expect_refusals(other, open_id, :forbidden)
    }
  })
}

fn expect_refusals(other: TestClient, id: Str, kind: calls.CallErrorKind) {
  expect other.send(Server.research.question_of(id)) fails e and e.kind == kind
  expect other.send(Server.research.rewrite(id, rewording("Aid?"))) fails e and e.kind == kind
  expect other.send(Server.research.open(seen(id))) fails e and e.kind == kind
  expect other.send(Server.research.delete(seen(id))) fails e and e.kind == kind
}

test "a screen that's out of date can't rewrite, open or delete a survey" {
  play(() => {
    rita = researcher("rita")
    id = rita.send(Server.research.create(spending()))
    question = rita.send(Server.research.rewrite(id, rewording("Aid?")))
    expect rita.send(Server.research.rewrite(id, rewording("Charity?"))) fails _
    expect rita.send(Server.research.open(seen(id))) fails e and e.code == "changed_elsewhere"
    expect rita.send(Server.research.delete(seen(id))) fails e and e.code == "changed_elsewhere"
    expect rita.send(Server.research.question_of(id)).wordings.b == "Aid?"

    rita.send(Server.research.delete(Seen.of(OwnSurvey { id, question })))
    expect rita.send(Server.research.question_of(id)) fails e and e.kind is :not_found
  })
}

test "each part of a plan can be added, changed or removed, until someone starts" {
  (one, another) = each(
    (Plan { places: 20 }, Plan { places: 40 }),
    (Plan { deadline: friday() }, Plan { deadline: friday() + 1h }),
    (
      Plan { outcome: MainOutcome { name: "Too much", choice_ids: [too_much] } },
      Plan { outcome: MainOutcome { name: "Too much", choice_ids: [about_right, too_much] } },
    ),
  )
  play(() => {
    (rita, ann) = (researcher("rita"), joined("ann"))
    for (was, now) in [(Plan {}, one), (one, another), (one, Plan {})] {
      (unstarted, started) = (opened(rita, planned(was)), opened(rita, planned(was)))
      ann.send(Server.taking_part.start(started))
      change = Edit.of(planned(was), planned(now))
      _ = rita.send(Server.research.rewrite(unstarted, change))
      expect rita.send(Server.research.rewrite(started, change)) fails e
        and e.message.contains("frozen")
      expect [unstarted, started].map(id => progress_shown(rita, id).question.plan) == [now, was]
    }
  })
}

// ## Through the page

test "a researcher writes a survey, and is told of their mistakes" with test_tabs {
  play(() => {
    rita = researcher("rita")
    tab = rita.open_tab("/research/new")
    tab.type("Title", " ")
    tab.type("Wording A", "Should we allow it?")
    tab.type("Wording B", "Should we allow it?")
    tab.type("Choice 1", "Yes")
    tab.type("Choice 2", "No")
    expect tab.is_disabled("Remove Choice 1")
    tab.click("Save draft")
    expect tab.is_visible("Enter a title of up to 80 characters.")
    tab.type("Title", "Speeches")
    tab.click("Save draft")
    expect tab.has_text(css("form"), "The two wordings are the same.")

    tab.type("Wording B", "Should we tolerate it?")
    expect tab.texts(css("mark")) == ["allow", "tolerate"]
    tab.click("Save draft")
    saved = progress_shown(rita, tab.address().replace("/surveys/", ""))
    expect saved.is_draft and saved.question.choices.map(it => it.label) == ["Yes", "No"]
    expect saved.question.wordings == Pair { a: "Should we allow it?", b: "Should we tolerate it?" }
  })
}

test "an introduction or a choice of just invisible marks is shown as blank" with test_tabs {
  play(() => {
    rita = researcher("rita")
    id = opened(rita, Question { ..five_point(), introduction: "\u{202c} \u{fe0f}" })
    expect joined("ann").open_tab("/surveys/{id}").count(css(".introduction")) == 0
    tab = rita.open_tab("/surveys/{id}")
    tab.click("Show the question")
    expect tab.texts(css(".details h2")) == ["Both groups choose from", "Main outcome"]
    tab.click("Edit")
    tab.type("Choice 3", "\u{3164}")
    expect tab.is_visible("Choice 3 (blank)")
  })
}

test "a researcher who takes a colleague's survey doesn't find its other wording in the editor"
    with test_tabs {
  play(() => {
    id = opened(researcher("rita"))
    make_a_next(id)
    tab = researcher("ravi").open_tab("/surveys/{id}")
    tab.click("Start")
    expect tab.received_text().contains("welfare")
    tab.visit("/research/new")
    expect tab.is_visible("Save draft")
    expect not tab.received_text().contains("assistance to the poor")

    tab.visit("/surveys/{id}")
    tab.click("Too much")
    tab.click("Send my answer")
    expect tab.is_visible("You answered Too much")
  })
}

test "the editor has a tip on each kind of change, with its source" with test_tabs {
  play(() => {
    ravi = researcher("ravi")
    tab = ravi.open_tab(
      if each(true, false) { "/research/new" } else { "/research/{opened(ravi)}/edit" }
    )
    expect tab.texts(css(".tips h3"))
      == ["A loaded label", "A gain or a loss", "An anchoring number"]
    expect tab.texts(css(".tips small")) == [
      "After the General Social Survey, 1984",
      "After McNeil, Pauker, Sox and Tversky, 1982",
      "After Jacowitz and Kahneman, 1995",
    ]
  })
}

test "a participant doesn't get the editor" with test_tabs {
  play(() => {
    tab = joined("ann").open_tab("/research/new")
    expect tab.has_text(css("h1"), "Only researchers can write surveys.")
  })
}

test "no button in the editor offers a question, or fills one in" with test_tabs {
  play(() => {
    tab = researcher("ravi").open_tab("/research/new")
    labels = tab.texts(css("main button")).filter(label => not label.is_blank())
    expect labels.has("Add a choice")
    for label in labels {
      tab.click(label)
      expect tab.count(test_tabs.role(:menuitem)) == 0 and not tab.screen().contains("?")
      expect fields_of(tab).all(field => field.is_empty())
    }
  })
}

test "choices can be added, removed and put in order" with test_tabs {
  play(() => {
    rita = researcher("rita")
    id = opened(rita)
    tab = rita.open_tab("/research/{id}/edit")
    tab.click("Add a choice")
    tab.type("Choice 4", "Not sure")
    tab.click("Add a choice")
    tab.click("Remove Choice 5")
    tab.click("Remove Choice 2")
    tab.press_in("Move Choice 1", "space")
    tab.press("down")
    tab.press("space")
    tab.click("Save")
    expect progress_shown(rita, id).question.choices.map(it => it.label)
      == ["Too much", "Too little", "Not sure"]
  })
}

test "a new survey with a third choice is still there after a reload" with test_tabs {
  play(() => {
    tab = researcher("rita").open_tab("/research/new")
    tab.type("Wording A", "Should we allow it?")
    tab.click("Add a choice")
    tab.type("Choice 3", "Not sure")
    tab.reload()
    expect tab.value("Wording A") == "Should we allow it?" and tab.value("Choice 3") == "Not sure"
  })
}

test "an editor that was open when someone started is told that it's too late" with test_tabs {
  play(() => {
    rita = researcher("rita")
    id = opened(rita)
    tab = rita.open_tab("/research/{id}/edit")
    tab.type("Wording B", "Aid?")
    joined("ann").send(Server.taking_part.start(id))
    tab.click("Save")
    expect tab.has_text(css("form"), "Someone has started this survey, so it's frozen.")
    expect progress_shown(rita, id).question == spending()
  })
}

test "the editor takes an even number of places from 20 to 100,000, or none" with test_tabs {
  play(() => {
    rita = researcher("rita")
    id = opened(rita)
    tab = rita.open_tab("/research/{id}/edit")
    for refused in ["18", "21", "100002"] {
      tab.type("Places", refused)
      tab.click("Save")
      expect tab.is_visible("Enter an even number from 20 to 100,000.")
    }

    tab.type("Places", "100,000")
    tab.click("Save")
    expect tab.is_visible("0 of 100,000 places taken")
    tab.click("Edit")
    tab.type("Places", "")
    tab.click("Save")
    expect progress_shown(rita, id).question == spending() and tab.count(css(".plan")) == 0
  })
}

test "a new survey gets a main outcome, unless that has a blank name, or all the choices or none"
    with test_tabs {
  play(() => {
    tab = researcher("rita").open_tab("/research/new")
    for field in ["Title", "Wording A", "Wording B"] { tab.type(field, "My {field}") }
    tab.type("Choice 1", "Yes")
    tab.type("Choice 2", "No")
    tab.click("Choose a main outcome")
    for (name, ticked, refusal) in [
      (" ", "Yes", "Enter a name of up to 120 characters."),
      ("\u{200b}", "No", "The main outcome's name looks blank."),
    ] {
      tab.type("Main outcome's name", name)
      tab.click(ticked)
      tab.click("Save draft")
      expect tab.has_text(css("form"), refusal)
    }

    tab.type("Main outcome's name", "No")
    tab.click("Save draft")
    expect tab.has_text(css("form"), "The main outcome takes in all of the choices")
    for box in ["Yes", "No", "Save draft"] { tab.click(box) }
    expect tab.has_text(css("form"), "The main outcome takes in none of the choices")
    for box in ["No", "Save draft"] { tab.click(box) }
    expect tab.is_visible("No (“No”)")

    for next in ["Edit", "Choose a main outcome", "Save"] { tab.click(next) }
    expect tab.is_visible("Both groups choose from") and not tab.is_visible("Main outcome")
  })
}

test "a main outcome follows a choice that's renamed and moved, and drops one that's removed"
    with test_tabs {
  play(() => {
    rita = researcher("rita")
    id = rita.send(Server.research.create(five_point()))
    tab = rita.open_tab("/research/{id}/edit")
    tab.type("Choice 2", "Lean toward")
    tab.press_in("Move Choice 2", "space")
    for key in ["down", "down", "down", "space"] { tab.press(key) }
    expect tab.is_checked("Lean toward") and not tab.is_checked("Neither")
    tab.click("Save")
    expect tab.texts(css(".details li"))[4] == "Lean toward"
    expect tab.is_visible("Favor (“Strongly favor” or “Lean toward”)")

    for next in ["Edit", "Remove Choice 1", "Save"] { tab.click(next) }
    expect tab.is_visible("Favor (“Lean toward”)")
    for next in ["Edit", "Remove Choice 4", "Save"] { tab.click(next) }
    expect tab.has_text(css("form"), "The main outcome takes in none of the choices")
    expect progress_shown(rita, id).question.plan.outcome
      == MainOutcome { name: "Favor", choice_ids: [2] }
  })
}

test "with places and a main outcome, the editor gives the gap that the study would find"
    with test_tabs {
  play(() => {
    rita = researcher("rita")
    (tab, gap) =
      (rita.open_tab("/research/{opened(rita, five_point())}/edit"), css("output strong"))
    for places in ["", "18", "21"] {
      tab.type("Places", places)
      expect tab.count(gap) == 0
    }

    for (places, points) in [(20, 63), (200, 20), (400, 14), (782, 11), (784, 10)] {
      tab.type("Places", "{places}")
      expect tab.texts(gap) == ["{points} points"]
    }

    tab.click("Choose a main outcome")
    expect tab.count(gap) == 0
  })
}

test "a deadline that's half typed stops the form, and one that's rubbed out is removed"
    with test_tabs {
  play(() => {
    rita = researcher("rita")
    (id, field) = (opened(rita, planned(Plan { deadline: friday() })), "Deadline (UTC)")
    tab = rita.open_tab("/research/{id}/edit")
    _ = tab.bounding_box(field)  // This moves the test to Chromium, whose field has parts.
    tab.focus(field)
    for _ in 0..6 {
      tab.press("backspace")
      tab.press("right")
    }

    tab.click("Save")
    expect progress_shown(rita, id).question == spending()

    tab.click("Edit")
    tab.focus(field)
    for digit in "03052027".chars { tab.press("{digit}") }
    tab.click("Save")
    expect tab.count(css(".field-error")) == 1 and tab.address().ends_with("/edit")
  })
}

// ## Work that hasn't been saved

type Work = title | introduction | wording_a | wording_b | label | new_choice | other_choices

fn do_work(tab: BrowserTab, work: Work) {
  match work {
    :title => tab.type("Title", "Mine")
    :introduction => tab.type("Introduction (optional)", "Mine")
    :wording_a => tab.type("Wording A", "Mine")
    :wording_b => tab.type("Wording B", "Mine")
    :label => tab.type("Choice 2", "Mine")
    :new_choice => tab.click("Add a choice")
    :other_choices => {
      tab.click("Add a choice")
      tab.click("Remove Choice 1")
      tab.type("Choice 2", "Mine")
    }
  }
}

fn fields_of(tab: BrowserTab) -> List<Text> {
  labels: List<Text> = ["Title", "Introduction (optional)", "Wording A", "Wording B"]
  choices = List.filled_by(tab.count(css(".choice input")), i => "Choice {i + 1}")
  (labels + choices).map(label => tab.value(label))
}

type Interruption = reload | link_and_back | closed_tab

test "whatever is done in either editor outlasts any interruption" with test_tabs {
  set_time_limit(2m)
  (is_new, work) = (each(true, false), Work.all[each(0..Work.all.size)])
  interruption = Interruption.all[each(0..Interruption.all.size)]
  play(() => {
    rita = researcher("rita")
    address: Text = if is_new { "/research/new" } else { "/research/{opened(rita)}/edit" }
    var tab = rita.open_tab(address)
    do_work(tab, work)
    before = fields_of(tab)
    match interruption {
      :reload => tab.reload()
      :link_and_back => {
        tab.click("Results")
        tab.back()
      }
      :closed_tab => {
        tab.close()
        tab = rita.open_tab(address)
      }
    }

    expect fields_of(tab) == before
  })
}

test "an unsaved plan outlasts a reload, in either editor" with test_tabs {
  play(() => {
    rita = researcher("rita")
    tab = rita.open_tab(
      if each(true, false) { "/research/new" } else { "/research/{opened(rita)}/edit" }
    )
    tab.click("Choose a main outcome")
    typing: List<(Text, Text)> = [
      ("Choice 2", "No"),
      ("Main outcome's name", "Against"),
      ("Places", "200"),
      (css("[type=datetime-local]"), "2027-03-05T17:00"),
    ]
    for (field, text) in typing { tab.type(field, text) }
    tab.click("No")
    tab.reload()
    expect typing.all(((field, text)) => tab.value(field) == text) and tab.is_checked("No")
  })
}

test "an unsaved edit is erased by Cancel, and by signing out" with test_tabs {
  play(() => {
    rita = researcher("rita")
    address = "/research/{opened(rita)}/edit"
    tab = rita.open_tab(address)
    tab.type("Wording B", "Charity?")
    if each(true, false) {
      tab.click("Cancel")
    } else {
      tab.click("Account menu")
      tab.click("Sign out")
      tab.type("Email", "rita@example.com")
      tab.type("Password", "a-password")
      tab.click("Sign in")
    }

    tab.visit(address)
    expect tab.value("Wording B") == spending().wordings.b and not tab.screen().contains("Charity")
  })
}

// ## Handing over

pub fn hand(giver: TestClient, id: Str, name: Str) {
  _ = giver.send(Server.research.hand_over(id, "{name}@example.com"))
}

fn own_ids(person: TestClient) -> List<Text> {
  person.send(Server.listing.own_surveys()).map(it => it.id)
}

test "every address that isn't a colleague's gets the same refusal" {
  play(() => {
    (rita, admin, _, _) =
      (researcher("rita"), signed_in("admin"), joined("ann"), researcher("ravi"))
    admin.send(Server.people.set_disabled(invited("dee", :researcher).1, true))
    admin.send(Server.people.invite("Ivy", "ivy@example.com", :researcher))
    id = opened(rita)
    before = rita.send(Server.viewing.survey_page(id))
    addresses =
      ["ann", "nobody", "dee", "ivy", "rita", "RITA", "ravi+2"].map(it => Text("{it}@example.com"))
    for email in addresses + ["", "ravi", "@", "r".repeat(10_000)] {
      expect rita.send(Server.research.hand_over(id, email)) fails e
        and e.kind is :invalid
        and e.message == "That isn't the address of another researcher or admin who can sign in."
    }

    expect rita.send(Server.viewing.survey_page(id)) == before
    expect rita.send(Server.research.hand_over(id, " Admin@Example.com ")) == "Admin"
  })
}

test "nobody but its researcher hands a survey over, or learns of an address by trying" {
  play(() => {
    (rita, _) = (researcher("rita"), researcher("rosa"))
    (draft_id, open_id) = (rita.send(Server.research.create(spending())), opened(rita))
    for other in [researcher("ravi"), joined("ann"), signed_in("admin")] {
      for name in ["rosa", "ravi", "nobody"] {
        expect hand(other, draft_id, name) fails e and e.kind is :not_found
        expect hand(other, open_id, name) fails e and e.kind is :forbidden
      }
    }

    expect own_ids(rita).size == 2
  })
}

test "of two handovers that are sent together, just one succeeds" {
  play(() => {
    (rita, names) = (researcher("rita"), ["ravi", "rosa"])
    colleagues = names.map(name => researcher(name))
    id = rita.send(Server.research.create(spending()))
    simulate(only: [], () => {
      replies = tasks.map(
        names,
        name => rita.post_call(Server.research.hand_over(id, "{name}@example.com")),
      )
      expect replies.map(it => Int(it.status())).sorted() == [200, 404]
      for i, reply in replies {
        expect own_ids(colleagues[i]).has(id) == (reply.status() == 200)
      }
    })

    editing = Server.research.rewrite(id, rewording("Aid?"))
    expect own_ids(rita).is_empty()
    expect rita.send(editing) fails e and e.kind is :not_found
    for colleague in colleagues {
      if own_ids(colleague).has(id) { hand(colleague, id, "rita") }
    }

    expect rita.send(editing).wordings.b == "Aid?"
  })
}

test "someone who has lost the role can hand a survey over, but not be handed it back" {
  play(() => {
    (rita, ravi, admin) = (researcher("rita"), researcher("ravi"), signed_in("admin"))
    id = rita.send(Server.research.create(spending()))
    admin.send(Server.people.set_role(id_of(admin, "rita"), :participant))
    hand(rita, id, "ravi")
    expect hand(ravi, id, "rita") fails e and e.message.starts_with("That isn't the address")
    expect own_ids(ravi) == [id]
  })
}

test "an admin who has handed a survey over can close it, but not edit it" {
  play(() => {
    (admin, rosa) = (signed_in("admin"), researcher("rosa"))
    id = opened(admin)
    hand(admin, id, "rosa")
    expect admin.send(Server.research.rewrite(id, rewording("Aid?"))) fails e
      and e.kind is :forbidden
    admin.send(Server.research.close(id))
    expect content_shown(rosa, id) is :results(_)
  })
}

test "a survey is handed over until it closes, and still closes at its deadline" {
  play(() => {
    (rita, ravi) = (researcher("rita"), researcher("ravi"))
    question = planned(Plan { deadline: friday() })
    (closed, in_time, too_late) = (opened(rita), opened(rita, question), opened(rita, question))
    draft = rita.send(Server.research.create(question))
    rita.send(Server.research.close(closed))
    jump_to(friday() - 1s)
    hand(rita, in_time, "ravi")
    jump_to(friday())
    expect content_shown(rita, too_late) is :progress(_)
    for id in [too_late, closed] {
      expect hand(rita, id, "ravi") fails e and e.message.starts_with("This survey has closed")
    }

    scenarios.wait(59s)
    expect results_shown(ravi, in_time).closed_at == friday()
    hand(rita, draft, "ravi")
    expect own_ids(ravi) == [in_time, draft] and progress_shown(ravi, draft).is_draft
  })
}

test "a survey doesn't go to a colleague who has started it" {
  play(() => {
    (rita, ravi) = (researcher("rita"), researcher("ravi"))
    id = opened(rita)
    ravi.send(Server.taking_part.start(id))
    if each(false, true) { ravi.send(Server.taking_part.answer(id, too_much)) }
    ballot = ballot_shown(ravi, id)
    expect hand(rita, id, "ravi") fails e and e.message.starts_with("They've started this survey")
    expect ballot_shown(ravi, id) == ballot and own_ids(rita) == [id]
    hand(rita, opened(rita), "ravi")
  })
}

test "a colleague who starts just as it's handed to them gets a wording or the survey, never both" {
  play(() => {
    (rita, ravi) = (researcher("rita"), researcher("ravi"))
    id = opened(rita)
    simulate(only: [], () => {
      (started, handed) = tasks.all(
        () => ravi.post_call(Server.taking_part.start(id)),
        () => rita.post_call(Server.research.hand_over(id, "ravi@example.com")),
      )
      expect if started.status() == 200 {
        handed.contains("started this survey") and content_shown(ravi, id) is :ballot(_)
      } else {
        handed.status() == 200 and progress_shown(ravi, id).started == 0
      }
    })
  })
}

test "nobody who has had a survey can take part in it, however many hands it has been through" {
  play(() => {
    (rita, ravi, rosa) = (researcher("rita"), researcher("ravi"), researcher("rosa"))
    id = rita.send(Server.research.create(spending()))
    hand(rita, id, "ravi")
    ravi.send(Server.research.open(seen(id)))
    hand(ravi, id, "rosa")
    scenarios.kill()
    scenarios.start([])
    for giver in [rita, ravi] {
      expect giver.send(Server.taking_part.start(id)) fails e
        and e.message.starts_with("This survey used to be yours")
      expect_refusals(giver, id, :forbidden)
    }

    expect progress_shown(rosa, id).started == 0
  })
}
