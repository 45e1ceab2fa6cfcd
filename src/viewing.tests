import test_tabs { BrowserTab, css }
import server/scenarios { TestClient, becomes_true }
import ./account { joined, signed_in }
import ./closing { friday, jump_to }
import ./main { play }
import ./people { invited }
import ./research {
  five_point, hand, opened, planned, researcher, rewording, seen, spending, too_little, too_much,
}
import ./taking_part { take_part }

with scenarios, test_tabs

pub fn content_shown(person: TestClient, id: Str) -> Content {
  person.send(Server.viewing.survey_page(id)).content
}

pub fn ballot_shown(participant: TestClient, id: Str) -> Ballot {
  :ballot(ballot) = content_shown(participant, id) else panic("they aren't shown a ballot")
  ballot
}

pub fn progress_shown(owner: TestClient, id: Str) -> Progress {
  :progress(progress) = content_shown(owner, id) else panic("they aren't shown the progress")
  progress
}

pub fn results_shown(person: TestClient, id: Str) -> Results {
  :results(results) = content_shown(person, id) else panic("they aren't shown the results")
  results
}

test "a researcher opens a draft, watches people arrive, and closes it" {
  play(() => {
    rita = researcher("rita")
    id = rita.send(Server.research.create(spending()))
    (tab, buttons) = (rita.open_tab("/surveys/{id}"), css("main header .row > *"))
    expect tab.texts(buttons) == ["Delete", "Hand over", "Edit", "Open the survey"]
    expect tab.texts(css("blockquote")) == [spending().wordings.a, spending().wordings.b]
    tab.click("Open the survey")
    expect tab.texts(buttons) == ["Copy link", "Delete", "Hand over", "Edit", "Close the survey"]
    tab.click("Copy link")
    expect tab.copied() is some(link)
      and link.starts_with("http")
      and link.ends_with("/surveys/{id}")

    take_part("early", id, Pair { a: [too_much, none, none], b: [too_little, too_much, too_much] })
    counts: List<Text> = ["6", "4", "2"]
    expect becomes_true(10s, () => tab.texts(css("dd")) == counts)
    expect tab.texts(buttons) == ["Copy link", "Hand over", "Close the survey"]

    tab.click("Close the survey")
    expect tab.has_text(css("dialog"), "2 people have yet to answer")
    tab.click("Cancel")
    expect content_shown(rita, id) is :progress(_)
    tab.click("Close the survey")
    tab.click("Close it")
    expect content_shown(rita, id) is :results(_)
  })
}

test "a researcher who watches Ann start and answer can't tell which wording she got" {
  play(() => {
    (rita, ann) = (researcher("rita"), joined("ann"))
    var watched_by_wording = Map<Text, (Progress, Progress)>()
    while watched_by_wording.size < 2 {
      id = opened(rita)
      ann.send(Server.taking_part.start(id))
      at_start = progress_shown(rita, id)
      ann.send(Server.taking_part.answer(id, too_much))
      watched_by_wording[ballot_shown(ann, id).wording] = (at_start, progress_shown(rita, id))
    }

    wordings = spending().wordings
    expect watched_by_wording[wordings.a] == watched_by_wording[wordings.b]
  })
}

test "a researcher deletes a survey that nobody has started" {
  play(() => {
    rita = researcher("rita")
    id = opened(rita)
    if each(false, true) { rita.send(Server.research.close(id)) }
    expect not joined("ann").open_tab("/surveys/{id}").is_visible("Delete")
    tab = rita.open_tab("/surveys/{id}")
    tab.click("Delete")
    tab.click("Delete it")
    expect tab.address() == "/" and tab.is_visible("The survey has been deleted.")
    expect content_shown(rita, id) fails e and e.kind is :not_found
  })
}

test "an admin is offered Close on someone else's survey, and a participant isn't" {
  play(() => {
    id = opened(researcher("rita"))
    expect not joined("ann").open_tab("/surveys/{id}").is_visible("Close the survey")
    tab = signed_in("admin").open_tab("/surveys/{id}")
    tab.click("Close the survey")
    expect tab.has_text(css("dialog"), "This is another researcher's survey.")
  })
}

test "whoever closes a survey is warned about those yet to answer, whenever they started" {
  (closer, starts_first) = (each("admin", "rita"), each(true, false))
  play(() => {
    (rita, ann) = (researcher("rita"), joined("ann"))
    id = opened(rita)
    if starts_first { ann.send(Server.taking_part.start(id)) }
    tab = signed_in(closer).open_tab("/surveys/{id}")
    tab.click("Close the survey")
    if not starts_first { ann.send(Server.taking_part.start(id)) }
    expect becomes_true(10s, () => tab.has_text(css("dialog"), "count as having abandoned it"))
  })
}

test "whoever closes a survey is warned of “Stopped early” just if its results will say that" {
  set_time_limit(2m)
  (question, starters, is_early) = each(
    (planned(Plan { places: 200 }), 67, true),
    (planned(Plan { places: 20 }), 19, true),
    (planned(Plan { deadline: friday() }), 1, true),
    (planned(Plan { places: 20 }), 20, false),
    (planned(Plan { places: 20, deadline: friday() }), 20, false),
    (five_point(), 1, false),
    (spending(), 1, false),
  )
  play(() => {
    rita = researcher("rita")
    crowd = List.filled_by(starters, i => joined("person{i}"))
    for closer in [rita, signed_in("admin")] {
      id = opened(rita, question)
      for person in crowd { person.send(Server.taking_part.start(id)) }
      tab = closer.open_tab("/surveys/{id}")
      tab.click("Close the survey")
      expect tab.has_text(css("dialog"), "Stopped early") == is_early
      tab.click("Close it")
      expect tab.has_text(css(".finding"), "Stopped early") == is_early
    }
  })
}

test "the longest name and texts fit every screen, on a phone and on a desktop" {
  set_time_limit(2m)
  play(() => {
    (rita, _) = invited("rita", role: :researcher, shown_as: "W".repeat(100))
    var longest = spending()
    longest.title = "W".repeat(80)
    longest.introduction = "W".repeat(500)
    longest.wordings = Pair { a: "W".repeat(600), b: "M".repeat(600) }
    longest.choices[0].label = "W".repeat(120)
    outcome = MainOutcome { name: "M".repeat(120), choice_ids: [too_little, too_much] }
    longest.plan = Plan { outcome, places: 100_000, deadline: friday() }
    admin = signed_in("admin")
    (own, closed) = (opened(rita, longest), opened(rita, longest))
    (offered, started) = (opened(admin, longest), opened(admin, longest))
    rita.send(Server.research.close(closed))
    rita.send(Server.taking_part.start(started))

    lists: List<Text> = ["/", "/results", "/research", "/people"]
    surveys = [own, closed, offered, started].map(id => Text("/surveys/{id}"))
    tab = rita.open_tab("/")
    for address in lists + surveys + ["/research/{own}/edit"] {
      tab.visit(address)
      if address == "/surveys/{own}" { tab.click("Show the question") }
      for width in [360, 1280] {
        tab.resize(width, 800)
        expect not tab.overflows_horizontally(css("html"))
      }
    }
  })
}

// ## On a projector

// Fails if only some of the question is on the screen.
fn shows_question(tab: BrowserTab) -> Bool {
  Question { introduction, wordings, choices, .. } = spending()
  parts: List<Text> = [introduction, wordings.a, wordings.b, choices[0].label]
  screen = tab.screen()
  shown = parts.count(part => screen.contains(part))
  expect shown == 0 or shown == parts.size
  shown > 0
}

test "an open survey's page shows its researcher everything but the question, until they ask" {
  play(() => {
    rita = researcher("rita")
    tab = rita.open_tab("/surveys/{opened(rita)}")
    expect not shows_question(tab)
    expect tab.texts(css("h1")) == ["Public spending"] and tab.texts(css("dd")) == ["0", "0", "0"]
    expect tab.is_visible("Close the survey")
    tab.click("Show the question")
    expect shows_question(tab)
    tab.click("Hide the question")
    expect not shows_question(tab)
  })
}

test "everyone sees the places and the deadline, and the main outcome goes with the question" {
  play(() => {
    (rita, ann) = (researcher("rita"), joined("ann"))
    var question = five_point()
    question.plan.places = 200
    question.plan.deadline = friday()
    id = opened(rita, question)
    ann.send(Server.taking_part.start(id))
    tabs = [rita, ann, signed_in("admin")].map(person => person.open_tab("/surveys/{id}"))
    for tab in tabs {
      expect tab.is_visible("1 of 200 places taken")
      expect tab.is_visible("Deadline: Mar 5, 2027, 10:00 PM (UTC)")
      expect not tab.screen().contains("Favor") and not tab.screen().contains("outcome")
    }

    tabs[0].click("Show the question")
    expect tabs[0].is_visible("Favor (“Strongly favor” or “Somewhat favor”)")
    tabs[0].click("Hide the question")
    expect not tabs[0].screen().contains("Favor")
  })
}

test "opening a draft hides its question in every tab, and showing it lasts for one visit" {
  play(() => {
    rita = researcher("rita")
    (id, other_id) = (rita.send(Server.research.create(spending())), opened(rita))
    (first, second) = (rita.open_tab("/surveys/{id}"), rita.open_tab("/surveys/{id}"))
    expect shows_question(first) and shows_question(second)
    first.click("Open the survey")
    expect not shows_question(first) and becomes_true(2s, () => not shows_question(second))
    first.click("Show the question")

    joined("ann").send(Server.taking_part.start(id))
    for tab in [first, second] {
      expect becomes_true(2s, () => tab.texts(css("dd"))[0] == "1")
    }

    expect shows_question(first) and not shows_question(second)

    if each(true, false) {
      first.reload()
    } else {
      first.click("My surveys")
      first.click(css("a[href='/surveys/{other_id}']"))
    }

    expect first.is_visible("Show the question") and not shows_question(first)
  })
}

test "a draft that was opened while its page was out of sight doesn't flash up on returning" {
  is_by_back = each(true, false)
  play(() => {
    rita = researcher("rita")
    id = rita.send(Server.research.create(spending()))
    tab = rita.open_tab("/surveys/{id}")
    if is_by_back { tab.click("Results") } else { tab.hide() }
    scenarios.wait(1m)
    rita.send(Server.research.open(seen(id)))
    tab.set_network(:offline)  // so that the first thing to be drawn stays there
    if is_by_back { tab.back() } else { tab.show() }
    expect scenarios.consistently(10s, () => not shows_question(tab))
    expect tab.is_visible("Open the survey")
    tab.set_network(:ok)
    expect becomes_true(30s, () => tab.is_visible("Close the survey")) and not shows_question(tab)
  })
}

test "a page that the browser keeps for Back has its question hidden again" {
  play(() => {
    rita = researcher("rita")
    tab = rita.open_tab("/surveys/{opened(rita)}")
    tab.click("Show the question")
    tab.fire_event(css("main"), "pagehide")
    expect not shows_question(tab)
  })
}

test "a draft's question comes back after an outage" {
  play(() => {
    rita = researcher("rita")
    tab = rita.open_tab("/surveys/{rita.send(Server.research.create(spending()))}")
    tab.hide()
    scenarios.kill()
    tab.show()
    scenarios.wait(2m)
    scenarios.start([])
    expect becomes_true(30s, () => shows_question(tab))
  })
}

test "coming from the editor, saved or not, shows no wording" {
  play(() => {
    rita = researcher("rita")
    tab = rita.open_tab("/surveys/{opened(rita)}")
    tab.click("Show the question")
    tab.click("Edit")
    tab.type("Wording B", "Charity?")
    expect tab.screen().contains("Charity")
    if each(true, false) { tab.click("Save") } else { tab.back() }
    expect tab.is_visible("Show the question")
    expect not shows_question(tab) and not tab.screen().contains("Charity")
  })
}

test "an edit that was refused isn't quoted on the survey's page" {
  play(() => {
    rita = researcher("rita")
    id = opened(rita)
    tab = rita.open_tab("/surveys/{id}")
    tab.click("Edit")
    tab.type("Wording B", "Charity?")
    joined("ann").send(Server.taking_part.start(id))
    is_slow = each(false, true)
    if is_slow { tab.set_network(:late_request(3s)) }
    tab.click("Save")
    if is_slow or each(true, false) { tab.back() } else { tab.click("Cancel") }
    scenarios.wait(10s)
    expect tab.is_visible("Show the question")
    expect not shows_question(tab) and not tab.screen().contains("Charity")
    if is_slow {
      expect tab.screen().contains("Something that you typed may not have been saved.")
      tab.click("Show the question")
      expect tab.screen().contains("Charity")
      tab.click("Hide the question")
      expect not tab.screen().contains("Charity")
      tab.click("Close the survey")  // A dialog can have notices of its own.
      expect not tab.screen().contains("Charity")
    }
  })
}

test "a late refusal says nothing of the main outcome or a choice until the question is shown" {
  play(() => {
    rita = researcher("rita")
    tab = rita.open_tab("/surveys/{opened(rita, five_point())}")
    tab.click("Edit")
    mistake = each(0..4)
    match mistake {
      0 => tab.type("Main outcome's name", "\u{200b}")
      1 => for box in ["Strongly favor", "Somewhat favor"] { tab.click(box) }
      2 => tab.type("Choice 1", "Neither")
      else => {
        tab.type("Main outcome's name", "Favorable")
        for box in ["Neither", "Somewhat oppose", "Strongly oppose"] { tab.click(box) }
      }
    }

    tab.set_network(:late_request(3s))
    tab.click("Save")
    tab.back()
    scenarios.wait(10s)
    expect tab.screen().contains("Your edit wasn't saved.")
    expect ["outcome", "Favor", "Neither"].all(secret => not tab.screen().contains(secret))
    tab.click("Show the question")
    expect tab.screen().contains(if mistake == 2 { "is offered twice" } else { "The main outcome" })
    tab.click("Hide the question")
    tab.click("Close the survey")  // A dialog can have notices of its own.
    expect ["outcome", "Favor", "Neither"].all(secret => not tab.screen().contains(secret))
  })
}

test "a Delete that's refused as out of date doesn't quote the question" {
  play(() => {
    rita = researcher("rita")
    id = opened(rita)
    tab = rita.open_tab("/surveys/{id}")
    tab.click("Delete")
    _ = rita.send(Server.research.rewrite(id, rewording("Charity?")))
    scenarios.wait(2s)
    tab.click("Delete it")
    expect tab.is_visible("Show the question")
    expect not shows_question(tab) and not tab.screen().contains("Charity")
  })
}

type Move =
  | toggle
  | reload
  | follow_links
  | leave_and_go_back
  | look_away
  | open_draft
  | new_starter

data Step { move: Move, is_in_first: Bool }
type Steps = List<Step> where it.size <= 10

test "whatever a researcher does in two tabs, each shows an open survey's question only if asked" (
  steps: Steps,
  begins_as_draft: Bool,
) {
  set_time_limit(2m)
  play(() => {
    rita = researcher("rita")
    id = if begins_as_draft { rita.send(Server.research.create(spending())) } else { opened(rita) }
    tabs = [rita.open_tab("/surveys/{id}"), rita.open_tab("/surveys/{id}")]
    var is_draft = begins_as_draft, has_asked = [false, false]
    for number, step in steps {
      at = if step.is_in_first { 0 } else { 1 }
      tab = tabs[at]
      match step.move {
        :toggle => if not is_draft {
          tab.click(if has_asked[at] { "Hide the question" } else { "Show the question" })
          has_asked[at] = not has_asked[at]
        }
        :reload => tab.reload()
        :follow_links => for link in ["My surveys", "Public spending"] { tab.click(link) }
        :leave_and_go_back => {
          tab.click("Results")
          tab.back()
        }
        :look_away => {
          tab.hide()
          tab.show()
        }
        :open_draft => if is_draft {
          tab.click("Open the survey")
          is_draft = false
        }
        :new_starter => if not is_draft {
          joined("person{number}").send(Server.taking_part.start(id))
        }
      }

      if step.move is :reload | :follow_links | :leave_and_go_back { has_asked[at] = false }
      scenarios.wait(2s)
      for i, either in tabs { expect shows_question(either) == (is_draft or has_asked[i]) }
    }
  })
}

// ## Handing over

const colleague_field = "The email your colleague signs in with"

fn fill_in_handover(tab: BrowserTab, name: Str) {
  tab.click("Hand over")
  tab.type(colleague_field, "{name}@example.com")
}

test "a colleague who is handed a draft finds it as it was, edits it and opens it" {
  play(() => {
    (rita, (ravi, _)) = (researcher("rita"), invited("ravi", role: :researcher, shown_as: "Ravi"))
    var question = five_point()
    question.plan = Plan { ..question.plan, places: 200, deadline: friday() }
    id = rita.send(Server.research.create(question))
    (ritas, ravis) = (rita.open_tab("/surveys/{id}"), ravi.open_tab("/research"))
    fill_in_handover(ritas, "ravi")
    ritas.click("Hand it over")
    expect ritas.address() == "/research" and ritas.is_visible("Ravi now has the survey.")
    expect ritas.is_visible("You have no surveys.")
    ritas.visit("/surveys/{id}")
    expect ritas.has_text(css("h1"), "There's no such survey.")

    expect becomes_true(10s, () => ravis.is_visible("Public spending"))
    expect progress_shown(ravi, id).question == question
    ravis.click("Public spending")
    ravis.click("Edit")
    ravis.type("Wording B", "Aid?")
    ravis.click("Save")
    ravis.click("Open the survey")
    expect progress_shown(ravi, id).question.wordings.b == "Aid?"
    expect joined("ann").open_tab("/surveys/{id}").is_visible("Asked by Ravi")
  })
}

test "an open survey keeps its people through a handover and a restart" {
  play(() => {
    (rita, ravi, ann, bob) = (researcher("rita"), researcher("ravi"), joined("ann"), joined("bob"))
    id = opened(rita)
    for person in [ann, bob] { person.send(Server.taking_part.start(id)) }
    ann.send(Server.taking_part.answer(id, too_little))
    ballots = [ann, bob].map(person => ballot_shown(person, id))
    address: Text = "/surveys/{id}"
    (ritas, ravis, bobs) = (rita.open_tab(address), ravi.open_tab(address), bob.open_tab(address))
    for other in [ravis, bobs, signed_in("admin").open_tab(address)] {
      expect other.is_visible("Asked by rita") and not other.is_visible("Hand over")
    }

    fill_in_handover(ritas, "ravi")
    ritas.click("Hand it over")
    expect becomes_true(10s, () => [bobs, ravis].all(it => it.is_visible("Asked by ravi")))
    expect [ann, bob].map(person => ballot_shown(person, id)) == ballots
    expect ravis.texts(css("dd")) == ["2", "1", "1"] and not shows_question(ravis)
    ravis.click("Show the question")
    expect shows_question(ravis)
    expect rita.send(Server.research.close(id)) fails e and e.kind is :forbidden

    bobs.click("Too much")
    bobs.click("Send my answer")
    joined("cy").send(Server.taking_part.start(id))
    scenarios.kill()
    scenarios.start([])
    ravi.send(Server.research.close(id))
    counts = results_shown(rita, id).tally
    expect counts.choices.map(it => it.people.a + it.people.b) == [1, 0, 1]
    expect counts.abandoned.a + counts.abandoned.b == 1
    anns = ann.open_tab("/results")
    expect anns.texts(css("tbody td")).has("ravi")
    anns.click("Public spending")
    expect anns.is_visible("Asked by ravi · Closed on Mar 1, 2027")
    expect not ravi.open_tab(address).is_visible("Hand over")
  })
}

test "the giver is told who has the survey, and it's handed over once, on a bad network" {
  is_draft = each(true, false)
  play(() => {
    (rita, ravi) = (researcher("rita"), researcher("ravi"))
    id = if is_draft { rita.send(Server.research.create(spending())) } else { opened(rita) }
    tab = rita.open_tab("/surveys/{id}")
    fill_in_handover(tab, "ravi")
    tab.set_network(each(:lost_reply(3), :late_reply(5s), :late_request(20s)), only: "hand_over")
    tab.click("Hand it over")
    expect becomes_true(30s, () => tab.is_visible("ravi now has the survey."))
    expect tab.address() == "/research"
    hand(ravi, id, "rita")
    scenarios.wait(30s)
    expect content_shown(rita, id) is :progress(_)
  })
}

test "a handover that's refused says why, even if the survey has just closed or gone" {
  cause = each(0..4)
  play(() => {
    (rita, _, _) = (researcher("rita"), researcher("ravi"), researcher("rosa"))
    question = planned(Plan { deadline: friday() })
    id = if cause == 3 {
      rita.send(Server.research.create(question))
    } else {
      opened(rita, question)
    }

    tab = rita.open_tab("/surveys/{id}")
    fill_in_handover(tab, if cause == 0 { "nobody" } else { "ravi" })
    if cause == 1 { jump_to(friday()) }
    if cause >= 2 { tab.set_network(:late_request(5s), only: "hand_over") }
    tab.click("Hand it over")
    if cause >= 2 { hand(rita, id, "rosa") }
    scenarios.wait(10s)
    reasons = [
      "That isn't the address",
      "This survey has closed",
      "Only this survey's researcher",
      "There's no such survey",
    ]
    expect tab.screen().contains(reasons[cause]) and tab.address() == "/surveys/{id}"
  })
}

test "an editor that was left open saves nothing after a handover, until it's handed back" {
  play(() => {
    (rita, ravi) = (researcher("rita"), researcher("ravi"))
    id = rita.send(Server.research.create(spending()))
    tab = rita.open_tab("/research/{id}/edit")
    tab.type("Wording B", "Aid?")
    tab.set_network(:late_request(5s), only: "rewrite")
    tab.click("Save")
    hand(rita, id, "ravi")
    scenarios.wait(10s)
    expect tab.has_text(css("h1"), "There's no such survey.")
    expect progress_shown(ravi, id).question == spending()

    hand(ravi, id, "rita")
    tab.set_network(:ok)
    tab.reload()
    tab.type("Wording B", "Charity?")
    tab.click("Save")
    expect progress_shown(rita, id).question.wordings.b == "Charity?"
  })
}

test "a refused edit stays unquoted on the page of a survey that's then handed over" {
  play(() => {
    (rita, _) = (researcher("rita"), researcher("ravi"))
    id = opened(rita)
    tab = rita.open_tab("/surveys/{id}")
    tab.click("Edit")
    tab.type("Wording B", "Charity?")
    joined("ann").send(Server.taking_part.start(id))
    tab.set_network(:late_request(3s))
    tab.click("Save")
    tab.back()
    scenarios.wait(10s)
    tab.click("Hand over")
    expect not tab.screen().contains("Charity")
    tab.click("Cancel")
    hand(rita, id, "ravi")
    expect becomes_true(10s, () => tab.is_visible("Asked by ravi"))
    expect not tab.screen().contains("Charity")
    tab.click("Show what I typed")
    expect tab.screen().contains("Charity")
  })
}

// ## Typing that wasn't saved

// Presses Edit on her open survey's page, and types both wordings.
fn retype(rita: TestClient, id: Str) -> BrowserTab {
  tab = rita.open_tab("/surveys/{id}")
  tab.click("Edit")
  tab.type("Wording A", "Too much on handouts?")
  tab.type("Wording B", "Too much on charity?")
  tab
}

// This covers fields as well as text.
fn typed_words_shown(tab: BrowserTab) -> Int {
  screen = tab.screen()
  ["handouts", "charity"].count(word => screen.contains(word))
}

test "an edit that's saved offline and left by Back shows only when she asks" {
  play(() => {
    rita = researcher("rita")
    tab = retype(rita, opened(rita))
    tab.set_network(:offline)
    tab.click("Save")
    tab.back()
    always(() => typed_words_shown(tab) == 0, () => scenarios.wait(40s))
    expect tab.screen().contains("Something that you typed may not have been saved.")
    if each(false, true) {
      tab.click("Show what I typed")
      expect typed_words_shown(tab) == 2
      tab.click("Hide what I typed")
    }

    always(
      () => typed_words_shown(tab) == 0,
      () => {
        scenarios.wait(50s)
        tab.set_network(:ok)
        expect becomes_true(30s, () => tab.is_visible("Show the question"))
      },
    )

    tab.click("Edit")
    expect tab.value("Wording A") == "Too much on handouts?"
  })
}

test "each right-to-left wording that a notice quotes is kept apart from the words round it" {
  play(() => {
    rita = researcher("rita")
    tab = retype(rita, opened(rita))
    tab.type("Wording B", "האם Google טובה?")
    tab.set_network(:offline)
    tab.click("Save")
    tab.back()
    scenarios.wait(40s)
    tab.click("Show what I typed")
    expect tab.screen().contains("“Too much on handouts? \u{2068}האם Google טובה?\u{2069}”")
  })
}

test "her typing is there at once if she returns to the editor, even while it's being sent" {
  play(() => {
    rita = researcher("rita")
    tab = retype(rita, opened(rita))
    tab.set_network(:offline)
    if each(false, true) { tab.click("Save") }
    tab.click("Results")
    expect typed_words_shown(tab) == 0
    tab.back()
    expect tab.value("Wording A") == "Too much on handouts?"
  })
}

test "a refused edit isn't quoted in the lists after its survey is handed over" {
  play(() => {
    (rita, _) = (researcher("rita"), researcher("ravi"))
    id = opened(rita)
    tab = retype(rita, id)
    joined("ann").send(Server.taking_part.start(id))
    tab.set_network(:late_request(3s))
    tab.click("Save")
    tab.back()
    scenarios.wait(10s)
    always(
      () => typed_words_shown(tab) == 0,
      () => {
        fill_in_handover(tab, "ravi")
        tab.click("Hand it over")
        expect tab.address() == "/research" and tab.is_visible("ravi now has the survey.")
        for link in ["Take part", "Results"] { tab.click(link) }
      },
    )

    tab.click("Show what I typed")
    expect typed_words_shown(tab) == 2
  })
}

test "an error that takes the editor's place lists her typing only when she asks" {
  play(() => {
    (rita, _) = (researcher("rita"), researcher("ravi"))
    id = opened(rita)
    tab = retype(rita, id)
    tab.back()
    hand(rita, id, "ravi")
    scenarios.wait(2s)
    tab.visit("/research/{id}/edit")
    expect tab.has_text(css("h1"), "Only this survey's researcher") and typed_words_shown(tab) == 0
    tab.click("Show what I typed")
    expect typed_words_shown(tab) == 2
    tab.fire_event(css(".shell"), "pagehide")
    expect typed_words_shown(tab) == 0
  })
}

test "what the editor has said about her typing doesn't follow her out of it" {
  play(() => {
    rita = researcher("rita")
    id = opened(rita)
    tab = retype(rita, id)
    clashes = each(false, true)
    if clashes {
      _ = rita.send(Server.research.rewrite(id, rewording("Other charity?")))
      scenarios.wait(2s)
    } else {
      for field in ["Choice 1", "Choice 2"] { tab.type(field, "handouts") }
    }

    tab.click("Save")
    expect tab.has_text(css("form"), if clashes { "Other charity?" } else { "is offered twice" })
    tab.set_network(:offline)
    scenarios.wait(1s)
    if each(false, true) { tab.click("Save") }
    tab.back()
    always(() => typed_words_shown(tab) == 0, () => scenarios.wait(40s))
  })
}

test "an edit that clashes after she has left the editor shows neither version" {
  play(() => {
    rita = researcher("rita")
    id = opened(rita)
    tab = retype(rita, id)
    tab.set_network(:offline)
    tab.click("Save")
    tab.back()
    _ = signed_in("rita").send(Server.research.rewrite(id, rewording("Other charity?")))
    always(
      () => typed_words_shown(tab) == 0,
      () => {
        tab.set_network(:ok)
        scenarios.wait(20s)
      },
    )

    expect tab.is_visible("Show the question") and tab.is_visible("Show what I typed")
  })
}

type Connection = online | offline | slow

type Wander =
  | back
  | forward
  | follow_link
  | other_editor
  | reload
  | open_dialog
  | ask
  | pause
  | toggle_network
  | lose_survey
  | lose_session

type Wanders = List<Wander> where it.size <= 6

// `ahead` is how many times she can press Forward, and `behind` how many times Back.
data Trip {
  behind: Int,
  ahead: Int = 0,
  is_offline: Bool,
  has_survey: Bool = true,
  has_session: Bool = true,
}

fn is_offered(tab: BrowserTab, target: Str) -> Bool {
  tab.screen().contains("[{target}]") and tab.count(target) == 1
}

fn Trip.follow(edit self, tab: BrowserTab, link: Str) {
  if not is_offered(tab, link) { return }
  from = tab.address()
  tab.click(link)
  if tab.address() != from { (@behind, @ahead) = (@behind + 1, 0) }
}

fn Trip.go(edit self, tab: BrowserTab, id: Str, wander: Wander) {
  match wander {
    :back => if @behind > 0 {
      tab.back()
      (@behind, @ahead) = (@behind - 1, @ahead + 1)
    }
    :forward => if @ahead > 0 {
      tab.forward()
      (@behind, @ahead) = (@behind + 1, @ahead - 1)
    }
    :follow_link => @follow(tab, "My surveys")
    :ask => {}
    :other_editor => for link in ["Edit", "New survey"] { @follow(tab, link) }
    :reload => if not @is_offline { tab.reload() }
    :open_dialog => if is_offered(tab, "Hand over") {
      tab.click("Hand over")
      scenarios.wait(5s)
      tab.press("escape")
    }
    :pause => scenarios.wait(40s)
    :toggle_network => {
      @is_offline = not @is_offline
      tab.set_network(if @is_offline { :offline } else { :ok })
    }
    :lose_survey => if @has_survey and @has_session {
      hand(signed_in("rita"), id, "ravi")
      @has_survey = false
    }
    :lose_session => if @has_session {
      signed_in("rita").send(Server.account.change_password("a-password", "another-password"))
      @has_session = false
    }
  }
}

// Her two choices are the same, so the edit is never saved, and its refusal quotes them. If it
// clashes with one from another device, the editor quotes that one too.
test "wherever she goes from either editor, whatever goes wrong, typing shows only if she asks" (
  is_new: Bool,
  clashes: Bool,
  saves_while: Connection?,
  wanders: Wanders,
) {
  set_time_limit(3m)
  play(() => {
    (rita, _) = (researcher("rita"), researcher("ravi"))
    id = opened(rita)
    tab = rita.open_tab("/surveys/{id}")
    if is_new { tab.click("My surveys") }
    tab.click(if is_new { "New survey" } else { "Edit" })
    editor = tab.address()
    for field in ["Title", "Wording A", "Choice 1", "Choice 2"] { tab.type(field, "handouts") }
    tab.type("Wording B", "charity")
    if clashes and not is_new {
      _ = rita.send(Server.research.rewrite(id, rewording("Other charity?")))
      scenarios.wait(2s)
    }

    var trip = Trip {
      behind: if is_new { 2 } else { 1 },
      is_offline: saves_while is some(:offline),
    }

    if trip.is_offline { tab.set_network(:offline) }
    if saves_while is some(:slow) { tab.set_network(:late_request(3s), optional: true) }
    if saves_while is not none {
      tab.click(if is_new { "Save draft" } else { "Save" })
    }

    for wander in [Wander.back] + wanders + [:pause] {
      // Asking lasts until she goes on.
      if wander is :ask and is_offered(tab, "Show what I typed") {
        tab.click("Show what I typed")
        expect typed_words_shown(tab) == 2
        if not is_offered(tab, "Take part") or tab.address() == "/" { return }
        trip.follow(tab, "Take part")
      }

      always(
        () => typed_words_shown(tab) == 0 or is_in_editor(tab, editor),
        () => trip.go(tab, id, wander),
      )
    }
  })
}

fn is_in_editor(tab: BrowserTab, address: Str) -> Bool {
  tab.address() == address and tab.screen().contains("Wording A <")
}
