import tasks
import test_tabs { css, open_tab }
import server/scenarios { TestClient, anonymous }
import ../share/plan { Plan }
import ../share/sides { Pair }
import ./account { join_by_form, joined, signed_in }
import ./main { play }
import ./research { opened, planned, researcher, rewording, seen, spending, too_little, too_much }
import ./viewing { ballot_shown, content_shown, progress_shown, results_shown }

with scenarios

// Has new people start a survey of `spending`, until each group has given the answers that are
// listed for it. Someone whose answer is none leaves without giving one.
pub fn take_part(family_name: Str, id: Str, answers: Pair<List<Int?>>) {
  var left = answers
  for number in 0..answers.a.size + answers.b.size {
    person = joined("{family_name}{number}")
    person.send(Server.taking_part.start(id))
    has_a = ballot_shown(person, id).wording == spending().wordings.a
    planned =
      (if has_a { left.a.pop() } else { left.b.pop() }) else panic("the groups aren't level")
    if planned is some(choice_id) { person.send(Server.taking_part.answer(id, choice_id)) }
  }
}

// Has new people start an empty survey until group B is the larger, so that the next person has to
// get wording A.
pub fn make_a_next(id: Str) {
  var in_a = 0, in_b = 0
  while in_a >= in_b {
    extra = joined("extra{in_a + in_b}")
    extra.send(Server.taking_part.start(id))
    if ballot_shown(extra, id).wording == spending().wordings.a { in_a += 1 } else { in_b += 1 }
  }
}

// Closes the survey, and returns its groups' sizes with the smaller first.
fn sizes_at_closing(owner: TestClient, id: Str) -> List<Int> {
  owner.send(Server.research.close(id))
  started = results_shown(owner, id).tally.started()
  [started.a, started.b].sorted()
}

test "the second person gets the wording that the first didn't, and both keep theirs" {
  play(() => {
    (id, ann, bo) = (opened(researcher("rita")), joined("ann"), joined("bo"))
    expect content_shown(ann, id) is :invitation
    ann.send(Server.taking_part.start(id))
    anns = ballot_shown(ann, id).wording

    scenarios.kill()
    scenarios.start([])
    anns_phone = signed_in("ann")
    anns_phone.send(Server.taking_part.start(id))
    bo.send(Server.taking_part.start(id))
    expect ballot_shown(anns_phone, id).wording == anns
    expect [anns, ballot_shown(bo, id).wording].sorted()
      == [spending().wordings.b, spending().wordings.a]
  })
}

test "seven people who each press Start twice, all at once, are split three and four" {
  set_time_limit(2m)
  play(() => {
    rita = researcher("rita")
    id = opened(rita)
    crowd = List.filled_by(7, i => joined("person{i}"))
    simulate(only: [], () => {
      replies = tasks.map_index(14, i => crowd[i % 7].post_call(Server.taking_part.start(id)))
      expect replies.all(reply => reply.status() == 200)
    })

    given_a = crowd.count(person => ballot_shown(person, id).wording == spending().wordings.a)
    expect sizes_at_closing(rita, id) == [3, 4]
    expect given_a == results_shown(rita, id).tally.started().a
  })
}

test "of thirty who press Start together for nineteen places, eleven are told that it's full" {
  set_time_limit(2m)
  play(() => {
    (rita, ann) = (researcher("rita"), joined("ann"))
    id = opened(rita, planned(Plan { places: 20 }))
    ann.send(Server.taking_part.start(id))
    anns = ballot_shown(ann, id).wording
    crowd = List.filled_by(30, i => joined("person{i}"))
    simulate(only: [], () => {
      replies = tasks.map(crowd, person => person.post_call(Server.taking_part.start(id)))
      expect replies.count(reply => reply.status() == 200) == 19
      for i, reply in replies {
        expect if reply.status() == 200 {
          content_shown(crowd[i], id) is :ballot(_)
        } else {
          reply.contains("This survey is full.") and content_shown(crowd[i], id) is :invitation
        }
      }
    })

    ann.send(Server.taking_part.start(id))
    expect ballot_shown(ann, id).wording == anns
    ann.send(Server.taking_part.answer(id, too_much))
    expect sizes_at_closing(rita, id) == [10, 10]
    expect sides.total(results_shown(rita, id).tally.abandoned) == 19
  })
}

test "chance breaks each tie afresh" {
  play(() => {
    (rita, ann, bo, cy) = (researcher("rita"), joined("ann"), joined("bo"), joined("cy"))
    var outcomes = Set<(Text, Text)>()
    for _ in 0..60 {
      id = opened(rita)
      for person in [ann, bo, cy] { person.send(Server.taking_part.start(id)) }
      outcomes.add((ballot_shown(ann, id).wording, ballot_shown(cy, id).wording))
    }

    // Ann and Cy both meet a tie, so every pairing of their wordings should turn up.
    expect outcomes.size == 4
  })
}

test "each wording wins about half of the ties" {
  set_time_limit(2m)
  play(() => {
    (rita, crowd) = (researcher("rita"), List.filled_by(19, i => joined("person{i}")))
    var won_by_a = List<Bool>()
    for _ in 0..100 {
      id = opened(rita)
      for i, person in crowd {
        person.send(Server.taking_part.start(id))
        if i % 2 == 0 {
          won_by_a.push(ballot_shown(person, id).wording == spending().wordings.a)
        }
      }
    }

    // A fair coin strays further about once in 100,000 runs. One that's two to one would give 667.
    expect won_by_a.size == 1_000 and 430 <= won_by_a.count(it => it) <= 570

    // Taking turns would be even too, but a tie shouldn't say how the next one will go.
    repeats = List.filled_by(999, i => won_by_a[i] == won_by_a[i + 1])
    expect 430 <= repeats.count(it => it) <= 570
  })
}

test "a start counts once, even if the server crashes or its disk fails" {
  play(() => {
    (rita, ann) = (researcher("rita"), joined("ann"))
    id = opened(rita)
    _ = simulate(() => ann.post_call(Server.taking_part.start(id)))
    ann.send(Server.taking_part.start(id))
    expect sizes_at_closing(rita, id) == [0, 1]
  })
}

test "nobody starts a draft or their own survey, and visitors can't start at all" {
  play(() => {
    rita = researcher("rita")
    (draft_id, id) = (rita.send(Server.research.create(spending())), opened(rita))
    expect joined("ann").send(Server.taking_part.start(draft_id)) fails e and e.kind is :not_found
    expect rita.send(Server.taking_part.start(id)) fails e and e.message.contains("both wordings")
    expect anonymous().send(Server.taking_part.start(id)) fails e and e.kind is :signed_out
  })
}

test "the first start freezes a survey" {
  play(() => {
    rita = researcher("rita")
    id = opened(rita)
    expect not progress_shown(rita, id).is_frozen
    joined("ann").send(Server.taking_part.start(id))
    expect progress_shown(rita, id).is_frozen
    expect rita.send(Server.research.rewrite(id, rewording("Aid?"))) fails e
      and e.message.contains("frozen")
    expect rita.send(Server.research.delete(seen(id))) fails e and e.message.contains("frozen")
  })
}

test "an edit that races the first start is either in time, or refused" {
  play(() => {
    (rita, ann) = (researcher("rita"), joined("ann"))
    id = opened(rita)
    simulate(only: [], () => {
      (edit_reply, first_seen) = tasks.all(
        () => rita.post_call(Server.research.rewrite(id, rewording("Aid?"))),
        () => {
          ann.send(Server.taking_part.start(id))
          ballot_shown(ann, id)
        },
      )
      is_reworded = progress_shown(rita, id).question.wordings.b == "Aid?"
      expect if is_reworded { edit_reply.status() == 200 } else { edit_reply.contains("frozen") }
      expect ballot_shown(ann, id) == first_seen
    })
  })
}

test "an answer needs a start and a real choice, and is final" {
  play(() => {
    (id, ann) = (opened(researcher("rita")), joined("ann"))
    answering = Server.taking_part.answer(id, too_much)
    expect ann.send(answering) fails e and e.message == "Press Start before you answer."
    ann.send(Server.taking_part.start(id))
    expect ann.send(Server.taking_part.answer(id, 1)) fails e and e.message.contains("isn't one of")
    expect ballot_shown(ann, id).chosen_id is none

    ann.send(answering)
    ann.send(answering)
    expect ann.send(Server.taking_part.answer(id, too_little)) fails e
      and e.message.contains("can't be changed")
    expect ballot_shown(ann, id).chosen_id == too_much
  })
}

test "of two different answers sent at once, the one that's accepted is the one that's kept" {
  play(() => {
    (id, ann) = (opened(researcher("rita")), joined("ann"))
    ann.send(Server.taking_part.start(id))
    simulate(only: [], () => {
      choices = [too_little, too_much]
      replies = tasks.map(choices, choice => ann.post_call(Server.taking_part.answer(id, choice)))
      kept = ballot_shown(ann, id).chosen_id
      expect kept is not none
      for i, reply in replies { expect (reply.status() == 200) == (kept == choices[i]) }
    })
  })
}

// ## Through the page

test "a newcomer follows a link, joins, starts, comes back and answers" with test_tabs {
  play(() => {
    rita = researcher("rita")
    id = opened(rita)
    make_a_next(id)
    tab = open_tab("/surveys/{id}")
    join_by_form(tab, "ann")
    expect tab.is_visible("Asked by rita") and tab.is_visible("One question about the budget.")
    expect not tab.received_text().contains("How much")

    tab.click("Start")
    tab.reload()
    expect tab.texts(css("h2")) == ["How much do we spend on welfare?"]
    expect tab.texts(css("label")) == ["Too little", "About right", "Too much"]
    tab.click("Send my answer")
    expect ballot_shown(signed_in("ann"), id).chosen_id is none
    tab.click("Too much")
    tab.click("Send my answer")
    expect tab.is_visible("You answered Too much")
    expect not tab.received_text().contains("assistance")
  })
}

test "people are told before Start that the totals can give their answer away" with test_tabs {
  play(() => {
    tab = joined("ann").open_tab("/surveys/{opened(researcher("rita"))}")
    warning = "The totals can give your answer away if few people answer, or a whole group agrees."
    expect tab.is_visible(warning) and tab.is_visible("Start")
  })
}

test "Start and the answer each count once, whatever the network does" with test_tabs {
  play(() => {
    rita = researcher("rita")
    id = opened(rita)
    tab = joined("ann").open_tab("/surveys/{id}")
    tab.set_network(each(:lost_request(1), :lost_reply(1), :repeat(5s)))
    tab.click("Start")
    scenarios.wait(45s)
    tab.click("About right")
    tab.set_network(:lost_reply(1))
    tab.click("Send my answer")
    scenarios.wait(45s)
    expect tab.is_visible("You answered About right") and sizes_at_closing(rita, id) == [0, 1]
  })
}

test "someone whose answer arrives after closing is told so" with test_tabs {
  play(() => {
    rita = researcher("rita")
    id = opened(rita)
    tab = joined("ann").open_tab("/surveys/{id}")
    tab.click("Start")
    tab.click("Too much")
    tab.set_network(:late_request(2s))
    tab.click("Send my answer")
    rita.send(Server.research.close(id))
    refusal = "This survey has closed, so it's too late to take part."
    expect scenarios.becomes_true(10s, () => tab.is_visible(refusal))
    expect tab.is_visible("You got this one, and didn't answer")
  })
}

test "a survey's page and card count its places, and a full one offers no Start" with test_tabs {
  play(() => {
    (rita, ann, bo) = (researcher("rita"), joined("ann"), joined("bo"))
    id = opened(rita, planned(Plan { places: 20 }))
    for i in 0..19 { joined("person{i}").send(Server.taking_part.start(id)) }
    (page, list) = (bo.open_tab("/surveys/{id}"), bo.open_tab("/"))
    expect [page, list].all(tab => tab.is_visible("19 of 20 places taken"))
    expect list.is_visible("Ready to start")

    // Ann takes the last place while Bo's press is on its way.
    page.set_network(:late_request(2s))
    page.click("Start")
    ann.send(Server.taking_part.start(id))
    scenarios.wait(5s)
    expect page.is_visible("This survey is full. All of its places have been taken.")
    expect page.has_text(css(".ballot"), "This survey is full") and not page.is_visible("Start")
    expect not page.screen().contains("You'll be given one")
    expect not page.received_text().contains("How much")
    expect list.texts(css(".badge")) == ["Full"]
    for tab in [page, list, ann.open_tab("/surveys/{id}"), rita.open_tab("/surveys/{id}")] {
      expect tab.is_visible("20 of 20 places taken")
    }

    expect ann.open_tab("/").texts(css(".badge")) == ["Waiting for your answer"]
  })
}
