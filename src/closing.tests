import tasks
import server/scenarios { anonymous }
import ./account { joined, signed_in }
import ./main { play }
import ./research {
  about_right, opened, researcher, rewording, seen, spending, too_little, too_much,
}
import ./taking_part { take_part }
import ./viewing { content_shown, progress_shown, results_shown }

with scenarios

test "closing counts each group's answers and leavers, in that survey alone" {
  play(() => {
    rita = researcher("rita")
    (id, other_id) = (opened(rita), opened(rita))
    take_part("early", other_id, Pair { a: [about_right], b: [none] })
    take_part("late", id, Pair {
      a: [too_much, too_much, none, none],
      b: [too_little, too_much, too_little, none],
    })

    expect progress_shown(rita, id).answered == Pair { a: 2, b: 3 }
    rita.send(Server.research.close(id))

    scenarios.kill()
    scenarios.start([])
    results = results_shown(joined("onlooker"), id)
    expect results.wordings == spending().wordings and results.own_part is none
    expect results.tally.choices.map(it => "{it.label} {it.people.a} {it.people.b}")
      == ["Too little 0 2", "About right 0 0", "Too much 2 1"]
    expect results.tally.abandoned == Pair { a: 2, b: 1 }
    expect anonymous().send(Server.viewing.survey_page(id)) fails e and e.kind is :signed_out
  })
}

test "only its researcher or an admin closes a survey, and not while it's a draft" {
  play(() => {
    rita = researcher("rita")
    (id, draft_id) = (opened(rita), rita.send(Server.research.create(spending())))
    expect rita.send(Server.research.close(draft_id)) fails e and e.message.contains("a draft")
    for other in [joined("ann"), researcher("sam")] {
      expect other.send(Server.research.close(id)) fails e and e.kind is :forbidden
    }

    signed_in("admin").send(Server.research.close(id))
    expect content_shown(rita, id) is :results(_)
  })
}

test "a closed survey takes no starts or answers, and closing it again changes nothing" {
  play(() => {
    (rita, ann, bo) = (researcher("rita"), joined("ann"), joined("bo"))
    id = opened(rita)
    ann.send(Server.taking_part.start(id))
    rita.send(Server.research.close(id))
    first = results_shown(ann, id)

    scenarios.wait(1h)
    expect ann.send(Server.taking_part.answer(id, too_much)) fails e
      and e.message.contains("closed")
    expect bo.send(Server.taking_part.start(id)) fails e and e.message.contains("closed")
    rita.send(Server.research.close(id))
    expect results_shown(ann, id) == first
  })
}

test "a survey that closed with nobody in it can be deleted, but not reopened or rewritten" {
  play(() => {
    rita = researcher("rita")
    id = opened(rita)
    rita.send(Server.research.close(id))
    expect rita.send(Server.research.open(seen(id))) fails e and e.message.contains("closed")
    expect rita.send(Server.research.rewrite(id, rewording("Aid?"))) fails e
      and e.message.contains("closed")
    rita.send(Server.research.delete(seen(id)))
  })
}

test "an answer that races the closing is counted exactly if it was accepted" {
  play(() => {
    (rita, ann) = (researcher("rita"), joined("ann"))
    id = opened(rita)
    ann.send(Server.taking_part.start(id))
    simulate(only: [], () => {
      (reply, _) = tasks.all(
        () => ann.post_call(Server.taking_part.answer(id, too_much)),
        () => rita.send(Server.research.close(id)),
      )
      counts = results_shown(ann, id).tally
      (answered, abandoned) = (counts.answered(), counts.abandoned)
      expect (answered.a + answered.b, abandoned.a + abandoned.b)
        == if reply.status() == 200 { (1, 0) } else { (0, 1) }
    })
  })
}
