import calls { Edit, Seen }
import tasks
import test_tabs { BrowserTab, css }
import time
import server/scenarios { anonymous }
import ../share/plan { Plan }
import ../share/question { Question }
import ./account { joined, sign_in_by_form, signed_in }
import ./main { play }
import ./research {
  OwnSurvey, about_right, five_point, opened, planned, researcher, rewording, seen, spending,
  too_little, too_much,
}
import ./taking_part { make_a_next, take_part }
import ./viewing { content_shown, progress_shown, results_shown }

with scenarios

test "closing counts each group's answers and leavers, in that survey alone" {
  play(() => {
    rita = researcher("rita")
    (id, other_id) = (opened(rita), opened(rita))
    take_part("early", other_id, Pair { a: [about_right], b: [none] })
    take_part("late", id, Pair {
      a: [too_much, too_much, none, none],
      b: [too_little, too_much, too_little, none],
    })

    expect progress_shown(rita, id).answered == 5
    rita.send(Server.research.close(id))

    scenarios.kill()
    scenarios.start([])
    results = results_shown(joined("onlooker"), id)
    expect results.wordings == spending().wordings and results.own_part is none
    expect results.tally.choices.map(it => "{it.label} {it.people.a} {it.people.b}")
      == ["Too little 0 2", "About right 0 0", "Too much 2 1"]
    expect results.tally.abandoned == Pair { a: 2, b: 1 }
    expect anonymous().send(Server.viewing.survey_page(id)) fails e and e.kind is :signed_out
  })
}

test "only its researcher or an admin closes a survey, and not while it's a draft" {
  play(() => {
    rita = researcher("rita")
    (id, draft_id) = (opened(rita), rita.send(Server.research.create(spending())))
    expect rita.send(Server.research.close(draft_id)) fails e and e.message.contains("a draft")
    for other in [joined("ann"), researcher("sam")] {
      expect other.send(Server.research.close(id)) fails e and e.kind is :forbidden
    }

    signed_in("admin").send(Server.research.close(id))
    expect content_shown(rita, id) is :results(_)
  })
}

test "a closed survey takes no starts or answers, and closing it again changes nothing" {
  play(() => {
    (rita, ann, bo) = (researcher("rita"), joined("ann"), joined("bo"))
    id = opened(rita)
    ann.send(Server.taking_part.start(id))
    rita.send(Server.research.close(id))
    first = results_shown(ann, id)

    scenarios.wait(1h)
    expect ann.send(Server.taking_part.answer(id, too_much)) fails e
      and e.message.contains("closed")
    expect bo.send(Server.taking_part.start(id)) fails e and e.message.contains("closed")
    rita.send(Server.research.close(id))
    expect results_shown(ann, id) == first
  })
}

test "a survey that closed with nobody in it can be deleted, but not reopened or rewritten" {
  play(() => {
    rita = researcher("rita")
    id = opened(rita)
    rita.send(Server.research.close(id))
    expect rita.send(Server.research.open(seen(id))) fails e and e.message.contains("closed")
    expect rita.send(Server.research.rewrite(id, rewording("Aid?"))) fails e
      and e.message.contains("closed")
    rita.send(Server.research.delete(seen(id)))
  })
}

test "an answer that races the closing is counted exactly if it was accepted" {
  play(() => {
    (rita, ann) = (researcher("rita"), joined("ann"))
    id = opened(rita)
    ann.send(Server.taking_part.start(id))
    simulate(only: [], () => {
      (reply, _) = tasks.all(
        () => ann.post_call(Server.taking_part.answer(id, too_much)),
        () => rita.send(Server.research.close(id)),
      )
      counts = results_shown(ann, id).tally
      (answered, abandoned) = (counts.answered(), counts.abandoned)
      expect (answered.a + answered.b, abandoned.a + abandoned.b)
        == if reply.status() == 200 { (1, 0) } else { (0, 1) }
    })
  })
}

// ## At a deadline

// It's 5:00 PM in New York, four days after a scene begins.
pub fn friday() -> Moment {
  time.parse("2027-03-05T22:00:00Z") else panic("that's a time")
}

pub fn server_time() -> Moment { Moment.epoch() + Duration.from_ms(scenarios.checkpoint().at) }

// Jobs take a moment to notice this, so the next mutation gets in ahead of them.
pub fn jump_to(at: Moment) { scenarios.move_clock(at - server_time()) }

test "from its deadline on a survey is closed to everyone, whether or not the server was down" {
  // Each of the five requests has a turn at being the first.
  (was_down, first) = (each(false, true), each(0..5))
  play(() => {
    (rita, ann, bo) = (researcher("rita"), joined("ann"), joined("bo"))
    question = planned(Plan { deadline: friday() })
    (id, unstarted) = (opened(rita, question), opened(rita, question))
    ann.send(Server.taking_part.start(id))
    if was_down {
      scenarios.kill()
      scenarios.wait(friday() + 24h - server_time())
      scenarios.start([])
    } else {
      jump_to(friday())
      expect content_shown(rita, id) is :progress(_)
    }

    extension = Edit.of(question, planned(Plan { deadline: friday() + 48h }))
    too_late = [
      bo.new_call(Server.taking_part.start(id)),
      ann.new_call(Server.taking_part.answer(id, too_much)),
      rita.new_call(Server.research.rewrite(unstarted, extension)),
      rita.new_call(Server.research.open(Seen.of(OwnSurvey { id: unstarted, question }))),
    ]
    for call in too_late[first..] { expect call.send().contains("This survey has closed") }

    rita.send(Server.research.close(id))
    results = results_shown(bo, id)
    expect results.closed_at == friday() and sides.total(results.tally.abandoned) == 1
    scenarios.wait(59s)
    expect results_shown(bo, unstarted).closed_at == friday()
  })
}

test "a draft outlasts its deadline, and opens only once that's moved ahead or removed" {
  play(() => {
    (rita, question) = (researcher("rita"), planned(Plan { deadline: friday() }))
    id = rita.send(Server.research.create(question))
    jump_to(friday() + 24h)
    scenarios.wait(1m)
    expect rita.send(Server.research.open(Seen.of(OwnSurvey { id, question }))) fails e
      and e.message.starts_with("The deadline has already passed.")
    expect progress_shown(rita, id).is_draft

    still_past = planned(Plan { deadline: friday() + 1h })
    mended = planned(Plan { deadline: each(none, some(friday() + 48h)) })
    _ = rita.send(Server.research.rewrite(id, Edit.of(question, still_past)))
    _ = rita.send(Server.research.rewrite(id, Edit.of(still_past, mended)))
    rita.send(Server.research.open(Seen.of(OwnSurvey { id, question: mended })))
    expect rita.send(Server.research.rewrite(id, Edit.of(mended, still_past))) fails e
      and e.message.starts_with("The deadline has already passed.")
  })
}

test "a survey closes at the deadline that it has now, and not at one that it had" {
  play(() => {
    (rita, question) = (researcher("rita"), planned(Plan { deadline: friday() }))
    (moved, removed, closed) =
      (opened(rita, question), opened(rita, question), opened(rita, question))
    later = friday() + 5m
    _ = rita.send(Server.research.rewrite(moved, Edit.of(question, planned(Plan {
      deadline: later,
    }))))

    _ = rita.send(Server.research.rewrite(removed, Edit.of(question, spending())))
    rita.send(Server.research.close(closed))
    by_hand = results_shown(rita, closed)

    jump_to(friday())
    scenarios.wait(5m - 1s)
    expect content_shown(rita, moved) is :progress(_)
    scenarios.wait(1m)
    expect results_shown(rita, moved).closed_at == later
    expect content_shown(rita, removed) is :progress(_) and results_shown(rita, closed) == by_hand
  })
}

test "a survey closes on time even if the server crashes or its disk fails just then" {
  play(() => {
    (rita, ann) = (researcher("rita"), joined("ann"))
    id = opened(rita, planned(Plan { deadline: friday() }))
    ann.send(Server.taking_part.start(id))
    jump_to(friday() - 3s)
    simulate(() => scenarios.wait(5s))
    scenarios.wait(1m)
    results = results_shown(ann, id)
    expect results.closed_at == friday() and sides.total(results.tally.abandoned) == 1
  })
}

// ## Through the page

// The answers of a group in which this many gave each choice, and this many left.
pub fn group(little: Int, right: Int, much: Int, leavers: Int) -> List<Int?> {
  var answers = List<Int?>()
  answers.grow_by(little, too_little)
  answers.grow_by(right, about_right)
  answers.grow_by(much, too_much)
  answers.grow_by(leavers, none)
  answers
}

// Reads a place on the screen as a number of points, on an axis that runs `extent` each way.
fn points_at(tab: BrowserTab, x: F64, extent: F64) -> Text {
  axis = tab.bounding_boxes(css(".plot"))[0]
  points = (2.0 * extent * (x - axis.x) / axis.width - extent).round()
  "{points.to_int() else panic("the axis has no width")}"
}

fn dot_points(tab: BrowserTab, extent: F64 = 100.0) -> List<Text> {
  tab.bounding_boxes(css(".dot")).map(dot => points_at(tab, dot.x + dot.width / 2.0, extent))
}

fn range_points(tab: BrowserTab, extent: F64 = 100.0) -> List<Text> {
  lines = tab.bounding_boxes(css(".range"))
  lines.map(line => {
    "{points_at(tab, line.x, extent)} to {points_at(tab, line.x + line.width, extent)}"
  })
}

// Each number has to be over its own place on the axis, and clear of the next, on a phone too.
fn expect_scale(tab: BrowserTab, numbers: List<Text>, extent: F64) {
  marks = css(".scale span")
  expect tab.texts(marks) == numbers + numbers
  for width in [320, 860, 1280] {
    tab.resize(width, 800)
    boxes = tab.bounding_boxes(marks)
    expect boxes.map(box => points_at(tab, box.x + box.width / 2.0, extent))
      == tab.texts(marks).map(number => number.replace("−", "-").replace("+", ""))
    for i in 1..boxes.size { expect not boxes[i].overlaps(boxes[i - 1]) }
    expect not tab.overflows_horizontally(css(".chart"))
  }
}

fn bar_lengths(tab: BrowserTab) -> List<Text> {
  track = tab.bounding_boxes(css(".track"))[0]
  tab.bounding_boxes(css(".bar")).map(bar => "{(100.0 * bar.width / track.width).to_fixed(0)}%")
}

test "the chart and its download show each share, each gap and who abandoned which wording"
    with test_tabs {
  set_time_limit(2m)
  play(() => {
    rita = researcher("rita")
    id = opened(rita)
    take_part("early", id, Pair { a: group(1, 3, 6, 3), b: group(9, 2, 1, 1) })
    rita.send(Server.research.close(id))
    tab = joined("onlooker").open_tab("/surveys/{id}")

    expect tab.is_visible("The wording moved “Too little” by 65 points")
    expect tab.has_text(css(".finding"), "chosen more often with wording B")
    expect tab.texts(css(".side-a mark")) == ["welfare"]
    expect tab.texts(css(".side-b mark")) == ["assistance to the poor"]
    expect tab.texts(css(".whole")) == ["10 answered", "12 answered", "13 started", "13 started"]
    expect tab.texts(css(".name")) == ["Too little", "About right", "Too much", "Abandoned"]
    expect tab.texts(css(".side-a .people")) == ["1 person", "3 people", "6 people", "3 people"]
    expect tab.texts(css(".side-b .people")) == ["9 people", "2 people", "1 person", "1 person"]
    expect tab.texts(css(".side-a .percent")) == ["10%", "30%", "60%", "23%"]
    expect tab.texts(css(".side-b .percent")) == ["75%", "17%", "8%", "8%"]
    expect tab.texts(css(".points")) == ["+65", "−13", "−52", "−15"]
    expect tab.count(css(".badge")) == 0 and tab.count(css(".warning")) == 0

    expect bar_lengths(tab) == tab.texts(css(".percent"))
    expect dot_points(tab) == ["65", "-13", "-52", "-15"]
    expect range_points(tab) == ["14 to 85", "-52 to 27", "-79 to -4", "-43 to 14"]
    expect tab.texts(css(".ends"))
      == ["14.2 to 84.8", "−51.5 to 27.3", "−78.8 to −3.9", "−43.3 to 14.3"]
    expect_scale(tab, ["−100", "−50", "0", "+50", "+100"], 100.0)
    expect tab.count(css(".plot.clear")) == 2 and tab.count(css(".plot.side-a")) == 3
    expect tab.attribute(css(".plot.side-b"), "aria-label")
      == "Unlikely to be chance. The likely range is 14.2 to 84.8 points."

    tab.click("Download CSV")
    rows = [
      "Too little,1,10,9,12,65,14.2,84.8",
      "About right,3,10,2,12,-13,-51.5,27.3",
      "Too much,6,10,1,12,-52,-78.8,-3.9",
      "Abandoned,3,13,1,13,-15,-43.3,14.3",
    ]

    // The CSV writer is free to put quotes round any cell.
    lines = tab.downloads()[0].text().replace(`"`, "").lines()
    expect lines[0].ends_with(
      "Outcome,People in A,Out of (A),People in B,Out of (B),Gap in points (B less A),"
        + "Range from,Range to,Wording A,Wording B,Kind"
    )
    kinds = ["Choice", "Choice", "Choice", "No answer"]
    expect lines.size == 5
    for i, row in rows {
      expect lines[i + 1] == "{row},{spending().wordings.a},{spending().wordings.b},{kinds[i]}"
    }
  })
}

test "someone in group B reads a five-point scale, on an axis that just fits its ranges"
    with test_tabs {
  set_time_limit(2m)
  play(() => {
    rita = researcher("rita")
    scale = List.filled_by(5, i => Choice { id: i + 1, label: "{i + 1} of 5" })
    id = opened(rita, Question { ..spending(), choices: scale })
    take_part("early", id, Pair { a: rating([2, 4, 10, 3, 1], 20), b: rating([7, 6, 19, 3, 3], 2) })
    rita.send(Server.research.close(id))

    // One of the first two to start had wording B, and they were the first to give the top rating.
    is_first_in_b = results_shown(signed_in("early0"), id).own_part?.side is some(:b)
    tab = signed_in(if is_first_in_b { "early0" } else { "early1" }).open_tab("/surveys/{id}")
    expect tab.texts(css(".badge")) == ["You got this one", "Your answer"]
    expect tab.texts(css(".side-b .badge")) == ["You got this one"]
    expect tab.texts(css("li .label"))[4].contains("Your answer")

    expect tab.is_visible("No clear sign that the wording mattered")
    expect tab.has_text(css(".finding"), "The largest gap is 8 points, for “1 of 5”.")
    expect tab.texts(css(".side-label"))
      == ["Wording A", "Wording B", "Wording A", "Wording B", "Wording A", "Wording B"]
    expect tab.texts(css("blockquote")) == [spending().wordings.a, spending().wordings.b]
    expect tab.texts(css(".axis span"))[..2] == ["← more with A", "more with B →"]
    expect tab.texts(css(".points")) == ["+8", "−4", "0", "−7", "+3", "−45"]

    // Only the low end of the last range needs an axis of more than 50 points.
    expect dot_points(tab, extent: 75.0) == ["8", "-4", "0", "-7", "3", "-45"]
    expect range_points(tab, extent: 75.0)
      == ["-22 to 30", "-35 to 20", "-32 to 32", "-36 to 14", "-25 to 22", "-60 to -26"]
    expect_scale(tab, ["−75", "−50", "−25", "0", "+25", "+50", "+75"], 75.0)
    expect tab.attribute(css(".plot.clear"), "aria-label")
      == "Unlikely to be chance. The likely range is -60.2 to -26.3 points."
    expect tab.attribute(css("li:nth-child(2) .plot"), "aria-label")
      == "Could be chance. The likely range is -34.6 to 20.1 points."
  })
}

test "the chart leads with the main outcome, and the finding rests on it, in the lists too"
    with test_tabs {
  set_time_limit(3m)
  play(() => {
    rita = researcher("rita")
    var question = five_point()
    question.plan.places = 200
    id = opened(rita, question)
    take_part("early", id, Pair {
      a: rating([15, 25, 20, 25, 15], 0),
      b: rating([23, 33, 16, 18, 10], 0),
    })

    rita.send(Server.research.close(id))
    tab = joined("onlooker").open_tab("/")
    for address in ["/", "/results", "/surveys/{id}"] {
      tab.visit(address)
      expect tab.is_visible("The wording moved “Favor” by 16 points")
    }

    expect tab.texts(css(".planned p"))
      == ["Main outcome: Favor (“Strongly favor” or “Somewhat favor”)", "200 of 200 places taken"]
    expect not tab.is_visible("Stopped early") and tab.count(css(".plan")) == 1
    expect tab.texts(css(".name"))[..2] == ["Favor", "Strongly favor"]
    expect tab.texts(css(".parts")) == ["“Strongly favor” or “Somewhat favor”"]
    expect tab.texts(css(".percent"))[..4] == ["40%", "56%", "15%", "23%"]
    expect tab.texts(css(".points")) == ["+16", "+8", "+8", "−4", "−7", "−5", "0"]
    expect tab.texts(css(".ends"))[..2] == ["2.2 to 29.0", "−6.5 to 22.2"]
    expect tab.count(css(".plot.clear")) == 1 and tab.count(css(".main .plot.clear")) == 1

    // Only the main outcome's range needs an axis of more than 25 points.
    expect tab.texts(css(".scale span"))[..5] == ["−50", "−25", "0", "+25", "+50"]

    tab.click("Download CSV")
    rows = tab.downloads()[0].text().replace(`"`, "").lines()[1..].map(row => Text(row))
    expect rows[0].starts_with("Favor,40,100,56,100,16,2.2,29.0,")
    expect rows.filter_map(row => Text(try row.cut_last(',').1)) == [
      "Main outcome", "Choice in main outcome", "Choice in main outcome", "Choice", "Choice",
      "Choice", "No answer",
    ]
  })
}

test "each range's ends are beside its gap's number, and overlap nothing" with test_tabs {
  set_time_limit(2m)
  play(() => {
    rita = researcher("rita")
    id = opened(rita, five_point())
    take_part("early", id, Pair { a: rating([3, 4, 8, 8, 7], 2), b: rating([9, 11, 5, 4, 3], 0) })
    rita.send(Server.research.close(id))
    tab = rita.open_tab("/surveys/{id}")
    expect tab.texts(css(".main .gap > span, .main .gap > small")) == ["+39", "14.5 to 57.8"]
    for width in [320, 860, 1280] {
      tab.resize(width, 800)
      numbers = tab.bounding_boxes(css(".points"))
      others = tab.bounding_boxes(css(".points, .plot, .dot, .share, .label, .scale"))
      for i, ends in tab.bounding_boxes(css(".ends")) {
        number = numbers[i]
        expect 0.0 < ends.x - (number.x + number.width) < 12.0 and ends.width < 120.0
        expect number.y <= ends.y and ends.y + ends.height <= number.y + number.height
        expect not others.any(other => other.overlaps(ends))
      }

      expect not tab.overflows_horizontally(css(".chart"))
    }
  })
}

// The answers of a group in which this many gave each rating from 1 up, and this many left.
fn rating(people: [Int], leavers: Int) -> List<Int?> {
  var answers = List<Int?>()
  answers.grow_by(leavers, none)
  for i, count in people { answers.grow_by(count, i + 1) }

  answers
}

test "the results reach a waiting participant, with their own wording and answer marked"
    with test_tabs {
  play(() => {
    rita = researcher("rita")
    id = opened(rita)
    make_a_next(id)
    tab = joined("ann").open_tab("/surveys/{id}")
    tab.click("Start")
    tab.click("About right")
    tab.click("Send my answer")
    rita.send(Server.research.close(id))

    expect scenarios.becomes_true(10s, () => tab.is_visible("There's nothing to compare"))
    expect tab.texts(css(".side-a .badge")) == ["You got this one"]
    expect tab.texts(css(".badge")) == ["You got this one", "Your answer"]
    expect tab.texts(css("li .label"))[1].contains("Your answer")
    expect tab.texts(css(".side-a .percent"))[..3] == ["0%", "100%", "0%"]
    expect tab.texts(css(".side-b .percent")) == ["–", "–", "–", "100%"]
  })
}

test "the results warn that one wording drove people away" with test_tabs {
  play(() => {
    rita = researcher("rita")
    id = opened(rita)
    (left, stayed) = (group(1, 1, 0, 8), group(5, 5, 0, 0))
    take_part("early", id, each(Pair { a: left, b: stayed }, Pair { a: stayed, b: left }))
    rita.send(Server.research.close(id))
    tab = rita.open_tab("/surveys/{id}")
    expect tab.is_visible("Too few answers to tell")
    expect tab.has_text(css(".warning"), "One wording was clearly abandoned more")
  })
}

test "a survey that's closed a day before its deadline was stopped early, unless it was full"
    with test_tabs {
  starters = each(2, 20)
  play(() => {
    rita = researcher("rita")
    id = opened(rita, planned(Plan { places: 20, deadline: friday() }))
    for i in 0..starters { joined("person{i}").send(Server.taking_part.start(id)) }
    jump_to(friday() - 24h)
    rita.send(Server.research.close(id))
    jump_to(friday())
    scenarios.wait(1m)
    tab = rita.open_tab("/surveys/{id}")
    expect tab.has_text(css(".finding"), "Stopped early") == (starters == 2)
    expect tab.is_visible("Asked by rita · Closed on Mar 4, 2027")
    expect tab.texts(css(".planned p"))
      == ["{starters} of 20 places taken", "Deadline: Mar 5, 2027, 10:00 PM (UTC)"]
  })
}

fn tab_in(zone: Str, name: Str, address: Str) -> BrowserTab {
  tab = test_tabs.open_blank_tab(browser: zone)
  tab.set_time_zone(zone)
  tab.visit(address)
  sign_in_by_form(tab, name, "a-password")
  tab
}

test "a deadline that's set in New York is shown in London, and brings everyone the results"
    with test_tabs {
  set_time_limit(2m)
  play(() => {
    (rita, ann, bob) = (researcher("rita"), joined("ann"), joined("bob"))
    id = opened(rita, planned(Plan { places: 200 }))
    ritas = tab_in("America/New_York", "rita", "/research/{id}/edit")
    ritas.type("Deadline (America/New_York)", "2027-03-05T17:00")
    ritas.click("Save")
    expect ritas.is_visible("Deadline: Mar 5, 2027, 5:00 PM (America/New_York)")

    in_london = "Deadline: Mar 5, 2027, 10:00 PM (Europe/London)"
    (anns, bobs) = (tab_in("Europe/London", "ann", "/"), bob.open_tab("/surveys/{id}"))
    for next in ["Public spending", "Start", "Too much"] {
      expect anns.is_visible(in_london)
      anns.click(next)
    }

    bobs.click("Start")
    jump_to(friday() - 1s)
    ann.send(Server.taking_part.answer(id, too_much))
    jump_to(friday())
    expect bob.send(Server.taking_part.answer(id, too_much)) fails e
      and e.message.contains("closed")

    tabs = [ritas, anns, bobs]
    expect scenarios.becomes_true(
      59s,
      () => tabs.all(it => it.is_visible("There's nothing to compare")),
    )
    expect tabs.all(
      it => it.is_visible("2 of 200 places taken") and not it.is_visible("Stopped early")
    )
    expect anns.is_visible("Your answer") and anns.is_visible(in_london)
    expect bobs.is_visible("You got this one, and didn't answer")
  })
}

test "the editor reads a summer deadline in summer time, refuses a past one, and can remove it"
    with test_tabs {
  play(() => {
    rita = researcher("rita")
    (id, field) = (opened(rita), "Deadline (America/New_York)")
    tab = tab_in("America/New_York", "rita", "/research/{id}/edit")
    tab.type(field, "2027-03-01T03:59")
    tab.click("Save")
    expect tab.has_text(css("form"), "The deadline has already passed.")
    tab.type(field, "2027-07-01T17:00")
    tab.click("Save")
    expect progress_shown(rita, id).question.plan.deadline == time.parse("2027-07-01T21:00:00Z")

    tab.click("Edit")
    expect tab.value(field) == "2027-07-01T17:00"
    tab.type(field, "")
    tab.click("Save")
    expect progress_shown(rita, id).question == spending()
  })
}
