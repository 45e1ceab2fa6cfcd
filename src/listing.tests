import test_tabs { css }
import server/scenarios { becomes_true, TestClient, wait }
import ../share/plan { Plan }
import ../share/question { Question, Title }
import ../share/sides { Pair }
import ./account { joined, signed_in }
import ./closing { group }
import ./main { play }
import ./people { invited }
import ./research { hand, opened, planned, researcher, spending, too_much }
import ./taking_part { take_part }

with scenarios, test_tabs

fn opened_as(owner: TestClient, title: Title) -> Text {
  opened(owner, Question { ..spending(), title })
}

test "the first screen lists the open surveys, with those that need the reader first" {
  play(() => {
    (rita, ann) = (researcher("rita"), joined("ann"))
    tab = ann.open_tab("/")
    _ = rita.send(Server.research.create(spending()))
    expect tab.has_text(css(".empty"), "No surveys are open") and not tab.is_visible("New survey")

    (begun, done) = (opened_as(rita, "Begun"), opened_as(rita, "Done"))
    _ = (opened_as(rita, "Older"), opened_as(rita, "Newer"))
    take_part("early", done, Pair { a: [too_much], b: [none] })
    for id in [begun, done] { ann.send(Server.taking_part.start(id)) }
    ann.send(Server.taking_part.answer(done, too_much))

    expect becomes_true(10s, () => tab.is_visible("You've answered"))
    expect tab.texts(css("h3")) == ["Begun", "Newer", "Older", "Done"]
    expect tab.texts(css(".badge"))
      == ["Waiting for your answer", "Ready to start", "Ready to start", "You've answered"]
    expect tab.texts(css(".card small")) == [1, 0, 0, 3].map(count => "rita · {count} started")
    expect rita.open_tab("/").texts(css(".badge")) == List.filled(4, "Your survey")
  })
}

test "a card counts its starters once, as places taken if it has places" {
  set_time_limit(2m)
  play(() => {
    rita = researcher("rita")
    ids = [opened(rita), opened(rita, planned(Plan { places: 200 }))]
    for i in 0..66 {
      person = joined("person{i}")
      for id in ids { person.send(Server.taking_part.start(id)) }
    }

    tab = joined("ann").open_tab("/")
    expect tab.texts(css(".card small")) == ["rita", "rita · 66 started"]
    expect tab.texts(css(".card .plan")) == ["66 of 200 places taken"]
  })
}

test "the first screen has the three surveys that closed last" {
  play(() => {
    (rita, ann) = (researcher("rita"), joined("ann"))
    ids = List.filled_by(4, number => opened_as(rita, "Survey {number}"))
    ann.send(Server.taking_part.start(ids[0]))
    take_part("early", ids[1], Pair { a: group(1, 0, 3, 0), b: group(2, 0, 0, 2) })
    for number in [2, 0, 3, 1] {
      wait(1m)
      rita.send(Server.research.close(ids[number]))
    }

    tab = ann.open_tab("/")
    expect tab.texts(css("h3")) == ["Survey 1", "Survey 3", "Survey 0"]
    expect tab.texts(css(".card")).map(it => it.contains("You took part")) == [false, false, true]
    expect tab.texts(css(".summary"))[..2]
      == ["Too few answers to tell", "There's nothing to compare"]
    heights = tab.bounding_boxes(css(".thumbnail span")).map(column => column.height)
    expect heights[..6].map(it => (it / heights[1]).to_fixed(2))
      == ["0.25", "1.00", "0.00", "0.00", "0.75", "0.00"]
    expect ann.send(Server.listing.all_results()).map(it => it.title)
      == ["Survey 1", "Survey 3", "Survey 0", "Survey 2"]
  })
}

test "the archive has every closed survey, and a researcher's table has just their own" {
  play(() => {
    (rita, sam) = (researcher("rita"), researcher("sam"))
    (taxes, trains, _) =
      (opened_as(rita, "Taxes"), opened_as(sam, "Trains"), opened_as(rita, "Tea"))
    _ = rita.send(Server.research.create(spending()))
    take_part("early", taxes, Pair { a: group(1, 0, 1, 1), b: group(2, 0, 0, 1) })
    for (owner, id) in [(sam, trains), (rita, taxes)] {
      wait(24h)
      owner.send(Server.research.close(id))
    }

    tab = rita.open_tab("/")
    tab.click("All results")
    expect rows_of(tab) == [
      "Taxes | Too few answers to tell | rita | 4 | Mar 3, 2027",
      "Trains | There's nothing to compare | sam | 0 | Mar 2, 2027",
    ]
    tab.click("My surveys")
    expect rows_of(tab) == [
      "Public spending | Draft | 0 | 0 | Mar 1, 2027",
      "Tea | Open | 0 | 0 | Mar 1, 2027",
      "Taxes | Closed | 6 | 4 | Mar 1, 2027",
    ]
  })
}

fn rows_of(tab: test_tabs.BrowserTab) -> List<Text> {
  cells = tab.texts(css("tbody td, tbody th"))
  List.filled_by(cells.size / 5, row => cells[row * 5..row * 5 + 5].join(" | "))
}

test "someone who is no longer a researcher still runs the surveys that they have" {
  play(() => {
    (rita, rita_id) = invited("rita", :researcher)
    _ = opened(rita)
    signed_in("admin").send(Server.people.set_role(rita_id, :participant))
    tab = rita.open_tab("/")
    tab.click("My surveys")
    expect not tab.is_visible("New survey")
    tab.click("Public spending")
    tab.click("Close the survey")
    tab.click("Close it")
    expect tab.is_visible("There's nothing to compare")
  })
}

test "whoever handed a survey over is told so, and offered no Start, until it's handed back" {
  play(() => {
    (rita, ravi) = (researcher("rita"), researcher("ravi"))
    (_, id, _) = (opened_as(ravi, "His"), opened_as(rita, "Given"), opened_as(rita, "Hers"))
    tab = rita.open_tab("/")
    hand(rita, id, "ravi")
    expect becomes_true(10s, () => tab.is_visible("You handed it over"))
    expect tab.texts(css("h3")) == ["His", "Given", "Hers"]
    expect tab.texts(css(".card small"))[1] == "ravi · 0 started"
    tab.click("Given")
    expect tab.has_text(css("main"), "You handed this survey over.")
    expect tab.texts(css("main button")) == ["Copy link"]
    hand(ravi, id, "rita")
    expect becomes_true(10s, () => tab.is_visible("Show the question"))
  })
}
