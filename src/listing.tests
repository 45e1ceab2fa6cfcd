import test_tabs { css }
import server/scenarios { becomes_true, TestClient, wait }
import ../share/question { Question, Title }
import ../share/sides { Pair }
import ./account { joined }
import ./closing { group }
import ./main { play }
import ./research { opened, researcher, spending, too_much }
import ./taking_part { take_part }

with scenarios, test_tabs

fn opened_as(owner: TestClient, title: Title) -> Text {
  opened(owner, Question { ..spending(), title })
}

test "the first screen lists the open surveys, with those that need the reader first" {
  play(() => {
    (rita, ann) = (researcher("rita"), joined("ann"))
    tab = ann.open_tab("/")
    _ = rita.send(Server.research.create(spending()))
    expect tab.has_text(css(".empty"), "No surveys are open") and not tab.is_visible("New survey")

    (begun, done) = (opened_as(rita, "Begun"), opened_as(rita, "Done"))
    _ = (opened_as(rita, "Older"), opened_as(rita, "Newer"))
    take_part("early", done, Pair { a: [too_much], b: [none] })
    for id in [begun, done] { ann.send(Server.taking_part.start(id)) }
    ann.send(Server.taking_part.answer(done, too_much))

    expect becomes_true(10s, () => tab.is_visible("You've answered"))
    expect tab.texts(css("h3")) == ["Begun", "Newer", "Older", "Done"]
    expect tab.texts(css(".badge"))
      == ["Waiting for your answer", "Ready to start", "Ready to start", "You've answered"]
    expect tab.texts(css(".card small")) == [1, 0, 0, 3].map(count => "rita · {count} started")
    expect rita.open_tab("/").texts(css(".badge")) == List.filled(4, "Your survey")
  })
}

test "the first screen has the three surveys that closed last" {
  play(() => {
    (rita, ann) = (researcher("rita"), joined("ann"))
    ids = List.filled_by(4, number => opened_as(rita, "Survey {number}"))
    ann.send(Server.taking_part.start(ids[0]))
    take_part("early", ids[1], Pair { a: group(1, 0, 3, 0), b: group(2, 0, 0, 2) })
    for number in [2, 0, 3, 1] {
      wait(1m)
      rita.send(Server.research.close(ids[number]))
    }

    tab = ann.open_tab("/")
    expect tab.texts(css("h3")) == ["Survey 1", "Survey 3", "Survey 0"]
    expect tab.texts(css(".card")).map(it => it.contains("You took part")) == [false, false, true]
    expect tab.texts(css(".summary"))[..2]
      == ["Too few answers to tell", "There's nothing to compare"]
    heights = tab.bounding_boxes(css(".thumbnail span")).map(column => column.height)
    expect heights[..6].map(it => (it / heights[1]).to_fixed(2))
      == ["0.25", "1.00", "0.00", "0.00", "0.75", "0.00"]
  })
}
