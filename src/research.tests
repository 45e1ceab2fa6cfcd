import server/scenarios { TestClient, anonymous }
import ../share/question { Choice }
import ./account { joined }
import ./main { play }
import ./people { invited }

with scenarios

// The choices' ids aren't their positions, so that a test notices if the two are mixed up.
pub const too_little = 30
pub const about_right = 10
pub const too_much = 20

pub fn spending() -> Question {
  Question {
    title: "Public spending",
    introduction: "One question about the budget.",
    wordings: Pair {
      a: "How much do we spend on welfare?",
      b: "How much do we spend on assistance to the poor?",
    },
    choices: [
      Choice { id: too_little, label: "Too little" },
      Choice { id: about_right, label: "About right" },
      Choice { id: too_much, label: "Too much" },
    ],
  }
}

pub fn researcher(name: Str) -> TestClient { invited(name, :researcher).0 }

test "only a researcher can write a survey" {
  play(() => {
    creating = Server.research.create(spending())
    _ = researcher("rita").send(creating)
    expect joined("ann").send(creating) fails e and e.message.starts_with("Only researchers")
    expect anonymous().send(creating) fails e and e.kind is :signed_out
  })
}

test "the wordings have to differ, and so do the choices" {
  play(() => {
    rita = researcher("rita")
    var same_wordings = spending(), same_labels = spending(), same_ids = spending()
    same_wordings.wordings.b = " How much do we  spend on welfare?"
    same_labels.choices[2].label = "too LITTLE "
    same_ids.choices[2].id = too_little
    expect rita.send(Server.research.create(same_wordings)) fails e
      and e.message.starts_with("The two wordings are the same.")
    for question in [same_labels, same_ids] {
      expect rita.send(Server.research.create(question)) fails e
        and e.message.contains("is offered twice")
    }
  })
}
