// Well-known experiments, adapted for a researcher to start from. They're kept on the server
// because any participant can read the page's code, and would find the other wording there.
import server/backend { User }
import ../share/question { Choice, Choices, Label, Question }
import ../share/sides { Pair }
import ./access

pub data Classic { key name: Text, source: Text, question: Question }

export query list(user: User) -> List<Classic> {
  access.check_is_researcher(user)
  [welfare(), surgery(), redwood()]
}

fn welfare() -> Classic {
  question = Question {
    title: "Public spending",
    introduction: "One question about where the government's money goes.",
    wordings: Pair {
      a: "Are we spending too little, about the right amount, or too much on welfare?",
      b: "Are we spending too little, about the right amount, or too much on assistance to the poor?",
    },
    choices: numbered(["Too little", "About the right amount", "Too much"]),
  }

  Classic { name: "A loaded label", source: "After the General Social Survey, 1984", question }
}

fn surgery() -> Classic {
  question = Question {
    title: "A medical decision",
    introduction: "Imagine that you're ill, and have to choose a treatment.",
    wordings: Pair {
      a: "Surgery gives you a better chance of a cure than radiation. Of 100 people who have the operation, 90 survive it. Which would you choose?",
      b: "Surgery gives you a better chance of a cure than radiation. Of 100 people who have the operation, 10 die during it. Which would you choose?",
    },
    choices: numbered(["Surgery", "Radiation"]),
  }

  Classic {
    name: "A gain or a loss",
    source: "After McNeil, Pauker, Sox and Tversky, 1982",
    question,
  }
}

fn redwood() -> Classic {
  question = Question {
    title: "The tallest tree",
    introduction: "Make your best guess, without looking it up.",
    wordings: Pair {
      a: "Think about whether the tallest redwood is over or under 180 feet. How tall do you guess it is?",
      b: "Think about whether the tallest redwood is over or under 1,200 feet. How tall do you guess it is?",
    },
    choices: numbered(["Under 250 feet", "250 to 499 feet", "500 to 749 feet", "750 feet or more"]),
  }

  Classic { name: "An anchoring number", source: "After Jacowitz and Kahneman, 1995", question }
}

fn numbered(labels: [Label]) -> Choices {
  List.filled_by(labels.size, id => Choice { id, label: labels[id] })
}
