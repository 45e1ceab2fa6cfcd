// What a participant sees while a survey is open. Both groups get the same colors and layout, so
// that only the words differ.
import icons { Icon }
import ../../share/reading { looks_blank }
import ../../src/taking_part
import ../../src/viewing { Ballot }
import ./typed { Typed }

pub view Invitation(id: Text, introduction: Text, is_full: Bool) {
  <div class="card stack ballot">
    if not looks_blank(introduction) { <p class="introduction" dir="auto">{introduction}</p> }
    if is_full {
      <p class="alert" role="status">
        "This survey is full, so you can't start it. Its results will appear here when it closes."
      </p>
    } else {
      <Terms/>
      <button class="primary" on.click={await Server.taking_part.start(id)}>"Start"</button>
    }
  </div>
}

view Terms() {
  <ul class="terms">
    <li>
      <Icon name={icons.shuffle}/>
      "There's one question, written in two ways. You'll be given one of them."
    </li>
    <li>
      <Icon name={icons.clock}/>
      "You can leave and come back to the same wording. If you haven't answered by closing, you're counted as having abandoned it."
    </li>
    <li>
      <Icon name={icons.chart_bar}/>
      "After closing you'll see both wordings and the totals. No names are shown with them."
    </li>
    <li>
      <Icon name={icons.eye}/>
      "The totals can give your answer away if few people answer, or a whole group agrees."
    </li>
  </ul>
}

pub view BallotCard(id: Text, ballot: Ballot) {
  live chosen = ballot.choices.first_where(choice => ballot.chosen_id == choice.id)

  <div class="card stack ballot">
    <h2 id="wording" dir="auto" tabindex="-1" autofocus>{ballot.wording}</h2>
    if @chosen is some(choice) {
      <p class="choice given" role="status">
        <Icon name={icons.circle_check}/>
        <span>"You answered " <strong><Typed text={choice.label}/></strong></span>
      </p>
      <p class="sealed">
        <Icon name={icons.lock}/>
        "Thank you. The other wording and the results will appear here when the survey closes. Until then, please keep your wording to yourself."
      </p>
    } else {
      <AnswerForm id={id} ballot={ballot}/>
    }
  </div>
}

view AnswerForm(id: Text, ballot: Ballot) {
  <form on.submit={await Server.taking_part.answer(id, form)}>
    <div class="choices" role="radiogroup" aria-labelledby="wording">
      for choice in ballot.choices {
        <label class="choice">
          <input type="radio" name="choice_id" value={choice.id} required/>
          <span dir="auto">{choice.label}</span>
        </label>
      }
    </div>
    <button class="primary">"Send my answer"</button>
    <small class="muted">"You can't change it afterward."</small>
  </form>
}
