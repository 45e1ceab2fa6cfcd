// What a visitor sees, at whichever address they came to. It shows no example of two wordings,
// since that could sway their answer to a real one.
import ./layout { Brand }
import ./sign_in { SignInForm }

pub view Welcome() {
  <main class="welcome">
    <div class="pitch">
      <Brand/>
      <h1>
        "Does the answer depend on " <span class="side-a">"what you ask"</span> ", or on "
        <span class="side-b">"how you ask it"</span> "?"
      </h1>
      <ol>
        <li>"A researcher writes one question in two ways."</li>
        <li>"You're given one of them, and answer it."</li>
        <li>
          "When the survey closes, everyone sees both, and how far the words moved the answers."
        </li>
      </ol>
    </div>
    <SignInForm/>
  </main>
}
