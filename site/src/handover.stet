// Handing a survey to a colleague.
import router
import widgets/dialog
import widgets/toasts
import ../../share/direction { isolated }
import ../../src/research
import ./layout { Field }

pub view HandOverButton(id: Text) {
  var is_asking = false

  <button class="ghost" on.click={@is_asking = true}>"Hand over"</button>
  if @is_asking { <HandOverDialog id={id} on.close={@is_asking = false}/> }
}

view HandOverDialog(id: Text, on.close) {
  <dialog.Dialog aria-label="Hand over this survey" on.close={on.close()}>
    <form
      on.submit={
        colleague = await Server.research.hand_over(id, form)
        router.replace("/research")
        toasts.show("{isolated(colleague)} now has the survey.", kind: :success)
      }
    >
      <h2>"Hand over this survey"</h2>
      <Field
        label="The email your colleague signs in with"
        name="email"
        type="email"
        required
        autocomplete="off"
      />
      <p class="muted">
        "They become its researcher at once, and it keeps its link, question, plan and answers. You'll no longer run it, and can't take part in it."
      </p>
      <footer>
        <button class="primary">"Hand it over"</button>
        <button type="button" on.click={on.close()}>"Cancel"</button>
      </footer>
    </form>
  </dialog.Dialog>
}
