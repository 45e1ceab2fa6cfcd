// Outside the editor, unsaved typing shows only if it's asked for, since the screen may be on a
// projector. Left to itself, Stet shows it in three ways, and each has a view here.
import drafts
import notices { Notice, Notices }
import router
import ../../share/direction { isolated }

// ## The editor

// The id of its form.
var editor_in_view: Text? = none

// Stet keeps a screen in view at the next one's address, until that one's queries are answered. In
// an outage, that takes half a minute.
live is_screen_left = path_of(router.shown_url()) != path_of(router.url)

fn path_of(url: Str) -> Str { url.cut('#').0.cut('?').0 }

// Goes around an editor.
pub view HiddenOnceLeft(form_id: Text, is_saving: Bool, children: view()) {
  task be_in_view {
    run while not @is_screen_left

    @editor_in_view = form_id
    _leaving = on_exit(() => if @editor_in_view == form_id { @editor_in_view = none })
    await until false
  }

  // Stet shows a hidden form's notices elsewhere, so it has to go. But a form that's drawn afresh
  // doesn't get its typing back until its save has ended.
  if @is_screen_left and not is_saving { return }
  <div class="stack editor-screen" hidden={@is_screen_left}>children()</div>
}

// ## Asking

// The ids of notices and drafts. Asking doesn't cover any that come later.
var asked_for = Set<Text>()

pub fn set_shown(is_shown: Bool) {
  ids = notices.all.map(it => it.id) + drafts.all.map(it => it.id)
  @asked_for = if is_shown { Set.of(ids) } else { Set() }
}

// A browser may keep a page that has been left, vars and all, and bring it back for Back.
task hide_on_leaving {
  restart on router.url

  loop {
    set_shown(false)
    await Window.wait_for(["pagehide"])
  }
}

const may_be_unsaved = "Something that you typed may not have been saved."

view ShowButton(is_shown: Bool, what: Str = "what I typed") {
  <button type="button" on.click={set_shown(not is_shown)}>
    if is_shown { "Hide {what}" } else { "Show {what}" }
  </button>
}

// ## Notices

// This takes just the notices that would give typing away. Stet shows the rest as usual.
pub view TypingNotices() {
  // Stet never offers a notice twice to a view that passed it over, so these start afresh.
  <div class="typing-notices" key={@editor_in_view else ""}>
    for is_status in [true, false] key is_status {
      <Notices status={is_status} class="alert" class.danger={not is_status}>
        view show(notice) { <TypingNotice notice={notice}/> }
      </Notices>
    }
  </div>
}

view TypingNotice(notice: Notice) {
  live is_shown = @asked_for.has(notice.id)

  if notice.form is not none and notice.form == @editor_in_view { return }
  if not notice.quote.is_empty() {
    // The quote has a line for each field.
    quote = notice.quote.split('\n').list().map(line => isolated(line)).join("\n")
    if @is_shown {
      "{notice.text.replace("“{notice.quote}”", "“{quote}”")} "
    } else {
      "{may_be_unsaved} "
    }
    <ShowButton is_shown={@is_shown}/>
  } else if notice.text.contains("main outcome") or notice.text.contains("is offered twice") {
    // A late refusal from the editor could tell the room about the main outcome, or a choice.
    if @is_shown { "{notice.text} " } else { "Your edit wasn't saved. " }
    <ShowButton is_shown={@is_shown} what="the reason"/>
  } else {
    return
  }
  " " <notices.Buttons notice={notice}/>
}

// ## Drafts

// If an error has taken the editor's place, Stet lists what its draft holds.
pub view UnsavedDrafts() {
  live listed = drafts.all.filter(draft => {
    is_here = draft.path == path_of(router.url) or draft.path == path_of(router.shown_url())
    is_here and not draft.has_form
  })

  live is_shown = @listed.all(draft => @asked_for.has(draft.id))

  if not @listed.is_empty() {
    <p class="alert" role="status">"{may_be_unsaved} " <ShowButton is_shown={@is_shown}/></p>
  }
  <div class="drafts" hidden={not @is_shown}><drafts.UnsavedDrafts/></div>
}
