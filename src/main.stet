// Starts the server, which embeds the built page. Its settings are HOST, PORT, HOSTS, DATA,
// STET_BEHIND_PROXY, ADMIN_EMAIL, ADMIN_PASSWORD and those in mail_settings.stet.

import cores
import settings
import system
import server/backend
import server/built_page
import server/compression
import server/config
import server/earlier_pages
import server/http
import server/members
import server/private_rows
import server/saved_state
import ./access
import ./closing
import ./people
import ./privacy  // so that its claims are proved
import ./research
import ./routes
import ./state { database }
import ./taking_part
import ./viewing

// With the next claim, no other code can look inside a saved wording, main outcome or answer.
claim never uses private_rows.read_as except [
  access.wording,
  access.main_outcome,
  access.own_answer,
  closing.count_and_close,
]

// An index can look inside a row without a Reader, and any query can then search by what it saw.
claim never uses private_rows.Private.read_for_index

// Other code can only get a wording by calling one of these, and listing.stet rules that out for
// the lists.
claim never uses access.wording except [
  viewing.survey_page,
  research.question_of,
  research.rewrite,
  research.open,
  research.delete,
]

// Otherwise a query could learn the answers by closing a copy of the tables, or by sealing each
// choice and comparing it with a saved one.
claim never uses closing.count_and_close except [research.close, closing.close_at_deadline]
claim never uses closing.close_at_deadline except [closing.watch_deadlines]

claim never uses private_rows.Private.new except [
  research.create,
  research.rewrite,
  taking_part.answer,
  state.State.rules,
]

// No query can learn someone else's side, whether by reading it, by watching a group grow, or by
// trying each side in a copy of the tables.
claim never uses state.State.all_assignments except [closing.count_and_close, state.State.rules]
claim never uses state.State.group_sizes except [taking_part.Start.save, state.State.rules]
claim never uses state.State.assign except [taking_part.Start.save]

// Only a refused handover tells anyone that someone else has started.
claim never uses state.State.has_started except [research.hand_over]

// Whoever can shut someone out can make them abandon a survey. These are the only ways to do that
// or undo it, and each claims whom it's for.
claim never uses members.disable except [people.set_disabled]
claim never uses members.enable except [people.set_disabled]
claim never uses members.withdraw_invitation except [people.withdraw]
claim never uses members.remove_account

fn main() {
  system.private_file_modes()  // so that this machine's other users can't read what it saves
  host = settings.host("HOST") else "127.0.0.1"
  port = settings.port("PORT") else 8080
  routes.config().validate(host)  // so that a bad setting stops it before it upgrades the data
  people.check_admin_address()
  var page = built_page.load()
  with saved_state.Store = database.open(state.store_options) {
    // After a deploy, a returning visitor then downloads only what has changed in the scripts.
    earlier_pages.remember(edit page, database.upload_folder().path)
    people.add_first_admin()

    // Up to four cores serve requests. They share what's provided above, and each has its own
    // copy of anything that's created inside this call (stet doc SERVICE.cores).
    cores.each(config.core_count(port), _ => {
      http.serve(
        host,
        port,
        routes.config(),
        routes.identify,
        backend.error_response,
        store: database.upkeep(),
        router => {
          routes.add(edit router)

          router.public_page("GET /*", page)
          router.health("/healthz", () => true)
        },
        order: compression.Gzipped(),
      )
    })
  }
}
