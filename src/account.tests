// Scenes get their users from `joined`, `signed_in` and `join_by_form`, and from people.tests.
import tasks
import test_tabs { BrowserTab, open_tab }
import server/scenarios {
  Checkpoint, Reply, TestClient, anonymous, as_user, becomes_true, checkpoint, last_as_reply,
}
import ./main { play }
import ./people { id_of, invited }
import ./reset

// `Server.FILE.NAME(…)` makes the call that the page would. A client's `send` sends it and returns
// the result, or fails as it would on the page. `post_call` returns the whole reply.
pub fn joined(name: Str) -> TestClient {
  if not anyone_may_join { return invited(name).0 }
  since = checkpoint()
  _ = post_join(name, none)
  as_user(name).with_login(post_join(name, mailed_code(name, since)))
}

fn post_join(name: Str, code: Text?) -> Reply {
  anonymous().post_call(Server.account.join(name, "{name}@example.com", "a-password", code))
}

// Returns the code in the newest mail to them, which starts with that or with a link that ends in
// it.
pub fn mailed_code(name: Str, since: Checkpoint) -> Text {
  code_mailed_to("{name}@example.com", since)
}

fn code_mailed_to(email: Str, since: Checkpoint) -> Text {
  to_them: Text = "MAIL {email.lower_ascii()}"
  expect becomes_true(20s, () => not since.outgoing_calls(to_them).is_empty())
  line = copy last_as_reply(since.outgoing_calls(to_them)).body.lines()[0]
  Text(line.cut('#').1 else line)
}

// The settings in `play` add an admin, who is `signed_in("admin")`.
pub fn signed_in(name: Str) -> TestClient {
  signing_in = Server.account.sign_in("{name}@example.com", "a-password")
  as_user(name).with_login(anonymous().post_call(signing_in))
}

pub fn join_by_form(tab: BrowserTab, name: Str) {
  if not anyone_may_join {
    _ = invited(name)
    return sign_in_by_form(tab, name, "a-password")
  }

  tab.click("Create an account")
  tab.type("Email", "{name}@example.com")
  tab.type("Name", name)
  tab.type("Password", "a-password")
  since = checkpoint()
  tab.click("Join")
  tab.type("Code", mailed_code(name, since))
  tab.click("Join")
}

pub fn sign_in_by_form(tab: BrowserTab, name: Str, password: Str) {
  tab.type("Email", "{name}@example.com")
  tab.type("Password", password)
  tab.click("Sign in")
}

test "signing in takes the right password, which its owner can change" with scenarios, test_tabs {
  play(() => {
    (_, tab) = (joined("ann"), open_tab("/"))
    sign_in_by_form(tab, "ann", "a-wrong-one")
    expect tab.is_visible("Those details don't match an account.")
    sign_in_by_form(tab, "ann", "a-password")
    tab.visit("/account")
    tab.type("Current password", "a-password")
    tab.type("New password", "another-password")
    tab.click("Change password")
    expect tab.is_visible("Your password has been changed.")
  })
}

test "nobody joins without the code that was mailed to their address" with scenarios {
  play(() => {
    since = checkpoint()
    _ = post_join("ann", none)
    code = if anyone_may_join { mailed_code("ann", since) } else { "" }
    refusal = if anyone_may_join { "That code is wrong" } else { "You need an invitation" }
    expect post_join("bo", code).contains(refusal)
    expect anonymous().send(Server.account.sign_in("bo@example.com", "a-password")) fails _
  })
}

test "a newcomer is offered only a participant's screens, and can sign out"
    with scenarios, test_tabs {
  play(() => {
    tab = open_tab("/")
    join_by_form(tab, "ann")
    expect tab.texts(test_tabs.css("header nav a")) == ["Take part", "Results"]
    tab.click("Account menu")
    tab.click("Sign out")
    expect tab.is_visible("Sign in")
  })
}

test "nobody joins or is invited under a name that looks blank" with scenarios {
  play(() => {
    admin = signed_in("admin")
    for name in ["\u{3164}", "\u{200d}\u{a0}\u{fe0f}", "\u{202c} "] {
      arguments: Text = `{"name":"` + name + `","email":"ann@example.com",`
      for reply in [
        anonymous().post("/_calls/account/join", arguments + `"password":"a-password"}`),
        admin.post("/_calls/people/invite", arguments + `"role":"participant"}`),
      ] {
        expect reply.contains("Enter a name")
      }
    }
  })
}

// ## Addresses that a browser can sign in with

// These go straight to the server, as no form would send them.
fn post_newcomer(sender: TestClient, export_name: Str, email: Str) -> Reply {
  rest = if export_name == "account/join" {
    `"password":"a-password"`
  } else {
    `"role":"participant"`
  }

  sender.post("/_calls/{export_name}", `{"name":"Eva","email":"` + email + `",` + rest + "}")
}

test "an address with an accent can't join or be invited, and gets no mail" with scenarios {
  play(() => {
    (admin, since) = (signed_in("admin"), checkpoint())
    for email in ["éva@example.com", "eva@müller.example"] {
      expect post_newcomer(anonymous(), "account/join", email).contains("ASCII")
      expect post_newcomer(admin, "people/invite", email).contains("ASCII")
    }

    scenarios.wait(1m)
    expect since.outgoing_calls("MAIL").is_empty() and admin.send(Server.people.list()).size == 1
    expect post_newcomer(admin, "people/invite", "eva@xn--mller-kva.example").status() == 200
    expect becomes_true(20s, () => since.outgoing_calls("MAIL").size == 1)
  })
}

// ## One account for each mailbox

pub const mailbox_refusal = "That mailbox already has an account"

// Returns the reply, and the code that's mailed.
fn ask_to_join(email: Str) -> (Reply, Text) {
  since = checkpoint()
  reply = anonymous().post_call(Server.account.join("Someone", email, "a-password", none))
  (reply, code_mailed_to(email, since))
}

fn bring_code(email: Str, code: Text) -> Reply {
  anonymous().post_call(Server.account.join("Someone", email, "a-password", code))
}

pub fn try_to_join(email: Str) -> Reply { bring_code(email, ask_to_join(email).1) }

test "a mailbox can't join twice, and only the holder of its code is told so" with scenarios {
  if not anyone_may_join { return }
  play(() => {
    _ = joined("ann")
    ((reply, code), (usual, _)) = (ask_to_join("Ann+2@example.com"), ask_to_join("bo@example.com"))
    expect reply.status() == usual.status() and reply.body == usual.body
    expect bring_code("Ann+2@example.com", "aaaa-aaaa-aaaa").body
      == bring_code("bo@example.com", "aaaa-aaaa-aaaa").body

    expect bring_code("Ann+2@example.com", code).contains(mailbox_refusal)
    expect anonymous().send(Server.account.sign_in("ann+2@example.com", "a-password")) fails _
    expect try_to_join("ann2@example.com").status() == 200
    expect try_to_join("ann@example.org").status() == 200
  })
}

test "the forms say why a mailbox's second address is refused" with scenarios, test_tabs {
  play(() => {
    (_, office) = (joined("ann"), signed_in("admin").open_tab("/people"))
    office.click("Invite someone")
    office.type("Their name", "Ann")
    office.type("Their email", "ann+a+b@example.com")
    office.click("Invite")
    expect office.has_text(test_tabs.css("dialog form"), mailbox_refusal)

    if not anyone_may_join { return }
    tab = open_tab("/")
    join_by_form(tab, "ann+2")
    expect tab.has_text(test_tabs.css("form"), mailbox_refusal)
  })
}

test "a disabled account still holds its mailbox" with scenarios {
  play(() => {
    (_, admin) = (joined("ann"), signed_in("admin"))
    admin.send(Server.people.set_disabled(id_of(admin, "ann"), true))
    inviting = Server.people.invite("Ann", "ann+a+b@example.com", :participant)
    expect admin.post_call(inviting).contains(mailbox_refusal)
  })
}

test "an address with a plus is used as it was typed, and holds its mailbox" with scenarios {
  if not anyone_may_join { return }
  play(() => {
    expect try_to_join("dee+study@example.com").status() == 200
    expect signed_in("dee+study").send(Server.account.me()).name == "Someone"
    expect try_to_join("dee@example.com").contains(mailbox_refusal)
    expect anonymous().send(Server.account.sign_in("dee@example.com", "a-password")) fails _
  })
}

test "when a mailbox's addresses join or are invited together, exactly one gets an account"
    with scenarios {
  invitations = if anyone_may_join { each(0..=2) } else { 2 }
  play(() => {
    admin = signed_in("admin")
    emails: List<Text> = ["eve+1@example.com", "eve+2@example.com"]
    attempts = List.filled_by(2, i => {
      if i < invitations {
        return admin.new_call(Server.people.invite("Eve", emails[i], :participant))
      }

      (_, code) = ask_to_join(emails[i])
      anonymous().new_call(Server.account.join("Eve", emails[i], "a-password", code))
    })

    simulate(only: [], () => {
      replies = tasks.map(attempts, attempt => attempt.send())
      expect replies.count(it => it.status() == 200) == 1
      expect replies.count(it => it.contains(mailbox_refusal)) == 1
    })

    expect admin.send(Server.people.list()).count(it => it.name == "Eve") == 1
  })
}

test "an invitation can be sent again, and holds its mailbox until it's withdrawn" with scenarios {
  if not anyone_may_join { return }
  play(() => {
    (rita, _) = invited("rita", :researcher)
    for name in ["Cat", "Catherine"] {
      since = checkpoint()
      rita.send(Server.people.invite(name, "cat@example.com", :participant))
      _ = mailed_code("cat", since)
    }

    expect try_to_join("cat+x@example.com").contains(mailbox_refusal)
    rita.send(Server.people.withdraw(id_of(rita, "cat")))
    expect try_to_join("cat+x@example.com").status() == 200
  })
}

test "ADMIN_EMAIL may share a mailbox, and both accounts then work" with scenarios {
  play(() => {
    inviting = Server.people.invite("Ann", "ann@example.com", :participant)
    signed_in("admin").send(inviting)
    scenarios.wait(1m)
    scenarios.start(["ADMIN_EMAIL=ann+2@example.com"])
    (admin, since) = (signed_in("ann+2"), checkpoint())
    admin.send(inviting)
    anonymous().send(Server.reset.set_password(mailed_code("ann", since), "a-password"))
    expect signed_in("ann").send(Server.account.me()).name == "Ann"

    third = Server.people.invite("Ann", "ann+3@example.com", :admin)
    expect admin.post_call(third).contains(mailbox_refusal)
  })
}
