import test_tabs
import server/scenarios { TestClient, anonymous, checkpoint }
import ../share/joining { anyone_may_join }
import ./account { joined, mailbox_refusal, mailed_code, signed_in, try_to_join }
import ./main { play }
import ./people
import ./research { opened, researcher, too_much }
import ./reset
import ./roles { Role }
import ./taking_part

// Returns someone whom the admin has invited, and their account's id.
pub fn invited(name: Str, role: Role = :participant, shown_as: Text? = none) -> (TestClient, Text) {
  (admin, since) = (signed_in("admin"), checkpoint())
  admin.send(Server.people.invite(shown_as else Text(name), "{name}@example.com", role))
  anonymous().send(Server.reset.set_password(mailed_code(name, since), "a-password"))
  (signed_in(name), id_of(admin, name))
}

pub fn id_of(staff: TestClient, name: Str) -> Text {
  everyone = staff.send(Server.people.list())
  copy (everyone.first_where(it => it.email == "{name}@example.com") else panic("not listed")).id
}

test "an admin invites a researcher, demotes them, and disables them" with scenarios, test_tabs {
  play(() => {
    (office, since) = (signed_in("admin").open_tab("/account"), checkpoint())
    office.click("People")
    office.click("Invite someone")
    office.type("Their name", "ann")
    office.type("Their email", "ann@example.com")
    office.type("Their role", "researcher")
    office.click("Invite")
    anonymous().send(Server.reset.set_password(mailed_code("ann", since), "a-password"))

    ann = signed_in("ann")
    expect ann.send(Server.people.list()).size == 2
    office.click("Manage ann@example.com")
    office.click("Make participant")
    expect ann.send(Server.people.list()) fails e and e.kind is :forbidden
    office.click("Manage ann@example.com")
    office.click("Disable")
    expect ann.send(Server.people.list()) fails e and e.kind is :signed_out
  })
}

test "staff can't give a role, or change their equals or an admin" with scenarios {
  play(() => {
    ((ann, _), _) = (invited("ann", :researcher), invited("bo", :researcher))
    inviting = Server.people.invite("cy", "cy@example.com", :researcher)
    expect ann.send(inviting) fails e and e.kind is :forbidden
    for person in ann.send(Server.people.list()) {
      expect ann.send(Server.people.set_disabled(person.id, true)) fails e and e.kind is :forbidden
    }

    (_, participant_id) = invited("di")
    for role in [Role.researcher, :admin] {
      expect ann.send(Server.people.set_role(participant_id, role)) fails e and e.kind is :forbidden
    }
  })
}

test "an admin can disable another, even the first, but not themselves" with scenarios {
  play(() => {
    ((ann, ann_id), first) = (invited("ann", :admin), signed_in("admin"))
    ann.send(Server.people.set_disabled(id_of(ann, "admin"), true))
    expect first.send(Server.people.list()) fails e and e.kind is :signed_out
    expect ann.send(Server.people.set_disabled(ann_id, true)) fails e and e.kind is :forbidden
  })
}

test "a researcher can't shut someone out of a colleague's survey, or let them back in"
    with scenarios {
  play(() => {
    (ravi, bob, admin) = (researcher("ravi"), joined("bob"), signed_in("admin"))
    (id, bob_id) = (opened(researcher("rita")), id_of(admin, "bob"))
    bob.send(Server.taking_part.start(id))
    expect ravi.send(Server.people.set_disabled(bob_id, true)) fails e and e.kind is :forbidden
    bob.send(Server.taking_part.answer(id, too_much))

    admin.send(Server.people.set_disabled(bob_id, true))
    expect ravi.send(Server.people.set_disabled(bob_id, false)) fails e and e.kind is :forbidden
    signing_in = Server.account.sign_in("bob@example.com", "a-password")
    expect anonymous().send(signing_in) fails _
    admin.send(Server.people.set_disabled(bob_id, false))
    anonymous().send(signing_in)
  })
}

test "a researcher can't undo a disabling by withdrawing the invitation, or sending it again"
    with scenarios {
  play(() => {
    (ravi, admin) = (researcher("ravi"), signed_in("admin"))
    inviting = Server.people.invite("Cat", "cat@example.com", :participant)
    ravi.send(inviting)
    id = id_of(admin, "cat")
    admin.send(Server.people.set_disabled(id, true))
    expect ravi.send(Server.people.withdraw(id)) fails e and e.kind is :forbidden
    expect ravi.send(inviting) fails e and e.code == "taken"

    admin.send(Server.people.withdraw(id))
    ravi.send(inviting)
  })
}

test "only an admin is offered Disable and Enable" with scenarios, test_tabs {
  play(() => {
    (ravi, admin, _, _) = (researcher("ravi"), signed_in("admin"), joined("ann"), joined("bob"))
    for name in ["cat", "dee"] {
      ravi.send(Server.people.invite(name, "{name}@example.com", :participant))
    }

    for name in ["bob", "dee"] {
      admin.send(Server.people.set_disabled(id_of(admin, name), true))
    }

    names = ["ann", "bob", "cat", "dee"]
    expect names.map(name => offers(ravi, name)) == ["", "", "Withdraw the invitation", ""]
    expect names.map(name => offers(admin, name).replace("Make researcher, Make admin, ", "")) == [
      "Disable",
      "Enable",
      "Disable, Withdraw the invitation",
      "Enable, Withdraw the invitation",
    ]
  })
}

// What's in someone's menu on the People screen, or "" if they have none.
fn offers(staff: TestClient, name: Str) -> Text {
  (tab, menu) = (staff.open_tab("/people"), Text("Manage {name}@example.com"))
  expect tab.is_visible("{name}@example.com")
  if not tab.is_visible(menu) { return "" }
  tab.click(menu)
  items = tab.texts(test_tabs.role(:menuitem))
  expect not items.is_empty()
  items.join(", ")
}

// ## Mailboxes, against a plain model
// Each address is built from its mailbox, so the model never has to take one apart.

table Mailbox | owner: Str | domain: Str {
  usual       | "ann"      | "example.com"
  dotted      | "a.nn"     | "example.com"
  elsewhere   | "ann"      | "example.org"
}

table Tag | text: Str {
  absent  | ""
  empty   | "+"
  single  | "+a"
  double  | "+a+b"
}

data Address { mailbox: Mailbox, tag: Tag }

fn Address.spelled(self, in_capitals: Bool = false) -> Text {
  email: Text = "{@mailbox.owner}{@tag.text}@{@mailbox.domain}"
  if in_capitals { email.upper_ascii() } else { email }
}

type Deed = join | invite | withdraw | disable | crash
data Step { deed: Deed, address: Address, in_capitals: Bool }
type Steps = List<Step> where it.size <= 16

data Holder { address: Address, is_invited: Bool, is_disabled: Bool = false }

test "however it's spelled, an address gets an account just when its mailbox has none" (
  steps: Steps,
) with scenarios {
  set_time_limit(2m)
  play(() => {
    admin = signed_in("admin")
    var holders = Map<Mailbox, Holder>()
    for step in steps {
      take_step(edit holders, admin, step)
      listed = admin.send(Server.people.list()).filter(it => it.role is :participant)
      expect listed.map(it => it.email.lower_ascii()).sorted()
        == holders.values().map(it => it.address.spelled()).sorted()
    }
  })
}

fn take_step(edit holders: Map<Mailbox, Holder>, admin: TestClient, step: Step) {
  (address, email) = (step.address, step.address.spelled(step.in_capitals))
  holder = copy holders.get(address.mailbox)
  match step.deed {
    :join => {
      if not anyone_may_join { return }
      scenarios.wait(15m)  // An address is mailed only five codes an hour.
      expect_outcome(try_to_join(email), refusal_of(step, holder))
      if holder is none {
        holders[address.mailbox] = Holder { address, is_invited: false }
      }
    }
    :invite => {
      reply = admin.post_call(Server.people.invite("Ann", email, :participant))
      expect_outcome(reply, refusal_of(step, holder))
      if holder is none {
        holders[address.mailbox] = Holder { address, is_invited: true }
      }
    }
    :withdraw => if holder is some(found) and found.is_invited {
      admin.send(Server.people.withdraw(account_of(admin, found)))
      _ = holders.swap_remove(address.mailbox)
    }
    :disable => if holder is some(found) {
      admin.send(Server.people.set_disabled(account_of(admin, found), true))
      holders[address.mailbox] = Holder { ..found, is_disabled: true }
    }
    :crash => {
      scenarios.kill()
      scenarios.start([])
    }
  }
}

// Stet has its own words for an address that's exactly an account's.
fn refusal_of(step: Step, holder: Holder?) -> Text? {
  found = try holder
  if found.address != step.address { return mailbox_refusal }
  match (step.deed, found.is_invited, found.is_disabled) {
    (:invite, true, false) => none
    (:join, true, false) => "You've already been invited."
    (:join, true, true) => "That account has been disabled."
    else => "email address already has an account."
  }
}

fn expect_outcome(reply: scenarios.Reply, refusal: Text?) {
  expect if refusal is some(reason) { reply.contains(reason) } else { reply.status() == 200 }
}

fn account_of(admin: TestClient, holder: Holder) -> Text {
  everyone = admin.send(Server.people.list())
  person = everyone.first_where(it => it.email.lower_ascii() == holder.address.spelled())
  copy (person else panic("not listed")).id
}
