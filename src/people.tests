import test_tabs { BrowserTab, css, open_tab }
import server/scenarios { anonymous, checkpoint, wait }
import ./account
import ./helpers {
  follow_link, id_of, invited, mailed_code, mark_as_left, seen_by, signed_in, withdraw_invitation,
}
import ./main { play }
import ./people
import ./reset
import ./roles { Role }

test "an admin invites someone as a secretary, demotes them, and disables them"
    with scenarios, test_tabs {
  play(() => {
    (office, since) = (signed_in("admin").open_tab("/account"), checkpoint())
    office.click("People")
    office.type("Their name", "ann")
    office.type("Their email", "ann@example.com")
    office.type("Their role", "secretary")
    office.click("Invite")
    follow_link(since, to: "ann")

    ann = signed_in("ann")
    expect ann.send(Server.people.list()).size == 2
    office.click("Change ann@example.com")
    office.click("Make member")
    expect ann.send(Server.people.list()) fails e and e.kind is :forbidden
    office.click("Change ann@example.com")
    office.click("Mark as left")
    expect ann.send(Server.people.list()) fails e and e.kind is :signed_out
  })
}

test "a secretary can't give a role, or change their equals or an admin" with scenarios {
  play(() => {
    ((ann, _), _) = (invited("ann", :secretary), invited("bo", :secretary))
    inviting = Server.people.invite("cy", "cy@example.com", :secretary)
    expect ann.send(inviting) fails e and e.kind is :forbidden
    for person in ann.send(Server.people.list()) {
      expect ann.send(Server.people.set_disabled(Seen.of(person.access), true)) fails e
        and e.kind is :forbidden
    }
  })
}

test "a secretary can invite a member again, but can't touch a higher invitation" with scenarios {
  play(() => {
    (admin, (sam, _)) = (signed_in("admin"), invited("sam", :secretary))
    role = each(Role.all)
    admin.send(Server.people.invite("Bo", "bo@example.com", role))
    seen = seen_by(sam, id_of(sam, "bo"))
    for call in [
      Server.people.invite_again(seen),
      Server.people.invite("Bo", "bo@example.com", :member),
      Server.people.withdraw(seen),
    ] {
      expect sam.post_call(call).status() == if role is :member { 200 } else { 403 }
    }
  })
}

test "someone can't avoid being marked as left by changing their name" with scenarios {
  play(() => {
    (admin, (ann, ann_id)) = (signed_in("admin"), invited("ann"))
    seen = seen_by(admin, ann_id)
    _ = ann.send(Server.account.rename(calls.Edit<UserName>.of("ann", "Ann Lee")))
    _ = admin.send(Server.people.set_disabled(seen, true))
    expect ann.send(Server.account.me()) fails e and e.kind is :signed_out
  })
}

test "an admin can disable another, even the first, but not themselves" with scenarios {
  play(() => {
    ((ann, _), first) = (invited("ann", :admin), signed_in("admin"))
    mark_as_left(ann, "admin")
    expect first.send(Server.people.list()) fails e and e.kind is :signed_out
    expect mark_as_left(ann, "ann") fails e and e.kind is :forbidden
  })
}

test "a pasted list invites only newcomers, and nobody if a line is wrong"
    with scenarios, test_tabs {
  play(() => {
    tab = invited("sam", :secretary).0.open_tab("/people")
    field = "A name and an email on each line"
    tab.click("Paste a list")
    tab.type(field, "Ann, ann@example.com\n\nBo, bo")
    tab.click("Invite them all")
    expect tab.is_visible("Line 3 needs a name, a comma and an email.")

    newcomers = "Lee, Ann, ann@example.com\nBo\tbo@example.com\nBo again, bo@example.com"
    tab.type(field, "{newcomers}\nSamuel, SAM@example.com\nBoss, admin@example.com")
    tab.click("Invite them all")
    expect tab.is_visible("Invited 2 new members.")
    expect tab.texts(css(".person strong")) == ["Admin", "Bo", "Lee, Ann", "sam"]
  })
}

test "an invitation can be sent again, and withdrawn" with scenarios, test_tabs {
  play(() => {
    (admin, at_first) = (signed_in("admin"), checkpoint())
    admin.send(Server.people.invite("Bo", "bo@example.com", :member))
    _ = mailed_code(at_first, to: "bo")
    (tab, since) = (admin.open_tab("/people"), checkpoint())
    tab.click("Change bo@example.com")
    tab.click("Invite again")
    code = mailed_code(since, to: "bo")
    tab.click("Change bo@example.com")
    tab.click("Withdraw invitation")
    expect tab.texts(css(".person strong")) == ["Admin"]
    expect anonymous().send(Server.reset.set_password(code, "a-password")) fails _
  })
}

test "inviting again from an old screen doesn't bring back a withdrawn admin"
    with scenarios, test_tabs {
  play(() => {
    admin = signed_in("admin")
    admin.send(Server.people.invite("Bo", "bo@example.com", :admin))
    tab = admin.open_tab("/people")
    tab.click("Change bo@example.com")
    tab.set_network(:late_request(1s))
    tab.click("Invite again")
    withdraw_invitation(admin, "bo")
    wait(20s)
    expect admin.send(Server.people.list()).map(it => it.email) == ["admin@example.com"]
  })
}

pub type Stage = invited | joined | left

// Returns his id.
pub fn add_bo(stage: Stage, role: Role) -> ignorable Text {
  admin = signed_in("admin")
  if stage is :invited {
    admin.send(Server.people.invite("bo", "bo@example.com", role))
    return id_of(admin, "bo")
  }

  (_, id) = invited("bo", role)
  if stage is :left { mark_as_left(admin, "bo") }

  id
}

// Opens Bo's menu, and returns what it offers.
pub fn open_menu(tab: BrowserTab) -> List<Text> {
  tab.click("Change bo@example.com")
  tab.texts(css("[role=menuitem]"))
}

// Presses an item of an open menu, and says yes if it asks.
pub fn press_item(tab: BrowserTab, item: Str) {
  tab.click(item)
  if item is "Make secretary" | "Make admin" { tab.click("Yes, {item.lower_ascii()}") }
}

// This reads the menu, so it covers an item that's added later.
test "nothing in a person's menu works once someone else has changed their access"
    with scenarios, test_tabs {
  set_time_limit(5m)
  play(() => {
    admin = signed_in("admin")
    add_bo(each(Stage.all), :secretary)
    at_first = admin.send(Server.people.list())
    (slow, quick) = (admin.open_tab("/people"), admin.open_tab("/people", browser: "phone"))
    slow_item = each(open_menu(slow))
    quick_item = each(open_menu(quick).filter(it => it != "Invite again"))  // That changes nothing.
    slow.set_network(:late_request(1s))
    press_item(slow, slow_item)
    press_item(quick, quick_item)
    changed = admin.send(Server.people.list())
    expect changed != at_first

    wait(20s)
    expect admin.send(Server.people.list()) == changed
  })
}

test "a pasted line with two addresses is refused" with scenarios {
  play(() => {
    inviting = Server.people.invite_list("Ann\tann@example.com\tanns.mum@example.com")
    expect signed_in("admin").send(inviting) fails e
      and e.message == "Line 1 needs a name, a comma and an email."
  })
}

type Cell = name | address
type Break = comma | tab | line | carriage_return
type Pasted = List<(Cell, Break)> where it.size <= 6

test "a pasted list invites every address in it, or else nobody" (pasted: Pasted) with scenarios {
  set_time_limit(2m)
  var lines = "Ann,", addresses = List<Text>()
  for i, (cell, after) in pasted + [(Cell.address, Break.line)] {
    text: Text = if cell is :name { "Name {i}" } else { "person{i}@example.com" }
    if cell is :address { addresses.push(text) }
    lines += text + match after {
      :comma => ", "
      :tab => "\t"
      :line => "\n"
      :carriage_return => "\r"
    }
  }

  play(() => {
    admin = signed_in("admin")
    status = admin.post_call(Server.people.invite_list(lines)).status()
    newcomers = admin.send(Server.people.list()).filter(it => it.is_invited).map(it => it.email)
    if status == 200 {
      expect newcomers.sorted() == addresses
    } else {
      expect status == 400 and newcomers.is_empty()
    }
  })
}

fn can_sign_in(typed: Str) -> Bool {
  tab = open_tab("/", browser: "home")
  tab.type("Email", typed)
  tab.type("Password", "a-password")
  tab.click("Sign in")
  tab.is_visible("Sign out")
}

test "someone from a pasted list can sign in, though their address has an accent"
    with scenarios, test_tabs {
  play(() => {
    (address, since) = (each("zoë@example.com", "zoe@müller.example"), checkpoint())
    _ = signed_in("admin").send(Server.people.invite_list("Zoë, {address}"))
    follow_link(since)
    expect can_sign_in(address)
  })
}

test "whoever is invited can sign in, reset their password and isn't invited twice"
    with scenarios, test_tabs {
  set_time_limit(5m)
  play(() => {
    (invited_as, typed) = each(
      ("Z.O'Neil+club@example.com", "z.o'neil+club@example.com "),
      ("zoë@example.com", "Zoë@example.com"),
      ("zoe@müller.example", "zoe@müller.example"),
      ("zoe@xn--mller-kva.example", "zoe@müller.example"),  // as a browser may spell it
    )

    (admin, since) = (signed_in("admin"), checkpoint())
    if each("list", "form") == "list" {
      expect admin.send(Server.people.invite_list("Zoë, {invited_as}")) == 1
    } else {
      office = admin.open_tab("/people")
      office.type("Their name", "Zoë")
      office.type("Their email", "{invited_as} ")
      office.click("Invite")
    }

    follow_link(since)
    expect can_sign_in(typed)
    expect admin.send(Server.people.invite_list("Zoë, {typed}")) == 0
    expect admin.send(Server.people.invite("Zoë", typed.trim(), :member)) fails e
      and e.code == "taken"

    (tab, forgotten_at) = (open_tab("/forgot-password", browser: "phone"), checkpoint())
    tab.type("Email", typed)
    tab.click("Send a link")
    follow_link(forgotten_at)
  })
}

test "neither way of inviting takes an address that can't be used, and each says where it is"
    with scenarios {
  play(() => {
    admin = signed_in("admin")
    address = each("ann", "ann@gmail", "ann@[10.0.0.1]", "a%b@example.com", "<ann@example.com>")
    expect admin.send(Server.people.invite("Ann", address, :member)) fails e and e.field == "email"
    expect admin.send(Server.people.invite_list("Bo, bo@example.com\nAnn, {address}")) fails e
      and e.message == "Line 2 needs a name, a comma and an email."
  })
}

test "a role from before givers were recorded goes with any admin who has joined" {
  (admin, secretary) = (Role.admin.rank(), Role.secretary.rank())
  accounts = [
    Member { id: "bo", name: "", role: admin, invited: true },
    Member { id: "cy", name: "", role: secretary, invited: true },
    Member { id: "di", name: "", role: 0, invited: true },
    Member { id: "ed", name: "", role: secretary },
    Member { id: "fay", name: "", role: admin, invited: true },
  ]

  var db = State {}
  db.role_givers.put("fay", "zed")
  ann = Member { id: "ann", name: "", role: admin }
  expect invited_on_word_of(db, accounts, ann).map(it => it.id) == ["bo", "cy"]
  expect invited_on_word_of(db, accounts, Member { ..ann, role: secretary }).is_empty()
  expect invited_on_word_of(db, accounts, Member { ..ann, invited: true }).is_empty()
}
