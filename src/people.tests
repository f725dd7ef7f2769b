import test_tabs { BrowserTab, css, open_tab }
import server/scenarios { anonymous, checkpoint, move_clock, wait }
import ./account
import ./helpers {
  follow_link, id_of, invited, mailed_code, mark_as_left, open_menu, press_and_agree,
  press_for_question, seen_by, sign_in_by_form, signed_in, withdraw_invitation,
}
import ./main { play }
import ./people
import ./reset
import ./roles { Role }

with scenarios, test_tabs

test "an admin invites someone as a secretary, demotes them, and disables them" {
  play(() => {
    (office, since) = (signed_in("admin").open_tab("/account"), checkpoint())
    office.click("People")
    office.type("Their name", "ann")
    office.type("Their email", "ann@example.com")
    office.type("Their role", "secretary")
    office.click("Invite")
    follow_link(since, to: "ann")

    ann = signed_in("ann")
    expect ann.send(Server.people.list()).size == 2
    office.click("Change ann@example.com")
    office.click("Make member")
    expect ann.send(Server.people.list()) fails e and e.kind is :forbidden
    office.click("Change ann@example.com")
    office.click("Mark as left")
    expect ann.send(Server.people.list()) fails e and e.kind is :signed_out
  })
}

test "a secretary can't give a role, or change their equals or an admin" {
  play(() => {
    ((ann, _), _) = (invited("ann", :secretary), invited("bo", :secretary))
    inviting = Server.people.invite("cy", "cy@example.com", :secretary)
    expect ann.send(inviting) fails e and e.kind is :forbidden
    for person in ann.send(Server.people.list()) {
      expect ann.send(Server.people.set_disabled(Seen.of(person.access), true)) fails e
        and e.kind is :forbidden
    }
  })
}

test "a secretary can invite a member again, but can't touch a higher invitation" {
  play(() => {
    (admin, (sam, _)) = (signed_in("admin"), invited("sam", :secretary))
    role = each(Role.all)
    admin.send(Server.people.invite("Bo", "bo@example.com", role))
    seen = seen_by(sam, id_of(sam, "bo"))
    for call in [
      Server.people.invite_again(seen),
      Server.people.invite("Bo", "bo@example.com", :member),
      Server.people.withdraw(seen),
    ] {
      expect sam.post_call(call).status() == if role is :member { 200 } else { 403 }
    }
  })
}

test "someone can't avoid being marked as left by changing their name" {
  play(() => {
    (admin, (ann, ann_id)) = (signed_in("admin"), invited("ann"))
    seen = seen_by(admin, ann_id)
    _ = ann.send(Server.account.rename(calls.Edit<UserName>.of("ann", "Ann Lee")))
    _ = admin.send(Server.people.set_disabled(seen, true))
    expect ann.send(Server.account.me()) fails e and e.kind is :signed_out
  })
}

test "an admin can disable another, even the first, but not themselves" {
  play(() => {
    ((ann, _), first) = (invited("ann", :admin), signed_in("admin"))
    mark_as_left(ann, "admin")
    expect first.send(Server.people.list()) fails e and e.kind is :signed_out
    expect mark_as_left(ann, "ann") fails e and e.kind is :forbidden
  })
}

test "a pasted list invites only newcomers, and nobody if a line is wrong" {
  play(() => {
    tab = invited("sam", :secretary).0.open_tab("/people")
    field = "A name and an email on each line"
    tab.click("Paste a list")
    tab.type(field, "Ann, ann@example.com\n\nBo, bo")
    tab.click("Invite them all")
    expect tab.is_visible("Line 3 needs a name, a comma and an email.")

    newcomers = "Lee, Ann, ann@example.com\nBo\tbo@example.com\nBo again, bo@example.com"
    tab.type(field, "{newcomers}\nSamuel, SAM@example.com\nBoss, admin@example.com")
    tab.click("Invite them all")
    expect tab.is_visible("Invited 2 new members.")
    expect tab.texts(css(".person strong")) == ["Admin", "Bo", "Lee, Ann", "sam"]
  })
}

test "an invitation can be sent again, and withdrawn" {
  play(() => {
    (admin, at_first) = (signed_in("admin"), checkpoint())
    admin.send(Server.people.invite("Bo", "bo@example.com", :member))
    _ = mailed_code(at_first, to: "bo")
    (tab, since) = (admin.open_tab("/people"), checkpoint())
    tab.click("Change bo@example.com")
    tab.click("Invite again")
    code = mailed_code(since, to: "bo")
    tab.click("Change bo@example.com")
    tab.click("Withdraw invitation")
    expect tab.texts(css(".person strong")) == ["Admin"]
    expect anonymous().send(Server.reset.set_password(code, "a-password")) fails _
  })
}

test "inviting again from an old screen doesn't bring back a withdrawn admin" {
  play(() => {
    admin = signed_in("admin")
    admin.send(Server.people.invite("Bo", "bo@example.com", :admin))
    tab = admin.open_tab("/people")
    tab.click("Change bo@example.com")
    tab.set_network(:late_request(1s))
    tab.click("Invite again")
    withdraw_invitation(admin, "bo")
    wait(20s)
    expect admin.send(Server.people.list()).map(it => it.email) == ["admin@example.com"]
  })
}

type Stage = invited | joined | left

// Returns his id.
fn add_bo(stage: Stage, role: Role) -> ignorable Text {
  admin = signed_in("admin")
  if stage is :invited {
    admin.send(Server.people.invite("bo", "bo@example.com", role))
    return id_of(admin, "bo")
  }

  (_, id) = invited("bo", role)
  if stage is :left { mark_as_left(admin, "bo") }

  id
}

// This reads the menu, so it covers an item that's added later.
test "nothing in a person's menu works once someone else has changed their access" {
  set_time_limit(5m)
  play(() => {
    admin = signed_in("admin")
    add_bo(each(Stage.all), :secretary)
    at_first = admin.send(Server.people.list())
    (slow, quick) = (admin.open_tab("/people"), admin.open_tab("/people", browser: "phone"))
    slow_item = each(open_menu(slow, "bo"))

    // That changes nothing.
    quick_item = each(open_menu(quick, "bo").filter(it => it != "Invite again"))
    slow.set_network(:late_request(1s))
    press_and_agree(slow, slow_item)
    press_and_agree(quick, quick_item)
    changed = admin.send(Server.people.list())
    expect changed != at_first

    wait(20s)
    expect admin.send(Server.people.list()) == changed
  })
}

test "a pasted line with two addresses is refused" {
  play(() => {
    inviting = Server.people.invite_list("Ann\tann@example.com\tanns.mum@example.com")
    expect signed_in("admin").send(inviting) fails e
      and e.message == "Line 1 needs a name, a comma and an email."
  })
}

type Cell = name | address
type Break = comma | tab | line | carriage_return
type Pasted = List<(Cell, Break)> where it.size <= 6

test "a pasted list invites every address in it, or else nobody" (pasted: Pasted) {
  set_time_limit(2m)
  var lines = "Ann,", addresses = List<Text>()
  for i, (cell, after) in pasted + [(Cell.address, Break.line)] {
    text: Text = if cell is :name { "Name {i}" } else { "person{i}@example.com" }
    if cell is :address { addresses.push(text) }
    lines += text + match after {
      :comma => ", "
      :tab => "\t"
      :line => "\n"
      :carriage_return => "\r"
    }
  }

  play(() => {
    admin = signed_in("admin")
    status = admin.post_call(Server.people.invite_list(lines)).status()
    newcomers = admin.send(Server.people.list()).filter(it => it.is_invited).map(it => it.email)
    if status == 200 {
      expect newcomers.sorted() == addresses
    } else {
      expect status == 400 and newcomers.is_empty()
    }
  })
}

fn can_sign_in(typed: Str) -> Bool {
  tab = open_tab("/", browser: "home")
  tab.type("Email", typed)
  tab.type("Password", "a-password")
  tab.click("Sign in")
  tab.is_visible("Sign out")
}

test "someone from a pasted list can sign in, though their address has an accent" {
  play(() => {
    (address, since) = (each("zoë@example.com", "zoe@müller.example"), checkpoint())
    _ = signed_in("admin").send(Server.people.invite_list("Zoë, {address}"))
    follow_link(since)
    expect can_sign_in(address)
  })
}

test "whoever is invited can sign in, reset their password and isn't invited twice" {
  set_time_limit(5m)
  play(() => {
    (invited_as, typed) = each(
      ("Z.O'Neil+club@example.com", "z.o'neil+club@example.com "),
      ("zoë@example.com", "Zoë@example.com"),
      ("zoe@müller.example", "zoe@müller.example"),
      ("zoe@xn--mller-kva.example", "zoe@müller.example"),  // as a browser may spell it
    )

    (admin, since) = (signed_in("admin"), checkpoint())
    if each("list", "form") == "list" {
      expect admin.send(Server.people.invite_list("Zoë, {invited_as}")) == 1
    } else {
      office = admin.open_tab("/people")
      office.type("Their name", "Zoë")
      office.type("Their email", "{invited_as} ")
      office.click("Invite")
    }

    follow_link(since)
    expect can_sign_in(typed)
    expect admin.send(Server.people.invite_list("Zoë, {typed}")) == 0
    expect admin.send(Server.people.invite("Zoë", typed.trim(), :member)) fails e
      and e.code == "taken"

    (tab, forgotten_at) = (open_tab("/forgot-password", browser: "phone"), checkpoint())
    tab.type("Email", typed)
    tab.click("Send a link")
    follow_link(forgotten_at)
  })
}

test "neither way of inviting takes an address that can't be used, and each says where it is" {
  play(() => {
    admin = signed_in("admin")
    address = each("ann", "ann@gmail", "ann@[10.0.0.1]", "a%b@example.com", "<ann@example.com>")
    expect admin.send(Server.people.invite("Ann", address, :member)) fails e and e.field == "email"
    expect admin.send(Server.people.invite_list("Bo, bo@example.com\nAnn, {address}")) fails e
      and e.message == "Line 2 needs a name, a comma and an email."
  })
}

// Nobody's role is raised from the People menu without a yes to a question that names them.

fn choose_for_question(tab: BrowserTab, name: Str, item: Str) -> ignorable Text {
  open_menu(tab, name)
  press_for_question(tab, item)
}

fn role_of(id: Str) -> Role { seen_by(signed_in("admin"), id).value.role }

test "making a secretary asks first, by name and address, and making a member doesn't" {
  play(() => {
    (bo, id) = invited("bo")
    tab = signed_in("admin").open_tab("/people")
    asked = choose_for_question(tab, "bo", "Make secretary")
    expect bo.get("/member-details.csv").status() == 403
    expect asked
      == "Make “bo” a secretary? They sign in as bo@example.com, and will be able to read everyone's answers."
    expect tab.is_focused("Go back")
    if each(false, true) { tab.press("escape") } else { tab.click("Go back") }
    expect role_of(id) is :member and bo.get("/member-details.csv").status() == 403

    choose_for_question(tab, "bo", "Make secretary")
    tab.click("Yes, make secretary")
    expect role_of(id) is :secretary and bo.get("/member-details.csv").status() == 200
    expect choose_for_question(tab, "bo", "Make member") == "" and role_of(id) is :member
  })
}

test "a yes is refused if another admin marks them as left while it's asking" {
  play(() => {
    ((_, id), (ann, _)) = (invited("cy"), invited("ann", :admin))
    tab = signed_in("admin").open_tab("/people")
    expect choose_for_question(tab, "cy", "Make admin").starts_with("Make “cy” an admin?")
    mark_as_left(ann, "cy")
    wait(5s)
    tab.click("Yes, make admin")
    expect role_of(id) is :member and tab.has_text(css("body"), "changed")
  })
}

test "a yes is about the person who was named, though the rows move while it's asking" {
  play(() => {
    ((bo, id), (_, other_id)) = (invited("bo"), invited("cy"))
    tab = signed_in("admin").open_tab("/people")
    choose_for_question(tab, "bo", "Make secretary")
    _ = bo.send(Server.account.rename(calls.Edit<UserName>.of("bo", "Robert")))
    wait(5s)
    tab.click("Yes, make secretary")
    expect role_of(id) is :secretary and role_of(other_id) is :member
  })
}

// This reads the menu, so it covers an item that's added later.
test "no item in anyone's menu raises their role before a yes to a question that names them" {
  set_time_limit(5m)
  play(() => {
    (admin, role) = (signed_in("admin"), each(Role.all))
    id = add_bo(each(Stage.all), role)
    tab = admin.open_tab("/people")
    item = each(open_menu(tab, "bo"))
    tab.click(item)
    wait(5s)
    everyone = admin.send(Server.people.list())
    expect everyone.all(it => it.id != id or it.access.role.rank() <= role.rank())

    asked = tab.texts(css("dialog")).join("")
    expect asked.is_empty() == (item is not "Make secretary" | "Make admin")
    if asked.is_empty() { return }
    expect role_of(id) == role and asked.contains("“bo”") and asked.contains("bo@example.com")
    tab.click(css("dialog button:last-of-type"))
    expect "Make {role_of(id).name}" == item
  })
}

type Meanwhile = unheard | heard | long_pause | session_ends

test "however long the question is open, a yes doesn't outlast a change to their access" {
  set_time_limit(3m)
  play(() => {
    (admin, (_, id)) = (signed_in("admin"), invited("bo"))
    tab = admin.open_tab("/people")
    choose_for_question(tab, "bo", "Make admin")
    seen = seen_by(admin, id)
    change = each(Server.people.set_disabled(seen, true), Server.people.set_role(seen, :secretary))
    meanwhile = each(Meanwhile.all)
    if meanwhile is :unheard { tab.set_network(:offline) }
    _ = admin.send(change)
    match meanwhile {
      :unheard => tab.set_network(:ok)
      :heard => wait(5s)
      :long_pause => wait(11m)
      :session_ends => {
        move_clock(24h * 31)
        wait(10s)
        sign_in_by_form(tab, "admin", "a-password")
        wait(5s)
      }
    }

    tab.click("Yes, make admin")
    expect role_of(id) is not :admin and tab.has_text(css("body"), "changed")

    // Now that they've been told, they may go ahead.
    wait(2s)
    choose_for_question(tab, "bo", "Make admin")
    tab.click("Yes, make admin")
    expect role_of(id) is :admin
  })
}

test "a role from before givers were recorded goes with any admin who has joined" {
  (admin, secretary) = (Role.admin.rank(), Role.secretary.rank())
  accounts = [
    Member { id: "bo", name: "", role: admin, invited: true },
    Member { id: "cy", name: "", role: secretary, invited: true },
    Member { id: "di", name: "", role: 0, invited: true },
    Member { id: "ed", name: "", role: secretary },
    Member { id: "fay", name: "", role: admin, invited: true },
  ]

  var db = State {}
  db.role_givers.put("fay", "zed")
  ann = Member { id: "ann", name: "", role: admin }
  expect invited_on_word_of(db, accounts, ann).map(it => it.id) == ["bo", "cy"]
  expect invited_on_word_of(db, accounts, Member { ..ann, role: secretary }).is_empty()
  expect invited_on_word_of(db, accounts, Member { ..ann, invited: true }).is_empty()
}
