// The People screen's decisions about roles and leavers.
import test_tabs { BrowserTab, css }
import server/scenarios { checkpoint, move_clock, wait }
import ./account
import ./helpers {
  follow_link, id_of, invited, mark_as_left, open_menu, press_and_agree, press_for_question,
  seen_by, sign_in_by_form, signed_in,
}
import ./main { play }
import ./people
import ./roles { Role }

with scenarios, test_tabs

test "an admin invites someone as a secretary, demotes them, and disables them" {
  play(() => {
    (office, since) = (signed_in("admin").open_tab("/account"), checkpoint())
    office.click("People")
    office.type("Their name", "ann")
    office.type("Their email", "ann@example.com")
    office.type("Their role", "secretary")
    office.click("Invite")
    follow_link(since, to: "ann")

    ann = signed_in("ann")
    expect ann.send(Server.people.list()).size == 2
    office.click("Change ann@example.com")
    office.click("Make member")
    expect ann.send(Server.people.list()) fails e and e.kind is :forbidden
    office.click("Change ann@example.com")
    office.click("Mark as left")
    expect ann.send(Server.people.list()) fails e and e.kind is :signed_out
  })
}

test "a secretary can't give a role, or change their equals or an admin" {
  play(() => {
    ((ann, _), _) = (invited("ann", :secretary), invited("bo", :secretary))
    inviting = Server.people.invite("cy", "cy@example.com", :secretary)
    expect ann.send(inviting) fails e and e.kind is :forbidden
    for person in ann.send(Server.people.list()) {
      expect ann.send(Server.people.set_disabled(Seen.of(person.access), true)) fails e
        and e.kind is :forbidden
    }
  })
}

test "someone can't avoid being marked as left by changing their name" {
  play(() => {
    (admin, (ann, ann_id)) = (signed_in("admin"), invited("ann"))
    seen = seen_by(admin, ann_id)
    _ = ann.send(Server.account.rename(calls.Edit<UserName>.of("ann", "Ann Lee")))
    _ = admin.send(Server.people.set_disabled(seen, true))
    expect ann.send(Server.account.me()) fails e and e.kind is :signed_out
  })
}

test "an admin can disable another, even the first, but not themselves" {
  play(() => {
    ((ann, _), first) = (invited("ann", :admin), signed_in("admin"))
    mark_as_left(ann, "admin")
    expect first.send(Server.people.list()) fails e and e.kind is :signed_out
    expect mark_as_left(ann, "ann") fails e and e.kind is :forbidden
  })
}

type Stage = invited | joined | left

// Returns his id.
fn add_bo(stage: Stage, role: Role) -> ignorable Text {
  admin = signed_in("admin")
  if stage is :invited {
    admin.send(Server.people.invite("bo", "bo@example.com", role))
    return id_of(admin, "bo")
  }

  (_, id) = invited("bo", role)
  if stage is :left { mark_as_left(admin, "bo") }

  id
}

// This reads the menu, so it covers an item that's added later.
test "nothing in a person's menu works once someone else has changed their access" {
  set_time_limit(5m)
  play(() => {
    admin = signed_in("admin")
    add_bo(each(Stage.all), :secretary)
    at_first = admin.send(Server.people.list())
    (slow, quick) = (admin.open_tab("/people"), admin.open_tab("/people", browser: "phone"))
    slow_item = each(open_menu(slow, "bo"))

    // That changes nothing.
    quick_item = each(open_menu(quick, "bo").filter(it => it != "Invite again"))
    slow.set_network(:late_request(1s))
    press_and_agree(slow, slow_item)
    press_and_agree(quick, quick_item)
    changed = admin.send(Server.people.list())
    expect changed != at_first

    wait(20s)
    expect admin.send(Server.people.list()) == changed
  })
}

// Nobody's role is raised from the People menu without a yes to a question that names them.

fn choose_for_question(tab: BrowserTab, name: Str, item: Str) -> ignorable Text {
  open_menu(tab, name)
  press_for_question(tab, item)
}

fn role_of(id: Str) -> Role { seen_by(signed_in("admin"), id).value.role }

test "making a secretary asks first, by name and address, and making a member doesn't" {
  play(() => {
    (bo, id) = invited("bo")
    tab = signed_in("admin").open_tab("/people")
    asked = choose_for_question(tab, "bo", "Make secretary")
    expect bo.get("/member-details.csv").status() == 403
    expect asked
      == "Make “bo” a secretary? They sign in as bo@example.com, and will be able to read everyone's answers."
    expect tab.is_focused("Go back")
    if each(false, true) { tab.press("escape") } else { tab.click("Go back") }
    expect role_of(id) is :member and bo.get("/member-details.csv").status() == 403

    choose_for_question(tab, "bo", "Make secretary")
    tab.click("Yes, make secretary")
    expect role_of(id) is :secretary and bo.get("/member-details.csv").status() == 200
    expect choose_for_question(tab, "bo", "Make member") == "" and role_of(id) is :member
  })
}

test "a yes is refused if another admin marks them as left while it's asking" {
  play(() => {
    ((_, id), (ann, _)) = (invited("cy"), invited("ann", :admin))
    tab = signed_in("admin").open_tab("/people")
    expect choose_for_question(tab, "cy", "Make admin").starts_with("Make “cy” an admin?")
    mark_as_left(ann, "cy")
    wait(5s)
    tab.click("Yes, make admin")
    expect role_of(id) is :member and tab.has_text(css("body"), "changed")
  })
}

test "a yes is about the person who was named, though the rows move while it's asking" {
  play(() => {
    ((bo, id), (_, other_id)) = (invited("bo"), invited("cy"))
    tab = signed_in("admin").open_tab("/people")
    choose_for_question(tab, "bo", "Make secretary")
    _ = bo.send(Server.account.rename(calls.Edit<UserName>.of("bo", "Robert")))
    wait(5s)
    tab.click("Yes, make secretary")
    expect role_of(id) is :secretary and role_of(other_id) is :member
  })
}

// This reads the menu, so it covers an item that's added later.
test "no item in anyone's menu raises their role before a yes to a question that names them" {
  set_time_limit(5m)
  play(() => {
    (admin, role) = (signed_in("admin"), each(Role.all))
    id = add_bo(each(Stage.all), role)
    tab = admin.open_tab("/people")
    item = each(open_menu(tab, "bo"))
    tab.click(item)
    wait(5s)
    everyone = admin.send(Server.people.list())
    expect everyone.all(it => it.id != id or it.access.role.rank() <= role.rank())

    asked = tab.texts(css("dialog")).join("")
    expect asked.is_empty() == (item is not "Make secretary" | "Make admin")
    if asked.is_empty() { return }
    expect role_of(id) == role and asked.contains("“bo”") and asked.contains("bo@example.com")
    tab.click(css("dialog button:last-of-type"))
    expect "Make {role_of(id).name}" == item
  })
}

type Meanwhile = unheard | heard | long_pause | session_ends

test "however long the question is open, a yes doesn't outlast a change to their access" {
  set_time_limit(3m)
  play(() => {
    (admin, (_, id)) = (signed_in("admin"), invited("bo"))
    tab = admin.open_tab("/people")
    choose_for_question(tab, "bo", "Make admin")
    seen = seen_by(admin, id)
    change = each(Server.people.set_disabled(seen, true), Server.people.set_role(seen, :secretary))
    meanwhile = each(Meanwhile.all)
    if meanwhile is :unheard { tab.set_network(:offline) }
    _ = admin.send(change)
    match meanwhile {
      :unheard => tab.set_network(:ok)
      :heard => wait(5s)
      :long_pause => wait(11m)
      :session_ends => {
        move_clock(24h * 31)
        wait(10s)
        sign_in_by_form(tab, "admin", "a-password")
        wait(5s)
      }
    }

    tab.click("Yes, make admin")
    expect role_of(id) is not :admin and tab.has_text(css("body"), "changed")

    // Now that they've been told, they may go ahead.
    wait(2s)
    choose_for_question(tab, "bo", "Make admin")
    tab.click("Yes, make admin")
    expect role_of(id) is :admin
  })
}

test "a role from before givers were recorded goes with any admin who has joined" {
  (admin, secretary) = (Role.admin.rank(), Role.secretary.rank())
  accounts = [
    Member { id: "bo", name: "", role: admin, invited: true },
    Member { id: "cy", name: "", role: secretary, invited: true },
    Member { id: "di", name: "", role: 0, invited: true },
    Member { id: "ed", name: "", role: secretary },
    Member { id: "fay", name: "", role: admin, invited: true },
  ]

  var db = State {}
  db.role_givers.put("fay", "zed")
  ann = Member { id: "ann", name: "", role: admin }
  expect invited_on_word_of(db, accounts, ann).map(it => it.id) == ["bo", "cy"]
  expect invited_on_word_of(db, accounts, Member { ..ann, role: secretary }).is_empty()
  expect invited_on_word_of(db, accounts, Member { ..ann, invited: true }).is_empty()
}
