// Inviting one person or a pasted list, inviting again, and withdrawing an invitation.
import test_tabs { css }
import server/scenarios { anonymous, checkpoint, wait }
import ./helpers {
  club_with_little_to_declare, id_of, invited, invitees, mailed_code, mark_as_left, seen_by,
  signed_in, withdraw_invitation,
}
import ./main { play }
import ./people
import ./reset
import ./roles { Role }

with scenarios, test_tabs

test "an invitation can be sent again, and withdrawn" {
  play(() => {
    (admin, at_first) = (signed_in("admin"), checkpoint())
    admin.send(Server.people.invite("Bo", "bo@example.com", :member))
    _ = mailed_code(at_first, to: "bo")
    (tab, since) = (admin.open_tab("/people"), checkpoint())
    tab.click("Change bo@example.com")
    tab.click("Invite again")
    code = mailed_code(since, to: "bo")
    tab.click("Change bo@example.com")
    tab.click("Withdraw invitation")
    expect tab.texts(css(".person strong")) == ["Admin"]
    expect anonymous().send(Server.reset.set_password(code, "a-password")) fails _
  })
}

test "inviting again from an old screen doesn't bring back a withdrawn admin" {
  play(() => {
    admin = signed_in("admin")
    admin.send(Server.people.invite("Bo", "bo@example.com", :admin))
    tab = admin.open_tab("/people")
    tab.click("Change bo@example.com")
    tab.set_network(:late_request(1s))
    tab.click("Invite again")
    withdraw_invitation(admin, "bo")
    wait(20s)
    expect admin.send(Server.people.list()).map(it => it.email) == ["admin@example.com"]
  })
}

test "a secretary can invite a member again, but can't touch a higher invitation" {
  play(() => {
    (admin, (sam, _)) = (signed_in("admin"), invited("sam", :secretary))
    role = each(Role.all)
    admin.send(Server.people.invite("Bo", "bo@example.com", role))
    seen = seen_by(sam, id_of(sam, "bo"))
    for call in [
      Server.people.invite_again(seen),
      Server.people.invite("Bo", "bo@example.com", :member),
      Server.people.withdraw(seen),
    ] {
      expect sam.post_call(call).status() == if role is :member { 200 } else { 403 }
    }
  })
}

test "neither way of inviting takes an address that can't be used, and each says where it is" {
  play(() => {
    admin = signed_in("admin")
    address = each("ann", "ann@gmail", "ann@[10.0.0.1]", "a%b@example.com", "<ann@example.com>")
    expect admin.send(Server.people.invite("Ann", address, :member)) fails e and e.field == "email"
    expect admin.send(Server.people.invite_list("Bo, bo@example.com\nAnn, {address}")) fails e
      and e.message == "Line 2 needs a name, a comma and an email."
  })
}

test "a pasted list invites only newcomers, and nobody if a line is wrong" {
  play(() => {
    tab = invited("sam", :secretary).0.open_tab("/people")
    field = "A name and an email on each line"
    tab.click("Paste a list")
    tab.type(field, "Ann, ann@example.com\n\nBo, bo")
    tab.click("Invite them all")
    expect tab.is_visible("Line 3 needs a name, a comma and an email.")

    newcomers = "Lee, Ann, ann@example.com\nBo\tbo@example.com\nBo again, bo@example.com"
    tab.type(field, "{newcomers}\nSamuel, SAM@example.com\nBoss, admin@example.com")
    tab.click("Invite them all")
    expect tab.is_visible("Invited 2 new members.")
    expect tab.texts(css(".person strong")) == ["Admin", "Bo", "Lee, Ann", "sam"]
  })
}

test "a pasted line with two addresses is refused" {
  play(() => {
    inviting = Server.people.invite_list("Ann\tann@example.com\tanns.mum@example.com")
    expect signed_in("admin").send(inviting) fails e
      and e.message == "Line 1 needs a name, a comma and an email."
  })
}

test "a pasted list says which line has a break in its name" {
  play(() => {
    inviting = Server.people.invite_list("Bo, bo@example.com\r\nAnn\rLee, ann@example.com")
    expect signed_in("admin").send(inviting) fails e
      and e.message == "Line 2 needs a name, a comma and an email."
  })
}

type Cell = name | address
type Break = comma | tab | line | carriage_return
type Pasted = List<(Cell, Break)> where it.size <= 6

test "a pasted list invites every address in it, or else nobody" (pasted: Pasted) {
  set_time_limit(2m)
  var lines = "Ann,", addresses = List<Text>()
  for i, (cell, after) in pasted + [(Cell.address, Break.line)] {
    text: Text = if cell is :name { "Name {i}" } else { "person{i}@example.com" }
    if cell is :address { addresses.push(text) }
    lines += text + match after {
      :comma => ", "
      :tab => "\t"
      :line => "\n"
      :carriage_return => "\r"
    }
  }

  play(() => {
    admin = signed_in("admin")
    status = admin.post_call(Server.people.invite_list(lines)).status()
    newcomers = admin.send(Server.people.list()).filter(it => it.is_invited).map(it => it.email)
    if status == 200 {
      expect newcomers.sorted() == addresses
    } else {
      expect status == 400 and newcomers.is_empty()
    }
  })
}

test "a leaver's address stays taken, and a name that's too long stops the whole list" {
  play(() => {
    club_with_little_to_declare()
    admin = signed_in("admin")
    mark_as_left(admin, "bo")
    lines = "Robert, BO@example.com\r\n\r\nEd, ed@example.com\r\n"
    expect admin.send(Server.people.invite_list(lines)) == 1
    listed = admin.send(Server.people.list())
    expect listed.filter(it => it.access.is_disabled).map(it => it.name) == ["bo"]
    expect listed.filter(it => it.is_invited).map(it => it.name) == ["Ed"]

    expect admin.send(Server.people.invite("Robert", "bo@example.com", :member)) fails e
      and e.code == "taken"
    too_long = "Fay, fay@example.com\n{"G".repeat(101)}, gus@example.com"
    expect admin.send(Server.people.invite_list(too_long)) fails e
      and e.message == "Line 2 needs a name, a comma and an email."
    expect admin.send(Server.people.list()) == listed
  })
}

test "a pasted list skips an address that's only invited, and a single invitation replaces it" {
  play(() => {
    club_with_little_to_declare()
    admin = signed_in("admin")
    admin.send(Server.people.invite("Sue", "family@example.com", :secretary))
    expect admin.send(Server.people.invite_list("Tom, family@example.com")) == 0
    expect invitees() == ["Sue secretary"]
    admin.send(Server.people.invite("Tom", "family@example.com", :member))
    expect invitees() == ["Tom member"]
  })
}
