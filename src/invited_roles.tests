// Nobody joins as a secretary or an admin on the word of someone who is no longer an admin.
import test_tabs { BrowserTab }
import server/scenarios { Checkpoint, anonymous, checkpoint }
import ./account { mailed_code, signed_in }
import ./main { play }
import ./outlook
import ./people { invited }
import ./reset

with scenarios, test_tabs

// Everyone who hasn't accepted, as in "bo admin".
fn invitees() -> List<Text> {
  waiting = signed_in("admin").send(Server.people.list()).filter(it => it.is_invited)
  waiting.map(it => "{it.name} {it.access.role.name}").sorted()
}

fn accept(name: Str, since: Checkpoint) {
  anonymous().send(Server.reset.set_password(mailed_code(name, since), "a-password"))
}

fn choose(tab: BrowserTab, name: Str, item: Str) {
  tab.click("Change {name}@example.com")
  tab.click(item)
}

// Ann is an admin, and only Ed accepts her invitation. Returns the other admin's People screen.
fn after_anns_invitations(since: Checkpoint) -> BrowserTab {
  (ann, _) = invited("ann", :admin)
  ann.send(Server.people.invite("bo", "bo@example.com", :admin))
  ann.send(Server.people.invite("cy", "cy@example.com", :secretary))
  ann.send(Server.people.invite("di", "di@example.com", :member))
  ann.send(Server.people.invite("ed", "ed@example.com", :secretary))
  accept("ed", since)
  signed_in("admin").open_tab("/people")
}

test "when an admin leaves, those who haven't accepted their roles join as members" {
  play(() => {
    since = checkpoint()
    tab = after_anns_invitations(since)
    choose(tab, "ann", "Mark as left")
    expect invitees() == ["bo member", "cy member", "di member"]
    expect tab.is_visible("2 invitations changed to the role of member.")
    expect signed_in("ed").send(Server.account.me()).is_secretary

    accept("bo", since)
    choose(tab, "ann", "Let back in")
    expect signed_in("bo").send(Server.outlook.on_day(none)) fails e and e.kind is :forbidden
    expect invitees() == ["cy member", "di member"]
  })
}

test "a role goes with the admin who last set it, and not one who only invited again" {
  play(() => {
    tab = after_anns_invitations(checkpoint())
    choose(tab, "cy", "Make admin")
    choose(tab, "bo", "Invite again")
    choose(tab, "ann", "Make secretary")
    expect invitees() == ["bo member", "cy admin", "di member"]
    expect tab.is_visible("1 invitation changed to the role of member.")
  })
}

test "a role doesn't go with the secretary who sent the invitation" {
  play(() => {
    ((ann, _), (sam, _)) = (invited("ann", :admin), invited("sam", :secretary))
    sam.send(Server.people.invite("fay", "fay@example.com", :member))
    choose(ann.open_tab("/people"), "fay", "Make admin")

    tab = signed_in("admin").open_tab("/people")
    choose(tab, "sam", "Mark as left")
    expect invitees() == ["fay admin"] and not tab.screen().contains("changed")
    choose(tab, "ann", "Mark as left")
    expect invitees() == ["fay member"]
  })
}
