// Nobody's role is raised from the People menu without a yes to a question that names them.
import test_tabs { BrowserTab, css }
import server/scenarios { wait }
import ./account { signed_in }
import ./main { play }
import ./people { invited, seen_by }
import ./roles { Role }

with scenarios, test_tabs

// Returns the question that the item asks, or "" if it asks none.
fn choose(tab: BrowserTab, name: Str, item: Str) -> Text {
  tab.click("Change {name}@example.com")
  tab.click(item)
  tab.texts(css("dialog :is(h2, p)")).join(" ")
}

fn role_of(id: Str) -> Role { seen_by(signed_in("admin"), id).value.role }

test "making a secretary asks first, by name and address, and making a member doesn't" {
  play(() => {
    (bo, id) = invited("bo")
    tab = signed_in("admin").open_tab("/people")
    asked = choose(tab, "bo", "Make secretary")
    expect bo.get("/member-details.csv").status() == 403
    expect asked
      == "Make “bo” a secretary? They sign in as bo@example.com, and will be able to read everyone's answers."
    expect tab.is_focused("Go back")
    if each(false, true) { tab.press("escape") } else { tab.click("Go back") }
    expect role_of(id) is :member and bo.get("/member-details.csv").status() == 403

    _ = choose(tab, "bo", "Make secretary")
    tab.click("Yes, make secretary")
    expect role_of(id) is :secretary and bo.get("/member-details.csv").status() == 200
    expect choose(tab, "bo", "Make member") == "" and role_of(id) is :member
  })
}

test "a yes is refused if another admin marks them as left while it's asking" {
  play(() => {
    ((_, id), (ann, _)) = (invited("cy"), invited("ann", :admin))
    tab = signed_in("admin").open_tab("/people")
    expect choose(tab, "cy", "Make admin").starts_with("Make “cy” an admin?")
    _ = ann.send(Server.people.set_disabled(seen_by(ann, id), true))
    wait(5s)
    tab.click("Yes, make admin")
    expect role_of(id) is :member and tab.has_text(css("body"), "changed")
  })
}
