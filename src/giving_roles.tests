// Nobody's role is raised from the People menu without a yes to a question that names them.
import calls { Edit }
import test_tabs { BrowserTab, css }
import server/scenarios { move_clock, wait }
import ./account { UserName }
import ./helpers { invited, mark_as_left, seen_by, sign_in_by_form, signed_in }
import ./main { play }
import ./people { Stage, add_bo, open_menu }
import ./roles { Role }

with scenarios, test_tabs

// Returns the question that the item asks, or "" if it asks none.
fn choose(tab: BrowserTab, name: Str, item: Str) -> Text {
  tab.click("Change {name}@example.com")
  tab.click(item)
  tab.texts(css("dialog :is(h2, p)")).join(" ")
}

fn role_of(id: Str) -> Role { seen_by(signed_in("admin"), id).value.role }

test "making a secretary asks first, by name and address, and making a member doesn't" {
  play(() => {
    (bo, id) = invited("bo")
    tab = signed_in("admin").open_tab("/people")
    asked = choose(tab, "bo", "Make secretary")
    expect bo.get("/member-details.csv").status() == 403
    expect asked
      == "Make “bo” a secretary? They sign in as bo@example.com, and will be able to read everyone's answers."
    expect tab.is_focused("Go back")
    if each(false, true) { tab.press("escape") } else { tab.click("Go back") }
    expect role_of(id) is :member and bo.get("/member-details.csv").status() == 403

    _ = choose(tab, "bo", "Make secretary")
    tab.click("Yes, make secretary")
    expect role_of(id) is :secretary and bo.get("/member-details.csv").status() == 200
    expect choose(tab, "bo", "Make member") == "" and role_of(id) is :member
  })
}

test "a yes is refused if another admin marks them as left while it's asking" {
  play(() => {
    ((_, id), (ann, _)) = (invited("cy"), invited("ann", :admin))
    tab = signed_in("admin").open_tab("/people")
    expect choose(tab, "cy", "Make admin").starts_with("Make “cy” an admin?")
    mark_as_left(ann, "cy")
    wait(5s)
    tab.click("Yes, make admin")
    expect role_of(id) is :member and tab.has_text(css("body"), "changed")
  })
}

test "a yes is about the person who was named, though the rows move while it's asking" {
  play(() => {
    ((bo, id), (_, other_id)) = (invited("bo"), invited("cy"))
    tab = signed_in("admin").open_tab("/people")
    _ = choose(tab, "bo", "Make secretary")
    _ = bo.send(Server.account.rename(Edit<UserName>.of("bo", "Robert")))
    wait(5s)
    tab.click("Yes, make secretary")
    expect role_of(id) is :secretary and role_of(other_id) is :member
  })
}

// This reads the menu, so it covers an item that's added later.
test "no item in anyone's menu raises their role before a yes to a question that names them" {
  set_time_limit(5m)
  play(() => {
    (admin, role) = (signed_in("admin"), each(Role.all))
    id = add_bo(each(Stage.all), role)
    tab = admin.open_tab("/people")
    item = each(open_menu(tab))
    tab.click(item)
    wait(5s)
    everyone = admin.send(Server.people.list())
    expect everyone.all(it => it.id != id or it.access.role.rank() <= role.rank())

    asked = tab.texts(css("dialog")).join("")
    expect asked.is_empty() == (item is not "Make secretary" | "Make admin")
    if asked.is_empty() { return }
    expect role_of(id) == role and asked.contains("“bo”") and asked.contains("bo@example.com")
    tab.click(css("dialog button:last-of-type"))
    expect "Make {role_of(id).name}" == item
  })
}

type Meanwhile = unheard | heard | long_pause | session_ends

test "however long the question is open, a yes doesn't outlast a change to their access" {
  set_time_limit(3m)
  play(() => {
    (admin, (_, id)) = (signed_in("admin"), invited("bo"))
    tab = admin.open_tab("/people")
    _ = choose(tab, "bo", "Make admin")
    seen = seen_by(admin, id)
    change = each(Server.people.set_disabled(seen, true), Server.people.set_role(seen, :secretary))
    meanwhile = each(Meanwhile.all)
    if meanwhile is :unheard { tab.set_network(:offline) }
    _ = admin.send(change)
    match meanwhile {
      :unheard => tab.set_network(:ok)
      :heard => wait(5s)
      :long_pause => wait(11m)
      :session_ends => {
        move_clock(24h * 31)
        wait(10s)
        sign_in_by_form(tab, "admin", "a-password")
        wait(5s)
      }
    }

    tab.click("Yes, make admin")
    expect role_of(id) is not :admin and tab.has_text(css("body"), "changed")

    // Now that they've been told, they may go ahead.
    wait(2s)
    _ = choose(tab, "bo", "Make admin")
    tab.click("Yes, make admin")
    expect role_of(id) is :admin
  })
}
