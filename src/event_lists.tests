// Choosing who's going to an event, and what it needs.
import calls { Edit, Seen }
import tasks
import test_tabs { BrowserTab, css }
import server/scenarios { wait }
import ./details
import ./events { Plan }
import ./helpers {
  club_before_camp, detail_named, edit_camp, invited, keep, mark_as_left, people_named, plan_event,
  replan, saved_plan, signed_in, withdraw_invitation,
}
import ./main { play }
import ./people

with scenarios, test_tabs

fn pick(tab: BrowserTab, field: Str, name: Str) {
  tab.type(field, name)
  tab.click(css("[role=option]"))
}

// Returns the names on both of an event's lists, as in "ann bo; all".
fn lists(id: Str) -> Text {
  (admin, plan) = (signed_in("admin"), saved_plan(id))
  var names = Map.of(admin.send(Server.people.list()), it => (it.id, Text(it.name)))
  for detail in admin.send(Server.details.list()) { names[detail.id] = detail.question.label }
  texts = [plan.going, plan.needs].map(selection => {
    :chosen(picks) = selection else return Text("all")
    picks.map(it => names.get(it.id) else "unknown").sorted().join(" ")
  })

  texts.join("; ")
}

test "a secretary finds people by name, even those who are only invited, and picks details" {
  play(() => {
    club_before_camp()
    admin = signed_in("admin")
    tab = admin.open_tab("/overview")
    tab.click("Add an event")
    tab.type("Name", "Hike")
    tab.type("Who's going", "chosen")
    tab.type("Find people", "D")
    expect tab.texts(css("[role=option]"))
      == ["Admin admin@example.com", "di di@example.com", "ed ed@example.com"]
    pick(tab, "Find people", "ed")
    pick(tab, "Find people", "ann")
    tab.type("What it needs", "chosen")
    pick(tab, "Find details", "addr")
    tab.click("Save event")
    expect lists(admin.send(Server.events.list())[0].id) == "ann ed; Address"
  })
}

test "an event starts with the whole club and every detail, and an empty list stays empty" {
  play(() => {
    id = plan_event("Camp", "2027-09-03")
    expect lists(id) == "all; all"
    tab = edit_camp("admin")
    tab.type("Who's going", "chosen")
    tab.type("What it needs", "chosen")
    tab.click("Save event")
    keep("Town", 6)
    _ = invited("ann")
    expect lists(id) == "; "
  })
}

test "someone who has left isn't offered, but keeps their place through an edit" {
  play(() => {
    (camp, admin) = (club_before_camp(), signed_in("admin"))
    for name in ["ann", "di"] { mark_as_left(admin, name) }

    tab = edit_camp("admin")
    expect tab.is_visible("Remove: ann (has left)")
    tab.click("Remove: cy")
    tab.type("Find people", "di")
    expect tab.count(css("[role=option]")) == 0
    tab.type("Find people", "")
    tab.press("escape")
    tab.click("Save event")
    expect lists(camp) == "ann bo ed; Contact Medical"
  })
}

test "a withdrawn invitation and a removed detail drop off, and an old screen can't add them" {
  play(() => {
    (camp, admin) = (club_before_camp(), signed_in("admin"))
    as_it_was = saved_plan(camp)
    withdraw_invitation(admin, "ed")
    admin.send(Server.people.invite("ed", "ed@example.com", :member))
    admin.send(Server.details.remove(Seen.of(detail_named("Contact"))))
    keep("Contact", 6)
    expect lists(camp) == "ann bo cy; Medical"
    expect lists(admin.send(Server.events.add(as_it_was))) == "ann bo cy; Medical"
  })
}

test "an old screen's save is refused, and a second press keeps both secretaries' changes" {
  set_time_limit(2m)
  play(() => {
    camp = club_before_camp()
    _ = invited("sam", :secretary)
    (first, second) = (edit_camp("admin"), edit_camp("sam"))
    second.click("Remove: cy")
    pick(second, "Find details", "Address")
    is_cut_off = each(false, true)
    if is_cut_off { second.set_network(:offline) }

    pick(first, "Find people", "di")
    first.click("Remove: Medical")
    first.click("Save event")
    wait(5s)
    if is_cut_off { second.set_network(:ok) }
    second.click("Save event")
    wait(5s)
    expect second.has_text(css("dialog"), "wasn't saved")
    expect lists(camp) == "ann bo cy di ed; Contact"

    second.click("Save event")
    expect lists(camp) == "ann bo di ed; Address Contact"
  })
}

// Makes one of the changes that can't be merged with another.
fn set_going(tab: BrowserTab, choice: Str) {
  tab.type("Who's going", if choice == "whole" { "whole" } else { "chosen" })
  if choice != "whole" { pick(tab, "Find people", choice) }
}

test "where two changes to a list can't both be kept, the earlier one stays" {
  set_time_limit(2m)
  play(() => {
    camp = club_before_camp()
    _ = invited("sam", :secretary)
    (starts_whole, earlier, later, expected) = each(
      (true, "di", "cy", "di"),
      (false, "whole", "di", "all"),
      (false, "di", "whole", "ann bo cy di ed"),
    )

    if starts_whole { replan(camp, plan => plan.going = :whole) }
    (first, second) = (edit_camp("admin"), edit_camp("sam"))
    set_going(second, later)
    is_cut_off = each(false, true)
    if is_cut_off { second.set_network(:offline) }

    set_going(first, earlier)
    first.click("Save event")
    wait(5s)
    if is_cut_off { second.set_network(:ok) }
    second.click("Save event")
    wait(5s)
    expect second.has_text(css("dialog"), "wasn't saved") and not second.is_visible("Keep mine")

    second.click("Save event")
    expect not second.is_visible("Save event") and lists(camp) == "{expected}; Contact Medical"
  })
}

test "two secretaries may make the same change to a list" {
  play(() => {
    camp = club_before_camp()
    _ = invited("sam", :secretary)
    (first, second) = (edit_camp("admin"), edit_camp("sam"))
    second.click("Remove: bo")
    for tab in [first, second] {
      tab.click("Remove: cy")
      pick(tab, "Find people", "di")
    }

    first.click("Save event")
    wait(5s)
    for _ in 0..2 { second.click("Save event") }
    expect lists(camp) == "ann di ed; Contact Medical"
  })
}

test "nobody is on a list twice" {
  play(() => {
    camp = club_before_camp()
    replan(camp, plan => plan.going = people_named(["bo", "di", "bo"]))
    expect lists(camp) == "bo di; Contact Medical"
  })
}

test "of two secretaries who save a list at once, one is refused" {
  play(() => {
    camp = club_before_camp()
    secretaries = [signed_in("admin"), invited("sam", :secretary).0]
    before = saved_plan(camp)
    plans = ["ann", "di"].map(name => Plan { ..before, going: people_named([name]) })
    are_saved = tasks.map_index(2, i => {
      secretaries[i].post_call(Server.events.update(camp, Edit.of(before, plans[i]))).status()
        == 200
    })

    expect are_saved[0] != are_saved[1]
    expect saved_plan(camp) == plans[if are_saved[0] { 0 } else { 1 }]
  })
}
