import test_tabs { css }
import server/saved_state
import server/scenarios { wait }
import ../share/freshness { date }
import ./helpers {
  club_in_july, club_with_little_to_declare, edit_camp, jump_to, people_named, plan_event,
  remove_event, replan, saved_plan, signed_in,
}
import ./main { play }

with scenarios, test_tabs

test "a secretary saves an event, but not in the past, and then moves and removes it" {
  play(() => {
    club_in_july()
    tab = signed_in("admin").open_tab("/overview")
    tab.click("Add an event")
    tab.type("Name", "Regatta")
    tab.type("Date", "2027-06-30")
    tab.click("Save event")
    expect tab.is_visible("That date has passed.")
    tab.type("Date", "2027-08-14")
    tab.click("Save event")
    expect tab.is_visible("3 of 4 to chase") and not tab.is_visible("Save event")

    tab.click("Today")
    expect tab.is_visible("2 of 4 to chase")
    tab.click("Regatta · Aug 14, 2027")
    tab.click("Edit Regatta")
    tab.type("Date", "2027-10-01")
    tab.click("Save event")
    tab.click("Regatta · Oct 1, 2027")
    expect tab.is_visible("4 of 4 to chase")

    tab.click("Edit Regatta")
    tab.click("Remove event")
    tab.click("Yes, remove it")
    expect tab.count(css(".event")) == 0
  })
}

test "removing an event asks first by its saved name, and backing out changes nothing" {
  play(() => {
    camp = club_with_little_to_declare()
    (plan, tab) = (saved_plan(camp), edit_camp("admin"))
    tab.type("Name", "Trek")
    tab.click("Remove event")
    expect tab.is_visible("Remove “Camp”?") and tab.is_focused("Keep it")
    if each(false, true) { tab.press("escape") } else { tab.click("Keep it") }
    expect not tab.is_visible("Remove “Camp”?") and tab.value("Name") == "Trek"
    expect saved_plan(camp) == plan
    expect tab.texts(css(".person strong")).sorted() == ["ann", "bo", "cy", "di"]

    tab.click("Remove event")
    tab.click("Yes, remove it")
    expect tab.count(css(".event")) == 0 and not tab.is_visible("Save event")
    expect signed_in("admin").send(Server.events.list()).is_empty()
  })
}

test "the question about the longest name fits a phone" {
  play(() => {
    name = EventName.of("W".repeat(60)) else panic("that's the longest")
    tab = signed_in("admin").open_tab("/overview?event_id={plan_event(name, "2027-03-09")}")
    tab.resize(360, 740)
    tab.click("Edit {name}")
    tab.click("Remove event")
    expect tab.is_visible("Remove “{name}”?")
    expect not tab.overflows_horizontally(css("dialog[open]"))
  })
}

test "a yes doesn't remove an event that another secretary changed while it was being asked" {
  set_time_limit(2m)
  play(() => {
    camp = club_with_little_to_declare()
    tab = edit_camp("admin")
    tab.click("Remove event")
    replan(camp, plan => plan.going = people_named(["ann"]))
    wait(each(0s, 10s, 20m))
    tab.click("Yes, remove it")
    expect saved_plan(camp).going == people_named(["ann"])

    tab.click("Remove event")
    tab.click("Yes, remove it")
    expect signed_in("admin").send(Server.events.list()).is_empty()
  })
}

test "the question goes if another secretary removes the event first" {
  play(() => {
    camp = club_with_little_to_declare()
    tab = edit_camp("admin")
    tab.click("Remove event")
    remove_event(camp)
    wait(10s)
    expect tab.is_visible("This page changed before you could answer “Remove “Camp”?”")
    expect not tab.is_visible("Yes, remove it") and tab.count(css(".event")) == 0
  })
}

test "an older event with a line break in its name can be moved, but not given another such name" {
  var db = State {}
  db.events.put("camp", Event { name: "Summer\ncamp", day: date("2027-09-03") })
  tx = saved_state.fake_tx("sam", Moment.epoch(), 1)
  moved = Plan { name: "Summer\ncamp", day: date("2027-09-04") }
  expect save(edit db, tx, "camp", moved) == moved
  expect save(edit db, tx, "camp", Plan { ..moved, name: "Autumn\ncamp" }) fails _
}

test "events are listed by date, until their day is over" {
  play(() => {
    plan_event("Dinner", "2027-03-09")
    plan_event("Race", "2027-03-01")
    admin = signed_in("admin")
    expect admin.send(Server.events.list()).map(it => it.plan.name) == ["Race", "Dinner"]
    jump_to("2027-03-02", clock: "00:00")
    expect admin.send(Server.events.list()).map(it => it.plan.name) == ["Dinner"]
  })
}

test "answers are judged for the last day, which can't be before the first or have passed" {
  play(() => {
    club_in_july()
    tab = signed_in("admin").open_tab("/overview")
    tab.click("Add an event")
    tab.type("Name", "Tour")
    tab.type("Date", "2027-06-29")
    tab.type("Last day (optional)", "2027-06-30")
    tab.click("Save event")
    expect tab.is_visible("That date has passed.")
    tab.type("Date", "2027-07-30")
    tab.type("Last day (optional)", "2027-07-29")
    tab.click("Save event")
    expect tab.is_visible("The last day can't be before the first.")

    tab.type("Last day (optional)", "2027-08-01")  // That's when Bo's contact expires.
    tab.click("Save event")
    expect tab.texts(css(".event")) == ["Tour · Jul 30, 2027 to Aug 1, 2027"]
    expect tab.is_visible("3 of 4 to chase")
    expect signed_in("bo").open_tab("/").texts(css(".early-check strong"))
      == ["Tour · Jul 30, 2027 to Aug 1, 2027"]
  })
}

test "an event that has begun is listed, and can be edited, until its last day is over" {
  play(() => {
    admin = signed_in("admin")
    tour = Plan { name: "Tour", day: date("2027-03-02"), until: date("2027-03-04") }
    id = admin.send(Server.events.add(tour))
    jump_to("2027-03-04", clock: "23:59")
    trek = Plan { ..tour, name: "Trek" }
    expect admin.send(Server.events.update(id, Edit.of(tour, trek))) == trek

    jump_to("2027-03-05", clock: "00:00")
    expect admin.send(Server.events.list()).is_empty()
    extended = Edit.of(trek, Plan { ..trek, until: date("2027-03-09") })
    expect admin.send(Server.events.update(id, extended)) fails e and e.kind is :not_found
  })
}
