// An event's overview.
import calls { Seen }
import test_tabs { BrowserTab, css }
import server/scenarios { anonymous, becomes_true }
import ./details
import ./helpers {
  answer, club_before_camp, club_with_little_to_declare, detail_named, details_named, invited,
  jump_to, keep, overview_of, people_named, plan_dinner, plan_event, replan, set_has_left,
  signed_in, withdraw_invitation,
}
import ./main { play }
import ./people
import ./outlook

with scenarios, test_tabs

fn comes_to_show(tab: BrowserTab, text: Str) -> Bool {
  becomes_true(10s, () => tab.is_visible(text))
}

test "choosing an event narrows the overview, even after a reload, and a typed date widens it" {
  play(() => {
    club_before_camp()
    plan_dinner()
    tab = signed_in("admin").open_tab("/overview?day=2027-09-03")
    tab.click("Camp · Aug 30, 2027 to Sep 3, 2027")
    if each(false, true) { tab.reload() }
    expect tab.texts(css(".totals p"))
      == ["3 of 4 to chase", "1 already, and 2 more by then", "1 fully up to date"]
    expect tab.texts(css(".detail-bars > span")) == ["Contact", "Medical"]
    expect tab.texts(css(".detail-bars .bar span")) == ["1", "2", "1", "1", "2", "1"]
    expect tab.texts(css(".person strong")) == ["ann", "bo", "ed", "cy"]
    expect tab.texts(css(".chips .badge")) == [
      "Contact expires Sep 1, 2027",
      "Medical expires Sep 1, 2027",
      "Contact expires Sep 3, 2027",
      "Medical expires Sep 3, 2027",
      "Contact is blank",
      "Medical is blank",
      "All up to date",
    ]

    tab.click("Dinner · Sep 3, 2027")
    expect tab.texts(css(".events [aria-pressed=true]")) == ["Dinner · Sep 3, 2027"]
    expect tab.texts(css(".person strong")) == ["bo", "di"]
    expect tab.texts(css(".chips .badge")) == ["Address is blank", "Address is blank"]

    tab.type("Whole club on", "2027-09-03")
    expect tab.is_visible("5 of 6 to chase") and tab.count(css(".events [aria-pressed=true]")) == 0
    expect tab.texts(css(".person strong")) == ["Admin", "bo", "di", "ed", "ann", "cy"]
    expect tab.count(css(".badge", text: "Address is blank")) == 4
  })
}

test "with an event chosen, the empty date field is labelled as the whole club's" {
  play(() => {
    camp = club_with_little_to_declare()
    if each(false, true) { replan(camp, plan => plan.needs = details_named(["Diet"])) }
    tab = overview_of(camp)
    expect tab.value("Whole club on") == "" and not tab.screen().contains("Event date")
    tab.type("Whole club on", "2027-09-03")
    expect tab.texts(css("h1")) == ["Whose details will be stale by Sep 3, 2027?"]
    expect tab.texts(css(".person strong")).sorted() == ["Admin", "ann", "bo", "cy", "di"]
    expect tab.texts(css(".detail-bars > span")) == ["Contact", "Medical", "Allergies", "Diet"]
  })
}

test "it goes by the last day, which can't be before the first" {
  play(() => {
    tab = overview_of(club_before_camp())
    tab.click("Edit Camp")
    tab.type("Last day (optional)", "2027-08-29")
    tab.click("Save event")
    expect tab.is_visible("The last day can't be before the first.")
    tab.type("Last day (optional)", "2027-09-02")
    tab.click("Save event")
    expect tab.is_visible("2 of 4 to chase")
  })
}

test "it follows departures, withdrawn invitations and removed details" {
  play(() => {
    camp = club_before_camp()
    (tab, admin) = (overview_of(camp), signed_in("admin"))
    for (has_left, totals) in [(true, "2 of 3 to chase"), (false, "3 of 4 to chase")] {
      set_has_left(admin, "ann", has_left)
      expect comes_to_show(tab, totals)
    }

    withdraw_invitation(admin, "ed")
    admin.send(Server.people.invite("ed", "ed@example.com", :member))
    expect comes_to_show(tab, "2 of 3 to chase")

    for label in ["Contact", "Medical"] {
      admin.send(Server.details.remove(Seen.of(detail_named(label))))
    }

    keep("Contact", 6)
    tab.reload()
    expect tab.is_visible("0 of 3 to chase") and tab.count(css(".detail-bars .bar")) == 0

    replan(camp, plan => plan.going = people_named([]))
    expect comes_to_show(tab, "0 of 0 to chase")
  })
}

test "an event for the whole club matches its date, and takes in later details and people" {
  play(() => {
    camp = club_before_camp()
    regatta = plan_event("Regatta", "2027-09-03")
    tab = signed_in("admin").open_tab("/overview?day=2027-09-03")
    by_date = tab.texts(css(".summary, .members tbody"))
    tab.click("Regatta · Sep 3, 2027")
    expect by_date.size == 2 and tab.texts(css(".summary, .members tbody")) == by_date
    tab.close()

    keep("Fitness", 1)
    answer(signed_in("cy"), "Fitness", "Good")
    _ = invited("flo")
    jump_to("2027-08-03")
    later = overview_of(regatta)
    expect later.is_visible("7 of 7 to chase")
    expect later.is_visible("Fitness expires Sep 2, 2027, too early to ask")
    expect overview_of(camp).texts(css(".detail-bars > span")) == ["Contact", "Medical"]
    expect signed_in("cy").open_tab("/events/{regatta}").count(css(".entry")) == 0
    jump_to("2027-08-04")
    expect signed_in("cy").open_tab("/events/{regatta}").texts(css(".entry h2")) == ["Fitness"]
  })
}

test "once it's over it isn't shown, and its address says so" {
  play(() => {
    camp = club_before_camp()
    jump_to("2027-09-04")
    tab = overview_of(camp)
    expect tab.is_visible("That event is over or has been removed, so this shows the whole club.")
    expect tab.is_visible("6 of 6 to chase") and not tab.screen().contains("Camp")
    expect signed_in("admin").get("/events/{camp}/member-details.csv").status() == 404
  })
}

test "a member is refused its overview and spreadsheet, whether or not they're going" {
  play(() => {
    camp = club_before_camp()
    for (name, id) in [("bo", camp[..]), ("di", camp[..]), ("di", "made-up")] {
      member = signed_in(name)
      expect member.send(Server.outlook.on_day(none, event_id: id)) fails e and e.kind is :forbidden
      expect member.get("/events/{id}/member-details.csv").status() == 403
    }

    expect anonymous().get("/events/{camp}/member-details.csv").status() == 401
  })
}
