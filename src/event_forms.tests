// What a member is shown of an event, and asked for it.
import test_tabs { css }
import server/scenarios { becomes_true }
import ../share/freshness { date }
import ../share/questions { Label, Question, ShelfLife }
import ./events { Plan }
import ./helpers {
  answer, ask, club_before_camp, club_in_july, club_with_little_to_declare, details_named,
  due_labels, invited, jump_to, keep, people_named, plan_event, replan, saved, signed_in,
}
import ./main { play }

with scenarios, test_tabs

test "an event's form and its offer cover just the details that it needs" {
  play(() => {
    camp = club_before_camp()
    tab = signed_in("bo").open_tab("/")
    expect tab.texts(css(".entry h2")) == ["Address"]
    expect tab.texts(css(".early-check small")) == ["2 details to confirm before then."]

    tab.click("Check early for Camp")
    expect tab.address() == "/events/{camp}"
    expect tab.is_visible("Camp · Aug 30, 2027 to Sep 3, 2027")
    expect tab.texts(css(".entry h2")) == ["Contact", "Medical"]
    tab.click("Still correct: Contact")
    expect tab.texts(css(".shelf-life small:last-child"))
      == ["Expires Feb 2, 2028", "Expires Sep 3, 2027"]

    tab.click("To check")
    expect tab.texts(css(".entry h2")) == ["Address"]
    expect tab.texts(css(".early-check small")) == ["1 detail to confirm before then."]

    // Medical would still run out, but is no longer needed.
    replan(camp, plan => plan.needs = details_named(["Contact"]))
    expect becomes_true(10s, () => tab.count(css(".early-check")) == 0)
  })
}

test "a link gives the ordinary form if I'm not going, or the event is over or doesn't exist" {
  play(() => {
    camp = club_before_camp()
    (who, day, id) = each(
      ("di", "2027-08-03", camp[..]),
      ("bo", "2027-09-04", camp[..]),
      ("bo", "2027-08-03", "made-up"),
    )
    jump_to(day)
    tab = signed_in(who).open_tab("/")
    ordinary = (tab.title(), tab.texts(css("main")))
    tab.visit("/events/{id}")
    expect (tab.title(), tab.texts(css("main"))) == ordinary
    expect tab.received_text().contains("Camp") == (id == "made-up")  // Bo still has his offer.
  })
}

test "an open form becomes the ordinary one when I'm taken off the event" {
  play(() => {
    camp = club_before_camp()
    tab = signed_in("bo").open_tab("/events/{camp}")
    replan(camp, plan => plan.going = people_named(["ann"]))
    expect becomes_true(10s, () => tab.texts(css(".entry h2")) == ["Address"])
    expect not tab.screen().contains("Camp")
  })
}

test "an event that needs nothing asks nothing" {
  play(() => {
    camp = club_before_camp()
    replan(camp, plan => plan.needs = details_named([]))
    tab = signed_in("bo").open_tab("/events/{camp}")
    expect tab.texts(css(".all-done p")) == ["For now, there's nothing more to check for Camp."]
    expect tab.count(css(".entry")) == 0
  })
}

test "a link to a date still asks about every detail" {
  play(() => {
    club_before_camp()
    tab = signed_in("bo").open_tab("/before/2027-09-03")
    expect tab.texts(css(".entry h2")) == ["Contact", "Medical", "Address"]
  })
}

test "a member is offered an early check only for an event that it would cover" {
  play(() => {
    club_in_july()
    plan_event("Picnic", "2027-07-31")
    plan_event("Regatta", "2027-08-14")
    plan_event("Dinner", "2027-12-18")

    // Ann's contact has expired already, so it's on her ordinary form.
    expect signed_in("ann").send(Server.events.my_early_checks()).is_empty()

    bo = signed_in("bo")
    tab = bo.open_tab("/")
    expect tab.is_visible("You're up to date") and tab.count(css(".entry")) == 0
    expect tab.texts(css(".early-check strong")) == ["Regatta · Aug 14, 2027"]
    expect tab.texts(css(".early-check small")) == ["1 detail to confirm before then."]

    tab.click("Check early for Regatta")
    expect tab.texts(css(".entry h2")) == ["Contact"] and tab.is_visible("Will expire")
    tab.click("Still correct: Contact")
    expect tab.is_visible("All done. Thank you!")
    expect saved(bo, "Address") == "1 Quay St, 2027-05-01"
    tab.click("To check")
    expect tab.count(css(".early-check")) == 0
  })
}

// Returns each of Ann's offers, as its event's name and its number of details.
fn anns_offers() -> List<(Text, Int)> {
  signed_in("ann").send(Server.events.my_early_checks()).map(it => (it.event.name, it.count))
}

test "offers go by first day, and leave out whatever is on the ordinary form" {
  play(() => {
    club_with_little_to_declare()
    plan_event("Regatta", "2028-07-05")
    tour = Plan { name: "Tour", day: date("2028-06-25"), until: date("2028-07-10") }
    _ = signed_in("admin").send(Server.events.add(tour))
    expect anns_offers() == [("Tour", 4), ("Regatta", 4)]

    ask(Question { label: "Diet", allows_nothing: false })
    expect anns_offers() == [("Tour", 3), ("Regatta", 3)]
    expect due_labels(signed_in("ann")) == ["Diet"]

    jump_to("2028-06-30")
    expect anns_offers() == [("Tour", 3), ("Regatta", 3)]

    jump_to("2028-07-01")
    expect anns_offers().is_empty()
    expect due_labels(signed_in("ann")) == ["Contact", "Medical", "Allergies", "Diet"]
  })
}

test "the form before an event adds what would expire by then, unless it would again" {
  play(() => {
    keep("Blank", 1)
    (ann, _) = invited("ann")
    shelf_lives: List<(Label, ShelfLife)> = [
      ("Expired", 1), ("Too early", 3), ("Expiring", 5), ("Fresh", 6),
    ]
    for (label, months) in shelf_lives {
      keep(label, months)
      answer(ann, label, "Yes")
    }

    jump_to("2027-05-01")
    tab = signed_in("ann").open_tab("/before/2027-08-01")
    expect tab.texts(css(".entry h2")) == ["Blank", "Expired", "Expiring"]

    // A day sooner, the three months would just last, and the five haven't quite run out.
    tab.visit("/before/2027-07-31")
    expect tab.texts(css(".entry h2")) == ["Blank", "Expired", "Too early"]
    tab.visit(each("/before/2027-03-02", "/before/9999-12-31"))
    expect tab.texts(css(".entry h2")) == ["Blank", "Expired"]
  })
}
