// What a member is shown of an event, and asked for it.
import test_tabs { css }
import server/scenarios { becomes_true }
import ./helpers { club_before_camp, details_named, jump_to, people_named, replan, signed_in }
import ./main { play }

with scenarios, test_tabs

test "an event's form and its offer cover just the details that it needs" {
  play(() => {
    camp = club_before_camp()
    tab = signed_in("bo").open_tab("/")
    expect tab.texts(css(".entry h2")) == ["Address"]
    expect tab.texts(css(".early-check small")) == ["2 details to confirm before then."]

    tab.click("Check early for Camp")
    expect tab.address() == "/events/{camp}"
    expect tab.is_visible("Camp · Aug 30, 2027 to Sep 3, 2027")
    expect tab.texts(css(".entry h2")) == ["Contact", "Medical"]
    tab.click("Still correct: Contact")
    expect tab.texts(css(".shelf-life small:last-child"))
      == ["Expires Feb 2, 2028", "Expires Sep 3, 2027"]

    tab.click("To check")
    expect tab.texts(css(".entry h2")) == ["Address"]
    expect tab.texts(css(".early-check small")) == ["1 detail to confirm before then."]

    // Medical would still run out, but is no longer needed.
    replan(camp, plan => plan.needs = details_named(["Contact"]))
    expect becomes_true(10s, () => tab.count(css(".early-check")) == 0)
  })
}

test "a link gives the ordinary form if I'm not going, or the event is over or doesn't exist" {
  play(() => {
    camp = club_before_camp()
    (who, day, id) = each(
      ("di", "2027-08-03", camp[..]),
      ("bo", "2027-09-04", camp[..]),
      ("bo", "2027-08-03", "made-up"),
    )
    jump_to(day)
    tab = signed_in(who).open_tab("/")
    ordinary = (tab.title(), tab.texts(css("main")))
    tab.visit("/events/{id}")
    expect (tab.title(), tab.texts(css("main"))) == ordinary
    expect tab.received_text().contains("Camp") == (id == "made-up")  // Bo still has his offer.
  })
}

test "an open form becomes the ordinary one when I'm taken off the event" {
  play(() => {
    camp = club_before_camp()
    tab = signed_in("bo").open_tab("/events/{camp}")
    replan(camp, plan => plan.going = people_named(["ann"]))
    expect becomes_true(10s, () => tab.texts(css(".entry h2")) == ["Address"])
    expect not tab.screen().contains("Camp")
  })
}

test "an event that needs nothing asks nothing" {
  play(() => {
    camp = club_before_camp()
    replan(camp, plan => plan.needs = details_named([]))
    tab = signed_in("bo").open_tab("/events/{camp}")
    expect tab.texts(css(".all-done p")) == ["For now, there's nothing more to check for Camp."]
    expect tab.count(css(".entry")) == 0
  })
}

test "a link to a date still asks about every detail" {
  play(() => {
    club_before_camp()
    tab = signed_in("bo").open_tab("/before/2027-09-03")
    expect tab.texts(css(".entry h2")) == ["Contact", "Medical", "Address"]
  })
}
