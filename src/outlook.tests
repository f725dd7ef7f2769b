import test_tabs { css }
import server/scenarios { becomes_true }
import ./helpers { answer, club_in_july, invited, keep, let_back_in, mark_as_left, signed_in }
import ./main { play }
import ./people
import ./roles { Role }

with scenarios, test_tabs

test "a secretary enters a date, and sees who will be stale by then" {
  play(() => {
    club_in_july()
    tab = signed_in("admin").open_tab("/overview")
    expect tab.texts(css(".totals p")) == ["2 of 4 to chase", "2 fully up to date"]

    // Bo's contact is good until the day before it expires.
    tab.type("Whole club on", "2027-07-31")
    expect tab.texts(css(".totals p"))[0] == "2 of 4 to chase"
    tab.type("Whole club on", "2027-08-01")
    expect tab.texts(css("h1")) == ["Whose details will be stale by Aug 1, 2027?"]
    expect tab.texts(css(".totals p"))
      == ["3 of 4 to chase", "2 already, and 1 more by then", "1 fully up to date"]
    expect tab.texts(css(".person strong")) == ["Admin", "ann", "bo", "cy"]
    expect tab.texts(css(".chips .badge")) == [
      "Contact is blank",
      "Address is blank",
      "Contact expired Jun 1, 2027",
      "Contact expires Aug 1, 2027",
      "All up to date",
    ]

    expect tab.texts(css(".detail-bars .bar span")) == ["1", "1", "1", "1", "3", "1"]
    expect tab.texts(css(".bar .is-fresh")) == ["1", "3"]
    expect tab.attribute(css(".bar .is-fresh", text: "3"), "style") == "flex-grow: 3;"
  })
}

test "a date that has passed shows today, and a distant one says that it's too early to ask" {
  play(() => {
    club_in_july()
    tab = signed_in("admin").open_tab("/overview?day=2027-04-01")
    expect tab.is_visible("That date has passed, so this shows today.")
    expect tab.texts(css(".totals p"))[0] == "2 of 4 to chase"

    tab.type("Whole club on", "9999-12-31")
    expect tab.texts(css(".totals p"))[0] == "4 of 4 to chase"
    expect tab.is_visible("Contact expires Oct 1, 2027, too early to ask")
  })
}

test "the overview follows answers, invitations and departures" {
  play(() => {
    keep("Town", 6)
    (admin, (ann, _), _) = (signed_in("admin"), invited("ann"), invited("bo"))
    tab = admin.open_tab("/overview")
    expect tab.is_visible("3 of 3 to chase")
    answer(ann, "Town", "Hull")
    expect becomes_true(10s, () => tab.is_visible("2 of 3 to chase"))
    mark_as_left(admin, "bo")
    expect becomes_true(10s, () => tab.is_visible("1 of 2 to chase"))
    admin.send(Server.people.invite("cy", "cy@example.com", :member))
    expect becomes_true(10s, () => tab.is_visible("2 of 3 to chase"))
    expect tab.is_visible("Invited, but hasn't joined")
  })
}

test "people of every role are counted, exported and reminded, until they leave" {
  play(() => {
    keep("Town", 6)
    role = each(Role.member, Role.secretary, Role.admin)
    (admin, _, _) = (signed_in("admin"), invited("ann", role), invited("bo", role))
    admin.send(Server.people.invite("cy", "cy@example.com", role))
    mark_as_left(admin, "bo")
    mark_as_left(admin, "ann")
    let_back_in(admin, "ann")

    tab = admin.open_tab("/overview")
    expect tab.texts(css(".person strong")) == ["Admin", "ann", "cy"]
    expect tab.is_visible("3 of 3 to chase")
    file = admin.get("/member-details.csv").body.replace("\"", "")
    expect file.lines().map(line => Text(line.cut(',').0)) == ["Name", "Admin", "ann", "cy"]
    expect admin.send(Server.reminders.send(none)) == 2  // Cy hasn't joined.
  })
}

test "only a secretary gets the overview, which starts by pointing to the setup" {
  play(() => {
    expect signed_in("admin").open_tab("/overview").is_visible("There's nothing to go stale yet.")
    expect invited("ann").0.send(Server.outlook.on_day(none)) fails e and e.kind is :forbidden
  })
}
