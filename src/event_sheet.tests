// The sheet that a secretary prints for an event.
import calls { Seen }
import test_tabs { css }
import server/scenarios { anonymous }
import ../share/questions { Question }
import ../share/replies { ReplyText }
import ./details
import ./helpers { answer, ask, club_before_camp, detail_named, invited, jump_to, keep, mark_as_left, medical, plan_event, sheet_of, signed_in, withdraw_invitation }
import ./main { play }
import ./people
import ./records

with scenarios, test_tabs

test "it has each needed answer of everyone going, and marks what won't be good on the last day" {
  play(() => {
    camp = club_before_camp()
    jump_to("2027-09-01")
    ask(Question { ..medical, allows_nothing: false })
    tab = signed_in("admin").open_tab("/overview?event_id={camp}")
    tab.click("Edit Camp")
    tab.type("Name", "Summer camp")
    tab.click("Save event")
    tab.click("Sheet to print")
    expect tab.texts(css(".event-sheet hgroup > *"))
      == ["Summer camp", "Aug 30, 2027 to Sep 3, 2027", "4 going · Made on Sep 1, 2027"]
    expect tab.texts(css(".event-sheet :is(h2, dt, dd span, dd strong)")).join("|")
      == [
        "ann|Contact|ann's mum|Expired|Medical|Asthma|Expired",
        "bo|Contact|bo's mum|Expires Sep 3, 2027|Medical|Asthma|Expires Sep 3, 2027",
        "cy|Contact|cy's mum|Medical|Nothing to declare|No longer fits",
        "ed|Contact|Blank|Medical|Blank",
      ].join("|")
    tab.close()

    jump_to("2027-09-04")
    expect sheet_of(camp).is_visible("That event is over, or has been removed.")
  })
}

test "it leaves out whoever has left, and has only names and addresses if nothing is needed" {
  play(() => {
    (camp, admin) = (club_before_camp(), signed_in("admin"))
    withdraw_invitation(admin, "ed")
    for label in ["Contact", "Medical"] {
      admin.send(Server.details.remove(Seen.of(detail_named(label))))
    }

    keep("Contact", 6)
    tab = sheet_of(camp)
    expect tab.texts(css(".event-sheet section"))
      == ["ann ann@example.com", "bo bo@example.com", "cy cy@example.com"]

    mark_as_left(admin, "ann")
    tab.reload()
    expect tab.texts(css(".event-sheet section")) == ["bo bo@example.com", "cy cy@example.com"]
  })
}

test "people are in order of name, and details in the club's order" {
  play(() => {
    admin = signed_in("admin")
    (boat, town) = (keep("Boat", 6), keep("Town", 6))
    admin.send(Server.details.move(town, boat))
    _ = admin.send(
      Server.people.invite_list("Zoe, z@example.com\nÉmile, e@example.com\nbo, b@example.com")
    )
    tab = sheet_of(plan_event("Regatta", "2027-03-01"))
    expect tab.texts(css(".event-sheet h2")) == ["Admin", "bo", "Émile", "Zoe"]
    expect tab.texts(css(".event-sheet dt"))[..2] == ["Town", "Boat"]
  })
}

test "only a secretary can open it" {
  play(() => {
    camp = club_before_camp()
    opening = Server.records.event_sheet(camp)
    expect invited("sam", :secretary).0.send(opening).people.size == 4
    expect anonymous().send(opening) fails e and e.kind is :signed_out
    for name in ["bo", "di"] {
      expect signed_in(name).send(opening) fails e and e.kind is :forbidden
      expect not signed_in(name).open_tab("/events/{camp}/sheet").screen().contains("Camp")
    }
  })
}

test "the longest answer fits a phone, and the printout has no menus or buttons" {
  play(() => {
    keep("Notes", 6)
    notes = ReplyText.of("x".repeat(1_000)) else panic("that's the longest")
    answer(signed_in("admin"), "Notes", notes)
    tab = sheet_of(plan_event("Regatta", "2027-09-03"))
    tab.resize(360, 740)
    expect tab.texts(css("dd span")) == [Text(notes)]
      and not tab.overflows_horizontally(css("html"))
    expect tab.is_visible(css("a, button, nav"))
    tab.set_printing(true)
    expect not tab.is_visible(css("a, button, nav")) and tab.is_visible("Expires Sep 1, 2027")
  })
}
