// The sheet that a secretary prints for an event.
import calls { Edit, Seen }
import test_tabs { BrowserTab, css }
import server/scenarios { TestClient, anonymous }
import ../share/freshness { date }
import ../share/questions { Label, Question }
import ../share/replies { ReplyText }
import ./account { UserName }
import ./details
import ./events { Plan }
import ./helpers {
  answer, answer_nothing, ask, club_before_camp, club_with_little_to_declare, detail_named,
  details_named, invited, jump_to, keep, mark_as_left, medical, people_named, plan_event, reconfirm,
  signed_in, withdraw_invitation,
}
import ./main { play }
import ./people
import ./records

with scenarios, test_tabs

fn sheet_of(id: Str) -> BrowserTab { signed_in("admin").open_tab("/events/{id}/sheet") }

// Each person's name, address and lines, with a | between the parts.
fn printed(tab: BrowserTab) -> List<Text> {
  var people = List<Text>()
  for place in 1..=tab.count(css(".event-sheet section")) {
    parts =
      css(".event-sheet section:nth-of-type({place}) :is(h2, small, dt, dd span, dd strong, p)")
    people.push(tab.texts(parts).join("|"))
  }

  people
}

test "it has each needed answer of everyone going, and marks what won't be good on the last day" {
  play(() => {
    camp = club_before_camp()
    jump_to("2027-09-01")
    ask(Question { ..medical, allows_nothing: false })
    tab = signed_in("admin").open_tab("/overview?event_id={camp}")
    tab.click("Edit Camp")
    tab.type("Name", "Summer camp")
    tab.click("Save event")
    tab.click("Sheet to print")
    expect tab.texts(css(".event-sheet hgroup > *"))
      == ["Summer camp", "Aug 30, 2027 to Sep 3, 2027", "4 going · Made on Sep 1, 2027"]
    expect tab.texts(css(".event-sheet :is(h2, dt, dd span, dd strong)")).join("|")
      == [
        "ann|Contact|ann's mum|Expired|Medical|Asthma|Expired",
        "bo|Contact|bo's mum|Expires Sep 3, 2027|Medical|Asthma|Expires Sep 3, 2027",
        "cy|Contact|cy's mum|Medical|Nothing to declare|No longer fits",
        "ed|Contact|Blank|Medical|Blank",
      ].join("|")
    tab.close()

    jump_to("2027-09-04")
    expect sheet_of(camp).is_visible("That event is over, or has been removed.")
  })
}

test "it leaves out whoever has left, and has only names and addresses if nothing is needed" {
  play(() => {
    (camp, admin) = (club_before_camp(), signed_in("admin"))
    withdraw_invitation(admin, "ed")
    for label in ["Contact", "Medical"] {
      admin.send(Server.details.remove(Seen.of(detail_named(label))))
    }

    keep("Contact", 6)
    tab = sheet_of(camp)
    expect tab.texts(css(".event-sheet section"))
      == ["ann ann@example.com", "bo bo@example.com", "cy cy@example.com"]

    mark_as_left(admin, "ann")
    tab.reload()
    expect tab.texts(css(".event-sheet section")) == ["bo bo@example.com", "cy cy@example.com"]
  })
}

test "people are in order of name, and details in the club's order" {
  play(() => {
    admin = signed_in("admin")
    (boat, town) = (keep("Boat", 6), keep("Town", 6))
    admin.send(Server.details.move(town, boat))
    _ = admin.send(
      Server.people.invite_list("Zoe, z@example.com\nÉmile, e@example.com\nbo, b@example.com")
    )
    tab = sheet_of(plan_event("Regatta", "2027-03-01"))
    expect tab.texts(css(".event-sheet h2")) == ["Admin", "bo", "Émile", "Zoe"]
    expect tab.texts(css(".event-sheet dt"))[..2] == ["Town", "Boat"]
  })
}

test "only a secretary can open it" {
  play(() => {
    camp = club_before_camp()
    opening = Server.records.event_sheet(camp)
    expect invited("sam", :secretary).0.send(opening).people.size == 4
    expect anonymous().send(opening) fails e and e.kind is :signed_out
    for name in ["bo", "di"] {
      expect signed_in(name).send(opening) fails e and e.kind is :forbidden
      expect not signed_in(name).open_tab("/events/{camp}/sheet").screen().contains("Camp")
    }
  })
}

test "the longest answer fits a phone, and the printout has no menus or buttons" {
  play(() => {
    keep("Notes", 6)
    notes = ReplyText.of("x".repeat(1_000)) else panic("that's the longest")
    answer(signed_in("admin"), "Notes", notes)
    tab = sheet_of(plan_event("Regatta", "2027-09-03"))
    tab.resize(360, 740)
    expect tab.texts(css("dd span")) == [Text(notes)]
      and not tab.overflows_horizontally(css("html"))
    expect tab.is_visible(css("a, button, nav"))
    tab.set_printing(true)
    expect not tab.is_visible(css("a, button, nav")) and tab.is_visible("Expires Sep 1, 2027")
  })
}

// One line gathers a person's "Nothing to declare" answers.

test "that line ends each entry, and whatever was typed or is blank keeps its own line" {
  play(() => {
    expect printed(sheet_of(club_with_little_to_declare())) == [
      "ann|ann@example.com|Contact|Mum|Allergies|Nuts|Nothing to declare: Medical · Diet",
      "bo|bo@example.com|Contact|Dad|Nothing to declare: Medical · Allergies · Diet",
      "cy|cy@example.com|Contact|Gran|Medical|none|Allergies|Nothing to declare|Diet|Vegan",
      "di|di@example.com|Contact|Blank|Allergies|Blank|Diet|Blank|Nothing to declare: Medical",
    ]
  })
}

test "that line names just the needed details, in the club's order, and may be someone's only line" {
  play(() => {
    club_with_little_to_declare()
    admin = signed_in("admin")
    (going, needs) = (people_named(["ann", "bo"]), details_named(["Diet", "Allergies"]))
    dinner = Plan { name: "Dinner", day: date("2027-09-03"), going, needs }
    tab = sheet_of(admin.send(Server.events.add(dinner)))
    expect tab.is_visible("2 going · Made on Aug 2, 2027")
    expect printed(tab) == [
      "ann|ann@example.com|Allergies|Nuts|Nothing to declare: Diet",
      "bo|bo@example.com|Nothing to declare: Allergies · Diet",
    ]

    admin.send(Server.details.move(detail_named("Diet").id, detail_named("Allergies").id))
    expect scenarios.becomes_true(
      10s,
      () => printed(tab)[1] == "bo|bo@example.com|Nothing to declare: Diet · Allergies",
    )
  })
}

test "a correction takes a detail out of that line, and the spreadsheet gathers nothing" {
  play(() => {
    camp = club_with_little_to_declare()
    answer(signed_in("bo"), "Medical", "Asthma")
    expect printed(sheet_of(camp))[1]
      == "bo|bo@example.com|Contact|Dad|Medical|Asthma|Nothing to declare: Allergies · Diet"

    rows = signed_in("admin").get("/events/{camp}/member-details.csv").body.replace("\"", "")
    expect rows.lines()[2]
      == "bo,bo@example.com,Dad,2028-07-01,Asthma,2028-08-02"
        + ",Nothing to declare,2028-07-01,Nothing to declare,2028-07-01"
  })
}

test "an answer that won't be good on the last day keeps its own line and its mark" {
  play(() => {
    (ann, _) = invited("ann")
    labels: List<Label> = ["Expired", "Expiring", "Just lasts", "Unfit"]
    for label in labels { ask(Question { label, shelf_life: 6, allows_nothing: true }) }
    for (label, day) in [
      ("Expired", "2027-03-01"), ("Expiring", "2027-03-03"), ("Just lasts", "2027-03-04"),
      ("Unfit", "2027-03-05"),
    ] {
      jump_to(day, clock: "10:00")
      answer_nothing(ann, label)
    }

    jump_to("2027-09-01")
    ask(Question { label: "Unfit", shelf_life: 6 })
    (day, until) = (date("2027-09-02"), date("2027-09-03"))
    plan = Plan { name: "Camp", day, until, going: people_named(["ann"]) }
    camp = signed_in("admin").send(Server.events.add(plan))
    expect printed(sheet_of(camp)) == [
      "ann|ann@example.com|Expired|Nothing to declare|Expired|Expiring|Nothing to declare|Expires Sep 3, 2027"
        + "|Unfit|Nothing to declare|No longer fits|Nothing to declare: Just lasts",
    ]

    for label in ["Expired", "Expiring"] { reconfirm(signed_in("ann"), label) }
    ask(Question { label: "Unfit", shelf_life: 6, allows_nothing: true })
    expect printed(sheet_of(camp))
      == ["ann|ann@example.com|Nothing to declare: Expired · Expiring · Just lasts · Unfit"]
  })
}

test "a long line wraps, on a phone and in print" {
  play(() => {
    camp = club_with_little_to_declare()
    bo = signed_in("bo")
    var line = "Nothing to declare: Medical · Allergies · Diet"
    for number in 1..=12 {
      // The last name is as long as any can be, and has nowhere to break.
      name = if number == 12 { "W".repeat(80) } else { "Diet {number}" }
      label = Label.of(name) else panic("that's short enough")
      ask(Question { label, shelf_life: 12, allows_nothing: true })
      answer_nothing(bo, label)
      line += " · {label}"
    }

    tab = sheet_of(camp)
    last_line = css(".event-sheet section:nth-of-type(2) > p")
    for (width, is_printing) in [(360, false), (360, true), (700, true)] {
      tab.resize(width, 740)
      tab.set_printing(is_printing)
      expect tab.texts(last_line) == [line]
      expect not tab.overflows_horizontally(last_line)
        and not tab.overflows_horizontally(css("html"))
    }
  })
}

// Whoever holds the sheet can tell whose each entry is, whatever people call themselves.

fn rename(member: TestClient, name: UserName) {
  _ = member.send(Server.account.rename(Edit.of(member.send(Server.account.me()).name, name)))
}

test "two John Smiths are told apart by their addresses, on screen and on paper" {
  play(() => {
    camp = club_with_little_to_declare()
    for name in ["bo", "ann"] { rename(signed_in(name), "John Smith") }
    tab = sheet_of(camp)
    tab.set_printing(each(false, true))
    expect printed(tab) == [
      "cy|cy@example.com|Contact|Gran|Medical|none|Allergies|Nothing to declare|Diet|Vegan",
      "di|di@example.com|Contact|Blank|Allergies|Blank|Diet|Blank|Nothing to declare: Medical",
      "John Smith|ann@example.com|Contact|Mum|Allergies|Nuts|Nothing to declare: Medical · Diet",
      "John Smith|bo@example.com|Contact|Dad|Nothing to declare: Medical · Allergies · Diet",
    ]
  })
}

test "a long address can be read in full, on a phone and in print" {
  play(() => {
    address: Text = "{"w".repeat(64)}@{"w".repeat(7)}.example"
    signed_in("admin").send(Server.people.invite("John Smith", address, :member))
    tab = sheet_of(plan_event("Regatta", "2027-09-03"))
    shown = css(".event-sheet section:last-of-type small")
    for (width, is_printing) in [(360, false), (360, true), (700, true)] {
      tab.resize(width, 740)
      tab.set_printing(is_printing)
      expect tab.texts(shown) == [address]
      expect not tab.overflows_horizontally(shown) and not tab.overflows_horizontally(css("html"))
    }
  })
}

// `reads` is how a name looks on a page. These are in alphabetical order.
table Name    | typed: UserName | reads: Str {
  ann         | "Ann Lee"       | "Ann Lee"
  john        | "John Smith"    | "John Smith"
  john_padded | " John Smith "  | "John Smith"
  john_spaced | "John  Smith"   | "John Smith"
  zoe         | "Zoë"           | "Zoë"
}

type Mailbox = bo | cy | di | ed
type Joiners = List<(Mailbox, Name)> where it.size <= 5

test "in whatever order people join, each answer is under its member's name and address" (
  joiners: Joiners,
) {
  set_time_limit(3m)
  play(() => {
    keep("Notes", 12)
    var joined = Map<Text, Str>()
    for (mailbox, name) in joiners {
      if joined.has(mailbox.name) { continue }
      (member, _) = invited(mailbox.name)
      rename(member, name.typed)
      answer(member, "Notes", ReplyText.of("by {mailbox.name}") else panic("that's short enough"))
      joined[mailbox.name] = name.reads
    }

    in_order = joined.map((mailbox, name) => (Text(name), Text(mailbox))).sorted()
    expect printed(sheet_of(plan_event("Regatta", "2027-09-03")))
      == ["Admin|admin@example.com|Notes|Blank"]
        + in_order.map(((name, mailbox)) => "{name}|{mailbox}@example.com|Notes|by {mailbox}")
  })
}
