// The line on an event's sheet that gathers a person's "Nothing to declare" answers.
import test_tabs { BrowserTab, css }
import server/scenarios
import ../share/freshness { date }
import ../share/questions { Label, Question }
import ./details
import ./events { Plan }
import ./helpers { answer, answer_nothing, ask, club_with_little_to_declare, detail_named, details_named, invited, jump_to, people_named, reconfirm, sheet_of, signed_in }
import ./main { play }

with scenarios, test_tabs

// Each person's name and then their lines, with a | between the parts.
fn printed(tab: BrowserTab) -> List<Text> {
  var people = List<Text>()
  for place in 1..=tab.count(css(".event-sheet section")) {
    parts = css(".event-sheet section:nth-of-type({place}) :is(h2, dt, dd span, dd strong, p)")
    people.push(tab.texts(parts).join("|"))
  }

  people
}

test "it ends each entry, and whatever was typed or is blank keeps its own line" {
  play(() => {
    expect printed(sheet_of(club_with_little_to_declare())) == [
      "ann|Contact|Mum|Allergies|Nuts|Nothing to declare: Medical · Diet",
      "bo|Contact|Dad|Nothing to declare: Medical · Allergies · Diet",
      "cy|Contact|Gran|Medical|none|Allergies|Nothing to declare|Diet|Vegan",
      "di|Contact|Blank|Allergies|Blank|Diet|Blank|Nothing to declare: Medical",
    ]
  })
}

test "it names just the needed details, in the club's order, and may be someone's only line" {
  play(() => {
    club_with_little_to_declare()
    admin = signed_in("admin")
    (going, needs) = (people_named(["ann", "bo"]), details_named(["Diet", "Allergies"]))
    dinner = Plan { name: "Dinner", day: date("2027-09-03"), going, needs }
    tab = sheet_of(admin.send(Server.events.add(dinner)))
    expect tab.is_visible("2 going · Made on Aug 2, 2027")
    expect printed(tab)
      == ["ann|Allergies|Nuts|Nothing to declare: Diet", "bo|Nothing to declare: Allergies · Diet"]

    admin.send(Server.details.move(detail_named("Diet").id, detail_named("Allergies").id))
    expect scenarios.becomes_true(
      10s,
      () => printed(tab)[1] == "bo|Nothing to declare: Diet · Allergies",
    )
  })
}

test "a correction takes a detail out of it, and the spreadsheet gathers nothing" {
  play(() => {
    camp = club_with_little_to_declare()
    answer(signed_in("bo"), "Medical", "Asthma")
    expect printed(sheet_of(camp))[1]
      == "bo|Contact|Dad|Medical|Asthma|Nothing to declare: Allergies · Diet"

    rows = signed_in("admin").get("/events/{camp}/member-details.csv").body.replace("\"", "")
    expect rows.lines()[2]
      == "bo,bo@example.com,Dad,2028-07-01,Asthma,2028-08-02"
        + ",Nothing to declare,2028-07-01,Nothing to declare,2028-07-01"
  })
}

test "an answer that won't be good on the last day keeps its own line and its mark" {
  play(() => {
    (ann, _) = invited("ann")
    labels: List<Label> = ["Expired", "Expiring", "Just lasts", "Unfit"]
    for label in labels { ask(Question { label, shelf_life: 6, allows_nothing: true }) }
    for (label, day) in [
      ("Expired", "2027-03-01"), ("Expiring", "2027-03-03"), ("Just lasts", "2027-03-04"),
      ("Unfit", "2027-03-05"),
    ] {
      jump_to(day, clock: "10:00")
      answer_nothing(ann, label)
    }

    jump_to("2027-09-01")
    ask(Question { label: "Unfit", shelf_life: 6 })
    (day, until) = (date("2027-09-02"), date("2027-09-03"))
    plan = Plan { name: "Camp", day, until, going: people_named(["ann"]) }
    camp = signed_in("admin").send(Server.events.add(plan))
    expect printed(sheet_of(camp)) == [
      "ann|Expired|Nothing to declare|Expired|Expiring|Nothing to declare|Expires Sep 3, 2027"
        + "|Unfit|Nothing to declare|No longer fits|Nothing to declare: Just lasts",
    ]

    for label in ["Expired", "Expiring"] { reconfirm(signed_in("ann"), label) }
    ask(Question { label: "Unfit", shelf_life: 6, allows_nothing: true })
    expect printed(sheet_of(camp))
      == ["ann|Nothing to declare: Expired · Expiring · Just lasts · Unfit"]
  })
}

test "a long line wraps, on a phone and in print" {
  play(() => {
    camp = club_with_little_to_declare()
    bo = signed_in("bo")
    var line = "Nothing to declare: Medical · Allergies · Diet"
    for number in 1..=12 {
      // The last name is as long as any can be, and has nowhere to break.
      name = if number == 12 { "W".repeat(80) } else { "Diet {number}" }
      label = Label.of(name) else panic("that's short enough")
      ask(Question { label, shelf_life: 12, allows_nothing: true })
      answer_nothing(bo, label)
      line += " · {label}"
    }

    tab = sheet_of(camp)
    last_line = css(".event-sheet section:nth-of-type(2) > p")
    for (width, is_printing) in [(360, false), (360, true), (700, true)] {
      tab.resize(width, 740)
      tab.set_printing(is_printing)
      expect tab.texts(last_line) == [line]
      expect not tab.overflows_horizontally(last_line)
        and not tab.overflows_horizontally(css("html"))
    }
  })
}
