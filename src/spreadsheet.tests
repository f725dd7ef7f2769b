// The spreadsheets that a secretary downloads, for the club and for an event.
import test_tabs
import server/scenarios
import ../share/questions { Question }
import ./helpers {
  answer, ask, club_before_camp, club_with_little_to_declare, invited, jump_to, keep, mark_as_left,
  medical, overview_of, signed_in,
}
import ./main { play }

with scenarios, test_tabs

test "the club's spreadsheet has current members' answers and expiries, and runs no formula" {
  play(() => {
    keep("Town", 6)
    ((cy, _), (ann, _), (bo, _)) = (invited("cy"), invited("ann"), invited("bo"))
    answer(cy, "Town", "=1+1")
    answer(ann, "Town", "Hull")
    answer(bo, "Town", "York")
    admin = signed_in("admin")
    mark_as_left(admin, "bo")
    expect admin.get("/member-details.csv").body.replace("\"", "").lines() == [
      "Name,Email,Town,Town expires",
      "Admin,admin@example.com,,",
      "ann,ann@example.com,Hull,2027-09-01",
      "cy,cy@example.com,'=1+1,2027-09-01",
    ]
  })
}

test "an event's spreadsheet has just those going and the details needed" {
  play(() => {
    camp = club_before_camp()
    jump_to("2027-09-01")
    ask(Question { ..medical, allows_nothing: false })
    link = overview_of(camp).attribute("Spreadsheet", "href") else panic("it's a link")
    expect signed_in("admin").get(link).body.replace("\"", "").lines() == [
      "Name,Email,Contact,Contact expires,Medical,Medical expires",
      "ann,ann@example.com,ann's mum,2027-09-01,Asthma,2027-09-01",
      "bo,bo@example.com,bo's mum,2027-09-03,Asthma,2027-09-03",
      "cy,cy@example.com,cy's mum,2027-09-04,Nothing to declare,no longer fits",
      "ed,ed@example.com,,,,",
    ]
  })
}

test "an answer's lines and quotes stay in one cell, and the file is named for today" {
  play(() => {
    camp = club_with_little_to_declare()
    ask(Question { label: "Diet", format: :paragraph, allows_nothing: true })
    answer(signed_in("cy"), "Diet", "No \"meat\",\nor fish")
    address: Text = each("/member-details.csv", "/events/{camp}/member-details.csv")
    file = signed_in("admin").get(address)
    expect file.body.contains(",\"No \"\"meat\"\",\nor fish\",\"2028-08-02\"\r\n")
    expect file.header("content-disposition").contains("\"member-details-2027-08-02.csv\"")
  })
}
