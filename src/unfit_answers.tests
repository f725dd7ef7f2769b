// An answer that no longer fits its question counts as a blank, but keeps its wording and date.
import test_tabs { css }
import server/scenarios { TestClient, checkpoint, last_as_reply, wait }
import ../share/questions { Question }
import ./events
import ./helpers {
  answer, answer_nothing, ask, due_labels, invited, jump_to, plan_event, remind_automatically,
  signed_in,
}
import ./main { play }
import ./reminders

with scenarios, test_tabs

const contact = Question { label: "Emergency contact", shelf_life: 6, allows_nothing: true }

// Returns Ann and Bo on April 1, when the secretary has stopped allowing what Ann said on March 1.
fn after_requiring_a_contact() -> (TestClient, TestClient) {
  ask(contact)
  answer_nothing(invited("ann").0, contact.label)
  answer(invited("bo").0, contact.label, "Pat, 07700 900123")
  jump_to("2027-04-01")
  ask(Question { ..contact, allows_nothing: false })
  (signed_in("ann"), signed_in("bo"))
}

test "an answer that no longer fits is on both forms, and one that still fits is on neither" {
  play(() => {
    (ann, bo) = after_requiring_a_contact()
    address = each("/", "/before/2027-06-01")
    tab = ann.open_tab(address)
    expect tab.texts(css(".standing")) == ["No longer fits"]
    expect tab.texts(css(".reply")) == ["Nothing to declare"]
    expect tab.texts(css(".shelf-life small")) == ["Confirmed Mar 1, 2027"]
    expect bo.open_tab(address).is_visible("You're up to date")
  })
}

test "the overview counts it as stale on any date, and a secretary can still read it" {
  play(() => {
    _ = after_requiring_a_contact()
    tab = signed_in("admin").open_tab("/overview")
    chips: List<Text> = [
      "Emergency contact is blank",
      "Emergency contact no longer fits",
      "All up to date",
    ]
    expect tab.texts(css(".totals p")) == ["2 of 3 to chase", "1 fully up to date"]
    expect tab.texts(css(".chips .badge")) == chips

    tab.type("Whole club on", "2027-06-01")
    expect tab.texts(css(".totals p"))
      == ["2 of 3 to chase", "2 already, and 0 more by then", "1 fully up to date"]
    expect tab.texts(css(".chips .badge")) == chips
    expect tab.attribute(css(".detail-bars .bar"), "aria-label")
      == "Up to date: 1, No longer fits: 1, Blank: 1"

    tab.click("ann")
    expect tab.texts(css(".standing")) == ["No longer fits"]
    expect tab.texts(css(".reply")) == ["Nothing to declare"]
  })
}

test "its member is reminded, and the spreadsheet gives it no expiry" {
  play(() => {
    _ = after_requiring_a_contact()
    (admin, since) = (signed_in("admin"), checkpoint())
    _ = admin.send(Server.reminders.send(none))
    wait(20s)
    expect since.outgoing_calls("MAIL ann").size == 1 and since.outgoing_calls("MAIL bo").is_empty()
    expect admin.get("/member-details.csv").body.replace("\"", "").lines()[2..] == [
      "ann,ann@example.com,Nothing to declare,no longer fits",
      // An answer with digits is marked as text.
      "bo,bo@example.com,'Pat, 07700 900123,2027-09-01",
    ]
  })
}

test "it's on the ordinary form already, so it isn't offered as an early check" {
  play(() => {
    (ann, bo) = after_requiring_a_contact()
    plan_event("Regatta", "2027-09-03")
    expect ann.send(Server.events.my_early_checks()).is_empty()
    expect bo.send(Server.events.my_early_checks()).map(it => it.count) == [1]
  })
}

test "it stands by its old date if it fits again, and a new answer stands by its own" {
  play(() => {
    (ann, _) = after_requiring_a_contact()
    jump_to("2027-04-02")
    dates: List<Text> = if each("allowed again", "replaced") == "replaced" {
      answer(ann, contact.label, "Mum")
      ["Confirmed Apr 2, 2027", "Expires Oct 2, 2027"]
    } else {
      ask(contact)
      ["Confirmed Mar 1, 2027", "Expires Sep 1, 2027"]
    }

    expect due_labels(ann).is_empty()
    expect ann.open_tab("/my-details").texts(css(".shelf-life small")) == dates
  })
}

// On March 1 Ann chooses Canoe and Bo chooses Kayak, and then Canoe stops being an option.
fn drop_canoes() {
  ask(Question { label: "Boat", format: :choice("Canoe\nKayak") })
  answer(invited("ann").0, "Boat", "Canoe")
  answer(invited("bo").0, "Boat", "Kayak")
  ask(Question { label: "Boat", format: :choice("Kayak\nDinghy") })
}

test "it's never too early to ask for, and isn't called expired when its shelf life is up" {
  play(() => {
    drop_canoes()
    tab = signed_in("admin").open_tab("/overview?day=2030-01-01")
    expect tab.texts(css(".chips .badge"))
      == ["Boat is blank", "Boat no longer fits", "Boat expires Mar 1, 2028, too early to ask"]
    tab.close()

    jump_to("2028-03-01")
    expect signed_in("ann").open_tab("/").texts(css(".standing")) == ["No longer fits"]
    expect signed_in("bo").open_tab("/").texts(css(".standing")) == ["Expired"]
  })
}

test "an automatic reminder names its detail, and doesn't quote it" {
  play(() => {
    drop_canoes()
    since = checkpoint()
    remind_automatically()
    jump_to("2027-03-02")
    wait(20s)

    expect since.outgoing_calls("MAIL ann").size == 1 and since.outgoing_calls("MAIL bo").is_empty()
    mail = last_as_reply(since.outgoing_calls("MAIL ann"))
    expect mail.body.lines().has("- Boat") and since.places_reached("Canoe").is_empty()
  })
}
