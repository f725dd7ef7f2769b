// What each kind of detail takes for an answer, and what a name can be.
import calls { Edit }
import test_tabs { css }
import server/scenarios
import ../share/questions { Label, Question }
import ../share/replies { Between, ReplyText }
import ./account { UserName }
import ./club { Settings }
import ./details
import ./events { EventName, Plan }
import ./helpers { answer, ask, invited, keep, plan_event, saved, saved_plan, signed_in }
import ./main { play }
import ./people
import ./state { ClubName }

with scenarios, test_tabs

test "an email detail takes an address with accents, and keeps it as typed" {
  play(() => {
    ask(Question { label: "Email", format: :email })
    tab = invited("ann").0.open_tab("/")
    address: Text = each("zoë@example.com", "zoe@müller.example")
    tab.type("Email", address)
    tab.click("Save Email")
    expect tab.texts(css(".reply")) == [address] and tab.texts(css(".standing")) == ["Up to date"]

    tab.click("Change Email")
    tab.type("Email", "x")
    tab.click("Save Email")
    expect tab.is_visible("Enter an email address, such as ann@example.com.")
    expect tab.texts(css(".reply")) == [address]
  })
}

test "a phone detail takes five digits in any script, and keeps them as typed" {
  play(() => {
    ask(Question { label: "Mobile", format: :phone })
    tab = invited("ann").0.open_tab("/")
    tab.type("Mobile", "١٢٣٤")
    tab.click("Save Mobile")
    expect tab.is_visible("Enter a whole phone number.")

    number: Text = each("٠٧٧٠٠٩٠٠١٢٣", "０７７００９００１２３")
    tab.type("Mobile", number)
    tab.click("Save Mobile")
    expect tab.texts(css(".reply")) == [number] and tab.texts(css(".standing")) == ["Up to date"]
  })
}

test "a one-line answer can't have a carriage return or a NUL, and a paragraph keeps its lines" {
  play(() => {
    ask(Question { label: "Town" })
    ask(Question { label: "Address", format: :paragraph })
    (ann, _) = invited("ann")
    broken: ReplyText = each("a\rb", "a\u{0}b")
    expect answer(ann, "Town", broken) fails e and e.message == "Keep this answer to one line."
    answer(ann, "Address", "a\r\nb")
    expect saved(ann, "Town") == "blank" and saved(ann, "Address") == "a\r\nb, 2027-03-01"
  })
}

test "an event can't be added or renamed with a line break in its name" {
  play(() => {
    (admin, id) = (signed_in("admin"), plan_event("Camp", "2027-09-03"))
    camp = saved_plan(id)
    broken = Plan { ..camp, name: "Summer\ncamp" }
    expect admin.send(Server.events.add(broken)) fails e and e.field == "name"
    expect admin.send(Server.events.update(id, Edit.of(camp, broken))) fails e and e.field == "name"
    expect admin.send(Server.events.list()).map(it => it.plan) == [camp]
  })
}

// Every call that saves a name. Each of those names goes in a reminder.
type Naming = add_event | rename_event | add_detail | rename_detail | club | myself | invite

// Returns whether the server takes the name.
fn Naming.takes(self, name: Str) -> Bool {
  (some(event), some(label), some(club_name), some(person)) = (
    EventName.of(name),
    Label.of(name),
    ClubName.of(name),
    UserName.of(name),
  ) else panic("that's short enough")

  (admin, event_id, detail_id) =
    (signed_in("admin"), plan_event("Camp", "2027-09-03"), keep("Town", 12))
  camp = saved_plan(event_id)
  reply = match self {
    :add_event => admin.post_call(Server.events.add(Plan { ..camp, name: event }))
    :rename_event =>
      admin.post_call(Server.events.update(event_id, Edit.of(camp, Plan { ..camp, name: event })))
    :add_detail => admin.post_call(Server.details.add(Question { label }))
    :rename_detail => admin.post_call(
      Server.details.update(detail_id, Edit.of(Question { label: "Town" }, Question { label }))
    )
    :club => admin.post_call(
      Server.club.update(Edit.of(Settings { name: "Our club" }, Settings { name: club_name }))
    )
    :myself => admin.post_call(Server.account.rename(Edit<UserName>.of("Admin", person)))
    :invite => admin.post_call(Server.people.invite(person, "bo@example.com", :member))
  }

  expect reply.status() is 200 | 400
  reply.status() == 200
}

test "a name is taken just if it's on one line, whichever call saves it" {
  set_time_limit(3m)
  play(() => {
    (naming, between) = (each(Naming.all), each(Between.all))
    expect naming.takes("a{between.text}b") == between.is_one_line
  })
}
