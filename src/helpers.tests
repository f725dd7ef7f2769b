// Every step that more than one file of scenes takes. A scene runs inside `play`, from main.tests,
// and starts on 2027-03-01, just after 09:00 UTC. Someone called "ann" is ann@example.com.
// `date` is in share/freshness.tests, since the tests in share/ use it too.
import calls { Edit, Seen }
import test_tabs { BrowserTab, css }
import time
import server/scenarios {
  Checkpoint, TestClient, anonymous, as_user, becomes_true, checkpoint, last_as_reply, move_clock,
  wait,
}
import ../share/freshness { date }
import ../share/questions { Label, Question, ShelfLife }
import ../share/replies { ReplyText }
import ../share/selection { Pick, Selection }
import ./account
import ./answers
import ./details
import ./entries { Entry }
import ./events { EventName, Plan }
import ./people { Access }
import ./reset
import ./roles { Role }

// Time and mail

// A session lasts 30 days, so people have to sign in again after a longer jump.
pub fn jump_to(date: Str, clock: Str = "09:00") {
  moment = time.parse("{date}T{clock}:00Z") else panic("that isn't a time")
  move_clock(moment - Clock.now())
}

// Returns the code at the end of the newest mail's link. `to` narrows that to one person's mail.
pub fn mailed_code(since: Checkpoint, to: Str? = none) -> Text {
  mail: Text = if to is some(name) { "MAIL {name}@example.com" } else { "MAIL" }
  expect becomes_true(20s, () => not since.outgoing_calls(mail).is_empty())
  link = copy last_as_reply(since.outgoing_calls(mail)).body.lines()[0]
  Text(link.cut('#').1 else panic("a link ends in its code"))
}

// Chooses a password by that link.
pub fn follow_link(since: Checkpoint, to: Str? = none, password: Str = "a-password") {
  anonymous().send(Server.reset.set_password(mailed_code(since, to: to), password))
}

// Returns how many emails Ann, Bo, Cy, Di and Ed have each had.
pub fn mail_counts(since: Checkpoint) -> List<Int> {
  wait(20s)
  ["ann", "bo", "cy", "di", "ed"].map(
    name => Int(since.outgoing_calls("MAIL {name}@example.com").size)
  )
}

// Has the admin switch on automatic reminders, under Setup.
pub fn remind_automatically() {
  tab = signed_in("admin").open_tab("/setup")
  tab.click("Send reminders automatically")
  tab.click("Save club")
  tab.close()
}

// People

// The settings in `play` add an admin, who is `signed_in("admin")`.
pub fn signed_in(name: Str) -> TestClient {
  signing_in = Server.account.sign_in("{name}@example.com", "a-password")
  as_user(name).with_login(anonymous().post_call(signing_in))
}

pub fn sign_in_by_form(tab: BrowserTab, name: Str, password: Str) {
  tab.type("Email", "{name}@example.com")
  tab.type("Password", password)
  tab.click("Sign in")
}

// Returns someone whom the admin has invited and who has joined, and their account's id.
pub fn invited(name: Str, role: Role = :member) -> (TestClient, Text) {
  (admin, since) = (signed_in("admin"), checkpoint())
  admin.send(Server.people.invite(name, "{name}@example.com", role))
  follow_link(since, to: name)
  (signed_in(name), id_of(admin, name))
}

pub fn id_of(staff: TestClient, name: Str) -> Text {
  everyone = staff.send(Server.people.list())
  copy (everyone.first_where(it => it.email == "{name}@example.com") else panic("not listed")).id
}

// Someone's access, as the People screen would show it now.
pub fn seen_by(staff: TestClient, id: Str) -> Seen<Access> {
  everyone = staff.send(Server.people.list())
  Seen.of((everyone.first_where(it => it.id == id) else panic("not listed")).access)
}

pub fn mark_as_left(staff: TestClient, name: Str) { set_has_left(staff, name, true) }

pub fn let_back_in(staff: TestClient, name: Str) { set_has_left(staff, name, false) }

pub fn set_has_left(staff: TestClient, name: Str, has_left: Bool) {
  _ = staff.send(Server.people.set_disabled(seen_by(staff, id_of(staff, name)), has_left))
}

pub fn withdraw_invitation(staff: TestClient, name: Str) {
  staff.send(Server.people.withdraw(seen_by(staff, id_of(staff, name))))
}

// Everyone who hasn't accepted, as in "bo admin".
pub fn invitees() -> List<Text> {
  waiting = signed_in("admin").send(Server.people.list()).filter(it => it.is_invited)
  waiting.map(it => "{it.name} {it.access.role.name}").sorted()
}

// Opens someone's menu on the People screen, and returns what it offers.
pub fn open_menu(tab: BrowserTab, name: Str) -> ignorable List<Text> {
  tab.click("Change {name}@example.com")
  tab.texts(css("[role=menuitem]"))
}

// Presses an item of an open menu, and says yes if it asks.
pub fn press_and_agree(tab: BrowserTab, item: Str) {
  tab.click(item)
  if item is "Make secretary" | "Make admin" { tab.click("Yes, {item.lower_ascii()}") }
}

// Presses any control, and returns the question that it asks, unanswered. That's "" if there's
// none.
pub fn press_for_question(tab: BrowserTab, control: Str) -> ignorable Text {
  tab.click(control)
  tab.texts(css("dialog :is(h2, p)")).join(" ")
}

// Details and answers

// Has the club keep a detail, and returns its id.
pub fn keep(label: Label, shelf_life: ShelfLife) -> ignorable Text {
  signed_in("admin").send(Server.details.add(Question { label, shelf_life }))
}

// Has the admin add a question, or put it in place of the one that has its label.
pub fn ask(question: Question) {
  admin = signed_in("admin")
  match admin.send(Server.details.list()).first_where(it => it.question.label == question.label) {
    some(kept) => _ = admin.send(Server.details.update(kept.id, Edit.of(kept.question, question)))
    none => _ = admin.send(Server.details.add(question))
  }
}

pub fn detail_named(label: Str) -> details.ListedDetail {
  kept = signed_in("admin").send(Server.details.list())
  kept.first_where(it => it.question.label == label) else panic("it isn't kept")
}

pub fn entry_for(member: TestClient, label: Str) -> Entry {
  record = member.send(Server.entries.mine())
  record.entries.first_where(it => it.snapshot.question.label == label) else panic("it isn't kept")
}

pub fn answer(member: TestClient, label: Str, text: ReplyText) {
  member.send(Server.answers.correct(Seen.of(entry_for(member, label).snapshot), :given(text)))
}

pub fn answer_nothing(member: TestClient, label: Str) {
  member.send(Server.answers.correct(Seen.of(entry_for(member, label).snapshot), :nothing))
}

pub fn reconfirm(member: TestClient, label: Str) {
  member.send(Server.answers.confirm(Seen.of(entry_for(member, label).snapshot)))
}

// Returns what an answer says and when it was confirmed, as in "Hull, 2027-03-01".
pub fn saved(member: TestClient, label: Str) -> Text {
  entry = entry_for(member, label)
  (some(reply), some(on)) = (entry.snapshot.reply, entry.status.confirmed_on) else return "blank"
  "{reply.wording()}, {on}"
}

pub fn due_labels(member: TestClient) -> List<Text> {
  due = member.send(Server.entries.mine()).entries.filter(it => it.status.is_due)
  due.map(it => Text(it.snapshot.question.label))
}

// Events

// Returns its id.
pub fn plan_event(name: EventName, day: Str) -> ignorable Text {
  signed_in("admin").send(Server.events.add(Plan { name, day: date(day) }))
}

pub fn people_named(names: [Str]) -> Selection {
  admin = signed_in("admin")
  :chosen(names.map(name => Pick { id: id_of(admin, name) }))
}

pub fn details_named(labels: [Str]) -> Selection {
  :chosen(labels.map(label => Pick { id: detail_named(label).id }))
}

pub fn saved_plan(id: Str) -> Plan {
  listed = signed_in("admin").send(Server.events.list())
  listed.first_where(it => it.id == id)?.plan else panic("it isn't coming")
}

// Has the admin edit an event.
pub fn replan(id: Str, change: fn(edit Plan)) {
  before = saved_plan(id)
  var after = copy before
  change(edit after)
  _ = signed_in("admin").send(Server.events.update(id, Edit.of(before, after)))
}

pub fn remove_event(id: Str) {
  signed_in("admin")
    .send(Server.events.remove(Seen.of(events.ListedEvent { id, plan: saved_plan(id) })))
}

pub fn overview_of(id: Str) -> BrowserTab { signed_in("admin").open_tab("/overview?event_id={id}") }

// Opens the editor of the club's only event, in this secretary's own browser.
pub fn edit_camp(secretary: Str) -> BrowserTab {
  tab = signed_in(secretary).open_tab("/overview", browser: secretary)
  tab.click(css(".event"))
  tab.click("Edit Camp")
  tab
}

// Clubs to start from

// Ends on 2027-07-01. The club keeps a contact for 3 months and an address for 36. The admin has
// answered neither, and the others' contacts expire on June 1 (Ann), August 1 (Bo) and October 1
// (Cy).
pub fn club_in_july() {
  keep("Contact", 3)
  keep("Address", 36)
  for (name, date) in [("ann", "2027-03-01"), ("bo", "2027-05-01"), ("cy", "2027-07-01")] {
    jump_to(date, clock: "10:00")
    (member, _) = invited(name)
    answer(member, "Contact", ReplyText.of("{name}'s mum") else panic("that's short enough"))
    answer(member, "Address", "1 Quay St")
  }
}

pub const medical = Question { label: "Medical", shelf_life: 6, allows_nothing: true }

// Ends on 2027-08-02, and returns Camp's id. Contact and Medical expire on September 1 (Ann), 3
// (Bo) and 4 (Cy). Bo has no Address, Di has answered nothing, and Ed is only invited.
pub fn club_before_camp() -> ignorable Text {
  keep("Contact", 6)
  ask(medical)
  keep("Address", 36)
  signed_in("admin").send(Server.people.invite("ed", "ed@example.com", :member))
  _ = invited("di")
  for (name, day) in [("ann", "2027-03-01"), ("bo", "2027-03-03"), ("cy", "2027-03-04")] {
    jump_to(day, clock: "10:00")
    (member, _) = invited(name)
    answer(member, "Contact", ReplyText.of("{name}'s mum") else panic("that's short enough"))
    if name == "cy" {
      answer_nothing(member, "Medical")
    } else {
      answer(member, "Medical", "Asthma")
    }

    if name != "bo" { answer(member, "Address", "1 Quay St") }
  }

  jump_to("2027-08-02")
  camp = Plan {
    name: "Camp",
    day: date("2027-08-30"),
    until: date("2027-09-03"),
    going: people_named(["cy", "ann", "ed", "bo"]),
    needs: details_named(["Medical", "Contact"]),
  }

  signed_in("admin").send(Server.events.add(camp))
}

// Dinner is on Camp's last day, is for Bo and Di, and needs Address. Returns its id.
pub fn plan_dinner() -> ignorable Text {
  (going, needs) = (people_named(["bo", "di"]), details_named(["Address"]))
  signed_in("admin")
    .send(Server.events.add(Plan { name: "Dinner", day: date("2027-09-03"), going, needs }))
}

// Ends on 2027-08-02, and returns Camp's id. All four members are going, and it needs every detail.
// Their answers are from July 1 and last a year, and many are "Nothing to declare".
pub fn club_with_little_to_declare() -> ignorable Text {
  jump_to("2027-07-01")
  keep("Contact", 12)
  labels: List<Label> = ["Medical", "Allergies", "Diet"]
  for label in labels {
    ask(Question { label, shelf_life: 12, allows_nothing: true })
  }

  (ann, bo, cy, di) = (invited("ann").0, invited("bo").0, invited("cy").0, invited("di").0)
  answer(ann, "Contact", "Mum")
  answer_nothing(ann, "Medical")
  answer(ann, "Allergies", "Nuts")
  answer_nothing(ann, "Diet")
  answer(bo, "Contact", "Dad")
  for label in labels { answer_nothing(bo, label) }
  answer(cy, "Contact", "Gran")
  answer(cy, "Medical", "none")
  answer(cy, "Allergies", "Nothing to declare")
  answer(cy, "Diet", "Vegan")
  answer_nothing(di, "Medical")

  jump_to("2027-08-02")
  camp = Plan {
    name: "Camp",
    day: date("2027-08-30"),
    until: date("2027-09-03"),
    going: people_named(["ann", "bo", "cy", "di"]),
  }

  signed_in("admin").send(Server.events.add(camp))
}
