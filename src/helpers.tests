// Steps that many scenes take. A scene starts on 2027-03-01, just after 09:00 UTC.
import calls { Edit, Seen }
import time
import server/scenarios { TestClient, move_clock }
import ../share/freshness { date }
import ../share/questions { Label, Question, ShelfLife }
import ../share/replies { ReplyText }
import ../share/selection { Pick, Selection }
import ./account { signed_in }
import ./answers
import ./details
import ./entries { Entry }
import ./events { Plan }
import ./people { id_of, invited }

// Has the club keep a detail, and returns its id.
pub fn keep(label: Label, shelf_life: ShelfLife) -> ignorable Text {
  signed_in("admin").send(Server.details.add(Question { label, shelf_life }))
}

// Has the admin add a question, or put it in place of the one that has its label.
pub fn ask(question: Question) {
  admin = signed_in("admin")
  match admin.send(Server.details.list()).first_where(it => it.question.label == question.label) {
    some(kept) => _ = admin.send(Server.details.update(kept.id, Edit.of(kept.question, question)))
    none => _ = admin.send(Server.details.add(question))
  }
}

pub fn entry_for(member: TestClient, label: Str) -> Entry {
  record = member.send(Server.entries.mine())
  record.entries.first_where(it => it.snapshot.question.label == label) else panic("it isn't kept")
}

pub fn answer(member: TestClient, label: Str, text: ReplyText) {
  member.send(Server.answers.correct(Seen.of(entry_for(member, label).snapshot), :given(text)))
}

pub fn answer_nothing(member: TestClient, label: Str) {
  member.send(Server.answers.correct(Seen.of(entry_for(member, label).snapshot), :nothing))
}

pub fn reconfirm(member: TestClient, label: Str) {
  member.send(Server.answers.confirm(Seen.of(entry_for(member, label).snapshot)))
}

// Returns what an answer says and when it was confirmed, as in "Hull, 2027-03-01".
pub fn saved(member: TestClient, label: Str) -> Text {
  entry = entry_for(member, label)
  (some(reply), some(on)) = (entry.snapshot.reply, entry.status.confirmed_on) else return "blank"
  "{reply.wording()}, {on}"
}

pub fn due_labels(member: TestClient) -> List<Text> {
  due = member.send(Server.entries.mine()).entries.filter(it => it.status.is_due)
  due.map(it => Text(it.snapshot.question.label))
}

// A session lasts 30 days, so people have to sign in again after a longer jump.
pub fn jump_to(date: Str, clock: Str = "09:00") {
  moment = time.parse("{date}T{clock}:00Z") else panic("that isn't a time")
  move_clock(moment - Clock.now())
}

// Ends on 2027-07-01. The club keeps a contact for 3 months and an address for 36. The admin has
// answered neither, and the others' contacts expire on June 1 (Ann), August 1 (Bo) and October 1
// (Cy).
pub fn club_in_july() {
  keep("Contact", 3)
  keep("Address", 36)
  for (name, date) in [("ann", "2027-03-01"), ("bo", "2027-05-01"), ("cy", "2027-07-01")] {
    jump_to(date, clock: "10:00")
    (member, _) = invited(name)
    answer(member, "Contact", ReplyText.of("{name}'s mum") else panic("that's short enough"))
    answer(member, "Address", "1 Quay St")
  }
}

pub const medical = Question { label: "Medical", shelf_life: 6, allows_nothing: true }

// Ends on 2027-08-02, and returns Camp's id. Contact and Medical expire on September 1 (Ann), 3
// (Bo) and 4 (Cy). Bo has no Address, Di has answered nothing, and Ed is only invited.
pub fn club_before_camp() -> ignorable Text {
  keep("Contact", 6)
  ask(medical)
  keep("Address", 36)
  signed_in("admin").send(Server.people.invite("ed", "ed@example.com", :member))
  _ = invited("di")
  for (name, day) in [("ann", "2027-03-01"), ("bo", "2027-03-03"), ("cy", "2027-03-04")] {
    jump_to(day, clock: "10:00")
    (member, _) = invited(name)
    answer(member, "Contact", ReplyText.of("{name}'s mum") else panic("that's short enough"))
    if name == "cy" {
      answer_nothing(member, "Medical")
    } else {
      answer(member, "Medical", "Asthma")
    }

    if name != "bo" { answer(member, "Address", "1 Quay St") }
  }

  jump_to("2027-08-02")
  camp = Plan {
    name: "Camp",
    day: date("2027-08-30"),
    until: date("2027-09-03"),
    going: people_named(["cy", "ann", "ed", "bo"]),
    needs: details_named(["Medical", "Contact"]),
  }

  signed_in("admin").send(Server.events.add(camp))
}

// Ends on 2027-08-02, and returns Camp's id. All four members are going, and it needs every detail.
// Their answers are from July 1 and last a year, and many are "Nothing to declare".
pub fn club_with_little_to_declare() -> ignorable Text {
  jump_to("2027-07-01")
  keep("Contact", 12)
  labels: List<Label> = ["Medical", "Allergies", "Diet"]
  for label in labels {
    ask(Question { label, shelf_life: 12, allows_nothing: true })
  }

  (ann, bo, cy, di) = (invited("ann").0, invited("bo").0, invited("cy").0, invited("di").0)
  answer(ann, "Contact", "Mum")
  answer_nothing(ann, "Medical")
  answer(ann, "Allergies", "Nuts")
  answer_nothing(ann, "Diet")
  answer(bo, "Contact", "Dad")
  for label in labels { answer_nothing(bo, label) }
  answer(cy, "Contact", "Gran")
  answer(cy, "Medical", "none")
  answer(cy, "Allergies", "Nothing to declare")
  answer(cy, "Diet", "Vegan")
  answer_nothing(di, "Medical")

  jump_to("2027-08-02")
  camp = Plan {
    name: "Camp",
    day: date("2027-08-30"),
    until: date("2027-09-03"),
    going: people_named(["ann", "bo", "cy", "di"]),
  }

  signed_in("admin").send(Server.events.add(camp))
}

pub fn people_named(names: [Str]) -> Selection {
  admin = signed_in("admin")
  :chosen(names.map(name => Pick { id: id_of(admin, name) }))
}

pub fn detail_named(label: Str) -> details.ListedDetail {
  kept = signed_in("admin").send(Server.details.list())
  kept.first_where(it => it.question.label == label) else panic("it isn't kept")
}

pub fn details_named(labels: [Str]) -> Selection {
  :chosen(labels.map(label => Pick { id: detail_named(label).id }))
}

pub fn saved_plan(id: Str) -> Plan {
  listed = signed_in("admin").send(Server.events.list())
  listed.first_where(it => it.id == id)?.plan else panic("it isn't coming")
}

// Has the admin edit an event.
pub fn replan(id: Str, change: fn(edit Plan)) {
  before = saved_plan(id)
  var after = copy before
  change(edit after)
  _ = signed_in("admin").send(Server.events.update(id, Edit.of(before, after)))
}

// Dinner is on Camp's last day, is for Bo and Di, and needs Address. Returns its id.
pub fn plan_dinner() -> ignorable Text {
  (going, needs) = (people_named(["bo", "di"]), details_named(["Address"]))
  signed_in("admin")
    .send(Server.events.add(Plan { name: "Dinner", day: date("2027-09-03"), going, needs }))
}

pub fn remove_event(id: Str) {
  signed_in("admin")
    .send(Server.events.remove(Seen.of(events.ListedEvent { id, plan: saved_plan(id) })))
}
