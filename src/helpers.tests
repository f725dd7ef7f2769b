// Steps that many scenes take. A scene starts on 2027-03-01, just after 09:00 UTC.
import calls { Edit, Seen }
import time
import server/scenarios { TestClient, move_clock }
import ../share/questions { Label, Question, ShelfLife }
import ../share/replies { ReplyText }
import ./account { signed_in }
import ./answers
import ./details
import ./entries { Entry }
import ./people { invited }

// Has the club keep a detail, and returns its id.
pub fn keep(label: Label, shelf_life: ShelfLife) -> ignorable Text {
  signed_in("admin").send(Server.details.add(Question { label, shelf_life }))
}

// Has the admin add a question, or put it in place of the one that has its label.
pub fn ask(question: Question) {
  admin = signed_in("admin")
  match admin.send(Server.details.list()).first_where(it => it.question.label == question.label) {
    some(kept) => _ = admin.send(Server.details.update(kept.id, Edit.of(kept.question, question)))
    none => _ = admin.send(Server.details.add(question))
  }
}

pub fn entry_for(member: TestClient, label: Str) -> Entry {
  record = member.send(Server.entries.mine())
  record.entries.first_where(it => it.snapshot.question.label == label) else panic("it isn't kept")
}

pub fn answer(member: TestClient, label: Str, text: ReplyText) {
  member.send(Server.answers.correct(Seen.of(entry_for(member, label).snapshot), :given(text)))
}

pub fn answer_nothing(member: TestClient, label: Str) {
  member.send(Server.answers.correct(Seen.of(entry_for(member, label).snapshot), :nothing))
}

pub fn reconfirm(member: TestClient, label: Str) {
  member.send(Server.answers.confirm(Seen.of(entry_for(member, label).snapshot)))
}

// Returns what an answer says and when it was confirmed, as in "Hull, 2027-03-01".
pub fn saved(member: TestClient, label: Str) -> Text {
  entry = entry_for(member, label)
  (some(reply), some(on)) = (entry.snapshot.reply, entry.status.confirmed_on) else return "blank"
  "{reply.wording()}, {on}"
}

pub fn due_labels(member: TestClient) -> List<Text> {
  due = member.send(Server.entries.mine()).entries.filter(it => it.status.is_due)
  due.map(it => Text(it.snapshot.question.label))
}

// A session lasts 30 days, so people have to sign in again after a longer jump.
pub fn jump_to(date: Str, clock: Str = "09:00") {
  moment = time.parse("{date}T{clock}:00Z") else panic("that isn't a time")
  move_clock(moment - Clock.now())
}

// Ends on 2027-07-01. The club keeps a contact for 3 months and an address for 36. The admin has
// answered neither, and the others' contacts expire on June 1 (Ann), August 1 (Bo) and October 1
// (Cy).
pub fn club_in_july() {
  keep("Contact", 3)
  keep("Address", 36)
  for (name, date) in [("ann", "2027-03-01"), ("bo", "2027-05-01"), ("cy", "2027-07-01")] {
    jump_to(date, clock: "10:00")
    (member, _) = invited(name)
    answer(member, "Contact", ReplyText.of("{name}'s mum") else panic("that's short enough"))
    answer(member, "Address", "1 Quay St")
  }
}
