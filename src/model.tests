// Runs generated histories of a club on both the server and a plain model, which is written from
// NOTES.md and calls none of the app's rules.
import calls { Edit, Seen }
import time { Date }
import server/scenarios { TestClient, kill, move_clock, start }
import ../share/freshness { date }
import ../share/questions { Format, Label, Question, ShelfLife }
import ../share/replies { Reply }
import ../share/selection { Pick, Selection }
import ./answers
import ./details { ListedDetail }
import ./entries { Snapshot }
import ./events { Plan }
import ./helpers {
  entry_for, invited, plan_event, reconfirm, replan, saved, set_has_left, signed_in,
}
import ./main { play }
import ./outlook
import ./records
import ./reminders

type Person = ann | sam  // Sam is a secretary.

table Topic | label: Label {
  town      | "Town"
  boat      | "Boat"
}

table Word | text: Str {
  hull     | "Hull"
  york     | "York"
  nothing  | "Nothing to declare"
}

table Word.reply(self) -> Reply {
  :hull    => :given("Hull")
  :york    => :given("York")
  :nothing => :nothing
}

// What a question takes for an answer.
type Kind = line | line_or_nothing | hull_or_bath | phone

table Kind.format(self) -> Format {
  :line or :line_or_nothing => :line
  :hull_or_bath             => :choice("Hull\nBath")
  :phone                    => :phone
}

table fits(kind: Kind, word: Word) -> Bool {
  :line            | :hull or :york => true
  :line_or_nothing | _              => true
  :hull_or_bath    | :hull          => true
  _                | _              => false
}

table Life | months: ShelfLife {
  short    | 1
  long     | 2
}

table Gap        | days: Int {
  day            | 1
  nearly_a_month | 30
  month          | 31
}

// Which of two people, or of two details.
type Choice = unlisted | neither | first | second | both

// Returns the chosen ids, or none if there's no list.
fn Choice.among(self, ids: [Text]) -> List<Text>? {
  match self {
    :unlisted => none
    :neither => some([])
    :first => some([ids[0]])
    :second => some([ids[1]])
    :both => some([ids[1], ids[0]])
  }
}

type Step =
  | correct(Person, Topic, Word)
  | confirm(Person, Topic)
  | leave_or_return(Person)
  | erase(Person)
  | set_shelf_life(Topic, Life)
  | set_kind(Topic, Kind)
  | remove_and_add(Topic)
  | wait(Gap)
  | remind
  | plan_trip(Choice, Choice, Gap)  // who's going, what it needs, and how soon it ends
  | remind_of_trip
  | restart

type Steps = List<Step> where it.size <= 12

data Said { word: Word, on: Date }
data Kept { id: Text, topic: Topic, life: Life, kind: Kind = :line_or_nothing }
data Account { id: Text, client: TestClient, has_left: Bool = false }

data Trip {
  id: Text,
  last_day: Date,
  going: List<Text>? = none,
  needs: List<Text>? = none,
  reminded_on: Map<Text, Date> = Map(),  // by name
}

type Model {
  admin: TestClient,  // They never answer anything.
  accounts: List<Account>,
  kept: List<Kept>,
  today: Date,
  event_day: Date,
  trip: Trip? = none,  // It's none once it's over.
  said: Map<(Person, Topic), Said> = Map(),
  reminded_today: Set<Text> = Set(),
  old_screens: List<(Person, Snapshot)> = [],
}

fn Kept.question(self) -> Question {
  Question {
    label: @topic.label,
    format: @kind.format(),
    shelf_life: @life.months,
    allows_nothing: @kind is :line_or_nothing,
  }
}

fn start_keeping(topic: Topic, life: Life) -> Kept {
  new = Kept { id: "", topic, life }
  Kept { ..new, id: signed_in("admin").send(Server.details.add(new.question())) }
}

fn Kept.end(self, from: Date) -> Date { from.plus_months(@life.months) else panic("it's soon") }

fn Model.is_stale(self, who: Person, detail: Kept, day: Date) -> Bool {
  said = @said.get((who, detail.topic)) else return true
  not fits(detail.kind, said.word) or detail.end(said.on) <= day
}

fn Model.form(self, who: Person, day: Date) -> List<Text> {
  asked = @kept.filter(
    it => @is_stale(who, it, @today) or (@is_stale(who, it, day) and day < it.end(@today))
  )
  asked.map(it => it.id)
}

// The event's day, until that has passed.
fn Model.coming_day(self) -> Date {
  if @event_day < @today { @today } else { @event_day }
}

fn Model.current_members(self) -> List<Person> {
  Person.all.filter(who => not @accounts[Int(who)].has_left)
}

fn Model.position(self, topic: Topic) -> Int {
  @kept.find_where(it => it.topic == topic) else panic("both are always kept")
}

fn Model.edit_detail(edit self, topic: Topic, change: fn(edit Kept)) {
  at = @position(topic)
  before = @kept[at].question()
  change(edit @kept[at])
  _ = @admin.send(Server.details.update(@kept[at].id, Edit.of(before, @kept[at].question())))
}

fn as_selection(chosen: List<Text>?) -> Selection {
  :chosen((chosen else return :whole).map(id => Pick { id }))
}

// Edits the trip, or plans a new one if there's none.
fn Model.plan_trip(edit self, who: Choice, what: Choice, gap: Gap) {
  (going, needs) = (who.among(@accounts.map(it => it.id)), what.among(@kept.map(it => it.id)))
  last_day = @today.plus_days(gap.days) else panic("it's soon")
  plan = Plan {
    name: "Trip",
    day: @today,
    until: last_day,
    going: as_selection(going),
    needs: as_selection(needs),
  }

  if edit @trip is some(trip) {
    replan(trip.id, it => it = plan)
    trip = Trip { ..trip, last_day, going, needs }
  } else {
    @trip = Trip { id: @admin.send(Server.events.add(plan)), last_day, going, needs }
  }
}

fn Trip.wants(self, detail_id: Str) -> Bool { @needs?.has(detail_id) else true }

// Someone who is going, with the ids of their needed details that are stale and on their form.
data Traveler { name: Text, stale: List<Text>, form: List<Text> }

fn Model.travelers(self, trip: Trip) -> List<Traveler> {
  needed = @kept.filter(it => trip.wants(it.id))
  var found = List<Traveler>()
  if trip.going is none {
    blanks = needed.map(it => it.id)
    found.push(Traveler { name: "Admin", stale: blanks, form: blanks })
  }

  for who in @current_members() {
    if trip.going?.has(@accounts[Int(who)].id) == false { continue }
    stale = needed.filter(it => @is_stale(who, it, trip.last_day)).map(it => it.id)
    form = @form(who, trip.last_day).filter(id => trip.wants(id))
    found.push(Traveler { name: who.name, stale, form })
  }

  found
}

fn Model.remind_of_trip(edit self) {
  var trip = @trip else return
  reminded = @travelers(trip)
    .filter(it => not it.form.is_empty() and trip.reminded_on.get(it.name) != @today)
  expect @admin.send(Server.reminders.send(none, event_id: trip.id)) == reminded.size
  for it in reminded { trip.reminded_on[it.name] = @today }
  @trip = trip
}

// Takes a step on the server and in the model.
fn Model.apply(edit self, step: Step) {
  match step {
    :correct(who, topic, word) => if not @accounts[Int(who)].has_left {
      client = @accounts[Int(who)].client
      screen = entry_for(client, topic.label).snapshot
      correction = Server.answers.correct(Seen.of(screen), word.reply())
      if fits(@kept[@position(topic)].kind, word) {
        client.send(correction)
        @old_screens.push((who, screen))
        @said[(who, topic)] = Said { word, on: @today }
      } else {
        expect client.send(correction) fails e and e.field == "text"
      }
    }
    :confirm(who, topic) => {
      (account, kind) = (@accounts[Int(who)], @kept[@position(topic)].kind)
      if not account.has_left
          and edit @said.get((who, topic)) is some(said)
          and fits(kind, said.word) {
        reconfirm(account.client, topic.label)
        said.on = @today
      } else {
        expect reconfirm(account.client, topic.label) fails _
      }
    }
    :leave_or_return(who) => {
      edit account = @accounts[Int(who)]
      account.has_left = not account.has_left
      set_has_left(@admin, who.name, account.has_left)
      if not account.has_left { account.client = signed_in(who.name) }
    }
    :erase(who) => {
      account = @accounts[Int(who)]
      is_erased = @admin.post_call(Server.records.erase(account.id)).status() == 200
      expect is_erased == account.has_left
      if is_erased { @said.retain((key, _) => key.0 != who) }
    }
    :set_shelf_life(topic, life) => @edit_detail(topic, it => it.life = life)
    :set_kind(topic, kind) => @edit_detail(topic, it => it.kind = kind)
    :remove_and_add(topic) => {
      gone = @kept.remove(@position(topic))
      listed = ListedDetail { id: gone.id, question: gone.question() }
      @admin.send(Server.details.remove(Seen.of(listed)))
      @said.retain((key, _) => key.1 != topic)
      @kept.push(start_keeping(topic, gone.life))
    }
    :wait(gap) => {
      move_clock(24h * gap.days)
      @today = @today.plus_days(gap.days) else panic("it's soon")
      @reminded_today = Set()
      if @trip is some(trip) and trip.last_day < @today { @trip = none }
      @admin = signed_in("admin")
      for who in @current_members() { @accounts[Int(who)].client = signed_in(who.name) }
    }
    :remind => {
      already = @reminded_today.size
      @reminded_today.add("admin")
      for who in @current_members() {
        if not @form(who, @coming_day()).is_empty() { @reminded_today.add(who.name) }
      }

      expect @admin.send(Server.reminders.send(@event_day)) == @reminded_today.size - already
    }
    :plan_trip(who, what, gap) => @plan_trip(who, what, gap)
    :remind_of_trip => @remind_of_trip()
    :restart => {
      kill()
      start([])
    }
  }
}

fn Model.check_member(self, who: Person) {
  client = @accounts[Int(who)].client
  for topic in Topic.all {
    expected = @said.get((who, topic)).map(it => "{it.word.text}, {it.on}") else "blank"
    expect saved(client, topic.label) == expected
  }

  (form, early_form) = (@form(who, @today), @form(who, @coming_day()))
  expect due_ids(client.send(Server.entries.mine())) == form
  expect due_ids(client.send(Server.entries.mine_before(@event_day))) == early_form
  var added: List<(Text, Int)> = [("Regatta", early_form.size - form.size)]
  if @trip is some(trip) {
    trip_form = @travelers(trip).first_where(it => it.name == who.name)?.form
    expect client.send(Server.entries.mine_for_event(trip.id)).map(it => due_ids(it.record))
      == trip_form
    added.push(("Trip", trip_form?.count(id => not form.has(id)) else 0))
  }

  offers = client.send(Server.events.my_early_checks()).map(it => (it.event.name, it.count))
  expect offers.sorted() == added.filter(((_, count)) => count > 0)
}

fn due_ids(record: entries.Record) -> List<Text> {
  record.entries.filter(it => it.status.is_due).map(it => it.snapshot.id)
}

fn Model.check_overview(self) {
  var expected: List<(Text, List<Text>)> = [("Admin", @kept.map(it => it.id))]
  for who in @current_members() {
    stale = @kept.filter(it => @is_stale(who, it, @coming_day()))
    expected.push((who.name, stale.map(it => it.id)))
  }

  listed = @admin.send(Server.outlook.on_day(@event_day)).members
  expect listed.map(member => (Text(member.name), member.stale.map(it => it.detail_id))) == expected
}

fn Model.check_trip(self) {
  trip = @trip else return
  travelers = @travelers(trip)
  listed = @admin.send(Server.outlook.on_day(none, event_id: trip.id)).members
  expect listed.map(it => (it.name, it.stale.map(stale => stale.detail_id), it.reminded_on))
    == travelers.map(it => (it.name, it.stale, copy trip.reminded_on.get(it.name)))

  sheet = @admin.send(Server.records.event_sheet(trip.id))
  expect sheet.people.map(it => it.name) == travelers.map(it => it.name)
  needed = @kept.filter(it => trip.wants(it.id))
  for at, person in sheet.people {
    expect person.record.entries.map(it => (it.snapshot.id, it.status.standing is not :fresh))
      == needed.map(it => (it.id, travelers[at].stale.has(it.id)))
  }
}

fn Model.check_old_screens(self) {
  for (who, snapshot) in @old_screens {
    correction = Server.answers.correct(Seen.of(snapshot), :given("Bath"))
    account = @accounts[Int(who)]
    if account.has_left {
      expect account.client.send(correction) fails e and e.kind is :signed_out
    } else if @kept.any(it => it.id == snapshot.id) {
      expect account.client.send(correction) fails e and e.code == "changed_elsewhere"
    } else {
      expect account.client.send(correction) fails e and e.kind is :not_found
    }
  }
}

// With these first, even a short history has a trip, and answers of different ages.
const opening: List<Step> = [
  :correct(:ann, :town, :hull),
  :correct(:sam, :boat, :york),
  :wait(:day),
  :correct(:ann, :boat, :hull),
  :correct(:sam, :town, :york),
  :plan_trip(:both, :first, :nearly_a_month),
]

fn check_history(steps: [Step]) {
  play(() => {
    people = [invited("ann"), invited("sam", :secretary)]
    var model = Model {
      admin: signed_in("admin"),
      accounts: people.map(((client, id)) => Account { id, client }),
      kept: [start_keeping(:town, :short), start_keeping(:boat, :long)],
      today: date("2027-03-01"),
      event_day: date("2027-05-01"),
    }

    plan_event("Regatta", "{model.event_day}")
    for step in opening + steps {
      model.apply(step)
      model.check_old_screens()
      model.check_overview()
      model.check_trip()
      for who in model.current_members() { model.check_member(who) }
    }
  })
}

test "the server agrees with a plain model of the club" (steps: Steps) with scenarios {
  set_time_limit(5m)
  check_history(steps)
}

test "it agrees through a history with every kind of step" with scenarios {
  set_time_limit(2m)
  check_history([
    :remind_of_trip,
    :correct(:ann, :town, :york),
    :erase(:ann),
    :wait(:nearly_a_month),
    :remind,
    :confirm(:sam, :boat),
    :leave_or_return(:ann),
    :confirm(:ann, :town),
    :erase(:ann),
    :restart,
    :leave_or_return(:ann),
    :plan_trip(:first, :unlisted, :day),
    :remind_of_trip,
    :remind,
    :correct(:ann, :town, :hull),
    :set_shelf_life(:town, :long),
    :wait(:month),
    :plan_trip(:unlisted, :both, :month),
    :remove_and_add(:town),
    :remind,
    :remind_of_trip,
    :remind_of_trip,
    :correct(:ann, :town, :nothing),
    :correct(:sam, :town, :hull),
    :confirm(:sam, :boat),
    :set_kind(:town, :line),
    :set_kind(:boat, :hull_or_bath),
    :wait(:day),
    :confirm(:ann, :town),
    :correct(:sam, :boat, :york),
    :remind,
    :set_kind(:town, :phone),
    :set_kind(:town, :line_or_nothing),
  ])
}
